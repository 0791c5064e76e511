// What's selected in the lanes, and how the arrows move it.
import ./design { Chain, Slot }

// Link n leads to device n. Selecting the controller stands for the whole chain.
pub type Item = controller | link(Size) | device(Size)

pub data Cursor { chain: Size = 0, item: Item = :controller }

pub table Direction | across: Int | along: Int {
  up                | -1          | 0
  down              | 1           | 0
  left              | 0           | -1
  right             | 0           | 1
}

// A lane reads controller, link, device, link, device, and this counts along it.
fn Item.position(self) -> Int {
  match self {
    :controller => 0
    :link(at) => 2 * at + 1
    :device(at) => 2 * at + 2
  }
}

fn item_at(position: Size) -> Item {
  if position == 0 { return :controller }
  if position % 2 == 1 { :link(position / 2) } else { :device(position / 2 - 1) }
}

// Whether what's selected exists.
pub spec fn Cursor.is_on(self, chains: [Chain]) -> Bool {
  @chain < chains.size and match @item {
    :controller => true
    :link(at) | :device(at) => at < chains[@chain].devices.size
  }
}

// Returns the nearest cursor that's on these chains, and on the same kind of item if it can be.
pub fn Cursor.within(self, chains: [Chain]) -> Cursor {
  require not chains.is_empty()
  claim result.is_on(chains)
  claim if @is_on(chains) { result == self }

  chain = min(@chain, chains.size - 1)
  last = Size.of(chains[chain].devices.size - 1) else return Cursor { chain }
  item: Item = match @item {
    :controller => :controller
    :link(at) => :link(min(at, last))
    :device(at) => :device(min(at, last))
  }

  Cursor { chain, item }
}

// At an edge, the cursor stays where it is.
pub fn Cursor.moved(self, direction: Direction, chains: [Chain]) -> Cursor {
  position = (@item.position() + direction.along).clamp(0, 2 * chains[@chain].devices.size)
  Cursor { chain: max(@chain + direction.across, 0), item: item_at(position) }.within(chains)
}

pub fn Cursor.on_device(slot: Slot) -> Cursor {
  Cursor { chain: slot.chain, item: :device(slot.at) }
}

pub fn Cursor.slot(self) -> Slot? {
  :device(at) = @item else return none
  Slot { chain: @chain, at }
}

// Returns where an arrow takes a device that's being carried, or none at an edge.
pub fn destination(from: Slot, direction: Direction, chains: [Chain]) -> Slot? {
  proved require from.chain < chains.size and from.at < chains[from.chain].devices.size
  claim result == match direction {
    :left => on_same_chain(from, from.at - 1, chains)
    :right => on_same_chain(from, from.at + 1, chains)
    :up => on_other_chain(from, from.chain - 1, chains)
    :down => on_other_chain(from, from.chain + 1, chains)
  }

  chain = try Size.of(from.chain + direction.across)
  size = (try chains.get(chain)).devices.size
  if chain != from.chain { return Slot { chain, at: min(from.at, size) } }

  at = from.at + direction.along
  if 0 <= at < size { Slot { chain, at } } else { none }
}

spec fn on_same_chain(slot: Slot, at: Int, chains: [Chain]) -> Slot? {
  if 0 <= at < (try chains.get(slot.chain)).devices.size { Slot { ..slot, at } } else { none }
}

// The same position there, or the end of that chain if it's too short.
spec fn on_other_chain(slot: Slot, chain: Int, chains: [Chain]) -> Slot? {
  size = (try chains.get(chain)).devices.size
  Slot { chain, at: min(slot.at, size) }
}
