// The state of the interface, and what the engineer can do to it. It knows nothing about the
// screen.
import ./cursor { Cursor, Direction }
import ./design { Chain, Design }
import ./harness { Harness }

// The state is copied for each key, so its large parts are Frozen.
pub type App { pub readonly harness: Frozen<Harness>, pub readonly cursor: Cursor = Cursor {} }

// Fails if the design doesn't describe a robot that could be built.
pub fn App.new(take design: Design) -> App { App { harness: Frozen.of(Harness.new(design)) } }

pub fn App.chain(self) -> read Chain { @harness.design.chains[@cursor.chain] }

pub fn App.go(edit self, direction: Direction) {
  @cursor = @cursor.moved(direction, @harness.design.chains)
}
