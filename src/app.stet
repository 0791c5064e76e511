// The state of the interface, and what the engineer can do to it. It knows nothing about the
// screen.
import file_changes { Snapshot }
import ./cursor { Cursor, Direction }
import ./design { Chain, Design, Limb, Problem }
import ./drafts { Draft }
import ./edits
import ./harness { Harness, is_buildable }
import ./storage { OwnLists }
import ./warnings

// What undo goes back to.
type Version { harness: Frozen<Harness>, cursor: Cursor }

pub table Page | title: Str {
  chains       | "Chains"
  skeleton     | "Skeleton"
  warnings     | "Warnings"
}

// What follows a save or a copy that succeeds. It's carried through a save's questions.
pub type AfterSave = stay | quit

pub type Dialog = quit | overwrite(AfterSave) | overwrite_list(AfterSave) | help | form(Draft)

// How far a save got. It's `refused` if it wrote nothing, as someone else had changed the robot's
// file. If it `failed`, it may have written that file all the same.
pub type SaveOutcome = complete | robot_only | refused | failed

// What the saves so far have left.
type SaveState =
  // This robot was opened, or saved with its list.
  | saved(Frozen<Harness>)
  // The last save wrote this robot but not its list. It had no changes, so it still counts as
  // saved.
  | unchanged_without_list(Frozen<Harness>)
  // The last save wrote this changed robot but not its list. No robot counts as saved.
  | changed_without_list(Frozen<Harness>)
  // Changes may have reached the robot's file, so not even undoing them leaves it saved.
  | unsaved

// The state is copied for each key, so its large parts are Frozen.
pub type App {
  pub readonly harness: Frozen<Harness>,
  pub readonly warnings: Frozen<List<Text>>,
  pub readonly cursor: Cursor = Cursor {},
  // The limb that's selected on the skeleton's page.
  pub readonly bone: Size = 0,
  pub page: Page = :chains,
  pub notice: Text = "",
  // Printed after quitting, when a notice would be gone with the screen.
  pub farewell: LogLine? = none,
  pub dialog: Dialog? = none,
  // What the robot's file held when it was last read or written.
  pub on_disk: Frozen<Snapshot> = Frozen.of(Snapshot { bytes: none }),
  pub own_lists: OwnLists,
  save_state: SaveState,
  past: List<Version> = [],
  undone: List<Version> = [],
  // While a device is being carried, this is how things were when it was picked up.
  before_carrying: Version? = none,
}
  claim @cursor.is_on(@harness.design.chains) and @bone < @harness.skeleton.bones.size
  claim @warnings.value == warnings.find(@harness.value)

  // However far a device is carried, none is lost, doubled or changed.
  claim if @before_carrying is some(before) {
    @cursor.item is :device(_) and @harness.design.is_rearranged(before.harness.design)
  }

// The designs that undo and redo can reach, oldest first. A move isn't among them until it ends.
spec fn App.history(self) -> [Design] {
  @past.map(step => step.harness.design)
    + [@settled()]
    + @undone.map(step => step.harness.design).reversed()
}

// The design, leaving out a move that hasn't ended. It's at position `past.size` of the history.
spec fn App.settled(self) -> Design {
  if @before_carrying is some(before) { before.harness.design } else { @harness.design }
}

// Whether the history is as it was, and the settled design is this many steps further along it.
spec fn App.has_stepped(self, before: App, steps: Int) -> Bool {
  @history() == before.history()
    and @past.size == before.past.size + steps
    and @settled() == before.history()[@past.size]
}

// Whether the design is now the end of the history, one step after the one that was settled. If
// they're the same, no step is added and redo is kept.
spec fn App.has_recorded(self, before: App) -> Bool {
  if @harness.design == before.settled() { return @has_stepped(before, 0) }
  @history() == before.history()[..before.past.size + 1] + [@harness.design]
    and @past.size == before.past.size + 1
}

// Fails if the design doesn't describe a robot that could be built.
pub fn App.new(take design: Design) -> App {
  claim if succeeds {
    result.harness.design == design and result.history() == [design]
  }

  harness = Frozen.of(Harness.new(design))
  App {
    harness,
    own_lists: OwnLists { opened: harness },
    save_state: :saved(harness),
    warnings: Frozen.of(warnings.find(harness.value)),
  }
}

pub fn App.chain(self) -> read Chain { @harness.design.chains[@cursor.chain] }

pub fn App.limb(self) -> read Limb { @harness.skeleton.bones[@bone].limb }

pub fn App.has_unsaved_changes(self) -> Bool {
  match @save_state {
    :saved(robot) | :unchanged_without_list(robot) => robot.design != @harness.design
    :changed_without_list(_) | :unsaved => true
  }
}

// Whether the last save wrote the current design, but not its list.
pub fn App.lacks_only_list(self) -> Bool {
  match @save_state {
    :unchanged_without_list(robot) | :changed_without_list(robot) => robot.design == @harness.design
    :saved(_) | :unsaved => false
  }
}

// Records how a save of the current design went.
pub fn App.record_save(edit self, outcome: SaveOutcome) {
  @save_state = match outcome {
    :complete => :saved(@harness)
    :robot_only if @has_unsaved_changes() => :changed_without_list(@harness)
    :robot_only => :unchanged_without_list(@harness)
    :failed if @has_unsaved_changes() => :unsaved

    // What counts as saved is as it was, but the last save is no longer one that lacked its list.
    :failed | :refused => match @save_state {
      :saved(robot) | :unchanged_without_list(robot) => :saved(robot)
      :changed_without_list(_) | :unsaved => :unsaved
    }
  }
}

pub fn App.go(edit self, direction: Direction) {
  require not @is_carrying()
  claim identical(self, App { ..old self, cursor: @cursor, bone: @bone })

  match @page {
    :chains => @cursor = @cursor.moved(direction, @harness.design.chains)
    :skeleton => @select_bone(@bone + direction.across)
    :warnings => {}
  }
}

// Past the end, this selects the last limb.
pub fn App.select_bone(edit self, bone: Int) {
  @bone = bone.clamp(0, @harness.skeleton.bones.size - 1)
}

fn App.version(self) -> Version { Version { harness: @harness, cursor: @cursor } }

fn App.switch_to(edit self, version: Version) {
  proved require if @before_carrying is some(before) {
    version.cursor.item is :device(_)
      and version.cursor.is_on(version.harness.design.chains)
      and version.harness.design.is_rearranged(before.harness.design)
  }

  @harness = version.harness
  @warnings = Frozen.of(warnings.find(version.harness.value))
  @cursor = version.cursor.within(version.harness.design.chains)
  @bone = min(@bone, version.harness.skeleton.bones.size - 1)
}

// Makes an undo step of all that has changed since `before`, if anything has.
fn App.remember(edit self, take before: Version) {
  if before.harness.design == @harness.design { return }
  @past.push(before)
  @undone.clear()
}

// Puts a new design in place, as one undo step. If that fails, nothing has changed.
pub fn App.change(edit self, take design: Design, cursor: Cursor) {
  require not @is_carrying()
  claim succeeds == is_buildable(design)
  claim if fails { identical(self, old self) }
  claim if succeeds { @harness.design == design and @has_recorded(old self) }

  // No change to a saved robot passes for saved.
  claim if succeeds and not (old self).has_unsaved_changes() {
    @has_unsaved_changes() == (design != old @harness.design)
  }

  harness = Frozen.of(Harness.new(design))
  before = @version()
  @switch_to(Version { harness, cursor })
  @remember(before)
}

// Deletes what's selected. It doesn't ask, since this can be undone.
pub fn App.delete(edit self) {
  @notice = "Deleted {@delete_selection()}. Press u to undo." catch problem {
    "Not deleted: {problem.message}."
  }
}

// Returns the name of what it deleted.
fn App.delete_selection(edit self) -> Text {
  var robot = copy @harness.design
  name: Text = match (@page, @cursor.item) {
    (:skeleton, _) => {
      edits.remove_limb(edit robot, @limb().name)
      @limb().name
    }
    (:chains, :controller) => {
      edits.remove_chain(edit robot, @cursor.chain)
      @chain().name
    }
    (:chains, :device(at)) => robot.chains[@cursor.chain].devices.remove(at).name
    (:chains, :link(_)) | (:warnings, _) => fail Problem {
      message: "select a device, a controller or a limb",
    }
  }

  @change(robot, @cursor)
  name
}

pub fn App.undo(edit self) {
  require not @is_carrying()
  claim not @is_carrying() and @has_stepped(old self, if old @past.is_empty() { 0 } else { -1 })

  earlier = @past.pop() else return @notice.add("Nothing to undo.")
  @undone.push(@version())
  @switch_to(earlier)
}

pub fn App.redo(edit self) {
  require not @is_carrying()
  claim not @is_carrying() and @has_stepped(old self, if old @undone.is_empty() { 0 } else { 1 })

  later = @undone.pop() else return @notice.add("Nothing to redo.")
  @past.push(@version())
  @switch_to(later)
}

pub fn App.is_carrying(self) -> Bool { @before_carrying is not none }

pub fn App.pick_up(edit self) {
  require not @is_carrying()
  claim @is_carrying() == (@cursor.item is :device(_)) and @cursor == old @cursor
  claim @harness.design == old @harness.design and @has_stepped(old self, 0)

  if @cursor.slot() is none { return @notice.add("Select a device to move.") }
  @before_carrying = @version()
}

pub fn App.carry(edit self, direction: Direction) {
  require @is_carrying()
  claim @is_carrying() and @has_stepped(old self, 0)
  claim @harness.design.is_rearranged(old @harness.design)
  claim Harness.new never failed

  // The selected device goes where the arrow points, and stays selected.
  claim (old @cursor).slot() is some(start)
    and @cursor.slot() is some(end)
    and end == (cursor.destination(start, direction, old @harness.design.chains) else start)
    and @harness.design.is_moved(old @harness.design, start, end)

  from = @cursor.slot() else panic("the cursor stays on a device that's being carried")
  to = cursor.destination(from, direction, @harness.design.chains) else return
  var moved = copy @harness.design
  moved.move_device(from, to)
  harness = Harness.new(moved) catch _ { panic("a move changes no name or place") }
  @switch_to(Version { harness: Frozen.of(harness), cursor: Cursor.on_device(to) })
}

pub fn App.put_down(edit self) {
  claim not @is_carrying() and @harness.design == old @harness.design and @has_recorded(old self)

  if @before_carrying.take() is some(before) { @remember(before) }
}

pub fn App.put_back(edit self) {
  claim not @is_carrying() and @harness.design == (old self).settled() and @has_stepped(old self, 0)

  if @before_carrying.take() is some(before) { @switch_to(before) }
}
