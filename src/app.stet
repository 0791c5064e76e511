// The state of the interface, and what the engineer can do to it. It knows nothing about the
// screen.
import file_changes { Snapshot }
import ./cursor { Cursor, Direction }
import ./design { Chain, Design, Limb, Problem }
import ./drafts { Draft }
import ./edits
import ./harness { Harness }
import ./warnings

// What undo goes back to.
type Version { harness: Frozen<Harness>, cursor: Cursor }

pub table Page | title: Str {
  chains       | "Chains"
  skeleton     | "Skeleton"
  warnings     | "Warnings"
}

pub type Dialog = quit | overwrite | help | form(Draft)

// The state is copied for each key, so its large parts are Frozen.
pub type App {
  pub readonly harness: Frozen<Harness>,
  pub readonly warnings: Frozen<List<Text>>,
  pub readonly cursor: Cursor = Cursor {},
  // The limb that's selected on the skeleton's page.
  pub readonly bone: Size = 0,
  pub page: Page = :chains,
  pub notice: Text = "",
  pub dialog: Dialog? = none,
  // What the robot's file held when it was last read or written.
  pub on_disk: Frozen<Snapshot> = Frozen.of(Snapshot { bytes: none }),
  saved: Frozen<Harness>,
  past: List<Version> = [],
  undone: List<Version> = [],
  // While a device is being carried, this is how things were when it was picked up.
  before_carrying: Version? = none,
}

// Fails if the design doesn't describe a robot that could be built.
pub fn App.new(take design: Design) -> App {
  harness = Frozen.of(Harness.new(design))
  App { harness, saved: harness, warnings: Frozen.of(warnings.find(harness.value)) }
}

pub fn App.chain(self) -> read Chain { @harness.design.chains[@cursor.chain] }

pub fn App.limb(self) -> read Limb { @harness.skeleton.bones[@bone].limb }

pub fn App.has_unsaved_changes(self) -> Bool { @harness.design != @saved.design }

pub fn App.mark_saved(edit self) { @saved = @harness }

pub fn App.go(edit self, direction: Direction) {
  match @page {
    :chains => @cursor = @cursor.moved(direction, @harness.design.chains)
    :skeleton => @select_bone(@bone + direction.across)
    :warnings => {}
  }
}

// Past the end, this selects the last limb.
pub fn App.select_bone(edit self, bone: Int) {
  @bone = bone.clamp(0, @harness.skeleton.bones.size - 1)
}

fn App.version(self) -> Version { Version { harness: @harness, cursor: @cursor } }

fn App.switch_to(edit self, version: Version) {
  @harness = version.harness
  @warnings = Frozen.of(warnings.find(version.harness.value))
  @cursor = version.cursor.within(version.harness.design.chains)
  @select_bone(@bone)
}

// Makes an undo step of all that has changed since `before`, if anything has.
fn App.remember(edit self, take before: Version) {
  if before.harness.design == @harness.design { return }
  @past.push(before)
  @undone.clear()
}

// Puts a new design in place, as one undo step. If that fails, nothing has changed.
pub fn App.change(edit self, take design: Design, cursor: Cursor) {
  claim if fails { identical(self, old self) }

  harness = Frozen.of(Harness.new(design))
  before = @version()
  @switch_to(Version { harness, cursor })
  @remember(before)
}

// Deletes what's selected. It doesn't ask, since this can be undone.
pub fn App.delete(edit self) {
  @notice = "Deleted {@delete_selection()}. Press u to undo." catch problem {
    "Not deleted: {problem.message}."
  }
}

// Returns the name of what it deleted.
fn App.delete_selection(edit self) -> Text {
  var robot = copy @harness.design
  name: Text = match (@page, @cursor.item) {
    (:skeleton, _) => {
      edits.remove_limb(edit robot, @limb().name)
      @limb().name
    }
    (:chains, :controller) => {
      edits.remove_chain(edit robot, @cursor.chain)
      @chain().name
    }
    (:chains, :device(at)) => robot.chains[@cursor.chain].devices.remove(at).name
    (:chains, :link(_)) | (:warnings, _) => fail Problem {
      message: "select a device, a controller or a limb",
    }
  }

  @change(robot, @cursor)
  name
}

pub fn App.undo(edit self) {
  earlier = @past.pop() else return @notice.add("Nothing to undo.")
  @undone.push(@version())
  @switch_to(earlier)
}

pub fn App.redo(edit self) {
  later = @undone.pop() else return @notice.add("Nothing to redo.")
  @past.push(@version())
  @switch_to(later)
}

pub fn App.is_carrying(self) -> Bool { @before_carrying is not none }

pub fn App.pick_up(edit self) {
  if @cursor.slot() is none { return @notice.add("Select a device to move.") }
  @before_carrying = @version()
}

pub fn App.carry(edit self, direction: Direction) {
  from = @cursor.slot() else panic("the cursor stays on a device that's being carried")
  to = cursor.destination(from, direction, @harness.design.chains) else return
  var moved = copy @harness.design
  moved.move_device(from, to)
  harness = Harness.new(moved) catch _ { panic("a move changes no name or place") }
  @switch_to(Version { harness: Frozen.of(harness), cursor: Cursor.on_device(to) })
}

pub fn App.put_down(edit self) {
  if @before_carrying.take() is some(before) { @remember(before) }
}

pub fn App.put_back(edit self) {
  if @before_carrying.take() is some(before) { @switch_to(before) }
}
