// The robot's file, its wiring list, and copies of work that wasn't saved.
import file_changes { Snapshot }
import io
import ./design { Design, Problem }
import ./harness { Harness }
import ./list_trouble { ListTrouble }
import ./wiring_list { without_mark }

// `stem` is the robot file's name without its folder or `.json`. Copies are named after it.
pub data Files { robot: Path, list: Path, stem: Text }

// The robot's file isn't as this program last read or wrote it.
pub data ChangedOnDisk {}

// The lists that hold nothing of anyone else's: that of the robot as it was opened, and the one
// that this run last wrote.
pub data OwnLists { opened: Frozen<Harness>, written: Frozen<Text> = Frozen.of("") }

// What the engineer has said about replacing a list that isn't this run's own. `kept` allows it for
// just these bytes, of which there's now a copy.
pub type Consent = unasked | kept(List<u8>) | overwrite

fn Consent.covers(self, there: [u8]) -> Bool {
  match self {
    :unasked => false
    :kept(copied) => copied == there
    :overwrite => true
  }
}

pub fn stem_of(path: Str) -> Text {
  (folder, name) = path.cut_last('/')
  (name else folder).trim_suffix(".json")
}

pub fn Files.read(self) -> Snapshot {
  claim never uses files except [file_changes.snapshot]

  file_changes.snapshot(@robot) catch e { fail Problem { message: "{e.reason}" } }
}

// Saves the robot and then its list. `known` is what the robot's file should hold, and it's kept up
// to date even if the list then fails.
pub fn Files.save(self, harness: Harness, edit known: Snapshot, edit own: OwnLists) {
  claim never uses files except [Snapshot.replace_if_unchanged, io.update]
  claim before io.update(path: path) { identical(path, @list) }
  claim before Snapshot.replace_if_unchanged(expected, path, contents) {
    expected == old known and identical(path, @robot) and contents == harness.design.to_json().bytes
  }

  // A save that's refused leaves the list alone too.
  claim before Files.save_list(_, listed, _, consent) {
    identical(listed, harness) and consent is :unasked and Snapshot.replace_if_unchanged returned _
  }

  claim if succeeds {
    Snapshot.replace_if_unchanged returned _ and io.update returned _
  }

  // The program expects to find what it last wrote, and nothing else changes that.
  claim if Snapshot.replace_if_unchanged returned _ {
    known.bytes == harness.design.to_json().bytes
  } else {
    known == old known
  }

  json = harness.design.to_json().into_bytes()
  known.replace_if_unchanged(@robot, json) catch e {
    if e.reason is :changed { fail ChangedOnDisk {} }
    fail Problem { message: "Not saved: {e.unquoted()}" }
  }

  known = Snapshot { bytes: json }
  @save_list(harness, edit own, :unasked)
}

// The robot has to be saved first. A file that isn't a list is left alone, whatever the consent.
pub fn Files.save_list(self, harness: Harness, edit own: OwnLists, consent: Consent) {
  claim never uses files except [io.update]
  claim before io.update(path: path) { identical(path, @list) }
  claim io.update.calls.size <= 1 and succeeds == io.update returned _

  // Nothing becomes this run's own but what it wrote.
  claim identical(own.opened, old own.opened)
  claim own.written.value
    == if succeeds { wiring_list.to_csv(harness) } else { old own.written.value }

  list = wiring_list.to_csv(harness)
  io.update(@list, before => {
    // What someone else put there is lost only if it has a copy, or the engineer chose that.
    claim if succeeds and before is some(there) and not is_expendable(there, list, own) {
      wiring_list.is_wiring_list(there)
        and (consent is :overwrite or (consent is :kept(copied) and copied == there))
    }

    if before is some(there) and not is_expendable(there, list, own) {
      if not wiring_list.is_wiring_list(there) { fail ListTrouble.not_a_list }
      if not consent.covers(there) { fail ListTrouble.changed }
    }

    copy list.bytes
  }) catch io.Error(e) {
    fail ListTrouble.not_written(e)
  }

  own.written = Frozen.of(list)
}

// Whether nobody would lose anything if `list` replaced what's there.
fn is_expendable(there: [u8], list: Str, own: OwnLists) -> Bool {
  rows = without_mark(there)
  rows.is_empty()
    or rows == without_mark(list)
    or rows == without_mark(own.written.value)
    or rows == without_mark(wiring_list.to_csv(own.opened.value))
}

// Copies the list that's there now, if there is one. Returns the copy's name and its bytes.
pub fn Files.copy_list(self) -> (Text, List<u8>)? {
  claim never uses files except [file_changes.snapshot, io.save_new]
  claim before file_changes.snapshot(path: path) { identical(path, @list) }

  there = try file_changes.snapshot(@list).bytes
  if not wiring_list.is_wiring_list(there) { return none }
  (save_numbered("{@stem}-wiring-kept", "csv", there), there)
}

// Returns the copy's name.
pub fn Files.save_copy(self, robot: Design) -> Text {
  save_numbered("{@stem}-unsaved", "json", robot.to_json())
}

// Saves a file in the working folder, under the first number that isn't taken, and returns its
// name.
fn save_numbered(stem: Str, extension: Str, contents: [u8]) -> Text {
  var number = 0
  loop {
    number += 1
    name = "{stem}-{number}.{extension}"
    io.save_new("./{name}", contents) catch io.Error { reason: :exists, .. } { continue }
    return name
  }
}
