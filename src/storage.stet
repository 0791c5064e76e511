// The robot's file, its wiring list, and copies of work that wasn't saved.
import file_changes { Snapshot }
import io
import ./design { Design, Problem }
import ./harness { Harness }
import ./wiring_list

// `stem` is the robot file's name without its folder or `.json`. Copies are named after it.
pub data Files { robot: Path, list: Path, stem: Text }

// The robot's file isn't as this program last read or wrote it.
pub data ChangedOnDisk {}

pub fn stem_of(path: Str) -> Text {
  (folder, name) = path.cut_last('/')
  (name else folder).trim_suffix(".json")
}

pub fn Files.read(self) -> Snapshot {
  claim never uses files except [file_changes.snapshot]

  file_changes.snapshot(@robot) catch e { fail Problem { message: "{e.reason}" } }
}

// Saves the robot and then its list. `known` is what the robot's file should hold, and it's kept up
// to date even if the list then fails.
pub fn Files.save(self, harness: Harness, edit known: Snapshot) {
  claim never uses files except [Snapshot.replace_if_unchanged, io.update]
  claim before io.update(path: path) { identical(path, @list) }
  claim before Snapshot.replace_if_unchanged(expected, path, contents) {
    expected == old known and identical(path, @robot) and contents == harness.design.to_json().bytes
  }

  // A save that's refused leaves the list alone too.
  claim before Files.save_list(_, listed) {
    identical(listed, harness) and Snapshot.replace_if_unchanged returned _
  }

  claim if succeeds {
    Snapshot.replace_if_unchanged returned _ and io.update returned _
  }

  // The program expects to find what it last wrote, and nothing else changes that.
  claim if Snapshot.replace_if_unchanged returned _ {
    known.bytes == harness.design.to_json().bytes
  } else {
    known == old known
  }

  json = harness.design.to_json().into_bytes()
  known.replace_if_unchanged(@robot, json) catch e {
    if e.reason is :changed { fail ChangedOnDisk {} }
    fail Problem { message: "Not saved: {e.unquoted()}" }
  }

  known = Snapshot { bytes: json }
  @save_list(harness) catch io.Error(e) {
    fail Problem { message: "The robot is saved, but its list isn't: {e.unquoted()}" }
  }
}

fn Files.save_list(self, harness: Harness) {
  io.update(@list, before => {
    if before is some(contents)
        and not contents.is_empty()
        and not wiring_list.is_wiring_list(contents) {
      fail Problem {
        message: "The robot is saved, but {@list.display()} holds something other than a list.",
      }
    }

    wiring_list.to_csv(harness).into_bytes()
  })
}

// Saves the design in the working folder, under a name that isn't taken, and returns that name.
pub fn Files.save_copy(self, robot: Design) -> Text {
  var number = 0
  loop {
    number += 1
    name = "{@stem}-unsaved-{number}.json"
    io.save_new("./{name}", robot.to_json()) catch io.Error { reason: :exists, .. } { continue }
    return name
  }
}
