// Joins the interface to its files: opening, saving and quitting.
import file_changes { Snapshot }
import io
import ./app { AfterSave, App }
import ./design { Design, Problem }
import ./list_trouble { ListTrouble }
import ./storage { ChangedOnDisk, Consent, Files }

// A file that doesn't exist yet starts as `if_new`, and is only made by the first save.
pub fn open(files: Files, take if_new: Design) -> App {
  on_disk = files.read()
  var app = App.new(if on_disk.bytes is some(source) { Design.from_json(source) } else { if_new })
  if on_disk.bytes is none {
    app.notice = "{files.robot.display()} is new, and will be made when you save."
  }

  app.on_disk = Frozen.of(on_disk)
  app
}

// Returns false if it didn't save everything, in which case the screen says why or asks a question.
// The same goes for `overwrite`, `keep_list` and `overwrite_list`, which carry on with a save.
pub fn save(edit app: App, files: Files, after: AfterSave = :stay) -> Bool {
  claim before Files.save(_, harness, expected) {
    harness.design == old app.harness.design and expected == old app.on_disk.value
  }

  claim app.harness.design == old app.harness.design
  claim result == Files.save returned _
  claim app.has_unsaved_changes() == (old app.has_unsaved_changes() and not result)
  claim app.on_disk.bytes
    == if Snapshot.replace_if_unchanged returned _ {
      app.harness.design.to_json().bytes
    } else {
      old app.on_disk.bytes
    }

  // q calls the robot saved only if this save wrote it, and always does if just its list failed.
  claim app.lacks_only_list() == (not result and Snapshot.replace_if_unchanged returned _)

  app.dialog = none
  var known = copy app.on_disk.value
  files.save(app.harness.value, edit known, edit app.own_lists) catch e {
    app.on_disk = Frozen.of(known)
    match e {
      ChangedOnDisk(_) => {
        app.dialog = :overwrite(after)
        app.record_save(:refused)
      }
      ListTrouble(trouble) => {
        report(edit app, files, trouble, after)
        app.record_save(:robot_only)
      }
      Problem(problem) => {
        app.notice = problem.message
        app.record_save(:failed)
      }
    }

    return false
  }

  app.on_disk = Frozen.of(known)
  app.record_save(:complete)
  warnings = app.warnings.value.size
  caveat = if warnings > 0 { ", despite {warnings.with_noun("warning", "warnings")}" } else { "" }
  app.notice = "Saved {files.robot.display()} and {files.list.display()}{caveat}."
  true
}

// A list that may hold someone's notes brings a question, and any other trouble a notice.
fn report(edit app: App, files: Files, trouble: ListTrouble, after: AfterSave) {
  if trouble is :changed {
    app.dialog = :overwrite_list(after)
  } else {
    app.notice = trouble.sentence(files.list)
  }
}

// Saves over whatever the robot's file holds now.
pub fn overwrite(edit app: App, files: Files, after: AfterSave) -> Bool {
  app.dialog = none
  app.on_disk = Frozen.of(files.read()) catch problem {
    app.notice = "Not saved: {problem.message}"
    return false
  }

  save(edit app, files, after)
}

// Copies the list that's there now, and then replaces it.
pub fn keep_list(edit app: App, files: Files, after: AfterSave) -> Bool {
  claim before Files.save_list(_, _, _, consent) {
    consent is :unasked
      or (consent is :kept(copied) and any io.save_new(_, saved) returned _ { saved == copied })
  }

  app.dialog = none
  kept = files.copy_list() catch e {
    report(edit app, files, :not_kept(e), after)
    return false
  }

  (name, copied) = kept else return replace_list(edit app, files, :unasked, after)
  is_saved = replace_list(edit app, files, :kept(copied), after)
  app.notice = "The old list is in {name}. {app.notice}"
  if is_saved and after is :quit { app.farewell = "the old list is in {name}" }
  is_saved
}

// Replaces whatever list is there now.
pub fn overwrite_list(edit app: App, files: Files, after: AfterSave) -> Bool {
  replace_list(edit app, files, :overwrite, after)
}

// This only answers the question about the list. The save that asked it has already recorded that
// it wrote just the robot, and no key can change the design in between, so a failure here leaves
// nothing new to record.
fn replace_list(edit app: App, files: Files, consent: Consent, after: AfterSave) -> Bool {
  app.dialog = none
  files.save_list(app.harness.value, edit app.own_lists, consent) catch trouble {
    report(edit app, files, trouble, after)
    return false
  }

  // The robot's file may have changed while the question was open, and a save would notice that.
  save(edit app, files, after)
}

pub fn leave_list(edit app: App, files: Files) {
  app.dialog = none
  app.notice = ListTrouble.left.sentence(files.list)
}

// Saves the design in a file of its own. Returns false if it couldn't, and then the screen says
// why.
pub fn save_copy(edit app: App, files: Files, after: AfterSave) -> Bool {
  claim before io.save_new(_, contents) { contents == (old app.harness.design).to_json().bytes }
  claim app.harness.design == old app.harness.design
  claim result == io.save_new returned _

  app.dialog = none
  name = files.save_copy(app.harness.design) catch e {
    app.notice = "Not saved: {e.unquoted()}"
    return false
  }

  app.notice = "Your version is in {name}."
  if after is :quit { app.farewell = "your unsaved changes are in {name}" }
  true
}
