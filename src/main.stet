// wiring ROBOT [--list FILE] [--bare]
//
// Loads a robot's description, and shows its wiring on the terminal until the engineer quits.
import cli
import io
import screen_io { ScreenIo }
import system
import terminal
import extra/term_ui as ui
import ./app { App }
import ./design { Design }
import ./questions
import ./saving
import ./storage { Files }
import ./view

// Plans the chains of cable that join a robot's motors and sensors. ROBOT is a JSON file. If it
// doesn't exist yet, you start with a sample humanoid.
data Options {
  robot: cli.File,
  list: cli.File?,  // where to save the wiring list, in place of NAME-wiring.csv in this folder
  bare: Bool,       // start a new file with one limb and no devices, in place of the sample
}

Options is cli.Cli { robot as "ROBOT", list as "--list FILE" }

// Files are written only by a save, or as a copy under a name that's free.
claim never uses files except [
  Files.read,
  Files.save,
  Files.save_list,
  Files.copy_list,
  io.save_new,
]

claim never uses Files.save except [saving.save]
claim never uses App.record_save except [saving.save]

// Reading the robot's file again would hide someone else's change from the next save, so after
// the one opening, that's only done in answer to the question of whether to overwrite it.
claim never uses Files.read except [saving.open, saving.overwrite]
claim before saving.open(_, _) { not saving.open called }

claim before saving.overwrite(app, _) { app.dialog is some(:overwrite(_)) }
claim never uses saving.overwrite except [questions.confirm_overwrite]

// Beyond a save's own try, the list is written only in answer to the question about it.
claim never uses Files.save_list except [Files.save, saving.keep_list, saving.overwrite_list]
claim never uses saving.keep_list except [questions.confirm_overwrite_list]
claim never uses saving.overwrite_list except [questions.confirm_overwrite_list]

// Each of these says when it may quit.
claim never uses ui.quit except [
  view.browsing_keys,
  questions.confirm_quit,
  questions.confirm_overwrite,
  questions.confirm_overwrite_list,
]

// How long the program has to finish after a signal such as SIGTERM.
const time_to_stop = 5s

// Takes over the terminal, runs the view until it ends, and then puts the terminal back.
fn run_on_screen(edit app: App, files: Files) -> ui.Ending {
  // No key uses Alt, and with the mouse off, text can be selected as usual.
  options = ui.Options { uses_alt: false, uses_mouse: false }
  (ending, received) = terminal.full_screen(time_to_stop, screen => with ScreenIo = screen.io() {
    ui.run(edit app, options, (edit draft, edit provider) => with ui.View = edit provider {
      view.show(edit draft, files)
    })
  })

  // If a signal stopped the program, it exits by that signal once main has returned.
  if received is some(signal) { Signals.exit_with_signal(signal) }
  ending
}

// The engineer wasn't asked whether to save, so the changes go in a file of their own.
fn rescue(app: App, files: Files) {
  if not app.has_unsaved_changes() { return }
  name = files.save_copy(app.harness.design) catch e {
    Console.print(app.harness.design.to_json())
    return Log.line("wiring: your changes couldn't be saved, so they're printed above: {e}")
  }

  Log.line("wiring: your unsaved changes are in {name}")
}

fn main() -> u8 {
  options = cli.read<Options>("wiring") catch e { return cli.report(e) }
  stem = storage.stem_of(options.robot.text())
  list: Path = if options.list is some(file) { file.path() } else { "./{stem}-wiring.csv" }
  files = Files { robot: options.robot.path(), list, stem }
  if_new = if options.bare { Design.bare() } else { Design.humanoid() }
  var app = saving.open(files, if_new) catch problem {
    return io.report(1, "wiring: {options.robot}: {system.unquoted_line(problem.message)}")
  }

  ending = run_on_screen(edit app, files) catch e {
    rescue(app, files)
    return io.report(1, "wiring: can't use the terminal: {e}")
  }

  match ending {
    :quit => {
      if app.farewell is some(line) { Log.line("wiring: {line}") }
      0
    }
    :interrupted => {
      rescue(app, files)
      130  // as a shell reports Ctrl-C
    }
  }
}
