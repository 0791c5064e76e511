// wiring ROBOT
//
// Loads a robot's description, and shows its wiring on the terminal until the engineer quits.
import cli
import io
import screen_io { ScreenIo }
import system
import terminal
import extra/term_ui as ui
import ./app { App }
import ./design { Design, Problem }
import ./view

// Plans the chains of cable that join a robot's motors and sensors. ROBOT is a JSON file. If it
// doesn't exist yet, you start with a sample humanoid.
data Options { robot: cli.File }

Options is cli.Cli { robot as "ROBOT" }

// How long the program has to finish after a signal such as SIGTERM.
const time_to_stop = 5s

fn load(path: Path) -> Design {
  source = io.read(path) catch e {
    if e.reason is :missing { return Design.humanoid() }
    fail Problem { message: "{e.reason}" }
  }

  Design.from_json(source)
}

// Takes over the terminal, runs the view until it ends, and then puts the terminal back.
fn run_on_screen(edit app: App) -> ui.Ending {
  (ending, received) = terminal.full_screen(time_to_stop, screen => with ScreenIo = screen.io() {
    ui.run(edit app, (edit draft, edit provider) => with ui.View = edit provider {
      view.show(edit draft)
    })
  })

  // If a signal stopped the program, it exits by that signal once main has returned.
  if received is some(signal) { Signals.exit_with_signal(signal) }
  ending
}

fn main() -> u8 {
  options = cli.read<Options>("wiring") catch e { return cli.report(e) }
  path = options.robot.path()
  var app = App.new(load(path)) catch problem {
    return io.report(1, "wiring: {options.robot}: {system.unquoted_line(problem.message)}")
  }

  ending = run_on_screen(edit app) catch e {
    return io.report(1, "wiring: can't use the terminal: {e}")
  }

  match ending {
    :quit => 0
    :interrupted => 130  // as a shell reports Ctrl-C
  }
}
