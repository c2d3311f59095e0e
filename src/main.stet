// deskmap DESK
//
// Runs the desk map on the terminal.
import cli
import io
import screen_io { ScreenIo }
import terminal
import extra/term_ui as ui
import ./app { App }
import ./desk { Desk }
import ./desk_file
import ./view

// Works out where the pointer should cross between monitors.
data Options {
  desk: cli.File,  // the monitors' measurements
}

Options is cli.Cli { desk as "DESK" }

// How long the program has to finish after a signal such as SIGTERM.
const time_to_stop = 5s

fn load(path: Path) -> Desk {
  bytes = io.read(path) catch io.Error { reason: :missing, .. } { return Desk() }
  desk_file.decode(bytes)
}

// Takes over the terminal, runs the view until it ends, and then puts the terminal back.
fn run_on_screen(edit app: App) -> ui.Ending {
  (ending, received) = terminal.full_screen(time_to_stop, screen => with ScreenIo = screen.io() {
    ui.run(edit app, (edit draft, edit provider) => with ui.View = edit provider {
      view.show(edit draft)
    })
  })

  // If a signal stopped the program, it exits by that signal once main has returned.
  if received is some(signal) { Signals.exit_with_signal(signal) }
  ending
}

fn main() -> u8 {
  options = cli.read<Options>("deskmap") catch e { return cli.report(e) }
  desk = load(options.desk.path()) catch e {
    return io.report(1, "deskmap: can't read the desk: {e}")
  }

  var app = App(desk)
  ending = run_on_screen(edit app) catch e {
    return io.report(1, "deskmap: can't use the terminal: {e}")
  }

  match ending {
    :quit => 0
    :interrupted => 130  // as a shell reports Ctrl-C
  }
}
