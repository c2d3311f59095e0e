// deskmap DESK EXPORT
//
// Runs the desk map on the terminal, and saves the desk as it changes.
import cli
import io
import screen_io { ScreenIo }
import terminal
import extra/term_ui as ui
import extra/tui { Style }
import ./app { App }
import ./desk_file
import ./export { Export }
import ./storage { Storage }
import ./view

// Works out where the pointer should cross between monitors.
data Options {
  desk: cli.File,    // the monitors' measurements, which are saved as you work
  export: cli.File,  // where the x key writes the edge mappings and the pixel arrangement
}

Options is cli.Cli { desk as "DESK", export as "EXPORT" }

// How long the program has to finish after a signal such as SIGTERM.
const time_to_stop = 5s
const save_interval = 250ms

// With the mouse off, text can be selected as usual.
const keys_only = ui.Options { uses_mouse: false }

type State { app: App, storage: Storage, save_problem: Text? = none }

// Work goes on after a failure, under a warning that stays until the desk is in its file again.
fn autosave(edit state: State) {
  if ui.every("save", save_interval) {
    state.save_problem = none
    state.storage.keep(state.app.map.desk) catch e { state.save_problem = "{e}" }
  }

  if state.save_problem is some(problem) {
    // The first takes its rows from the page. The second lies over it, so that on a low terminal
    // neither a form nor a long page can hide the warning.
    save_warning(problem)
    ui.overlay(:bottom_left, width: :fill, () => save_warning(problem))
  }
}

fn save_warning(problem: Str) {
  ui.text("Not saved: {problem}", style: Style { color: :red, bold: true, reverse: true })
}

fn export_to(path: Path, edit app: App) {
  if app.monitor() is none { return app.warn("Add a monitor first.") }

  exported = Export(app.map)
  storage.write_export(path, exported) catch e { return app.warn("Not exported: {e}.") }
  app.tell_of_export("{path.display()}", exported.rects())
}

// Takes over the terminal, runs the view until it ends, and then puts the terminal back.
// Returns the exit code.
fn run_on_screen(edit state: State, export_path: Path) -> u8 {
  (ending, received) = terminal.full_screen(time_to_stop, screen => with ScreenIo = screen.io() {
    ui.run(edit state, keys_only, (edit draft, edit provider) => with ui.View = edit provider {
      view.show(edit draft.app)
      if ui.is_pressed(:char('x')) { export_to(export_path, edit draft.app) }
      autosave(edit draft)
    })
  })

  // If a signal stopped the program, it exits by that signal once main has returned.
  if received is some(signal) { Signals.exit_with_signal(signal) }
  match ending {
    :quit => 0
    :interrupted => 130  // as a shell reports Ctrl-C
  }
}

fn main() -> u8 {
  options = cli.read<Options>("deskmap") catch e { return cli.report(e) }
  storage = Storage.open(options.desk.path()) catch e {
    return io.report(1, "deskmap: can't read the desk: {e}")
  }

  var state = State { app: App(storage.saved_desk()), storage }
  exit_code: u8 = run_on_screen(edit state, options.export.path()) catch e {
    io.report(1, "deskmap: can't use the terminal: {e}")
  }

  // The desk is saved however the session ended, even if the terminal went away.
  state.storage.keep(state.app.map.desk) catch e {
    Console.print(desk_file.encode(state.app.map.desk))
    return io.report(1, "deskmap: can't save the desk, so it's printed above: {e}")
  }

  exit_code
}
