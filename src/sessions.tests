// Drives the real main on a simulated machine, for the tests that run it in a scenario.
import extra/tui
import server/scenarios { HostProcess, read_file, wait, write_file }

// A running copy of the program, and the size of its terminal.
pub data Session { process: HostProcess, columns: tui.Dimension, rows: tui.Dimension }

// `desk` is what the desk's file holds, or none for a new desk.
pub fn Session.open(
  desk: Str?,
  columns: tui.Dimension = 80,
  rows: tui.Dimension = 24,
  export: Str = "out.json",
) -> Session {
  if desk is some(text) { write_file("desk.json", text) }
  process = scenarios.start_command("desk.json {export}", has_terminal: true)
  process.resize(columns, rows)
  wait(1s)
  Session { process, columns, rows }
}

// Also leaves time for a change to be saved.
pub fn Session.press(self, keys: Str) {
  @process.type_text(keys)
  wait(1s)
}

pub table Page | key: Str {
  placing      | ""
  pen          | "p"
  arrangement  | "v"
  adding       | "a"
  editing      | "e"
  gap          | "g"
  guard        | "c"
}

pub fn Session.go_to(self, page: Page) {
  @press("\x1b")
  @press(page.key)
}

pub fn Session.screen(self) -> Text {
  var screen = tui.Pane.new(@columns, @rows, 0)
  _ = screen.push(@process.terminal_output())
  screen.frame(0).text()
}

pub fn Session.shows(self, text: Str) -> Bool { @screen().contains(text) }

pub fn Session.quit(self) -> Int? {
  @press("\x1b")
  @process.type_text("q")
  @process.wait_for_exit(1s)
}

pub fn desk_text() -> Text {
  read_file("desk.json") else panic("the desk's file is missing")
}
