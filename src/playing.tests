// Presses keys on an App and draws it, with no terminal and no files. To run all of main, see
// sessions.tests.
import extra/term_ui as ui
import ./app { App }
import ./desk { Desk }
import ./view
import ./wording

// Returns the screen. An Esc in `keys` is pressed by itself, whatever follows it. alt.tests has the
// other reading.
pub fn play(edit app: App, keys: Str, size: (Int, Int) = (80, 24)) -> Text {
  var session = ui.Session.new(size)
  session.send_keys(keys, uses_alt: false)
  session.render((edit provider) => with ui.View = edit provider { view.show(edit app) }).text()
}

pub data Played { desk: Desk, screen: Text }

// How things stand once `keys` have been pressed on a desk that was just opened.
pub fn after(desk: Desk, keys: Str, size: (Int, Int) = (80, 24)) -> Played {
  var app = App(desk)
  screen = play(edit app, keys, size)
  Played { desk: app.map.desk, screen }
}

pub fn Played.shows(self, text: Str) -> Bool { @screen.contains(text) }

// The first monitor's Left, Up and rotation.
pub fn Played.stance(self) -> Text {
  monitor = @desk.monitors[0]
  "{wording.mm(monitor.left)}, {wording.mm(monitor.bottom)} at {monitor.rotation}"
}

pub fn Played.scales(self) -> List<Int> { @desk.monitors.map(monitor => monitor.scale) }

// A terminal on which the arrangement's heading takes one line.
pub const wide = (120, 24)

// What the arrangement's heading says of it.
pub fn Played.summary(self) -> Text { @screen.lines()[0].trim().trim_prefix("Pixel arrangement  ") }

// The keys that edit the selected monitor's scale, which is the form's last field.
pub fn set_scale(typed: Str) -> Text { "e\t\t\t\t\t\t\t{typed}\r" }
