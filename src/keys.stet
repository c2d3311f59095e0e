// What each key does.
import extra/term_ui as ui
import ./app { App }

pub fn handle(edit app: App) {
  if ui.is_pressed(:tab, help: "next") { app.select_next(1) }
  if ui.is_pressed(:tab, mods: :shift) { app.select_next(-1) }
  if ui.is_pressed(:char('q'), help: "quit") { ui.quit() }
}
