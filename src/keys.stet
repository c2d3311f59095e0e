// What each key does.
import extra/term_ui as ui
import extra/tui { Key }
import ./app { App }
import ./geometry { Side }
import ./monitor { Mm }
import ./wording

const turn_key: Key = :char('r')

// The letters are for terminals that don't send Shift with an arrow.
table direction_keys(side: Side) -> (Key, Char, Char) {
  :left   => (:left, 'h', 'H')
  :right  => (:right, 'l', 'L')
  :top    => (:up, 'k', 'K')
  :bottom => (:down, 'j', 'J')
}

fn is_moved(side: Side) -> Bool {
  (arrow, letter, _) = direction_keys(side)
  ui.is_pressed(arrow) or ui.is_pressed(:char(letter))
}

fn is_moved_far(side: Side) -> Bool {
  (arrow, _, capital) = direction_keys(side)
  ui.is_pressed(arrow, mods: :shift) or ui.is_pressed(:char(capital))
}

pub fn handle(edit app: App) {
  ui.intercept_keys(event => {
    app.begin_key(is_turn: event is :key(key, :plain) and key == turn_key)
    false
  })

  match app.mode {
    :placing => desk_keys(edit app)
    :pen(_) => pen_keys(edit app)
    :arrangement(_, _) => {}
  }

  if ui.is_pressed(:char('p')) {
    if app.mode is :pen(_) { app.go_back_to_placing() } else { app.pick_up_pen() }
  }

  if ui.is_pressed(:char('v')) {
    if app.mode is :arrangement(_, _) { app.go_back_to_placing() } else { app.show_arrangement() }
  }

  if ui.is_pressed(:escape) { app.go_back_to_placing() }
  if ui.is_pressed(:tab) { app.select_next(1) }
  if ui.is_pressed(:tab, mods: :shift) { app.select_next(-1) }
  if ui.is_pressed(:char('+')) or ui.is_pressed(:char('=')) { app.step = app.step.larger }
  if ui.is_pressed(:char('-')) { app.step = app.step.smaller }
  if ui.is_pressed(:char('q')) { ui.quit() }
}

fn desk_keys(edit app: App) {
  for side in Side.all {
    if is_moved(side) { app.slide(side) }
    if is_moved_far(side) { app.snap(side) }
  }

  if ui.is_pressed(:char('a')) { app.start_adding() }
  if ui.is_pressed(:char('e')) or ui.is_pressed(:enter) { app.start_editing() }
  if ui.is_pressed(:char('g')) { app.dialog = :setting(:gap, "") }
  if ui.is_pressed(:char('c')) { app.dialog = :setting(:guard, "") }
  if ui.is_pressed(turn_key) { app.rotate() }
  if ui.is_pressed(:char('d')) { app.remove() }
  if ui.is_pressed(:char('m')) { app.make_main() }
  if ui.is_pressed(:char('s')) { app.match_scales() }
  if ui.is_pressed(:char('u')) { app.undo() }
}

fn pen_keys(edit app: App) {
  for side in Side.all {
    if is_moved(side) { app.move_pen(side, app.step.size) }
    if is_moved_far(side) { app.move_pen(side, Int.max_value()) }
  }
}

// The keys that work now, and what each does.
pub fn help(app: App) -> List<(Text, Text)> {
  own: List<(Text, Text)> = match app.mode {
    :placing => [
      ("arrows", "move {wording.mm(Mm.units(app.step.size))} mm"),
      ("shift", "snap"),
      ("+-", "step"),
      ("a", "add"),
      ("e", "edit"),
      ("r", "rotate"),
      ("d", "delete"),
      ("g", "gap"),
      ("c", "corners"),
      ("m", "main"),
      ("s", "match"),
      ("u", "undo"),
    ]
    :pen(_) => [
      ("arrows", "move the pen {app.step.size} px"),
      ("+-", "step"),
      ("shift-arrows", "run to the edge and cross"),
      ("esc", "back"),
    ]
    :arrangement(_, _) => [("esc", "back")]
  }

  shared: List<(Text, Text)> = [
    ("tab", "next"),
    ("p", "pen"),
    ("v", "pixels"),
    ("x", "export"),
    ("q", "quit"),
  ]
  own + shared
}
