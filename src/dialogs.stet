// The forms that open over the map.
import extra/term_ui as ui
import extra/tui { Style }
import ./app { App }
import ./form { Field }

pub fn show(edit app: App) {
  title = match app.dialog {
    :closed => return
    :monitor(form) => if form.is_new { "Add a monitor" } else { "Edit {form.base.name}" }
    :setting(field, _) => field.heading
  }

  ui.dialog("form", title, width: :fixed(68), () => {
    is_entered = fields(edit app)
    ui.text(app.notice.text, style: Style { color: :red, bold: true })
    ui.label("Blank keeps the value shown. Tab: next. Enter: OK. Esc: cancel.", style: Style {
      dim: true,
    })

    if is_entered { app.submit() }
    if ui.is_pressed(:escape) { app.dialog = :closed }
  })
}

// Returns true when Enter is pressed in any of them.
fn fields(edit app: App) -> Bool {
  var is_entered = false
  match edit app.dialog {
    :closed => {}
    :monitor(form) => for field in Field.all {
      if input(field.title, edit form.typed[Int(field)], field.value(form.base), field.hint) {
        is_entered = true
      }
    }
    :setting(field, typed) => {
      is_entered = input(field.title, edit typed, field.value(app.map.desk), "mm")
    }
  }

  is_entered
}

fn input(title: Str, edit typed: Text, current: Str, hint: Str) -> Bool {
  var is_entered = false
  ui.row(gap: 1, () => {
    ui.label(title, style: Style { bold: ui.has_focus(title) }, width: :fixed(10))
    is_entered = ui.text_input(title, edit typed, placeholder: current)
    ui.label(hint, style: Style { dim: true }, width: :fill)
  })

  is_entered
}
