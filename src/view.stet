// What the screen shows.
import extra/term_ui as ui
import extra/tui { Run, Style }
import ./app { App }
import ./dialogs
import ./drawing { Mark }
import ./geometry { Side }
import ./keys
import ./monitor { Monitor }
import ./wording

const alarm = Style { color: :red, bold: true }

pub fn show(edit app: App) {
  title_line()
  if app.monitor() is some(monitor) {
    pen = if app.mode is :pen(held) { held } else { none }
    ui.canvas(
      (edit frame) => drawing.draw_desk(edit frame, app.map, app.unreachable, app.selected, pen)
    )
    reach_line(app)
    edge_details(app, monitor)
  } else {
    ui.spacer()
    ui.label("The desk is empty. Press a to add a monitor.", align: :center)
    ui.spacer()
  }

  notice_line(app)
  key_help(app)
  keys.handle(edit app)
  dialogs.show(edit app)
}

// An open dialog shows the notice itself.
fn notice_line(app: App) {
  style = if app.notice.is_warning { alarm } else { Style { color: :cyan } }
  ui.text(if app.dialog is :closed { app.notice.text } else { "" }, style: style)
}

// Each key stays on one row with its words.
fn key_help(app: App) {
  var runs = List<Run>()
  for (key, action) in keys.help(app) {
    runs.push(Run { text: key, style: Style { bold: true } })
    runs.push(Run { text: " {action}".replace(" ", "\u{a0}") + "  ", style: Style { dim: true } })
  }

  ui.styled_text(runs)
}

fn title_line() {
  var legend = List<Run>()
  for mark in Mark.all {
    legend.push(Run { text: "  {mark.across.repeat(2)}", style: Style { color: mark.color } })
    legend.push(Run { text: " {mark.meaning}", style: Style { dim: true } })
  }

  ui.row(() => {
    ui.label("Desk map", style: Style { bold: true })
    ui.spacer()
    ui.styled_text(legend, wraps: false)
  })
}

fn reach_line(app: App) {
  main = app.map.desk.monitors[0].name
  if app.unreachable.is_empty() {
    return ui.label("Every screen can be reached from {main}.", style: Style { color: :green })
  }

  ui.column(height: :at_most(3), () => {
    ui.text("Can't be reached from {main}: {app.unreachable.join(", ")}", style: alarm)
  })
}

fn heading(name: Str, rest: Str) {
  ui.styled_text(
    [Run { text: name, style: Style { bold: true } }, Run { text: "  {rest}" }],
    wraps: false,
  )
}

fn edge_line(side: Side, parts: [Run]) {
  var runs: List<Run> = [Run { text: "  {side.name.pad_end(6)}", style: Style { dim: true } }]
  for part in parts { runs.push(Run { ..part, text: "  {part.text}" }) }
  ui.styled_text(runs)
}

fn edge_details(app: App, monitor: Monitor) {
  about = if app.mode is :pen(pen) {
    wording.pen_position(app.map, pen.spot)
  } else {
    wording.measurements(monitor)
  }

  heading(monitor.name, about)
  for side in Side.all {
    edge_line(side, app.map.runs(app.selected, side).map(run => {
      mark: Mark = if run.seam is none { :dead_end } else { :crossing }
      Run { text: wording.run_text(app.map, run, side), style: Style { color: mark.color } }
    }))
  }
}
