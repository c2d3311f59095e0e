// What the screen shows.
import extra/term_ui as ui
import extra/tui { Run, Style }
import ./app { App }
import ./dialogs
import ./drawing { Mark }
import ./geometry { Rect, Side }
import ./judging { Flaws, worst_jump, worst_jump_of_all }
import ./keys
import ./monitor { Monitor }
import ./pen { Pen }
import ./wording

const alarm = Style { color: :red, bold: true }

pub fn show(edit app: App) {
  if app.monitor() is some(monitor) {
    match app.mode {
      :placing => desk_page(app, monitor, none)
      :pen(pen) => desk_page(app, monitor, pen)
      :arrangement(rects, flaws) => arrangement_page(app, monitor, rects, flaws)
    }
  } else {
    ui.label("Desk map", style: Style { bold: true })
    ui.spacer()
    ui.label("The desk is empty. Press a to add a monitor.", align: :center)
    ui.spacer()
  }

  notice_line(app)
  key_help(app)
  keys.handle(edit app)
  dialogs.show(edit app)
}

// An open dialog shows the notice itself.
fn notice_line(app: App) {
  style = if app.notice.is_warning { alarm } else { Style { color: :cyan } }
  ui.text(if app.dialog is :closed { app.notice.text } else { "" }, style: style)
}

// Each key stays on one row with its words.
fn key_help(app: App) {
  var runs = List<Run>()
  for (key, action) in keys.help(app) {
    runs.push(Run { text: key, style: Style { bold: true } })
    runs.push(Run { text: " {action}".replace(" ", "\u{a0}") + "  ", style: Style { dim: true } })
  }

  ui.styled_text(runs)
}

fn title_with_legend(title: Str) {
  var legend = List<Run>()
  for mark in Mark.all {
    legend.push(Run { text: "  {mark.across.repeat(2)}", style: Style { color: mark.color } })
    legend.push(Run { text: " {mark.meaning}", style: Style { dim: true } })
  }

  ui.row(() => {
    ui.label(title, style: Style { bold: true })
    ui.spacer()
    ui.styled_text(legend, wraps: false)
  })
}

fn reach_line(app: App) {
  main = app.map.desk.monitors[0].name
  if app.unreachable.is_empty() {
    return ui.label("Every screen can be reached from {main}.", style: Style { color: :green })
  }

  ui.text("Can't be reached from {main}: {app.unreachable.join(", ")}", style: alarm)
}

fn heading(name: Str, rest: Str, wraps: Bool = false) {
  ui.styled_text(
    [Run { text: name, style: Style { bold: true } }, Run { text: "  {rest}" }],
    wraps: wraps,
  )
}

fn edge_line(side: Side, parts: [Run]) {
  var runs: List<Run> = [Run { text: "  {side.name.pad_end(6)}", style: Style { dim: true } }]
  for part in parts { runs.push(Run { ..part, text: "  {part.text}" }) }
  ui.styled_text(runs)
}

fn desk_page(app: App, monitor: Monitor, pen: Pen?) {
  title_with_legend(if pen is none { "Desk map" } else { "Test pen" })
  ui.canvas(
    (edit frame) => drawing.draw_desk(edit frame, app.map, app.unreachable, app.selected, pen)
  )
  reach_line(app)
  about =
    pen.map(held => wording.pen_position(app.map, held.spot)) else wording.measurements(monitor)
  heading(monitor.name, about, wraps: pen is none)
  for side in Side.all {
    edge_line(side, app.map.runs(app.selected, side).map(run => {
      mark: Mark = if run.seam is none { :dead_end } else { :crossing }
      Run { text: wording.run_text(app.map, run, side), style: Style { color: mark.color } }
    }))
  }
}

fn arrangement_page(app: App, monitor: Monitor, rects: [Rect], flaws: Flaws) {
  summary = wording.arrangement_summary(app.map, flaws, worst_jump_of_all(app.map, rects))
  heading("Pixel arrangement", summary, wraps: true)
  ui.canvas(
    (edit frame) => drawing.draw_arrangement(
      edit frame,
      app.map,
      rects,
      app.unreachable,
      app.selected,
    )
  )
  if not flaws.reversed_pairs.is_empty() {
    ui.text("The wrong way round: {wording.pairs(app.map, flaws.reversed_pairs)}", style: alarm)
  }

  reach_line(app)
  rect = rects[app.selected]
  place = "{wording.size_in_points(monitor)} at {rect.x.start}, {rect.y.start} in points"
  heading(monitor.name, "{place}, {wording.scale(monitor)}", wraps: true)
  for side in Side.all {
    contacts = flaws.extra_contacts
      .filter(contact => contact.screen == app.selected and contact.side == side)
      .map(contact => Run {
        text: "{app.map.desk.monitors[contact.other].name}: extra",
        style: alarm,
      })

    crossings = app.map.runs(app.selected, side).filter_map(run => {
      seam = try run.seam
      name = app.map.desk.monitors[seam.entry(side).screen].name
      jump = worst_jump(app.map, seam, side, rects)
        else return Run { text: "{name}: lost", style: alarm }
      Run { text: "{name}: jumps up to {jump.to_fixed(0)} mm" }
    })

    edge_line(side, contacts + crossings)
  }
}
