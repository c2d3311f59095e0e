// Draws screens as boxes of terminal cells.
import extra/tui { Color, Frame, Style }
import ./edge_map { EdgeMap, Run }
import ./geometry { Axis, Rect, Side, Span }
import ./monitor { Monitor }
import ./pen { Pen, Spot }
import ./ruler { Ruler }
import ./wording

// What a cell of a screen's border says about the edge pixels under it. The lines differ as well
// as the colours, for terminals that have none.
pub table Mark | across: Str | down: Str | color: Color | meaning: Str {
  crossing     | "┄"         | "┆"       | :green       | "crossing"
  dead_end     | "━"         | "┃"       | :red         | "dead end"
  both         | "╍"         | "╏"       | :yellow      | "some of each"
}

// Fits rectangles into a frame, centred and to scale. A cell is about twice as tall as it's wide.
type Camera { centre: (Int, Int), columns: Size, rows: Size, units_per_column: F64 }

fn Camera.new(rects: [Rect], frame: Frame) -> Camera {
  require not rects.is_empty()

  var (x, y) = (rects[0].x, rects[0].y)
  for rect in rects { (x, y) = (x.hull(rect.x), y.hull(rect.y)) }
  Camera {
    centre: (x.middle(), y.middle()),
    columns: frame.columns,
    rows: frame.rows,
    units_per_column: max(
      F64(x.size()) / F64(max(frame.columns, 1)),
      F64(y.size()) / F64(2 * max(frame.rows, 1)),
    ),
  }
}

// The middle of the frame, in cells and in units, and the units in a cell.
fn Camera.scale(self, axis: Axis) -> (F64, Int, F64) {
  match axis {
    :horizontal => (F64(@columns) / 2.0, @centre.0, @units_per_column)
    :vertical => (F64(@rows) / 2.0, @centre.1, 2.0 * @units_per_column)
  }
}

// Where `point` is in the frame, in cells.
fn Camera.position(self, axis: Axis, point: Int) -> F64 {
  (middle, centre, units) = @scale(axis)
  middle + F64(point - centre) / units
}

// The boundary between cells that's nearest to `point`.
fn Camera.boundary(self, axis: Axis, point: Int) -> Int {
  @position(axis, point).round().to_int() else panic("the point is in view")
}

fn Camera.point_at(self, axis: Axis, boundary: Int) -> Int {
  (middle, centre, units) = @scale(axis)
  centre + (((F64(boundary) - middle) * units).round().to_int() else panic("the cell is in view"))
}

// However small a screen is, it gets the four cells of its corners.
fn Camera.cells(self, rect: Rect) -> Rect {
  (left, top) = (@boundary(:horizontal, rect.x.start), @boundary(:vertical, rect.y.start))
  (right, bottom) = (@boundary(:horizontal, rect.x.end), @boundary(:vertical, rect.y.end))
  Rect(left, top, max(right - left, 2), max(bottom - top, 2))
}

// Draws the desk as it stands, with its crossings and dead ends.
pub fn draw_desk(edit frame: Frame, map: EdgeMap, unreachable: [Text], selected: Size, pen: Pen?) {
  camera = Camera(map.desk.monitors.map(monitor => monitor.outline()), frame)
  if pen is some(held) { draw_trail(edit frame, camera, map, held) }
  for screen, monitor in map.desk.monitors {
    box = camera.cells(monitor.outline())
    for side in Side.all { draw_marks(edit frame, camera, box, map, screen, side) }
    draw_corners(edit frame, box)
    draw_label(
      edit frame,
      box,
      label(map, unreachable, screen, selected, wording.resolution(monitor)),
    )
  }

  if pen is some(held) {
    (column, row) = camera.cell_of(map, held.spot)
    frame.put(column, row, "●", Style { color: :cyan, bold: true })
  }
}

// Draws the arrangement that's exported, with each screen at its size in points.
pub fn draw_arrangement(
  edit frame: Frame,
  map: EdgeMap,
  rects: [Rect],
  unreachable: [Text],
  selected: Size,
) {
  camera = Camera(rects, frame)
  for screen, rect in rects {
    box = camera.cells(rect)
    for side in Side.all {
      cells = inner_cells(box, side.axis.other())
      glyph = if side.axis is :horizontal { "│" } else { "─" }
      for cell in cells.start..cells.end {
        put_on_side(edit frame, box, side, cell, glyph, Style {})
      }
    }

    draw_corners(edit frame, box)
    size = wording.size_in_points(map.desk.monitors[screen])
    draw_label(edit frame, box, label(map, unreachable, screen, selected, size))
  }
}

fn Camera.cell_of(self, map: EdgeMap, spot: Spot) -> (Int, Int) {
  monitor = map.desk.monitors[spot.screen]
  (@line_of(monitor, :horizontal, spot.x), @line_of(monitor, :vertical, spot.y))
}

// The column or row that shows a pixel. It's on the border just when the pixel is on the edge.
fn Camera.line_of(self, monitor: Monitor, axis: Axis, pixel: Int) -> Int {
  (ruler, cells) = (Ruler(monitor, axis), inner_cells(@cells(monitor.outline()), axis))
  if pixel == 0 or cells.is_empty() { return cells.start - 1 }
  if pixel == ruler.pixels - 1 { return cells.end }
  @position(axis, ruler.centre(pixel)).floor().to_int_clamped(cells.start, cells.end - 1)
}

fn draw_trail(edit frame: Frame, camera: Camera, map: EdgeMap, pen: Pen) {
  for stroke in pen.trail {
    (from, to) = (camera.cell_of(map, stroke.from), camera.cell_of(map, stroke.to))
    for column in min(from.0, to.0)..=max(from.0, to.0) {
      for row in min(from.1, to.1)..=max(from.1, to.1) {
        frame.put(column, row, "·", Style { color: :cyan })
      }
    }
  }
}

// The cells of a box's side, without its corners.
fn inner_cells(box: Rect, axis: Axis) -> Span {
  Span { start: box.span(axis).start + 1, end: box.span(axis).end - 1 }
}

fn put_on_side(edit frame: Frame, box: Rect, side: Side, cell: Int, glyph: Str, style: Style) {
  line = if side.is_forward { box.span(side.axis).end - 1 } else { box.span(side.axis).start }
  match side.axis {
    :horizontal => frame.put(line, cell, glyph, style)
    :vertical => frame.put(cell, line, glyph, style)
  }
}

fn draw_marks(
  edit frame: Frame,
  camera: Camera,
  box: Rect,
  map: EdgeMap,
  screen: Size,
  side: Side,
) {
  along = side.axis.other()
  (cells, ruler, runs) = (inner_cells(box, along), map.ruler(screen, side), map.runs(screen, side))
  for cell in cells.start..cells.end {
    // The first and last cells also stand for the pixels under the corners.
    first = if cell == cells.start { 0 } else { ruler.pixel_near(camera.point_at(along, cell)) }
    last = if cell == cells.end - 1 {
      ruler.pixels - 1
    } else {
      ruler.pixel_near(camera.point_at(along, cell + 1))
    }

    mark = mark_for(runs, Span { start: first, end: last + 1 })
    glyph = if along is :horizontal { mark.across } else { mark.down }
    put_on_side(edit frame, box, side, cell, glyph, Style { color: mark.color })
  }
}

fn mark_for(runs: [Run], pixels: Span) -> Mark {
  under = runs.filter(run => run.pixels.overlaps(pixels))
  if under.all(run => run.seam is none) { return :dead_end }
  if under.any(run => run.seam is none) { :both } else { :crossing }
}

fn draw_corners(edit frame: Frame, box: Rect) {
  frame.put(box.x.start, box.y.start, "┌", Style {})
  frame.put(box.x.end - 1, box.y.start, "┐", Style {})
  frame.put(box.x.start, box.y.end - 1, "└", Style {})
  frame.put(box.x.end - 1, box.y.end - 1, "┘", Style {})
}

// The lines to write on a screen, the most important first.
fn label(
  map: EdgeMap,
  unreachable: [Text],
  screen: Size,
  selected: Size,
  size: Str,
) -> List<tui.Run> {
  monitor = map.desk.monitors[screen]
  name = if screen == selected { "[{monitor.name}]" } else { "{monitor.name}" }
  var lines: List<tui.Run> = [
    tui.Run { text: name, style: Style { bold: true, reverse: screen == selected } },
  ]
  if unreachable.has(monitor.name) {
    lines.push(tui.Run { text: "unreachable", style: Style { color: :red, bold: true } })
  }

  lines.push(tui.Run { text: size, style: Style { dim: true } })
  if screen == 0 {
    lines.push(tui.Run { text: "main", style: Style { dim: true } })
  }

  lines
}

fn draw_label(edit frame: Frame, box: Rect, lines: [tui.Run]) {
  (columns, rows) = (inner_cells(box, :horizontal), inner_cells(box, :vertical))

  // A box with no inside has its name on its top border.
  shown = lines.first_items(max(rows.size(), 1))
  top = if rows.is_empty() { box.y.start } else { rows.start + (rows.size() - shown.size) / 2 }
  for offset, line in shown {
    text = tui.truncate(line.text, columns.size())
    frame.put(
      columns.start + (columns.size() - tui.display_width(text)) / 2,
      top + offset,
      text,
      line.style,
    )
  }
}
