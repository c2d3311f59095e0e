// A stand-in for the pointer, which follows the edge map and leaves a trail.
import ./edge_map { EdgeMap, EdgePixel }
import ./geometry { Axis, Side }

// An older trail than this only clutters the map.
const trail_length = 40

// A pixel of a screen as it stands, counted from its upper left corner.
pub data Spot { screen: Size, x: Int, y: Int }

pub fn Spot.at(self, axis: Axis) -> Int {
  if axis is :horizontal { @x } else { @y }
}

fn Spot.with_at(self, axis: Axis, pixel: Int) -> Spot {
  if axis is :horizontal { Spot { ..self, x: pixel } } else { Spot { ..self, y: pixel } }
}

// A straight line on one screen.
pub data Stroke { from: Spot, to: Spot }

pub type Pen { pub readonly spot: Spot, pub readonly trail: List<Stroke> = [] }

pub type Outcome = moved | crossed(EdgePixel, EdgePixel) | stopped(EdgePixel)

// Starts in the middle of a screen.
pub fn Pen.new(map: EdgeMap, screen: Size) -> Pen {
  monitor = map.desk.monitors[screen]
  Pen {
    spot: Spot { screen, x: monitor.pixels(:horizontal) / 2, y: monitor.pixels(:vertical) / 2 },
  }
}

// The last column or row of a screen towards `side`.
fn edge_line(map: EdgeMap, screen: Size, side: Side) -> Int {
  if side.is_forward { map.desk.monitors[screen].pixels(side.axis) - 1 } else { 0 }
}

// A move ends as soon as it has crossed, so that the opposite move comes straight back.
pub fn Pen.move(edit self, map: EdgeMap, side: Side, distance: Int) -> Outcome {
  room = (edge_line(map, @spot.screen, side) - @spot.at(side.axis)).abs()
  @draw_to(@spot.with_at(side.axis, @spot.at(side.axis) + side.sign() * min(distance, room)))
  if distance <= room { return :moved }

  from = EdgePixel { screen: @spot.screen, side, pixel: @spot.at(side.axis.other()) }
  to = map.cross(from) else return :stopped(from)
  @spot = Spot { screen: to.screen, x: to.pixel, y: to.pixel }.with_at(
    side.axis,
    edge_line(map, to.screen, to.side),
  )
  :crossed(from, to)
}

fn Pen.draw_to(edit self, to: Spot) {
  if to == @spot { return }
  if @trail.size == trail_length { _ = @trail.remove(0) }
  @trail.push(Stroke { from: @spot, to })
  @spot = to
}
