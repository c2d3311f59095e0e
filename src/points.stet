// The arrangement is measured in points, which are as large as a pixel or larger. This converts
// between the two, along one side of a screen as it stands.
import ./geometry { Axis, Span }
import ./monitor { Monitor }

// The point that a pixel's centre lies in. A pixel that's off the screen gets a point that's off
// it.
pub spec fn point_of(monitor: Monitor, axis: Axis, pixel: Int) -> Int {
  ((2 * pixel + 1) * monitor.points(axis)).floor_div(2 * monitor.pixels(axis))
}

// The points that `pixels` lie in.
pub fn points_holding(monitor: Monitor, axis: Axis, pixels: Span) -> Span {
  require 0 <= pixels.start < pixels.end <= monitor.pixels(axis)
  claim result.start == point_of(monitor, axis, pixels.start)
  claim result.end == point_of(monitor, axis, pixels.end - 1) + 1
  claim 0 <= result.start < result.end <= monitor.points(axis)

  (n, m) = (monitor.pixels(axis), monitor.points(axis))
  Span { start: (2 * pixels.start + 1) * m / (2 * n), end: (2 * pixels.end - 1) * m / (2 * n) + 1 }
}

// The first pixel that lies in `point`, or in a later one.
fn first_pixel_from(monitor: Monitor, axis: Axis, point: Int) -> Int {
  require 0 <= point <= monitor.points(axis)
  claim every pixel: Int {
    (result <= pixel) == (point <= point_of(monitor, axis, pixel))
  }

  (n, m) = (monitor.pixels(axis), monitor.points(axis))
  (2 * n * point + m - 1) / (2 * m)
}

// The pixels that lie in `points`. Every point has at least one.
pub fn pixels_lying_in(monitor: Monitor, axis: Axis, points: Span) -> Span {
  require 0 <= points.start < points.end <= monitor.points(axis)
  claim every pixel: Int {
    (result.start <= pixel < result.end)
      == (points.start <= point_of(monitor, axis, pixel) < points.end)
  }

  claim 0 <= result.start < result.end <= monitor.pixels(axis)

  Span {
    start: first_pixel_from(monitor, axis, points.start),
    end: first_pixel_from(monitor, axis, points.end),
  }
}
