// The pixels along one edge of a picture, and where they really are.
part proofs/ruler

import ./geometry { Axis, Span }
import ./monitor { Monitor, PixelCount }

// `pixels` of them share `span` equally. The span is on the desk, in tenths of a millimetre.
pub data Ruler { span: Span, pixels: PixelCount }
  where -100_000_000 <= span.start < span.end <= 100_000_000

pub fn Ruler.new(monitor: Monitor, axis: Axis) -> Ruler {
  claim result.span == if axis is :horizontal { monitor.picture().x } else { monitor.picture().y }
  claim result.pixels == monitor.pixels(axis)

  Ruler { span: monitor.picture().span(axis), pixels: monitor.pixels(axis) }
}

// The same edge, marked off in the arrangement's points in place of pixels.
pub fn Ruler.of_points(monitor: Monitor, axis: Axis) -> Ruler {
  Ruler { span: monitor.picture().span(axis), pixels: monitor.points(axis) }
}

// Where a pixel's centre is on the desk, times `2 * pixels` so that it's exact.
pub spec fn Ruler.scaled_centre(self, pixel: Int) -> Int {
  2 * @pixels * @span.start + (2 * pixel + 1) * (@span.end - @span.start)
}

// Where a pixel's centre is on the desk, rounded down.
pub fn Ruler.centre(self, pixel: Int) -> Int {
  require 0 <= pixel < @pixels

  @span.start + (2 * pixel + 1) * @span.size() / (2 * @pixels)
}

// Where a pixel's centre is on the desk in millimetres, to show to a person.
pub fn Ruler.centre_mm(self, pixel: Int) -> F64 {
  (F64(@span.start) + (F64(pixel) + 0.5) * F64(@span.size()) / F64(@pixels)) / 10.0
}

// The first pixel whose centre is at or after `point`.
pub fn Ruler.first_from(self, point: Int) -> Int {
  require @span.start <= point <= @span.end
  claim 0 <= result <= @pixels
  claim @scaled_centre(result - 1) < 2 * @pixels * point <= @scaled_centre(result)

  (2 * @pixels * (point - @span.start) + @span.size() - 1) / (2 * @span.size())
}

// The pixel under `point`, or the one at the nearer end if it's off the picture.
pub fn Ruler.pixel_near(self, point: Int) -> Int {
  ((point - @span.start) * @pixels / @span.size()).clamp(0, @pixels - 1)
}

// The pixels whose centres are in `stretch`.
pub fn Ruler.pixels_in(self, stretch: Span) -> Span {
  Span { start: @first_from(stretch.start), end: @first_from(stretch.end) }
}

// What `carry` gives, in arithmetic that can't overflow.
pub spec fn carried(pixel: Int, from: Span, to: Span) -> Int {
  require from.start < from.end

  to.start + (2 * (pixel - from.start) + 1) * (to.end - to.start) / (2 * (from.end - from.start))
}

// Spreads the pixels of `from` evenly over those of `to`, and returns the one under `pixel`.
pub fn carry(pixel: Int, from: Span, to: Span) -> Int {
  require from.has(pixel) and not to.is_empty()
  claim to.has(result) and result == carried(pixel, from, to)

  to.start + (2 * (pixel - from.start) + 1) * to.size() / (2 * from.size())
}

// On a shorter stretch than this, rounding at the ends could bring the pointer back more than a
// pixel from where it left.
pub const fewest_pixels = 3

// Whether `pixels` are just those of the ruler whose centres are in `stretch`, and are enough to
// cross by.
pub spec fn Ruler.covers(self, stretch: Span, pixels: Span) -> Bool {
  0 <= pixels.start
    and pixels.start + fewest_pixels <= pixels.end <= @pixels
    and @scaled_centre(pixels.start - 1)
      < 2 * @pixels * stretch.start
      <= @scaled_centre(pixels.start)
    and @scaled_centre(pixels.end - 1) < 2 * @pixels * stretch.end <= @scaled_centre(pixels.end)
}

// The real sizes of a pixel of `own` and of `other`, both times `own.pixels * other.pixels`.
pub spec fn scaled_pitch(own: Ruler, other: Ruler) -> Int {
  (own.span.end - own.span.start) * other.pixels
}

pub spec fn coarser_pitch(a: Ruler, b: Ruler) -> Int { max(scaled_pitch(a, b), scaled_pitch(b, a)) }

// Two pixels of `own` are no further apart than one pixel of the coarser ruler.
pub spec fn is_within_a_pixel(own: Ruler, other: Ruler, left_at: Int, back_at: Int) -> Bool {
  (back_at - left_at).abs() * scaled_pitch(own, other) <= coarser_pitch(own, other)
}

// The centres of a pixel of each ruler are within one and a half pixels of the coarser ruler.
pub spec fn is_level(a: Ruler, a_pixel: Int, b: Ruler, b_pixel: Int) -> Bool {
  (a.scaled_centre(a_pixel) * b.pixels - b.scaled_centre(b_pixel) * a.pixels).abs()
    <= 3 * coarser_pitch(a, b)
}
