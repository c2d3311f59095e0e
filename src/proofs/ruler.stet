// Why `carry` keeps the pointer level, and brings it back to where it left.
part of ruler

pub proof fn comes_back(a: Ruler, b: Ruler, stretch: Span, from: Span, to: Span, pixel: Int) {
  require a.covers(stretch, from), b.covers(stretch, to), from.has(pixel)
  claim is_within_a_pixel(a, b, pixel, carried(carried(pixel, from, to), to, from))

  (n, m, i) = (from.end - from.start, to.end - to.start, pixel - from.start)
  there = (2 * i + 1) * m / (2 * n)
  back = (2 * there + 1) * n / (2 * m)
  slip = (back - i).abs()

  // This bounds the slip in pixels, and the next step turns that into real lengths.
  slip_is_half_a_step(n, m, i, there, back)
  if slip >= 2 {
    (a_size, b_size) = (a.span.end - a.span.start, b.span.end - b.span.start)
    slip_fits_pitch(slip, n, m, stretch.end - stretch.start, a_size, a.pixels, b_size, b.pixels)
  }
}

// Going from n pixels to m and back slips by at most half of n / m, plus half a pixel.
proof fn slip_is_half_a_step(n: Int, m: Int, i: Int, there: Int, back: Int) {
  require n >= 1, m >= 1, i >= 0
  require there == (2 * i + 1) * m / (2 * n), back == (2 * there + 1) * n / (2 * m)
  claim (2 * (back - i).abs() - 1) * m <= n
}

proof fn slip_fits_pitch(
  slip: Int,
  n: Int,
  m: Int,
  stretch: Int,
  a_size: Int,
  a_pixels: Int,
  b_size: Int,
  b_pixels: Int,
) {
  require slip >= 2, m >= fewest_pixels, (2 * slip - 1) * m <= n
  require a_size >= 1, a_pixels >= 1, b_size >= 1, b_pixels >= 1
  require (n - 1) * a_size < stretch * a_pixels, stretch * b_pixels < (m + 1) * b_size
  claim slip * (a_size * b_pixels) <= b_size * a_pixels

  // This is the step that needs `fewest_pixels`. The rest is that the stretch is longer than n - 1
  // pixels of one ruler, and shorter than m + 1 of the other.
  prove slip * (m + 1) <= n - 1
}

pub proof fn stays_level(a: Ruler, b: Ruler, stretch: Span, from: Span, to: Span, pixel: Int) {
  require a.covers(stretch, from), b.covers(stretch, to), from.has(pixel)
  claim is_level(a, pixel, b, carried(pixel, from, to))

  // The pixel's centre is `share / whole` of the way along `from`. Both it and the pixel that it's
  // carried to are near the point that's as far along the stretch.
  (n, m, i) = (from.end - from.start, to.end - to.start, pixel - from.start)
  (share, whole) = (2 * i + 1, 2 * n)
  there = share * m / whole

  (a_size, b_size) = (a.span.end - a.span.start, b.span.end - b.span.start)
  point = (whole - share) * stretch.start + share * stretch.end
  near_point(a, stretch, from, share, whole, i, 0)
  near_point(b, stretch, to, share, whole, there, 1)
  (a_centre, b_centre) = (a.scaled_centre(pixel), b.scaled_centre(to.start + there))
  near_each_other(point, whole, a_centre, a.pixels, a_size, b_centre, b.pixels, 2 * b_size)
}

// If the centre of the pixel at `offset` is within `slack` half pixels of `share / whole` of the
// way along `pixels`, it's within one more of the point that's as far along the stretch.
proof fn near_point(
  ruler: Ruler,
  stretch: Span,
  pixels: Span,
  share: Int,
  whole: Int,
  offset: Int,
  slack: Int,
) {
  require ruler.covers(stretch, pixels), 0 <= share <= whole
  require (whole * (2 * offset + 1) - 2 * share * (pixels.end - pixels.start)).abs()
    <= slack * whole
  claim (
    whole * ruler.scaled_centre(pixels.start + offset)
      - 2 * ruler.pixels * ((whole - share) * stretch.start + share * stretch.end)
  ).abs() <= whole * ((slack + 1) * (ruler.span.end - ruler.span.start))

  size = ruler.span.end - ruler.span.start
  at_start = ruler.scaled_centre(pixels.start) - size - 2 * ruler.pixels * stretch.start
  at_end = ruler.scaled_centre(pixels.end) - size - 2 * ruler.pixels * stretch.end
  rounding = whole * (2 * offset + 1) - 2 * share * (pixels.end - pixels.start)
  scale_bound(at_start, size, whole - share)
  scale_bound(at_end, size, share)
  scale_bound(rounding, slack * whole, size)
}

proof fn near_each_other(
  point: Int,
  whole: Int,
  a: Int,
  a_pixels: Int,
  a_error: Int,
  b: Int,
  b_pixels: Int,
  b_error: Int,
) {
  require whole >= 1, a_pixels >= 1, b_pixels >= 1
  require (whole * a - 2 * a_pixels * point).abs() <= whole * a_error
  require (whole * b - 2 * b_pixels * point).abs() <= whole * b_error
  claim (a * b_pixels - b * a_pixels).abs() <= a_error * b_pixels + b_error * a_pixels

  scale_bound(whole * a - 2 * a_pixels * point, whole * a_error, b_pixels)
  scale_bound(whole * b - 2 * b_pixels * point, whole * b_error, a_pixels)
}

proof fn scale_bound(value: Int, bound: Int, factor: Int) {
  require value.abs() <= bound, factor >= 0
  claim -(bound * factor) <= value * factor <= bound * factor
}

pub proof fn centre_is_in(ruler: Ruler, stretch: Span, pixels: Span, pixel: Int) {
  require ruler.covers(stretch, pixels), pixels.has(pixel)
  claim stretch.has(ruler.centre(pixel))
}

// If a stretch keeps `margin` from the ruler's ends, so do the centres of its pixels.
pub proof fn keeps_margin(ruler: Ruler, margin: Int, stretch: Span, pixels: Span, pixel: Int) {
  require ruler.covers(stretch, pixels), pixels.has(pixel)
  require ruler.span.start + margin <= stretch.start, stretch.end <= ruler.span.end - margin

  spec length = ruler.span.end - ruler.span.start
  claim 2 * ruler.pixels * margin
    <= (2 * pixel + 1) * length
    < 2 * ruler.pixels * length - 2 * ruler.pixels * margin
}
