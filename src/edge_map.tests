import ./monitor { Monitor }
import ./samples { coarse, crowded_desk, desk_of, fine, guarded, raised_pair, trader_desk }

test "the pointer keeps its height between screens of different densities" {
  map = EdgeMap(raised_pair())
  expect map.cross(EdgePixel { screen: 0, side: :right, pixel: 100 })
    == EdgePixel { screen: 1, side: :left, pixel: 901 }
  expect map.cross(EdgePixel { screen: 1, side: :left, pixel: 900 })
    == EdgePixel { screen: 0, side: :right, pixel: 100 }
  expect map.cross(EdgePixel { screen: 0, side: :right, pixel: 400 }) is none
  expect map.cross(EdgePixel { screen: 0, side: :left, pixel: 100 }) is none
}

test "an edge is made of crossings and dead ends" {
  map = EdgeMap(desk_of([coarse("A", 0, 0).rotated(), coarse("B", 320, 0), fine("C", 320, 320)]))
  expect map.runs(0, :right).map(run => (run.pixels.start, run.pixels.end, run.seam is none))
    == [(0, 360, false), (360, 400, true), (400, 1000, false)]
  expect map.runs(0, :left) == [dead_end(0, :left, 0, 1000)]
}

// How many corners let the pointer out, by either of their edges.
fn open_corners(map: EdgeMap) -> Int {
  var count = 0
  for screen in 0..map.desk.monitors.size {
    for across in [Side.left, Side.right] {
      for down in [Side.top, Side.bottom] {
        is_open = [(across, down), (down, across)].any(((side, end)) => {
          pixel = if end.is_forward { map.ruler(screen, side).pixels - 1 } else { 0 }
          map.cross(EdgePixel { screen, side, pixel }) is not none
        })

        if is_open { count += 1 }
      }
    }
  }

  count
}

test "a guard closes all of the trader's corners, and keeps every crossing" {
  desk = trader_desk()
  (plain, held) = (EdgeMap(desk), EdgeMap(guarded(desk, 5)))
  expect open_corners(plain) == 14 and open_corners(held) == 0
  expect held.seams.size == plain.seams.size
}

// A plain model, in tenths of a millimetre, made from the monitors' measurements alone. `along`
// runs down a left or right edge and rightward along the others, and `out` is the way off it.
data Seen { along: (Int, Int), out: (Int, Int), frame: Int, pixels: Int }

fn seen(monitor: Monitor, side: Side) -> Seen {
  is_turned = monitor.rotation % 180 == 90
  (width, height) = if is_turned {
    (monitor.height, monitor.width)
  } else {
    (monitor.width, monitor.height)
  }

  (columns, rows) = if is_turned {
    (monitor.rows, monitor.columns)
  } else {
    (monitor.columns, monitor.rows)
  }

  frame = monitor.frame.units
  (left, low) = (monitor.left.units + frame, monitor.bottom.units + frame)
  (right, high) = (left + width.units, low + height.units)
  match side {
    :right => Seen { along: (-high, -low), out: (left, right), frame, pixels: rows }
    :left => Seen { along: (-high, -low), out: (-right, -left), frame, pixels: rows }
    :top => Seen { along: (left, right), out: (low, high), frame, pixels: columns }
    :bottom => Seen { along: (left, right), out: (-high, -low), frame, pixels: columns }
  }
}

fn Seen.pitch(self) -> F64 { F64(@along.1 - @along.0) / F64(@pixels) }

fn Seen.centre(self, pixel: Int) -> F64 {
  F64(@along.0) + F64((2 * pixel + 1) * (@along.1 - @along.0)) / F64(2 * @pixels)
}

fn Seen.is_guarded(self, desk: Desk, point: F64) -> Bool {
  guard = F64(desk.corner_guard.units)
  point - F64(@along.0) < guard or F64(@along.1) - point <= guard
}

// Looks straight out from a point on an edge, and returns the screen whose picture is there, if
// that's the first thing in the way, it's near enough, and neither edge is guarded there.
fn look_out(desk: Desk, screen: Size, side: Side, point: F64) -> Size? {
  own = seen(desk.monitors[screen], side)
  var nearest: (Int, Size)? = none
  for index, monitor in desk.monitors {
    other = seen(monitor, side)
    gap = other.out.0 - other.frame - own.out.1 - own.frame
    is_in_line = F64(other.along.0 - other.frame) <= point < F64(other.along.1 + other.frame)
    if is_in_line and gap >= 0 and not (nearest is some(best) and best.0 < gap) {
      nearest = (gap, index)
    }
  }

  (gap, index) = try nearest
  other = seen(desk.monitors[index], side)
  is_lit = F64(other.along.0) <= point < F64(other.along.1)
  is_guarded = own.is_guarded(desk, point) or other.is_guarded(desk, point)
  if is_lit and not is_guarded and gap <= desk.widest_gap.units { index } else { none }
}

// Whether under three pixels of either screen lie in the unbroken stretch around `point`.
fn is_sliver(desk: Desk, from: EdgePixel, to: Size, point: F64) -> Bool {
  own = seen(desk.monitors[from.screen], from.side)
  var start = point.floor().to_int() else panic("it's on the desk")
  var end = start
  while start > own.along.0 and look_out(desk, from.screen, from.side, F64(start - 1)) == to {
    start -= 1
  }

  while end < own.along.1 and look_out(desk, from.screen, from.side, F64(end)) == to { end += 1 }
  [own, seen(desk.monitors[to], from.side)].any(edge => {
    List
        .filled_by(edge.pixels, pixel => edge.centre(pixel))
        .count(at => F64(start) <= at < F64(end))
      < 3
  })
}

fn check_pixel(map: EdgeMap, from: EdgePixel) {
  own = seen(map.desk.monitors[from.screen], from.side)
  point = own.centre(from.pixel)
  facing = look_out(map.desk, from.screen, from.side, point)
  to = map.cross(from) else {
    if facing is some(screen) { expect is_sliver(map.desk, from, screen, point) }
    return
  }

  expect facing == to.screen
  other = seen(map.desk.monitors[to.screen], from.side)
  coarser = max(own.pitch(), other.pitch())
  expect (other.centre(to.pixel) - point).abs() <= 1.5 * coarser
  back = map.cross(to) else panic("there's no way back")
  expect back.screen == from.screen
  expect F64((back.pixel - from.pixel).abs()) * own.pitch() <= coarser
}

test "every edge pixel leads where a straight line from it does" (seed: u64) {
  map = EdgeMap(crowded_desk(seed))
  for screen in 0..map.desk.monitors.size {
    for side in Side.all {
      var pixel = 0, was_dead_end = false
      for run in map.runs(screen, side) {
        expect run.pixels.start == pixel and not run.pixels.is_empty()
        expect not (was_dead_end and run.seam is none)
        was_dead_end = run.seam is none
        while run.pixels.has(pixel) {
          from = EdgePixel { screen, side, pixel }
          check_pixel(map, from)
          expect map.cross(from)?.screen == run.seam.map(seam => seam.entry(side).screen)
          pixel += 1
        }
      }

      expect pixel == seen(map.desk.monitors[screen], side).pixels
    }
  }
}

test "the generated desks have plenty of seams to check" {
  expect List.filled_by(100, seed => EdgeMap(crowded_desk(u64(seed))).seams.size).sum() > 300
}
