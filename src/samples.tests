// Monitors and desks for the tests.
import random
import ./desk { Desk }
import ./desk_file
import ./geometry { Axis, Rect, Side }
import ./monitor { Length, Mm, Monitor, Name, PixelCount, Position, Scale, Thickness }

// A picture of 500 by 300 mm, with 2 pixels to the millimetre, in a frame of 10 mm.
pub fn coarse(name: Name, left: Position, bottom: Position) -> Monitor {
  Monitor {
    name,
    width: 500,
    height: 300,
    columns: 1000,
    rows: 600,
    frame: 10,
    rotation: 0,
    left,
    bottom,
  }
}

// The same size, with 6 pixels to the millimetre.
pub fn fine(name: Name, left: Position, bottom: Position) -> Monitor {
  Monitor { ..coarse(name, left, bottom), columns: 3000, rows: 1800 }
}

pub fn frameless(
  name: Name,
  size: (Length, Length),
  resolution: (PixelCount, PixelCount),
  left: Position,
  bottom: Position,
) -> Monitor {
  ((width, height), (columns, rows)) = (size, resolution)
  Monitor { name, width, height, columns, rows, frame: 0, rotation: 0, left, bottom }
}

pub fn scaled(monitor: Monitor, scale: Scale) -> Monitor { Monitor { ..monitor, scale } }

pub fn desk_of(monitors: [Monitor]) -> Desk {
  Desk.of(monitors) catch clash { panic("the sample is wrong: {clash}") }
}

pub fn guarded(take desk: Desk, guard: Thickness) -> Desk {
  desk.set_corner_guard(guard)
  desk
}

pub fn unscaled(desk: Desk) -> Desk {
  Desk.of(desk.monitors.map(monitor => scaled(monitor, 100)), desk.widest_gap, desk.corner_guard)
}

// The example's file, which has no scales and no corner guard, and its export.
pub const trader: Str = embed "../examples/trader.json"
pub const trader_export: Str = embed "golden/unguarded_trader_export.json"

pub fn trader_desk() -> Desk { desk_file.decode(trader) }

// B stands 100 mm higher than A.
pub fn raised_pair() -> Desk { desk_of([coarse("A", 0, 0), fine("B", 520, 100)]) }

// A and B are alike, level and just the widest gap apart.
pub fn spaced_pair() -> Desk {
  desk_of([
    frameless("A", (600, 300), (1200, 600), 0, 0),
    frameless("B", (600, 300), (1200, 600), 700, 0),
  ])
}

// The fine screens are too tall in pixels for D to touch both B and C in the arrangement.
pub fn mixed_grid() -> Desk {
  desk_of([fine("A", 0, 0), coarse("B", 520, 0), fine("C", 0, 320), coarse("D", 520, 320)])
}

// C stands on B alone, but has so many pixels that it reaches over A in the arrangement.
pub fn overhanging_desk() -> Desk {
  desk_of([
    frameless("A", (600, 300), (1200, 600), 0, 0),
    frameless("B", (600, 300), (1200, 600), 600, 0),
    frameless("C", (400, 300), (1600, 1200), 600, 300),
  ])
}

// C stands on A and B. In the arrangement it's beside A, and only the part of it that was over A
// touches B.
pub fn shifted_desk() -> Desk {
  desk_of([
    frameless("A", (600, 300), (2400, 1200), 0, 0),
    frameless("B", (400, 300), (800, 600), 600, 0),
    frameless("C", (600, 300), (2400, 1200), 400, 300),
  ])
}

// B has half of A's pixels each way, and is as large.
pub fn dense_pair(scale: Scale) -> Desk {
  desk_of([
    scaled(frameless("A", (600, 300), (2400, 1200), 0, 0), scale),
    frameless("B", (600, 300), (1200, 600), 600, 0),
  ])
}

// B has twice A's pixels each way, and is as large.
pub fn level_pair() -> Desk {
  desk_of([
    frameless("A", (600, 300), (1200, 600), 0, 0),
    frameless("B", (600, 300), (2400, 1200), 600, 0),
  ])
}

// Each has ten pixels of 10 mm to a side.
pub fn blocky_pair() -> Desk {
  a = frameless("A", (100, 100), (10, 10), 0, 0)
  desk_of([a, Monitor { ..a, name: "B", left: 100 }])
}

// B is small, and stands beside the bottom of A. Their points are the same size.
pub fn stepped_pair() -> Desk {
  desk_of([
    scaled(frameless("A", (600, 300), (2400, 1200), 0, 0), 200),
    frameless("B", (200, 100), (400, 200), 600, 0),
  ])
}

// The same points as `overhanging_desk`, but A and C have more pixels in them.
pub fn scaled_overhanging_desk() -> Desk {
  desk_of([
    scaled(frameless("A", (600, 300), (1800, 900), 0, 0), 150),
    frameless("B", (600, 300), (1200, 600), 600, 0),
    scaled(frameless("C", (400, 300), (2000, 1500), 600, 300), 125),
  ])
}

pub fn square_desk() -> Desk {
  desk_of([
    frameless("A", (600, 300), (1200, 600), 0, 0),
    frameless("B", (600, 300), (1200, 600), 0, 300),
    frameless("C", (600, 300), (1200, 600), 600, 0),
    frameless("D", (600, 300), (1200, 600), 600, 300),
  ])
}

// B is 50 mm above A, so A has no room to turn.
pub fn stacked_pair(a_up: Position, b_up: Position) -> Desk {
  desk_of([
    frameless("A", (600, 300), (1200, 600), 0, a_up),
    frameless("B", (600, 300), (1200, 600), -100, b_up),
  ])
}

// Top stands on Wide, and has more pixels than fit between the portrait monitors at Wide's sides.
pub fn ultrawide_desk(top_left: Position, left_up: Position, right_up: Position) -> Desk {
  desk_of([
    frameless("Wide", (800, 340), (3440, 1440), 300, 100),
    frameless("Top", (600, 340), (3840, 2160), top_left, 440),
    frameless("Left", (530, 300), (1920, 1080), 0, left_up).rotated(),
    frameless("Right", (530, 300), (1920, 1080), 1100, right_up).rotated(),
  ])
}

// Some have ten times the others' pixels to the millimetre, and F comes out below G.
pub fn tangled_desk() -> Desk {
  desk_of([
    frameless("A", (300, 300), (6000, 6000), 300, 300),
    frameless("B", (500, 300), (1000, 600), 600, 0),
    frameless("C", (400, 300), (4000, 3000), 600, 300),
    frameless("D", (100, 200), (2000, 4000), 600, 600),
    frameless("E", (500, 600), (1000, 1200), 1000, 300),
    frameless("F", (600, 400), (6000, 4000), 600, 900),
    frameless("G", (400, 100), (800, 200), 300, 800),
  ])
}

// A number of millimetres from `low` to `high`, in tenths.
fn some_mm(edit rng: random.Rng, low: Int, high: Int) -> Mm {
  Mm.units(10 * low + rng.below(10 * (high - low) + 1))
}

// Small monitors with few pixels, so that a test can try every one. Each is put beside
// an earlier one, often touching it and often with no frame, which is where rounding matters most.
pub fn crowded_desk(seed: u64) -> Desk {
  var rng = random.new(seed), desk = Desk.new()
  desk.set_widest_gap(some_mm(edit rng, 0, 40))
  for number in 0..2 + rng.below(16) {
    var monitor = Monitor {
      name: "M{number}",
      width: some_mm(edit rng, 5, 60),
      height: some_mm(edit rng, 5, 40),
      columns: 1 + rng.below(90),
      rows: 1 + rng.below(60),
      frame: if rng.below(2) == 0 { 0 } else { some_mm(edit rng, 0, 3) },
      rotation: 90 * rng.below(4),
      left: 0,
      bottom: 0,
      scale: if rng.below(3) == 0 { 100 } else { 100 + rng.below(301) },
    }

    if not desk.monitors.is_empty() {
      anchor = desk.monitors[rng.below(desk.monitors.size)].outline()
      side = Side.all[rng.below(4)]
      gap = if rng.below(2) == 0 { 0 } else { rng.below(300) }
      (own, along) = (monitor.outline(), side.axis.other())
      slip = if rng.below(3) == 0 { 0 } else { rng.below(600) - 300 }
      outline = own
        .shifted(side.axis, side.sign() * (gap - anchor.gap_to(own, side)))
        .shifted(along, anchor.span(along).start - own.span(along).start + slip)
      monitor = monitor.moved_to(outline) else panic("the desk is small")
    }

    desk.add(monitor) catch _ {}  // One that overlaps is left out.
  }

  if rng.below(2) == 0 { desk.set_corner_guard(some_mm(edit rng, 0, 6)) }
  desk
}

// Pictures and resolutions that are sold today, from a laptop's to a 49-inch ultrawide's.
const common_models: List<((Length, Length), (PixelCount, PixelCount))> = [
  ((286.1, 178.8), (2560, 1600)),
  ((344.2, 193.6), (1366, 768)),
  ((344.2, 193.6), (1920, 1080)),
  ((344.2, 193.6), (3840, 2160)),
  ((376.3, 301), (1280, 1024)),
  ((518.4, 324), (1920, 1200)),
  ((531.4, 298.9), (1920, 1080)),
  ((597.7, 336.2), (1920, 1080)),
  ((597.7, 336.2), (2560, 1440)),
  ((597.7, 336.2), (3840, 2160)),
  ((597.7, 336.2), (5120, 2880)),
  ((708.5, 398.5), (3840, 2160)),
  ((800, 335), (3440, 1440)),
  ((941.2, 529.4), (3840, 2160)),
  ((1193, 336), (5120, 1440)),
]

// Three to six common monitors, in rows or in columns. Any of them may be the main one.
pub fn common_desk(edit rng: random.Rng) -> Desk {
  along = Axis.all[rng.below(2)]
  outward = Side.all.filter(side => side.axis != along)[rng.below(2)]
  (is_scaled, is_tight, is_level) = (rng.below(3) == 0, rng.below(2) == 0, rng.below(3) == 0)
  var monitors = List<Monitor>(), line_end = 0
  for number in 0..3 + rng.below(4) {
    (size, resolution) = common_models[rng.below(common_models.size)]
    monitor = Monitor {
      ..frameless("M{number}", size, resolution, 0, 0),
      frame: if is_tight { 0 } else { some_mm(edit rng, 0, 20) },
      rotation: if rng.below(4) == 0 { 90 } else { 0 },
      scale: if is_scaled { 100 + 25 * rng.below(5) } else { 100 },
    }

    // Each follows the last or starts a new line, and rests on whatever is in its way.
    if rng.below(3) == 0 { line_end = rng.below(8000) - 4000 }
    gap = if is_tight { 0 } else { rng.below(300) }
    lift = if is_level { 0 } else { rng.below(1500) }
    outline = monitor.outline()
      .against(Rect(0, 0, 0, 0), along.forward())
      .against(Rect(0, 0, 0, 0), outward)
      .shifted(along, line_end + gap)
      .shifted(outward.axis, outward.sign() * lift)
      .pushed_clear(outward, monitors.map(other => other.outline()))
    line_end = outline.span(along).end
    monitors.push(monitor.moved_to(outline) else panic("the desk is small"))
  }

  rng.shuffle(edit monitors)
  var desk = desk_of(monitors)
  if rng.below(3) == 0 { desk.set_widest_gap(some_mm(edit rng, 0, 1000)) }
  if rng.below(4) == 0 { desk.set_corner_guard(5) }
  desk
}
