import random
import ./app { App }
import ./monitor { Mm }
import ./playing { after, play }
import ./samples { coarse, crowded_desk, desk_of, raised_pair, stacked_pair, trader_desk }

test "a slide stops against a frame, however long the step" {
  others = [coarse("B", 523, 300), coarse("C", 0, 320)]
  expect slid(coarse("A", 0, 0), :right, 10, others) == coarse("A", 1, 0).outline()
  expect slid(coarse("A", 0, 0), :right, 100_000, others) == coarse("A", 3, 0).outline()
  expect slid(coarse("A", 0, 0), :top, 10, others) == coarse("A", 0, 0).outline()
  expect slid(coarse("A", 0, 0), :left, 100, others) == coarse("A", -10, 0).outline()
}

test "a snap goes up to a neighbour, then over it, and then no further" {
  others = [coarse("B", 600, 0)]
  expect snapped(coarse("A", 0, 0), :right, others) == coarse("A", 80, 0).outline()
  expect snapped(coarse("A", 80, 0), :right, others) == coarse("A", 1120, 0).outline()
  expect snapped(coarse("A", 1120, 0), :right, others) is none
}

test "a snap levels the bottoms, the middles and the tops of two pictures" {
  tall = [coarse("B", 520, 0).rotated()]
  expect snapped(coarse("A", 0, -5), :top, tall) == coarse("A", 0, 0).outline()
  expect snapped(coarse("A", 0, 0), :top, tall) == coarse("A", 0, 100).outline()
  expect snapped(coarse("A", 0, 100), :top, tall) == coarse("A", 0, 200).outline()
}

test "a monitor with no room goes to the nearest place that has some" {
  expect nearest_free(coarse("A", 0, 0), [coarse("B", 500, 0)]) == coarse("A", -20, 0).outline()
  expect nearest_free(coarse("A", 0, 0), [coarse("B", 520, 0)]) == coarse("A", 0, 0).outline()
}

// A frameless monitor of 1 to 8 whole millimetres each way, so that a test can try every place.
// Some are under the desk.
fn tiny(edit rng: random.Rng) -> Monitor {
  Monitor {
    ..coarse("M", Mm.units(10 * rng.below(16)), Mm.units(10 * rng.below(16) - 40)),
    width: Mm.units(10 + 10 * rng.below(8)),
    height: Mm.units(10 + 10 * rng.below(8)),
    frame: 0,
  }
}

test "no free place that's high enough is nearer than the one that's chosen" (seed: u64) {
  var rng = random.new(seed)
  monitor = tiny(edit rng)
  others = List.filled_by(rng.below(12), _ => tiny(edit rng))
  (start, chosen) = (monitor.outline(), nearest_free(monitor, others))
  expect (chosen.x.size(), chosen.y.size()) == (start.x.size(), start.y.size())
  expect not others.any(other => chosen.overlaps(other.outline()))

  moved = (chosen.x.start - start.x.start).abs() + (chosen.y.start - start.y.start).abs()
  for across in -240..=240 by 10 {
    for down in -240..=240 by 10 {
      place = start.shifted(:horizontal, across).shifted(:vertical, down)
      is_high_enough = monitor.bottom.units - down >= min(0, monitor.bottom.units)
      if is_high_enough and across.abs() + down.abs() < moved {
        expect others.any(other => place.overlaps(other.outline()))
      }
    }
  }
}

test "a monitor stops at a frame, and says so until the next key" {
  expect after(raised_pair(), "l").desk.monitors == raised_pair().monitors
  expect after(raised_pair(), "l").shows("A is against another frame")
  expect not after(raised_pair(), "l+").shows("against")
}

test "a monitor stops at the end of the range" {
  expect after(desk_of([coarse("A", 1_000_000, 0)]), "l").shows("A can't go that far")
}

test "a monitor that has no room to turn is moved" {
  stack = desk_of([coarse("A", 0, 0), coarse("B", 0, 500)])
  expect after(stack, "r").desk.monitors[0] == coarse("A", -320, 0).rotated()
  expect after(stack, "r").shows("A was moved")
}

test "Orders turns beside the others and not under the desk, and four turns put it back" {
  desk = trader_desk()
  (keys, stance, is_moved) = each(
    ("r", "-389.4, 80 at 90", true),
    ("rr", "360, 80 at 180", false),
    ("rrr", "-389.4, 80 at 270", true),
    ("rrrr", "360, 80 at 0", false),
    ("rrrru", "-389.4, 80 at 270", false),
  )
  expect after(desk, keys).stance() == stance
  expect after(desk, keys).shows("Orders was moved") == is_moved
}

test "room is made on the desk, or no lower than a monitor that's under it started" {
  keys = each("r", "e\t\t\t\t90\r")
  expect after(stacked_pair(100, 450), keys).stance() == "-400, 100 at 90"
  expect after(stacked_pair(300, 650), keys).stance() == "0, 50 at 90"
  expect after(stacked_pair(250, 600), keys).stance() == "0, 0 at 90"
  expect after(stacked_pair(-50, 300), keys).stance() == "-400, -50 at 90"
}

test "arrows, snaps and typed positions may go under the desk" {
  expect after(stacked_pair(0, 350), "j").stance() == "0, -10 at 0"
  expect after(stacked_pair(350, -100), "JJ").stance() == "0, -400 at 0"
  expect after(stacked_pair(0, 350), "e\t\t\t\t90\t\t-250\r").stance() == "0, -250 at 90"
}

test "no way of making room pushes a monitor under the desk, or further under" (seed: u64) {
  // Turning, and forms that turn, widen the frame, enlarge the picture and add a larger monitor.
  keys = each("r", "rrr", "e\t\t\t\t270\r", "e\t\t\t9\r", "e\t\t70x70\r", "a\t\t70x70\r")
  desk = crowded_desk(seed)
  var app = App(desk)
  _ = play(edit app, "\t".repeat(Int(seed % 4)))
  start = desk.monitors[app.selected].bottom
  _ = play(edit app, keys)
  expect app.map.desk.monitors[app.selected].bottom >= min(start, 0)
}

test "a monitor that grows moves to make room" {
  expect after(raised_pair(), "e\t\t\t12\r").desk.monitors[0]
    == Monitor { ..coarse("A", -4, 0), frame: 12 }
}

test "a monitor that grows in the corner of a grid stays in that corner" {
  grid =
    desk_of([coarse("A", 0, 1), coarse("B", 520, 1), coarse("C", 0, 321), coarse("D", 520, 321)])
  expect after(grid, "e\t\t\t10.5\r").desk.monitors[0]
    == Monitor { ..coarse("A", -1, 0), frame: 10.5 }
}
