import random
import ./monitor { Mm }
import ./samples { coarse }

test "a slide stops against a frame, however long the step" {
  others = [coarse("B", 523, 300), coarse("C", 0, 320)]
  expect slid(coarse("A", 0, 0), :right, 10, others) == coarse("A", 1, 0).outline()
  expect slid(coarse("A", 0, 0), :right, 100_000, others) == coarse("A", 3, 0).outline()
  expect slid(coarse("A", 0, 0), :top, 10, others) == coarse("A", 0, 0).outline()
  expect slid(coarse("A", 0, 0), :left, 100, others) == coarse("A", -10, 0).outline()
}

test "a snap goes up to a neighbour, then over it, and then no further" {
  others = [coarse("B", 600, 0)]
  expect snapped(coarse("A", 0, 0), :right, others) == coarse("A", 80, 0).outline()
  expect snapped(coarse("A", 80, 0), :right, others) == coarse("A", 1120, 0).outline()
  expect snapped(coarse("A", 1120, 0), :right, others) is none
}

test "a snap levels the bottoms, the middles and the tops of two pictures" {
  tall = [coarse("B", 520, 0).rotated()]
  expect snapped(coarse("A", 0, -5), :top, tall) == coarse("A", 0, 0).outline()
  expect snapped(coarse("A", 0, 0), :top, tall) == coarse("A", 0, 100).outline()
  expect snapped(coarse("A", 0, 100), :top, tall) == coarse("A", 0, 200).outline()
}

test "a monitor with no room goes to the nearest place that has some" {
  expect nearest_free(coarse("A", 0, 0), [coarse("B", 500, 0)]) == coarse("A", -20, 0).outline()
  expect nearest_free(coarse("A", 0, 0), [coarse("B", 520, 0)]) == coarse("A", 0, 0).outline()
}

// A frameless monitor of 1 to 8 whole millimetres each way, so that a test can try every place.
// Some are under the desk.
fn tiny(edit rng: random.Rng) -> Monitor {
  Monitor {
    ..coarse("M", Mm.units(10 * rng.below(16)), Mm.units(10 * rng.below(16) - 40)),
    width: Mm.units(10 + 10 * rng.below(8)),
    height: Mm.units(10 + 10 * rng.below(8)),
    frame: 0,
  }
}

test "no free place that's high enough is nearer than the one that's chosen" (seed: u64) {
  var rng = random.new(seed)
  monitor = tiny(edit rng)
  others = List.filled_by(rng.below(12), _ => tiny(edit rng))
  (start, chosen) = (monitor.outline(), nearest_free(monitor, others))
  expect (chosen.x.size(), chosen.y.size()) == (start.x.size(), start.y.size())
  expect not others.any(other => chosen.overlaps(other.outline()))

  moved = (chosen.x.start - start.x.start).abs() + (chosen.y.start - start.y.start).abs()
  for across in -240..=240 by 10 {
    for down in -240..=240 by 10 {
      place = start.shifted(:horizontal, across).shifted(:vertical, down)
      is_high_enough = monitor.bottom.units - down >= min(0, monitor.bottom.units)
      if is_high_enough and across.abs() + down.abs() < moved {
        expect others.any(other => place.overlaps(other.outline()))
      }
    }
  }
}
