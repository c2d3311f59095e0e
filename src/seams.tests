import ./monitor { Thickness }
import ./samples { blocky_pair, coarse, desk_of, fine, guarded }

// Each seam's pixels, as "first screen start..end > second screen start..end".
fn described(monitors: [Monitor], guard: Thickness = 0) -> List<Text> {
  find_seams(guarded(desk_of(monitors), guard)).map(seam => {
    arrow = if seam.axis is :horizontal { ">" } else { "v" }
    "{seam.first.described()} {arrow} {seam.second.described()}"
  })
}

fn Gate.described(self) -> Text { "{@screen} {@pixels.start}..{@pixels.end}" }

test "level monitors share their whole edges" {
  expect described([coarse("A", 0, 0), fine("B", 520, 0)]) == ["0 0..600 > 1 0..1800"]
  expect described([coarse("A", 0, 0), fine("B", 0, 320)]) == ["1 0..3000 v 0 0..1000"]
}

test "a raised monitor shares only what's at the same height" {
  expect described([coarse("A", 0, 0), fine("B", 520, 100)]) == ["0 0..400 > 1 600..1800"]
}

test "an edge is split between two neighbours, less their frames" {
  expect described([coarse("A", 0, 0).rotated(), coarse("B", 320, 0), fine("C", 320, 320)])
    == ["0 400..1000 > 1 0..600", "0 0..360 > 2 720..1800", "2 0..3000 v 1 0..1000"]
}

test "frames further apart than the widest gap don't face each other" {
  expect described([coarse("A", 0, 0), coarse("B", 620, 0)]).size == 1
  expect described([coarse("A", 0, 0), coarse("B", 620.1, 0)]) == []
}

test "monitors whose frames alone face each other, or that meet at a corner, have no seam" {
  expect described([coarse("A", 0, 0), coarse("B", 520, 300)]) == []
  expect described([coarse("A", 0, 0), coarse("B", 520, 320)]) == []
}

test "a small monitor in the gap takes its stretch, and leaves the rest" {
  small = Monitor { ..coarse("C", 520, 110), width: 80, height: 80, columns: 80, rows: 80 }
  expect described([coarse("A", 0, 0), coarse("B", 620, 0), small]) == [
    "0 0..200 > 1 0..200",
    "0 400..600 > 1 400..600",
    "0 220..380 > 2 0..80",
    "2 0..80 > 1 220..380",
  ]
}

test "a sliver of under three pixels isn't a seam" {
  expect described([coarse("A", 0, 0), fine("B", 520, 298.5)]) == ["0 0..3 > 1 1791..1800"]
  expect described([coarse("A", 0, 0), fine("B", 520, 299)]) == []
}

test "a centre at exactly the guard's distance is guarded at the bottom, and not at the top" {
  expect described(blocky_pair().monitors, guard: 15) == ["0 1..8 > 1 1..8"]
  expect described(blocky_pair().monitors, guard: 35) == ["0 3..6 > 1 3..6"]
  expect described(blocky_pair().monitors, guard: each(35.1, 50, 1000, 100_000)) == []
}

test "what faces another screen's guarded corner is no part of a seam" {
  expect described([coarse("A", 0, 0), fine("B", 520, 100)], guard: 5)
    == ["0 10..390 > 1 630..1770"]
}

test "the guard is at a picture's corners, and not where a monitor in the gap ends a stretch" {
  small = Monitor { ..coarse("C", 520, 110), width: 80, height: 80, columns: 80, rows: 80 }
  expect described([coarse("A", 0, 0), coarse("B", 620, 0), small], guard: 40)
    == ["0 80..200 > 1 80..200", "0 400..520 > 1 400..520"]
}
