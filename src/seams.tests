import ./samples { coarse, desk_of, fine }

// Each seam's pixels, as "first screen start..end > second screen start..end".
fn described(monitors: [Monitor]) -> List<Text> {
  find_seams(desk_of(monitors)).map(seam => {
    arrow = if seam.axis is :horizontal { ">" } else { "v" }
    "{seam.first.described()} {arrow} {seam.second.described()}"
  })
}

fn Gate.described(self) -> Text { "{@screen} {@pixels.start}..{@pixels.end}" }

test "level monitors share their whole edges" {
  expect described([coarse("A", 0, 0), fine("B", 520, 0)]) == ["0 0..600 > 1 0..1800"]
  expect described([coarse("A", 0, 0), fine("B", 0, 320)]) == ["1 0..3000 v 0 0..1000"]
}

test "a raised monitor shares only what's at the same height" {
  expect described([coarse("A", 0, 0), fine("B", 520, 100)]) == ["0 0..400 > 1 600..1800"]
}

test "an edge is split between two neighbours, less their frames" {
  expect described([coarse("A", 0, 0).rotated(), coarse("B", 320, 0), fine("C", 320, 320)])
    == ["0 400..1000 > 1 0..600", "0 0..360 > 2 720..1800", "2 0..3000 v 1 0..1000"]
}

test "frames further apart than the widest gap don't face each other" {
  expect described([coarse("A", 0, 0), coarse("B", 620, 0)]).size == 1
  expect described([coarse("A", 0, 0), coarse("B", 620.1, 0)]) == []
}

test "monitors whose frames alone face each other, or that meet at a corner, have no seam" {
  expect described([coarse("A", 0, 0), coarse("B", 520, 300)]) == []
  expect described([coarse("A", 0, 0), coarse("B", 520, 320)]) == []
}

test "a small monitor in the gap takes its stretch, and leaves the rest" {
  small = Monitor { ..coarse("C", 520, 110), width: 80, height: 80, columns: 80, rows: 80 }
  expect described([coarse("A", 0, 0), coarse("B", 620, 0), small]) == [
    "0 0..200 > 1 0..200",
    "0 400..600 > 1 400..600",
    "0 220..380 > 2 0..80",
    "2 0..80 > 1 220..380",
  ]
}

test "a sliver of under three pixels isn't a seam" {
  expect described([coarse("A", 0, 0), fine("B", 520, 298.5)]) == ["0 0..3 > 1 1791..1800"]
  expect described([coarse("A", 0, 0), fine("B", 520, 299)]) == []
}
