import random
import ./desk { Desk }
import ./judging { is_kept, worst_jump }
import ./monitor { Mm, Position }
import ./reach { reached }
import ./samples {
  coarse, common_desk, crowded_desk, desk_of, fine, frameless, scaled, ultrawide_desk,
}

fn corners(monitors: [Monitor]) -> List<(Int, Int)> {
  arrange(EdgeMap(desk_of(monitors))).map(rect => (rect.x.start, rect.y.start))
}

expect corners([]) == []

test "equal screens in a grid stay in a grid, with the main one at the origin" {
  grid = [coarse("A", 520, 0), coarse("B", 0, 0), coarse("C", 0, 320), coarse("D", 520, 320)]
  expect corners(grid) == [(0, 0), (-1000, 0), (-1000, -600), (0, -600)]
}

test "the middle of a seam lines up" {
  expect corners([coarse("A", 0, 0), fine("B", 520, 0)]) == [(0, 0), (1000, -600)]
  expect corners([coarse("A", 0, 0), coarse("B", 520, 100)]) == [(0, 0), (1000, -200)]
}

test "scaled screens are placed just as screens with that many pixels are" {
  expect corners([scaled(fine("A", 0, 0), 300), coarse("B", 520, 100)]) == [(0, 0), (1000, -200)]
  expect corners([coarse("A", 0, 0), scaled(fine("B", 520, 100), 300)]) == [(0, 0), (1000, -200)]
  expect corners([scaled(fine("A", 0, 0), 300), coarse("B", 2000, 0)]) == [(0, 0), (1200, 0)]
}

test "a screen slides along its seam to make room for a fine neighbour" {
  map = EdgeMap(desk_of([coarse("A", 0, 0), fine("B", 520, 0), fine("C", 0, 320)]))
  rects = arrange(map)
  expect rects[2] == Rect(-2000, -1800, 3000, 1800)
  expect map.seams.all(seam => is_kept(map, seam, rects))
}

test "a wall that's a millimetre or two out of level has no slit between neighbours" {
  map = EdgeMap(desk_of([
    coarse("A", 0, 0),
    coarse("B", 522, 1),
    coarse("C", 1053, 2),
    coarse("D", 8, 330),
    coarse("E", 534, 331),
    coarse("F", 1055, 331),
  ]))
  rects = arrange(map)
  expect map.seams.filter(seam => not is_kept(map, seam, rects)) == []
}

// Up to four rows of up to four equal monitors, each up to 10 mm out of its place in a grid. Any
// of them may be the main one.
fn uneven_wall(seed: u64) -> List<Monitor> {
  var rng = random.new(seed)
  (columns, rows, is_turned) = (1 + rng.below(4), 1 + rng.below(4), rng.below(2) == 0)
  (across, up) = if is_turned { (3300, 5300) } else { (5300, 3300) }
  var wall = List.filled_by(columns * rows, at => {
    left = Mm.units(across * (at % columns) + rng.below(101))
    bottom = Mm.units(up * (at / columns) + rng.below(101))
    Monitor { ..coarse("M{at}", left, bottom), rotation: if is_turned { 90 } else { 0 } }
  })

  rng.shuffle(edit wall)
  wall
}

test "a wall of equal monitors keeps every crossing, and the pointer stays near its height" (
  seed: u64,
) {
  map = EdgeMap(desk_of(uneven_wall(seed)))
  rects = arrange(map)
  for seam in map.seams {
    expect is_kept(map, seam, rects)

    // A plain grid would be out by no more than the monitors are.
    if seam.axis is :horizontal and worst_jump(map, seam, :right, rects) is some(jump) {
      expect jump <= 11.0
    }
  }
}

test "screens that can't be reached stand apart, and keep their own seams" {
  expect corners([coarse("A", 0, 0), coarse("B", 2520, 0), coarse("C", 2000, 0)])
    == [(0, 0), (2200, 0), (1200, 0)]
}

// The screens that a chain of contacts joins to the main one.
fn touching_group(rects: [Rect]) -> List<Size> {
  var found: List<Size> = [0]
  for _ in rects {
    for screen, rect in rects {
      if found.any(known => Side.all.any(side => rects[known].touches(rect, side))) {
        found.push_unique(screen)
      }
    }
  }

  found
}

test "the same screens can be reached in the arrangement as on the desk" (seed: u64) {
  map = EdgeMap(crowded_desk(seed))
  rects = arrange(map)
  expect (rects[0].x.start, rects[0].y.start) == (0, 0)
  expect touching_group(rects).sorted() == reached(map).sorted()
}

// The proofs leave out overflow, so this has the widest mix of resolutions, at the desk's far
// corner.
test "the largest and smallest resolutions can be arranged together" (
  sizes: [(Bool, Bool, Bool); 16],
) {
  wall = List.filled_by(sizes.size, at => Monitor {
    ..coarse(
      "M{at}",
      Mm.units(10_000_000 - 5200 * (at % 4)),
      Mm.units(3200 * (at / 4) - 10_000_000),
    ),
    columns: if sizes[at].0 { 1_000_000 } else { 3 },
    rows: if sizes[at].1 { 1_000_000 } else { 3 },
    scale: if sizes[at].2 { 400 } else { 100 },
  })

  rects = arrange(EdgeMap(desk_of(wall)))
  for rect in rects {
    expect rects.count(other => rect.overlaps(other)) == 1
    expect rects.any(other => Side.all.any(side => rect.touches(other, side)))
  }
}

// The crossings that leave a screen by one side, for another that's wholly beyond the opposite one.
fn backward_crossings(map: EdgeMap, rects: [Rect]) -> List<Text> {
  map.all_runs().filter_map(run => {
    other = (try run.seam).entry(run.side).screen
    (from, to) = (rects[run.screen], rects[other])
    is_backward = match run.side {
      :left => to.x.start >= from.x.end
      :right => to.x.end <= from.x.start
      :top => to.y.start >= from.y.end
      :bottom => to.y.end <= from.y.start
    }

    if not is_backward { return none }
    "{map.desk.monitors[run.screen].name} {run.side} {map.desk.monitors[other].name}"
  })
}

test "a monitor that stands on an ultrawide stays above it, and those at its sides still cross" {
  map = EdgeMap(ultrawide_desk(300, 0, 50))
  rects = arrange(map)
  expect rects[1].y.start <= -2160 and backward_crossings(map, rects) == []

  beside_wide = map.seams.filter(
    seam => seam.axis is :horizontal and (seam.first.screen == 0 or seam.second.screen == 0)
  )
  expect beside_wide.map(seam => is_kept(map, seam, rects)) == [true, true]
}

const top_lefts: List<Position> = [300, 350, 400, 500]
const side_ups: List<Position> = [0, 50, 100, 140]

test "the upper monitor stays above the ultrawide, wherever it and the side ones stand" {
  map = EdgeMap(ultrawide_desk(each(top_lefts), each(side_ups), each(side_ups)))
  rects = arrange(map)
  expect rects[1].y.end <= 0 and backward_crossings(map, rects) == []
}

// Each line has the three measurements of an `ultrawide_desk`, and then its screens' corners.
const settled_ultrawides: Str = embed "golden/ultrawide_corners.txt"

test "the ultrawide desks that were always the right way round keep their positions" {
  var lines = List<Text>()
  for top in top_lefts {
    for left in side_ups {
      for right in side_ups {
        lines.push("{top} {left} {right}: {corners(ultrawide_desk(top, left, right).monitors)}")
      }
    }
  }

  expect settled_ultrawides.lines().size == 49
  for line in settled_ultrawides.lines() { expect lines.has(line) }
}

test "left and right aren't swapped" {
  map = EdgeMap(desk_of([
    frameless("A", (400, 300), (800, 600), 700, 200),
    frameless("B", (800, 300), (1600, 600), 1000, 600),
    frameless("C", (300, 600), (600, 1200), 300, 200),
    frameless("D", (600, 300), (3600, 1800), 1100, 300),
    frameless("E", (300, 600), (1200, 2400), 700, 700),
  ]))
  rects = arrange(map)
  expect backward_crossings(map, rects) == []
  expect touching_group(rects).size == 5
  for rect in rects { expect rects.count(other => rect.overlaps(other)) == 1 }
}

// Only a few desks in a thousand are hard to get right, so each run draws many.
test "no two of up to six common monitors in rows or columns are the wrong way round" (seed: u64) {
  var rng = random.new(seed)
  for _ in 0..200 {
    map = EdgeMap(common_desk(edit rng))
    expect backward_crossings(map, arrange(map)) == []
  }
}

test "a column isn't turned over by a long crossing that skips two of its screens" {
  monitors = [
    frameless("A", (286.1, 178.8), (2560, 1600), 0, 335),
    frameless("B", (597.7, 336.2), (2560, 1440), 0, 692.6),
    frameless("C", (376.3, 301), (1280, 1024), 800, 972.3),
    frameless("D", (800, 335), (3440, 1440), 0, 0),
    frameless("E", (286.1, 178.8), (2560, 1600), 0, 513.8),
  ]
  map = EdgeMap(Desk.of(monitors, widest_gap: 400))
  expect backward_crossings(map, arrange(map)) == []
}

test "a desk that can't be built the right way round from its main screen is built from another" {
  monitors = [
    frameless("A", (597.7, 336.2), (5120, 2880), 336, 0),
    frameless("B", (1193, 336), (5120, 1440), 0, 148.5).rotated(),
    frameless("C", (286.1, 178.8), (2560, 1600), 336, 622.3).rotated(),
    frameless("D", (286.1, 178.8), (2560, 1600), 336, 336.2).rotated(),
    frameless("E", (941.2, 529.4), (3840, 2160), 1277.2, 524.2),
    frameless("F", (941.2, 529.4), (3840, 2160), 336, 908.4),
  ]
  map = EdgeMap(Desk.of(monitors, widest_gap: 625))
  rects = arrange(map)
  expect backward_crossings(map, rects) == [] and (rects[0].x.start, rects[0].y.start) == (0, 0)
}
