import ./samples { coarse, crowded_desk, desk_of, fine, scaled }

// The scale that B gets, with that many columns to A's 1000, and whether it's held.
fn matched_to(scale: Scale, columns: monitor.PixelCount) -> (Int, Bool) {
  desk = desk_of([scaled(coarse("A", 0, 0), scale), Monitor { ..coarse("B", 520, 0), columns }])
  matched = match_scales(desk, 0)
  (matched.desk.monitors[1].scale, matched.held == ["B"])
}

test "a scale is rounded to the nearest 25, with halves up" {
  expect matched_to(100, 1124) == (100, false) and matched_to(100, 1125) == (125, false)
  expect matched_to(110, 1249) == (125, false) and matched_to(110, 1250) == (150, false)
}

test "a scale is only held if it's out of range once it's rounded" {
  expect matched_to(100, 875) == (100, false) and matched_to(100, 874) == (100, true)
  expect matched_to(100, 4124) == (400, false) and matched_to(100, 4125) == (400, true)
}

test "the selected monitor keeps a scale that isn't a multiple of 25" {
  matched = match_scales(desk_of([coarse("A", 0, 0), scaled(fine("B", 520, 0), 390)]), 1)
  expect matched.desk.monitors.map(monitor => monitor.scale) == [125, 390]
}

test "the densest and the coarsest monitors can be matched to each other" {
  dense = Monitor { ..coarse("A", -100, 0), width: 1, columns: 1_000_000, scale: 400 }
  sparse = Monitor { ..coarse("B", 0, 0), width: 100_000, columns: 1, scale: 400 }
  expect match_scales(desk_of([dense, sparse]), 0) is Matched { changed: 1, held: ["B"], .. }
  expect match_scales(desk_of([dense, sparse]), 1) is Matched { changed: 0, held: ["A"], .. }
}

// The real width of a point, in millimetres.
fn pitch(monitor: Monitor) -> F64 {
  F64(monitor.width.units) / F64(monitor.columns) * F64(monitor.scale) / 1000.0
}

test "unless it's held, each monitor's point is about the size of the selected one's" (
  seed: u64,
  choice: u8,
) {
  desk = crowded_desk(seed)
  selected = choice % desk.monitors.size
  matched = match_scales(desk, selected)
  var changed = 0
  for screen, monitor in matched.desk.monitors {
    if monitor != desk.monitors[screen] { changed += 1 }

    // The furthest that rounding can take it is from 87.5 to 100.
    if not matched.held.has(monitor.name) {
      expect 0.88 < pitch(monitor) / pitch(desk.monitors[selected]) < 1.15
    }
  }

  expect matched.changed == changed
  expect match_scales(matched.desk, selected) == Matched { ..matched, changed: 0 }
}
