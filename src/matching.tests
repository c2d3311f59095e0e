import ./app { App }
import ./edge_map { EdgeMap }
import ./playing { after, play, set_scale, wide }
import ./samples { coarse, crowded_desk, desk_of, fine, scaled, trader_desk }

// The scale that B gets, with that many columns to A's 1000, and whether it's held.
fn matched_to(scale: Scale, columns: monitor.PixelCount) -> (Int, Bool) {
  desk = desk_of([scaled(coarse("A", 0, 0), scale), Monitor { ..coarse("B", 520, 0), columns }])
  matched = match_scales(desk, 0)
  (matched.desk.monitors[1].scale, matched.held == ["B"])
}

test "a scale is rounded to the nearest 25, with halves up" {
  expect matched_to(100, 1124) == (100, false) and matched_to(100, 1125) == (125, false)
  expect matched_to(110, 1249) == (125, false) and matched_to(110, 1250) == (150, false)
}

test "a scale is only held if it's out of range once it's rounded" {
  expect matched_to(100, 875) == (100, false) and matched_to(100, 874) == (100, true)
  expect matched_to(100, 4124) == (400, false) and matched_to(100, 4125) == (400, true)
}

test "the selected monitor keeps a scale that isn't a multiple of 25" {
  matched = match_scales(desk_of([coarse("A", 0, 0), scaled(fine("B", 520, 0), 390)]), 1)
  expect matched.desk.monitors.map(monitor => monitor.scale) == [125, 390]
}

test "the densest and the coarsest monitors can be matched to each other" {
  dense = Monitor { ..coarse("A", -100, 0), width: 1, columns: 1_000_000, scale: 400 }
  sparse = Monitor { ..coarse("B", 0, 0), width: 100_000, columns: 1, scale: 400 }
  expect match_scales(desk_of([dense, sparse]), 0) is Matched { changed: 1, held: ["B"], .. }
  expect match_scales(desk_of([dense, sparse]), 1) is Matched { changed: 0, held: ["A"], .. }
}

// The real width of a point, in millimetres.
fn pitch(monitor: Monitor) -> F64 {
  F64(monitor.width.units) / F64(monitor.columns) * F64(monitor.scale) / 1000.0
}

test "unless it's held, each monitor's point is about the size of the selected one's" (
  seed: u64,
  choice: u8,
) {
  desk = crowded_desk(seed)
  selected = choice % desk.monitors.size
  matched = match_scales(desk, selected)
  var changed = 0
  for screen, monitor in matched.desk.monitors {
    if monitor != desk.monitors[screen] { changed += 1 }

    // The furthest that rounding can take it is from 87.5 to 100.
    if not matched.held.has(monitor.name) {
      expect 0.88 < pitch(monitor) / pitch(desk.monitors[selected]) < 1.15
    }
  }

  expect matched.changed == changed
  expect match_scales(matched.desk, selected) == Matched { ..matched, changed: 0 }
}

test "matching cures most of the trader's jumping, and is undone in one step" {
  desk = trader_desk()
  expect after(desk, "v", wide).summary() == "keeps 7 of 9 crossings, with a worst jump of 272 mm"

  // They're Orders, Chat, Charts, News, Risk and Mail.
  keys = set_scale("150") + "s"
  expect after(desk, keys).scales() == [150, 100, 125, 100, 125, 100]
  expect after(desk, keys + "v", wide).summary()
    == "keeps 8 of 9 crossings, with a worst jump of 46 mm"
  expect after(desk, keys + "vvsu").scales() == [150, 100, 100, 100, 100, 100]

  var app = App(desk)
  _ = play(edit app, keys)
  expect app.notice.text == "2 scales changed."
  expect app.map.all_runs() == EdgeMap(desk).all_runs()
}

test "matching names the monitors that were held, and takes in those that can't be reached" {
  a = Monitor { ..coarse("A", 0, 0), width: 600, columns: 1200, frame: 0 }
  desk = desk_of([
    a,
    Monitor { ..a, name: "B", left: 1000, width: 400, columns: 900, rows: 675 },
    Monitor { ..a, name: "C", left: 2000, columns: 600, rows: 300 },
    Monitor { ..a, name: "D", left: 3000, width: 100, height: 100, columns: 1000, rows: 1000 },
    Monitor { ..a, name: "E", left: 4000, columns: 2400, rotation: 90 },
  ])

  expect after(desk, "s").scales() == [100, 125, 100, 400, 200]
  expect after(desk, "s").shows("3 scales changed. Held at a limit: C, D.")
  expect after(desk, "ss").shows("0 scales changed. Held at a limit: C, D.")
  expect after(desk, "s").shows("Can't be reached from A: B, C, D, E")
  expect after(desk, "sv", wide).summary() == "keeps 0 of 0 crossings"
}
