import ./samples { coarse, crowded_desk, desk_of, guarded, trader }

test "a desk reads back as it was saved" (seed: u64) {
  desk = crowded_desk(seed)
  expect decode(encode(desk).bytes) == desk
}

test "an edited file has to keep the desk's rules" {
  text = encode(desk_of([coarse("A", 0, 0), coarse("B", 520, 0)]))
  expect decode(text.replace("520", "519").bytes) fails desk.Clash.overlap("B", "A")
  expect decode(text.replace(`"B"`, `"A"`).bytes) fails desk.Clash.same_name("A")
  expect decode(text.replace(`"rows": 600`, `"rows": 0`).bytes) fails json.Error { .. }
  expect decode(text.replace(`"rotation": 0`, `"rotation": 45`).bytes) fails json.Error { .. }
  expect decode(text.replace(`"B"`, `"\u001b[2J"`).bytes) fails json.Error { .. }
}

test "a scale is saved as scale_percent, and has to be a whole percentage in range" {
  text = encode(desk_of([coarse("A", 0, 0)]))
  saved = `"scale_percent": 100`
  expect decode(text.replace(saved, `"scale_percent": 400`).bytes).monitors[0].scale == 400

  bad = each("0", "99", "401", "150.5", `"150"`, "null")
  expect decode(text.replace(saved, `"scale_percent": ` + bad).bytes) fails json.Error { .. }
}

test "the corner guard is saved as corner_guard_mm, and has the limits of the widest gap" {
  text = encode(guarded(desk_of([coarse("A", 0, 0)]), 2.5))
  saved = `"corner_guard_mm": 2.5`
  expect decode(text.replace(saved, `"corner_guard_mm": 100000`).bytes).corner_guard == 100_000

  bad = each("-1", "2.55", "100000.1", `"wide"`, "null")
  expect decode(text.replace(saved, `"corner_guard_mm": ` + bad).bytes) fails json.Error { .. }
}

test "a desk that was saved without scales opens at 100" {
  expect not trader.contains("scale")
  expect decode(trader.bytes).monitors.map(monitor => monitor.scale)
    == [100, 100, 100, 100, 100, 100]
}

test "a desk that was saved without a corner guard opens at 0" {
  expect not trader.contains("guard") and decode(trader.bytes).corner_guard == 0
}
