import ./samples { coarse, crowded_desk, desk_of }

test "a desk reads back as it was saved" (seed: u64) {
  desk = crowded_desk(seed)
  expect decode(encode(desk).bytes) == desk
}

test "an edited file has to keep the desk's rules" {
  text = encode(desk_of([coarse("A", 0, 0), coarse("B", 520, 0)]))
  expect decode(text.replace("520", "519").bytes) fails desk.Clash.overlap("B", "A")
  expect decode(text.replace(`"B"`, `"A"`).bytes) fails desk.Clash.same_name("A")
  expect decode(text.replace(`"rows": 600`, `"rows": 0`).bytes) fails json.Error { .. }
  expect decode(text.replace(`"rotation": 0`, `"rotation": 45`).bytes) fails json.Error { .. }
  expect decode(text.replace(`"B"`, `"\u001b[2J"`).bytes) fails json.Error { .. }
}
