import ./samples { coarse }

fn filled(answers: [(Field, Str)]) -> Monitor {
  var form = Form { base: coarse("A", 0, 0), is_new: false }
  for (field, text) in answers { form.typed[Int(field)] = text }
  form.monitor()
}

expect filled([(:called, " "), (:size, "")]) == coarse("A", 0, 0)

test "a diagonal takes its shape from the resolution" {
  monitor = filled([(:size, each("27", "27\"", "597.7 X 336.2")), (:resolution, "2560×1440")])
  expect (monitor.width, monitor.height, monitor.columns, monitor.rows)
    == (597.7, 336.2, 2560, 1440)
}

test "what a field shows can be typed back" (monitor: Monitor) {
  var form = Form { base: coarse("A", 0, 0), is_new: false }
  for field in Field.all {
    if field != :called { form.typed[Int(field)] = field.value(monitor) }
  }

  expect form.monitor() == Monitor { ..monitor, name: "A" }
}

test "a value that's malformed or out of range names its field" {
  expect filled([
    (:size, each("0", "-27", "nan", "inf", "1e30", "5x", "0x5", "5x5x5")),
  ]) fails BadField { field: :size }
  expect filled([(:resolution, each("1920", "0x5", "1.5x2", "1000001x1"))]) fails BadField {
    field: :resolution,
  }

  expect filled([(:frame, each("-1", "7.55", "wide"))]) fails BadField { field: :frame }
  expect filled([(:rotation, each("45", "360", "-90"))]) fails BadField { field: :rotation }
  expect filled([(:left, "99999999999999999999")]) fails BadField { field: :left }
}

test "a field that takes a width and a height says that they're unrotated" {
  field = each(Field.all)
  if field.value(coarse("A", 0, 0).rotated()).has('x') { expect field.hint.contains("unrotated") }
}

fn accepts(field: Field, text: Str) -> Bool {
  _ = filled([(field, text)]) catch BadField(_) { return false }
  true
}

test "a field that takes one decimal place, and not two, says so" {
  (field, ending) = (each(Field.all), each("", "x20"))
  if accepts(field, "20.5{ending}") and not accepts(field, "20.55{ending}") {
    expect field.rule.contains("one decimal place")
  }
}

test "a scale is typed with or without a percent sign" {
  (scale, sign) = (each(100, 133, 400), each("", "%"))
  expect filled([(:scale, "{scale}{sign}")]).scale == scale
}

expect filled([
  (:scale, each("99", "401", "150.5", "big", "%", "150%%", "%150", "-150")),
]) fails BadField { field: :scale }
