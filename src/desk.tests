import ./samples { coarse, desk_of }

test "frames may touch, but not overlap" {
  var desk = desk_of([coarse("A", 0, 0), coarse("B", 520, 0)])
  expect desk.add(coarse("C", 0, 319.9)) fails :overlap("C", "A")
  expect desk.replace(1, coarse("B", 519.9, 0)) fails :overlap("B", "A")
  expect desk.monitors == [coarse("A", 0, 0), coarse("B", 520, 0)]
}

test "a monitor isn't in its own way" {
  var desk = desk_of([coarse("A", 0, 0)])
  desk.replace(0, coarse("A", 1, 0))
  expect desk.monitors == [coarse("A", 1, 0)]
}

test "names differ" {
  expect Desk.of([coarse("A", 0, 0), coarse("A", 600, 0)]) fails :same_name("A")
}

test "the main screen is the first" {
  var desk = desk_of([coarse("A", 0, 0), coarse("B", 600, 0), coarse("C", 1200, 0)])
  desk.make_main(2)
  desk.remove(1)
  expect desk.monitors.map(each => "{each.name}") == ["C", "A"]
}
