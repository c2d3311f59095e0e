import ./monitor { Monitor }
import ./samples { coarse, desk_of }

fn named(monitors: [Monitor]) -> List<Text> { unreachable_names(EdgeMap(desk_of(monitors))) }

expect named([]) == [] and named([coarse("A", 0, 0)]) == []

test "a screen is reached through another" {
  expect named([coarse("A", 0, 0), coarse("C", 520, 320), coarse("B", 520, 0)]) == []
}

test "a screen that only meets a corner is named" {
  expect named([coarse("A", 0, 0), coarse("C", 520, 320)]) == ["C"]
}

test "screens that only lead to each other are all named" {
  expect named([coarse("A", 0, 0), coarse("B", 2000, 0), coarse("C", 2520, 0)]) == ["B", "C"]
}
