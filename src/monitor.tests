import ./samples { coarse }

test "the picture lies inside the frame, above the desk" {
  screen = coarse("A", 100, 50)
  expect screen.outline() == Rect(1000, -3700, 5200, 3200)
  expect screen.picture() == Rect(1100, -3600, 5000, 3000)
}

test "a quarter turn swaps the sizes and the pixels, and keeps the lower left corner" {
  turned = coarse("A", 100, 50).rotated()
  expect turned.outline() == Rect(1000, -5700, 3200, 5200)
  expect (turned.pixels(:horizontal), turned.pixels(:vertical)) == (600, 1000)
  expect turned.rotated().picture() == coarse("A", 100, 50).picture()
  expect turned.rotated().rotated().picture() == turned.picture()
  expect turned.rotated().rotated().rotated() == coarse("A", 100, 50)
}

test "a side has its pixels over the scale as points, with halves up, and at least one" {
  (columns, scale, points) =
    each((2560, 100, 2560), (2560, 150, 1707), (1366, 400, 342), (1365, 400, 341), (1, 400, 1))
  screen = Monitor { ..coarse("A", 0, 0), columns, scale }
  expect screen.points(:horizontal) == points and screen.rotated().points(:vertical) == points
}

test "a monitor moves to an outline, unless that's out of range" {
  expect coarse("A", 0, 0).moved_to(coarse("A", -7.5, 20).outline()) == coarse("A", -7.5, 20)
  expect coarse("A", 0, 0).moved_to(Rect(10_000_001, 0, 1, 1)) is none
}

expect Name.of("Bloomberg é") is not none
expect Name.of(" ") is none and Name.of("a\x1b[2J") is none
