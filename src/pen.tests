import ./desk { Desk }
import ./playing { after }
import ./reach
import ./samples { coarse, crowded_desk, desk_of, fine, guarded, level_pair, raised_pair, unscaled }

test "the pen reaches the last pixel, crosses with the next, and comes straight back" {
  map = EdgeMap(raised_pair())
  var pen = Pen(map, 0)
  expect pen.move(map, :right, 499) is :moved and pen.spot == Spot { screen: 0, x: 999, y: 300 }
  expect pen.move(map, :right, 1) is :crossed(_, _)
    and pen.spot == Spot { screen: 1, x: 0, y: 1501 }
  expect pen.move(map, :left, 100) is :crossed(_, _)
    and pen.spot == Spot { screen: 0, x: 999, y: 300 }
}

test "the pen crosses upward, and stops at a dead end" {
  map = EdgeMap(desk_of([coarse("A", 0, 0), fine("B", 100, 320)]))
  var pen = Pen(map, 0)
  expect pen.move(map, :top, 1000) is :crossed(_, _)
    and pen.spot == Spot { screen: 1, x: 901, y: 1799 }
  expect pen.move(map, :left, 1000) == :stopped(EdgePixel { screen: 1, side: :left, pixel: 1799 })
  expect pen.spot == Spot { screen: 1, x: 0, y: 1799 }
}

test "the pen is held in a guarded corner, and crosses from the first pixel past the guard" {
  map = EdgeMap(guarded(level_pair(), 5))
  var pen = Pen(map, 0)
  expect pen.move(map, :top, 1000) is :stopped(_) and pen.move(map, :right, 1000) is :stopped(_)
  expect pen.spot == Spot { screen: 0, x: 1199, y: 0 }
  expect pen.move(map, :bottom, 9) is :moved and pen.move(map, :right, 1) is :stopped(_)
  expect pen.move(map, :bottom, 1) is :moved and pen.move(map, :right, 1) is :crossed(_, _)
  expect pen.spot == Spot { screen: 1, x: 0, y: 21 }
}

test "the pen is always on a pixel of a screen that can be reached" (
  seed: u64,
  moves: List<(Side, u8)>,
) {
  map = EdgeMap(crowded_desk(seed))
  var pen = Pen(map, 0)
  for (side, distance) in moves {
    _ = pen.move(map, side, distance)
    monitor = map.desk.monitors[pen.spot.screen]
    expect 0 <= pen.spot.x < monitor.pixels(:horizontal)
      and 0 <= pen.spot.y < monitor.pixels(:vertical)
    expect not reach.unreachable_names(map).has(monitor.name)
  }
}

test "the pen goes the same way at any scales" (seed: u64, moves: List<(Side, u8)>) {
  desk = crowded_desk(seed)
  mixed = EdgeMap(desk)
  plain = EdgeMap(unscaled(desk))
  var (pen, plain_pen) = (Pen(mixed, 0), Pen(plain, 0))
  for (side, distance) in moves {
    expect pen.move(mixed, side, distance) == plain_pen.move(plain, side, distance)
    expect pen == plain_pen
  }
}

test "the pen reports each crossing and dead end, and moves no monitor" {
  expect after(raised_pair(), "pl").shows("pen at pixel 600, 300, which is left 310.3, up 159.8 mm")
  expect after(raised_pair(), "pL")
    .shows("Crossed A 300 → B 1501, 0.00 mm out of line. Straight back is 300.")
  expect after(raised_pair(), "pL").shows("[B]") and after(raised_pair(), "pL").shows("···┆●")
  expect after(raised_pair(), "pjL").shows("Dead end: pixel 400 of the right edge of A")
  expect after(raised_pair(), "phkrd").desk.monitors == raised_pair().monitors
}

test "the pen can be put on another screen, or put away" {
  expect after(raised_pair(), "p\t").shows("pen at pixel 1500, 900")
  expect not after(raised_pair(), each("pp", "p\x1b+")).shows("●")
  expect after(Desk(), "p").shows("Add a monitor first.")
}
