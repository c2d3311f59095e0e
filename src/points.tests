import ./samples { coarse }

// Its 10 columns make 4 points, which hold 2, 3, 2 and 3 of them.
const uneven = Monitor { ..coarse("A", 0, 0), columns: 10, scale: 250 }

test "a pixel lies in the point that has its centre, or in the later of two" {
  points = List.filled_by(10, pixel => {
    points_holding(uneven, :horizontal, Span { start: pixel, end: pixel + 1 }).start
  })

  expect points == [0, 0, 1, 1, 1, 2, 2, 3, 3, 3]
  expect pixels_lying_in(uneven, :horizontal, Span { start: 1, end: 3 })
    == Span { start: 2, end: 7 }
}

test "the pixels that lie in some points lie in all of them, and no others" (
  monitor: Monitor,
  axis: Axis,
  ends: (u32, u32),
) {
  (a, b) = (Int(ends.0) % monitor.points(axis), Int(ends.1) % monitor.points(axis))
  points = Span { start: min(a, b), end: max(a, b) + 1 }
  expect points_holding(monitor, axis, pixels_lying_in(monitor, axis, points)) == points
}
