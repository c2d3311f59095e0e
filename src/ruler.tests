// 300 mm, with a pixel to each millimetre.
const millimetres = Ruler { span: Span { start: 1000, end: 4000 }, pixels: 300 }

test "a pixel is in a stretch if its centre is" {
  expect millimetres.pixels_in(millimetres.span) == Span { start: 0, end: 300 }
  expect millimetres.pixels_in(Span { start: 1005, end: 1035 }) == Span { start: 0, end: 3 }
  expect millimetres.pixels_in(Span { start: 1006, end: 1036 }) == Span { start: 1, end: 4 }
  expect millimetres.centre(0) == 1005 and millimetres.centre(299) == 3995
}

test "three fine pixels lead to one coarse pixel, which leads back to the middle one" {
  (fine, coarse) = (Span { start: 30, end: 39 }, Span { start: 0, end: 3 })
  expect List.filled_by(9, at => carry(30 + at, fine, coarse)) == [0, 0, 0, 1, 1, 1, 2, 2, 2]
  expect List.filled_by(3, at => carry(at, coarse, fine)) == [31, 34, 37]
}
