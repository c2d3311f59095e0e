import ./arrangement { arrange }
import ./samples { coarse, desk_of, fine, frameless }

test "the worst jump is at an end of the shared edge" {
  // B's middle 100 mm lies along all 300 mm of A.
  map = EdgeMap(desk_of([coarse("A", 0, 0), fine("B", 520, 0)]))
  expect worst_jump(map, map.seams[0], :right, arrange(map)).map(jump => jump.to_fixed(1)) == "99.8"
  expect worst_jump(map, map.seams[0], :right, [Rect(0, 0, 1000, 600), Rect(1001, 0, 3000, 1800)])
    is none
}

test "a jump is between the centres of points, however many pixels they have" {
  // A has 6 points of 50 mm. B's 600 of half a millimetre have their middle 6 against those.
  a = Monitor { ..coarse("A", 0, 0), rows: 24, scale: 400 }
  map = EdgeMap(desk_of([a, coarse("B", 520, 0)]))
  jump = worst_jump(map, map.seams[0], each(:left, :right), arrange(map))
  expect jump.map(mm => mm.to_fixed(2)) == "123.75"
}

test "a pair is the wrong way round once one is wholly beyond the other, and is listed once" {
  // C is in the gap between A and B, so they have a crossing above it and another below.
  c = frameless("C", (50, 50), (100, 100), 530, 100)
  map = EdgeMap(desk_of([coarse("A", 0, 0), coarse("B", 600, 0), c]))
  expect map.seams.count(seam => (seam.first.screen, seam.second.screen) == (0, 1)) == 2

  (x, y) = (each(-1001, -1000, -999), each(600, 5000))
  rects = [Rect(0, 0, 1000, 600), Rect(x, y, 1000, 600), Rect(0, -100, 100, 100)]
  expect reversed_pairs(map, rects) == if x <= -1000 { [(0, 1), (2, 1)] } else { [] }
}
