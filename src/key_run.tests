import ./playing { after }
import ./samples { coarse, desk_of, spaced_pair, stacked_pair }

test "a run of moves outlasts a key that leaves the desk, the selection and the view alone" {
  expect after(spaced_pair(), "k+ku").stance() == "0, 0 at 0"
  between = each("z", "m", "s", "e\r", "e\x1b", "g\r")
  expect after(spaced_pair(), "k{between}ku").stance() == "0, 0 at 0"
}

test "another view, Esc, a selection or another change ends a run of moves" {
  between = each("vv", "pp", "\x1b", "\t\t", "g5\r", "ru")
  expect after(spaced_pair(), "k{between}ku").stance() == "0, 10 at 0"
}

test "a turn that's refused doesn't end a run of moves" {
  // A is at the end of the range, so the nearest place where it could stand turned is beyond it.
  (a, b) = (coarse("A", -1_000_000, 0), coarse("B", -999_700, 400))
  expect after(desk_of([a, b]), "kr").shows("A can't go that far.")
  expect after(desk_of([a, b]), "krku").desk.monitors == [a, b]
}

test "after any other key, a turn starts from where the monitor is" {
  between = each("+", "z", "\x1b", "vv", "\t\t", "e\r", "ru")
  expect after(stacked_pair(100, 450), "r{between}r").stance() == "-400, 100 at 180"
}
