// Undo, and the runs of moves and of turns.
import ./playing { after, play }
import ./samples { coarse, crowded_desk, desk_of, fine, raised_pair, spaced_pair, stacked_pair }

test "undo takes back a deletion, a new main screen, or a whole run of moves" {
  expect after(raised_pair(), "d").desk.monitors == [fine("B", 520, 100)]
  expect after(raised_pair(), "\tm").desk.monitors == raised_pair().monitors.reversed()
  expect after(raised_pair(), "\tmdddkruuu").desk.monitors == raised_pair().monitors
  expect after(raised_pair(), "kk\tkklu").desk.monitors == [coarse("A", 0, 20), fine("B", 520, 100)]
  expect after(raised_pair(), "u").shows("nothing to undo")
}

test "a run of moves outlasts a key that leaves the desk, the selection and the view alone" {
  expect after(spaced_pair(), "k+ku").stance() == "0, 0 at 0"
  between = each("z", "m", "s", "e\r", "e\x1b", "g\r")
  expect after(spaced_pair(), "k{between}ku").stance() == "0, 0 at 0"
}

test "another view, Esc, a selection or another change ends a run of moves" {
  between = each("vv", "pp", "\x1b", "\t\t", "g5\r", "ru")
  expect after(spaced_pair(), "k{between}ku").stance() == "0, 10 at 0"
}

test "a turn that's refused doesn't end a run of moves" {
  // A is at the end of the range, so the nearest place where it could stand turned is beyond it.
  (a, b) = (coarse("A", -1_000_000, 0), coarse("B", -999_700, 400))
  expect after(desk_of([a, b]), "kr").shows("A can't go that far.")
  expect after(desk_of([a, b]), "krku").desk.monitors == [a, b]
}

test "four turns put any monitor back, and each is undone by itself" (seed: u64) {
  var app = App(crowded_desk(seed)), desks = List<Desk>()
  _ = play(edit app, "\t".repeat(Int(seed % 4)))
  for _ in 0..4 {
    desks.push(app.map.desk)
    _ = play(edit app, "r")
  }

  expect app.map.desk == desks[0]
  for desk in reverse desks {
    _ = play(edit app, "u")
    expect app.map.desk == desk
  }
}

test "after any other key, a turn starts from where the monitor is" {
  between = each("+", "z", "\x1b", "vv", "\t\t", "e\r", "ru")
  expect after(stacked_pair(100, 450), "r{between}r").stance() == "-400, 100 at 180"
}
