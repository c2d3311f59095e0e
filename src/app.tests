import ./playing { after, play }
import ./samples { coarse, crowded_desk, fine, raised_pair }

test "undo takes back a deletion, a new main screen, or a whole run of moves" {
  expect after(raised_pair(), "d").desk.monitors == [fine("B", 520, 100)]
  expect after(raised_pair(), "\tm").desk.monitors == raised_pair().monitors.reversed()
  expect after(raised_pair(), "\tmdddkruuu").desk.monitors == raised_pair().monitors
  expect after(raised_pair(), "kk\tkklu").desk.monitors == [coarse("A", 0, 20), fine("B", 520, 100)]
  expect after(raised_pair(), "u").shows("nothing to undo")
}

test "four turns put any monitor back, and each is undone by itself" (seed: u64) {
  var app = App(crowded_desk(seed)), desks = List<Desk>()
  _ = play(edit app, "\t".repeat(Int(seed % 4)))
  for _ in 0..4 {
    desks.push(app.map.desk)
    _ = play(edit app, "r")
  }

  expect app.map.desk == desks[0]
  for desk in reverse desks {
    _ = play(edit app, "u")
    expect app.map.desk == desk
  }
}
