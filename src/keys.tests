import ./desk { Desk }
import ./edge_map { EdgeMap }
import ./playing { after, set_scale }
import ./reach
import ./samples { coarse, crowded_desk, raised_pair, spaced_pair }
import ./view

test "arrows move a monitor by the step, and its crossings follow" {
  expect after(raised_pair(), "\x1b[A\x1b[D").desk.monitors[0] == coarse("A", -10, 10)
  expect after(raised_pair(), "+k--j--h").desk.monitors[0] == coarse("A", -0.1, 99)
  expect after(raised_pair(), "+k").shows("right   0-599 → B")
  expect after(raised_pair(), "+hh").shows("Can't be reached from A: B")
}

test "= is another +, and the step stops at 100 mm" {
  expect after(spaced_pair(), each("=k", "++++k")).stance() == "0, 100 at 0"
}

test "Enter edits the selected monitor" { expect after(spaced_pair(), "\r").shows("Edit A") }

test "shift and an arrow snaps" {
  expect after(raised_pair(), "\x1b[1;2A").desk.monitors[0] == coarse("A", 0, 100)
  expect after(raised_pair(), "L").desk.monitors[0] == coarse("A", 1040, 0)
}

test "c works, and is in the help, only where monitors can be moved" {
  expect after(raised_pair(), "").shows("corners")
  mode = each("p", "v")
  expect not after(raised_pair(), mode).shows("corners")
  expect after(raised_pair(), mode + "c5\r").desk == raised_pair()
}

test "s matches to the selected monitor, and only where monitors can be moved" {
  expect after(raised_pair(), "s").scales() == [100, 300]
  expect after(raised_pair(), "s").shows("1 scale changed.")
  expect after(raised_pair(), "\t" + set_scale("400") + "s").scales() == [125, 400]
  expect after(raised_pair(), each("ps", "vs", "su")).scales() == [100, 100]
  expect after(Desk(), "s").screen == after(Desk(), "").screen
}

test "the help line lists s where it works" {
  expect after(raised_pair(), "").shows("match")
  expect not after(raised_pair(), each("p", "v")).shows("match")

  // A third row of help would come out of the map.
  expect after(raised_pair(), "").screen.lines()[22].starts_with("arrows")
}

// Keys, and whole forms that make monitors of extreme sizes in extreme places.
const moves: List<Text> = [
  "h", "j", "k", "l", "H", "J", "K", "L", "\t", "+", "-", "r", "d", "m", "s", "u", "p", "v", "\x1b",
  "a", "e", "g", "c", "\r", "0", "a\r",
  "a\t1x1\t1x1\t0\r",
  "a\t1000000x1000000\t100000x100000\t100000\r",
  "e\t1000000x1\t1x100000\r",
  "a\t\t\t\t\t1000000\t-1000000\r",
  "e\t\t\t\t\t-1000000\t1000000\r",
  "e漢字の長い長い長い名前\r",
  "g100000\r",
  "c2.5\r",
  "c100000\r",
  "e\t\t\t\t\t\t\t400\r",
]

const terminal_sizes = [(80, 24), (200, 60), (20, 14), (1, 1), (0, 0)]

test "no keys upset it, on any size of terminal" (seed: u64, size: u8, choices: List<u8>) {
  var app = App(crowded_desk(seed))
  var session = ui.Session.new(terminal_sizes[size % terminal_sizes.size])
  for choice in choices.first_items(40) {
    session.send_keys(moves[choice % moves.size], uses_alt: false)
    _ = session.render((edit provider) => with ui.View = edit provider { view.show(edit app) })
    expect app.map.desk.monitors.is_empty() or app.monitor() is not none
    expect app.unreachable == reach.unreachable_names(EdgeMap(app.map.desk))
  }
}
