import ./desk { Desk }
import ./monitor { Monitor }
import ./playing { after, set_scale }
import ./samples {
  blocky_pair, coarse, desk_of, fine, guarded, level_pair, raised_pair, spaced_pair,
}
import ./wording

test "monitors are added side by side, each like the one before" {
  [first, second] =
    after(Desk(), "aLeft\t2560x1440\t27\t8\ra\r").desk.monitors else panic("two were added")
  expect first.name == "Left"
    and wording.measurements(first) == "597.7×336.2 mm, frame 8, 0°, left 0, up 100, scale 100%"
  expect second == Monitor { ..first, name: "Screen 2", left: 613.7 }
}

test "a new monitor is offered a name that's free, in the first room to the right" {
  [a, b] = spaced_pair().monitors else panic("it's a pair")
  played = after(desk_of([Monitor { ..a, name: "Screen 3" }, b]), "a")
  expect played.shows("Name       Screen 4") and played.shows("Left       1300")
}

test "no form opens if there's no room to the right" {
  played = after(desk_of([Monitor { ..spaced_pair().monitors[0], left: 999_900 }]), "a")
  expect played.shows("There's no room that far to the right.") and not played.shows("Add a")
}

test "keys that are typed into a form aren't commands" {
  expect after(raised_pair(), "eqdru\r").desk.monitors
    == [coarse("qdru", 0, 0), fine("B", 520, 100)]
  expect after(raised_pair(), "eZ\x1bk").desk.monitors[0] == coarse("A", 0, 10)
}

test "a form with a mistake stays open and says what it is" {
  expect after(raised_pair(), "e\t\t\t\t45\r").shows("Rotation is 0, 90, 180 or 270.")
  expect after(raised_pair(), "eB\r").shows("two monitors can't both be called B")
  expect after(raised_pair(), "e\t\t\t\t\t5\r").shows("A would overlap B")
  expect after(raised_pair(), "e\t\t\t\t\t5\r\x15-5\r").desk.monitors[0] == coarse("A", -5, 0)
}

test "the form says that a picture is measured unrotated, to a tenth of a millimetre" {
  screen = after(raised_pair(), "re\t\t596.74x335.66\r").screen
  expect screen.lines().any(line => line.contains("596.74") and line.contains("unrotated"))
  expect screen.contains("decimal")
}

test "the form shows a whole value on a terminal of 40 columns" {
  expect after(desk_of([coarse("A", 360, 0)]), "e", (40, 24)).shows("Left       360")
}

test "the form shows every value of an ordinary monitor, from 40 columns up" {
  monitor = Monitor { ..fine("Left upper", -1234.5, 506.5), width: 708.5, height: 398.5 }
  screen = after(desk_of([monitor]), "e", (each(40..=80), 24)).screen
  for field in Field.all {
    expect screen.contains("{field.title.pad_end(10)} {field.value(monitor)}")
  }
}

test "a scale is edited in the form, and a new monitor copies the selected one's" {
  monitors = after(raised_pair(), set_scale("200%") + "a\r").desk.monitors
  expect monitors.map(monitor => monitor.scale) == [200, 100, 200]
  expect monitors[0] == Monitor { ..coarse("A", 0, 0), scale: 200 }
}

test "a bad scale is refused, and the desk is unchanged" {
  keys = set_scale(each("99", "401", "150.5", "big"))
  expect after(raised_pair(), keys).shows("Scale is a whole percentage from 100 to 400.")
  expect after(raised_pair(), keys).desk.monitors == raised_pair().monitors
}

test "the widest gap can be changed" {
  expect after(raised_pair(), "+hhg200\r").shows("Every screen can be reached")
  expect after(raised_pair(), "g-1\r").shows("The gap is 0 to 100,000 mm")
}

test "a narrower gap cuts a screen off, and one u undoes it" {
  expect after(spaced_pair(), "g99.9\r").shows("Can't be reached from A: B")
  expect after(spaced_pair(), "g99.9\ru").shows("right   0-599 → B")
}

test "the gap's form shows its value, and a blank or Esc keeps it" {
  expect after(spaced_pair(), "g").shows("Gap        100")
  played = after(spaced_pair(), each("g\r", "g100\r", "g50\x1b") + "u")
  expect played.shows("There's nothing to undo.") and not played.shows("Gap")
  expect played.desk == spaced_pair()
}

test "a bad gap is refused, and its form stays open" {
  played = after(spaced_pair(), "g2.55\r")
  expect played.shows("The gap is 0 to 100,000 mm, to one decimal place.")
  expect played.shows("Gap        2.55") and played.desk == spaced_pair()
}

test "c sets the corner guard, and the map and the details show its dead ends" {
  expect after(level_pair(), "c5\r").desk == guarded(level_pair(), 5)
  expect not after(level_pair(), "").shows("╏")
  screen = after(level_pair(), "c5\r").screen
  expect screen.contains("right   0-9 dead end  10-589 → B  590-599 dead end")
  expect screen.count("╏╏") == 2 and screen.contains("┆┆")
}

test "the guard's form shows its value, and a blank or Esc keeps it" {
  desk = guarded(level_pair(), 2.5)
  expect after(desk, "c").shows("Guard      2.5")
  keys = each("c\r", "c \r", "c7\x1b", "c2.5\r")
  expect after(desk, keys + "+").desk == desk
  expect after(desk, keys + "u").shows("nothing to undo")
}

test "a bad guard is refused, and the desk is unchanged" {
  keys = "c{each("-1", "2.55", "100000.1", "wide")}\r"
  expect after(raised_pair(), keys).shows("The guard is 0 to 100,000 mm, to one decimal place.")
  expect after(raised_pair(), keys).desk == raised_pair()
}

test "one u undoes a change of the guard" {
  expect after(blocky_pair(), "c35\rc35.1\r").shows("Can't be reached from A: B")
  expect after(blocky_pair(), "c35\rc35.1\ru").shows("0-2 dead end  3-5 → B  6-9 dead end")
}

test "other changes to the desk keep its guard" {
  keys = each("k", "K", "r", "d", "dd", "\tm", "s", "a\r", "eZ\r", "g5\r", "ku")
  expect after(raised_pair(), "c5\r" + keys).desk.corner_guard == 5
}
