import json
import ./desk { Desk }
import ./edge_map { EdgeMap }
import ./export { Export }
import ./form { Field }
import ./monitor { Mm, Position }
import ./playing { after, play, set_scale, wide }
import ./reach
import ./samples {
  blocky_pair, coarse, crowded_desk, dense_pair, desk_of, fine, frameless, guarded, level_pair,
  mixed_grid, overhanging_desk, raised_pair, scaled_overhanging_desk, shifted_desk, square_desk,
  stepped_pair, trader_desk,
}

test "the selected screen's edges are listed" {
  expect after(raised_pair(), "").shows("right   0-399 → B  400-599 dead end")
  expect after(raised_pair(), "\t").shows("left    0-599 dead end  600-1799 → A")
  expect after(raised_pair(), "\t\t").shows("[A]") and after(raised_pair(), "\x1b[Z").shows("[B]")
}

test "the map marks crossings and dead ends" {
  screen = after(raised_pair(), "").screen
  expect screen.contains("┆┆") and screen.contains("┌━━━") and screen.contains("╏")
}

test "screens that can't be reached are named" {
  expect after(raised_pair(), "").shows("Every screen can be reached from A.")
  apart = desk_of([coarse("A", 0, 0), coarse("B", 700, 0), coarse("C", 1220, 0)])
  expect after(apart, "").shows("Can't be reached from A: B, C")
}

test "five long names that can't be reached are all shown" {
  places = ["centre", "far-left", "left", "right", "far-right", "above"]
  desk = desk_of(List.filled_by(places.size, at => {
    coarse("Dell UltraSharp U2720Q, Bloomberg terminal ({places[at]})", Mm.units(7000 * at), 0)
  }))

  for place in places { expect after(desk, "").shows("({place})") }
}

test "every page names each screen that can't be reached, if the terminal has room" (
  seed: u64,
  length: u8,
) {
  crowded = crowded_desk(seed)
  monitors = crowded.monitors.map(monitor => {
    Monitor { ..monitor, name: "<{"w".repeat(length % 30)}{monitor.name}>" }
  })

  var app = App(Desk.of(monitors, crowded.widest_gap, crowded.corner_guard))
  screen = play(edit app, each("", "p", "v"), (80, 40))

  // The map's labels and the selected screen's edges have names too, so only the list is read.
  (_, list) = screen.cut_text("Can't be reached from")
  named = (list else "").cut_text("\n{monitors[0].name}  ").0
  for name in app.unreachable { expect named.contains(name) }
}

test "an empty desk says so" { expect after(Desk(), "\t").shows("The desk is empty.") }

test "arrows move a monitor by the step, and its crossings follow" {
  expect after(raised_pair(), "\x1b[A\x1b[D").desk.monitors[0] == coarse("A", -10, 10)
  expect after(raised_pair(), "+k--j--h").desk.monitors[0] == coarse("A", -0.1, 99)
  expect after(raised_pair(), "+k").shows("right   0-599 → B")
  expect after(raised_pair(), "+hh").shows("Can't be reached from A: B")
}

test "a monitor stops at a frame, and says so until the next key" {
  expect after(raised_pair(), "l").desk.monitors == raised_pair().monitors
  expect after(raised_pair(), "l").shows("A is against another frame")
  expect not after(raised_pair(), "l+").shows("against")
}

test "shift and an arrow snaps" {
  expect after(raised_pair(), "\x1b[1;2A").desk.monitors[0] == coarse("A", 0, 100)
  expect after(raised_pair(), "L").desk.monitors[0] == coarse("A", 1040, 0)
}

test "a monitor that has no room to turn is moved" {
  stack = desk_of([coarse("A", 0, 0), coarse("B", 0, 500)])
  expect after(stack, "r").desk.monitors[0] == coarse("A", -320, 0).rotated()
  expect after(stack, "r").shows("A was moved")
}

test "Orders turns beside the others and not under the desk, and four turns put it back" {
  desk = trader_desk()
  (keys, stance, is_moved) = each(
    ("r", "-389.4, 80 at 90", true),
    ("rr", "360, 80 at 180", false),
    ("rrr", "-389.4, 80 at 270", true),
    ("rrrr", "360, 80 at 0", false),
    ("rrrru", "-389.4, 80 at 270", false),
  )
  expect after(desk, keys).stance() == stance
  expect after(desk, keys).shows("Orders was moved") == is_moved
}

// B is 50 mm above A, so A has no room to turn.
fn stack(a_up: Position, b_up: Position) -> Desk {
  desk_of([
    frameless("A", (600, 300), (1200, 600), 0, a_up),
    frameless("B", (600, 300), (1200, 600), -100, b_up),
  ])
}

test "room is made on the desk, or no lower than a monitor that's under it started" {
  keys = each("r", "e\t\t\t\t90\r")
  expect after(stack(100, 450), keys).stance() == "-400, 100 at 90"
  expect after(stack(300, 650), keys).stance() == "0, 50 at 90"
  expect after(stack(250, 600), keys).stance() == "0, 0 at 90"
  expect after(stack(-50, 300), keys).stance() == "-400, -50 at 90"
}

test "after any other key, a turn starts from where the monitor is" {
  between = each("+", "z", "\x1b", "vv", "\t\t", "e\r", "ru")
  expect after(stack(100, 450), "r{between}r").stance() == "-400, 100 at 180"
}

test "arrows, snaps and typed positions may go under the desk" {
  expect after(stack(0, 350), "j").stance() == "0, -10 at 0"
  expect after(stack(350, -100), "JJ").stance() == "0, -400 at 0"
  expect after(stack(0, 350), "e\t\t\t\t90\t\t-250\r").stance() == "0, -250 at 90"
}

test "no way of making room pushes a monitor under the desk, or further under" (seed: u64) {
  // Turning, and forms that turn, widen the frame, enlarge the picture and add a larger monitor.
  keys = each("r", "rrr", "e\t\t\t\t270\r", "e\t\t\t9\r", "e\t\t70x70\r", "a\t\t70x70\r")
  desk = crowded_desk(seed)
  var app = App(desk)
  _ = play(edit app, "\t".repeat(Int(seed % 4)))
  start = desk.monitors[app.selected].bottom
  _ = play(edit app, keys)
  expect app.map.desk.monitors[app.selected].bottom >= min(start, 0)
}

test "four turns put any monitor back, and each is undone by itself" (seed: u64) {
  var app = App(crowded_desk(seed)), desks = List<Desk>()
  _ = play(edit app, "\t".repeat(Int(seed % 4)))
  for _ in 0..4 {
    desks.push(app.map.desk)
    _ = play(edit app, "r")
  }

  expect app.map.desk == desks[0]
  for desk in reverse desks {
    _ = play(edit app, "u")
    expect app.map.desk == desk
  }
}

test "a monitor stops at the end of the range" {
  expect after(desk_of([coarse("A", 1_000_000, 0)]), "l").shows("A can't go that far")
}

test "undo takes back a deletion, a new main screen, or a whole run of moves" {
  expect after(raised_pair(), "d").desk.monitors == [fine("B", 520, 100)]
  expect after(raised_pair(), "\tm").desk.monitors == raised_pair().monitors.reversed()
  expect after(raised_pair(), "\tmdddkruuu").desk.monitors == raised_pair().monitors
  expect after(raised_pair(), "kk\tkklu").desk.monitors == [coarse("A", 0, 20), fine("B", 520, 100)]
  expect after(raised_pair(), "u").shows("nothing to undo")
}

test "monitors are added side by side, each like the one before" {
  [first, second] =
    after(Desk(), "aLeft\t2560x1440\t27\t8\ra\r").desk.monitors else panic("two were added")
  expect first.name == "Left"
    and wording.measurements(first) == "597.7×336.2 mm, frame 8, 0°, left 0, up 100, scale 100%"
  expect second == Monitor { ..first, name: "Screen 2", left: 613.7 }
}

test "keys that are typed into a form aren't commands" {
  expect after(raised_pair(), "eqdru\r").desk.monitors
    == [coarse("qdru", 0, 0), fine("B", 520, 100)]
  expect after(raised_pair(), "eZ\x1bk").desk.monitors[0] == coarse("A", 0, 10)
}

test "a form with a mistake stays open and says what it is" {
  expect after(raised_pair(), "e\t\t\t\t45\r").shows("Rotation is 0, 90, 180 or 270.")
  expect after(raised_pair(), "eB\r").shows("two monitors can't both be called B")
  expect after(raised_pair(), "e\t\t\t\t\t5\r").shows("A would overlap B")
  expect after(raised_pair(), "e\t\t\t\t\t5\r\x15-5\r").desk.monitors[0] == coarse("A", -5, 0)
}

test "the form says that a picture is measured unrotated, to a tenth of a millimetre" {
  screen = after(raised_pair(), "re\t\t596.74x335.66\r").screen
  expect screen.lines().any(line => line.contains("596.74") and line.contains("unrotated"))
  expect screen.contains("decimal")
}

test "the form shows a whole value on a terminal of 40 columns" {
  expect after(desk_of([coarse("A", 360, 0)]), "e", (40, 24)).shows("Left       360")
}

test "the form shows every value of an ordinary monitor, from 40 columns up" {
  monitor = Monitor { ..fine("Left upper", -1234.5, 506.5), width: 708.5, height: 398.5 }
  screen = after(desk_of([monitor]), "e", (each(40..=80), 24)).screen
  for field in Field.all {
    expect screen.contains("{field.title.pad_end(10)} {field.value(monitor)}")
  }
}

test "a monitor that grows moves to make room" {
  expect after(raised_pair(), "e\t\t\t12\r").desk.monitors[0]
    == Monitor { ..coarse("A", -4, 0), frame: 12 }
}

test "a monitor that grows in the corner of a grid stays in that corner" {
  grid =
    desk_of([coarse("A", 0, 1), coarse("B", 520, 1), coarse("C", 0, 321), coarse("D", 520, 321)])
  expect after(grid, "e\t\t\t10.5\r").desk.monitors[0]
    == Monitor { ..coarse("A", -1, 0), frame: 10.5 }
}

test "a scale is edited in the form, and a new monitor copies the selected one's" {
  monitors = after(raised_pair(), set_scale("200%") + "a\r").desk.monitors
  expect monitors.map(monitor => monitor.scale) == [200, 100, 200]
  expect monitors[0] == Monitor { ..coarse("A", 0, 0), scale: 200 }
}

test "a bad scale is refused, and the desk is unchanged" {
  keys = set_scale(each("99", "401", "150.5", "big"))
  expect after(raised_pair(), keys).shows("Scale is a whole percentage from 100 to 400.")
  expect after(raised_pair(), keys).desk.monitors == raised_pair().monitors
}

test "both views show the selected monitor's scale, even after a long name" {
  name = each("A", "Dell UltraSharp U2720Q, Bloomberg terminal (far-left)")
  desk = desk_of([Monitor { ..coarse(name, 0, 0), scale: 175 }])
  expect after(desk, each("", "v")).shows("175%")
}

test "the widest gap can be changed" {
  expect after(raised_pair(), "+hhg200\r").shows("Every screen can be reached")
  expect after(raised_pair(), "g-1\r").shows("The gap is 0 to 100,000 mm")
}

test "c sets the corner guard, and the map and the details show its dead ends" {
  expect after(level_pair(), "c5\r").desk == guarded(level_pair(), 5)
  expect not after(level_pair(), "").shows("╏")
  screen = after(level_pair(), "c5\r").screen
  expect screen.contains("right   0-9 dead end  10-589 → B  590-599 dead end")
  expect screen.count("╏╏") == 2 and screen.contains("┆┆")
}

test "the guard's form shows its value, and a blank or Esc keeps it" {
  desk = guarded(level_pair(), 2.5)
  expect after(desk, "c").shows("Guard      2.5")
  keys = each("c\r", "c \r", "c7\x1b", "c2.5\r")
  expect after(desk, keys + "+").desk == desk
  expect after(desk, keys + "u").shows("nothing to undo")
}

test "a bad guard is refused, and the desk is unchanged" {
  keys = "c{each("-1", "2.55", "100000.1", "wide")}\r"
  expect after(raised_pair(), keys).shows("The guard is 0 to 100,000 mm, to one decimal place.")
  expect after(raised_pair(), keys).desk == raised_pair()
}

test "one u undoes a change of the guard" {
  expect after(blocky_pair(), "c35\rc35.1\r").shows("Can't be reached from A: B")
  expect after(blocky_pair(), "c35\rc35.1\ru").shows("0-2 dead end  3-5 → B  6-9 dead end")
}

test "other changes to the desk keep its guard" {
  keys = each("k", "K", "r", "d", "dd", "\tm", "s", "a\r", "eZ\r", "g5\r", "ku")
  expect after(raised_pair(), "c5\r" + keys).desk.corner_guard == 5
}

test "c works, and is in the help, only where monitors can be moved" {
  expect after(raised_pair(), "").shows("corners")
  mode = each("p", "v")
  expect not after(raised_pair(), mode).shows("corners")
  expect after(raised_pair(), mode + "c5\r").desk == raised_pair()
}

test "the pen reports each crossing and dead end, and moves no monitor" {
  expect after(raised_pair(), "pl").shows("pen at pixel 600, 300, which is left 310.3, up 159.8 mm")
  expect after(raised_pair(), "pL")
    .shows("Crossed A 300 → B 1501, 0.00 mm out of line. Straight back is 300.")
  expect after(raised_pair(), "pL").shows("[B]") and after(raised_pair(), "pL").shows("···┆●")
  expect after(raised_pair(), "pjL").shows("Dead end: pixel 400 of the right edge of A")
  expect after(raised_pair(), "phkrd").desk.monitors == raised_pair().monitors
}

test "the pen can be put on another screen, or put away" {
  expect after(raised_pair(), "p\t").shows("pen at pixel 1500, 900")
  expect not after(raised_pair(), each("pp", "p\x1b+")).shows("●")
  expect after(Desk(), "p").shows("Add a monitor first.")
}

test "the pixel arrangement says how near it comes to the edge map" {
  screen = after(raised_pair(), "v\t").screen
  expect screen.contains("keeps 1 of 1 crossing") and screen.contains("3000×1800 at 1000, -1000")
  expect screen.contains("left    A: jumps up to 133 mm")
  expect after(raised_pair(), "vv").shows("Desk map")

  expect after(mixed_grid(), "v").shows("keeps 3 of 4 crossings")
  expect after(mixed_grid(), "v\x1b[Z").shows(": lost")
}

test "the arrangement's sizes and positions are in points, and the desk's sizes in pixels" {
  screen = after(dense_pair(200), "v").screen
  expect screen.contains("A  1200×600 at 0, 0 in points, scale 200%")
    and not screen.contains("2400")
  expect after(dense_pair(200), "v\t").shows("B  1200×600 at 1200, 0")
  expect after(dense_pair(200), "").shows("2400×1200")
}

test "the heading gives the worst jump, which a scale can cure" {
  expect after(dense_pair(100), "v", wide).summary()
    == "keeps 1 of 1 crossing, with a worst jump of 75 mm"
  cured = "keeps 1 of 1 crossing, with a worst jump of 0 mm"
  expect after(dense_pair(100), set_scale("200%") + "v", wide).summary() == cured
  expect after(stepped_pair(), "v", wide).summary() == cured
  expect after(desk_of([coarse("A", 0, 0)]), "v", wide).summary() == "keeps 0 of 0 crossings"
}

test "the worst jump is the largest that any screen's lines show" (seed: u64) {
  var app = App(crowded_desk(seed))
  heading = "{play(edit app, "v", (200, 14)).lines()[0].trim()}"
  var shown = List<Int>()
  for _ in 0..app.map.desk.monitors.size {
    for part in play(edit app, "\t", (200, 14)).split_text("jumps up to ")[1..] {
      shown.push(part.cut(' ').0.to_int() else panic("a jump is a number"))
    }
  }

  if shown.max() is some(worst) {
    expect heading.ends_with("a worst jump of {worst} mm")
  } else {
    expect not heading.contains("jump")
  }
}

test "the pixel arrangement counts its extra contacts, and names the selected screen's" {
  desk = each(overhanging_desk(), scaled_overhanging_desk())
  expect after(desk, "v", wide).summary()
    == "keeps 2 of 2 crossings, with 1 extra contact and a worst jump of 200 mm"

  lines = after(desk, "v\t\t").screen.lines().map(line => "{line.trim()}")
  expect lines.has("bottom  A: extra  B: jumps up to 200 mm")

  expect after(overhanging_desk(), "v", (40, 24)).shows("1 extra contact")

  square = after(square_desk(), "v").screen
  expect square.contains("keeps 4 of 4 crossings") and not square.contains("extra")
  expect not square.contains("wrong way")
}

test "a crossing that only works one way isn't kept, and is lost from where the pointer sticks" {
  from_c = after(shifted_desk(), "v\t\t").screen
  expect from_c.contains("keeps 1 of 3 crossings, with 1 extra contact")
  expect from_c.contains("bottom  A: lost  B: lost")
  expect after(shifted_desk(), "v\t").shows("top     C: jumps up to 400 mm")
}

fn exported(map: EdgeMap, list: Str) -> List<json.Tree> {
  json.parse(Export(map).to_json()).at(list).list(f: entry => entry.tree())
}

// Such as "A top C".
fn way_of(entry: json.Tree) -> Text {
  (from, to) = (entry.at("from"), entry.at("to"))
  "{from.at("screen").text()} {from.at("side").text()} {to.at("screen").text()}"
}

// The ways that the pixel arrangement marks with `word`, as each screen is selected in turn.
fn ways_marked(edit app: App, word: Str) -> List<Text> {
  var ways = List<Text>()
  for _ in 0..app.map.desk.monitors.size {
    lines = play(edit app, "\t", (200, 14)).lines().map(line => "{line.trim()}")
    name = app.map.desk.monitors[app.selected].name
    for side in Side.all {
      line = lines.first_where(line => line.starts_with(side.name)) else panic("no {side} line")
      for part in line.split_text("  ") {
        if part.trim().strip_suffix(": {word}") is some(other) {
          ways.push("{name} {side} {other}")
        }
      }
    }
  }

  ways
}

test "the pixel arrangement shows the same extra contacts as the export" (seed: u64) {
  var app = App(crowded_desk(seed))
  heading = "{play(edit app, "v").lines()[0]}"
  ways = exported(app.map, "extra_contacts").map(entry => way_of(entry))
  expect ways_marked(edit app, "extra").sorted() == ways.sorted()
  if ways.is_empty() {
    expect not heading.contains("extra")
  } else {
    expect heading.contains("with {ways.size / 2} extra contact")
  }
}

test "the pixel arrangement loses the same crossings as the export" (seed: u64) {
  var app = App(crowded_desk(seed))
  heading = "{play(edit app, "v").lines()[0]}"
  crossings = exported(app.map, "crossings")
  lost = crossings.filter(crossing => not crossing.at("is_in_arrangement").bool())
  expect ways_marked(edit app, "lost").sorted() == lost.map(entry => way_of(entry)).sorted()

  kept_both_ways = crossings.count(crossing => {
    not lost.any(entry => ["from", "to"].any(end => entry.at(end).equals(crossing.at("from"))))
  })

  expect heading.contains("keeps {kept_both_ways / 2} of {crossings.size / 2} ")
}

test "matching cures most of the trader's jumping, and is undone in one step" {
  desk = trader_desk()
  expect after(desk, "v", wide).summary() == "keeps 7 of 9 crossings, with a worst jump of 272 mm"

  // They're Orders, Chat, Charts, News, Risk and Mail.
  keys = set_scale("150") + "s"
  expect after(desk, keys).scales() == [150, 100, 125, 100, 125, 100]
  expect after(desk, keys + "v", wide).summary()
    == "keeps 8 of 9 crossings, with a worst jump of 46 mm"
  expect after(desk, keys + "vvsu").scales() == [150, 100, 100, 100, 100, 100]

  var app = App(desk)
  _ = play(edit app, keys)
  expect app.notice.text == "2 scales changed."
  expect app.map.all_runs() == EdgeMap(desk).all_runs()
}

test "matching names the monitors that were held, and takes in those that can't be reached" {
  a = Monitor { ..coarse("A", 0, 0), width: 600, columns: 1200, frame: 0 }
  desk = desk_of([
    a,
    Monitor { ..a, name: "B", left: 1000, width: 400, columns: 900, rows: 675 },
    Monitor { ..a, name: "C", left: 2000, columns: 600, rows: 300 },
    Monitor { ..a, name: "D", left: 3000, width: 100, height: 100, columns: 1000, rows: 1000 },
    Monitor { ..a, name: "E", left: 4000, columns: 2400, rotation: 90 },
  ])

  expect after(desk, "s").scales() == [100, 125, 100, 400, 200]
  expect after(desk, "s").shows("3 scales changed. Held at a limit: C, D.")
  expect after(desk, "ss").shows("0 scales changed. Held at a limit: C, D.")
  expect after(desk, "s").shows("Can't be reached from A: B, C, D, E")
  expect after(desk, "sv", wide).summary() == "keeps 0 of 0 crossings"
}

test "s matches to the selected monitor, and only where monitors can be moved" {
  expect after(raised_pair(), "s").scales() == [100, 300]
  expect after(raised_pair(), "s").shows("1 scale changed.")
  expect after(raised_pair(), "\t" + set_scale("400") + "s").scales() == [125, 400]
  expect after(raised_pair(), each("ps", "vs", "su")).scales() == [100, 100]
  expect after(Desk(), "s").screen == after(Desk(), "").screen
}

test "the help line lists s where it works" {
  expect after(raised_pair(), "").shows("match")
  expect not after(raised_pair(), each("p", "v")).shows("match")

  // A third row of help would come out of the map.
  expect after(raised_pair(), "").screen.lines()[22].starts_with("arrows")
}

// Keys, and whole forms that make monitors of extreme sizes in extreme places.
const moves: List<Text> = [
  "h", "j", "k", "l", "H", "J", "K", "L", "\t", "+", "-", "r", "d", "m", "s", "u", "p", "v", "\x1b",
  "a", "e", "g", "c", "\r", "0", "a\r",
  "a\t1x1\t1x1\t0\r",
  "a\t1000000x1000000\t100000x100000\t100000\r",
  "e\t1000000x1\t1x100000\r",
  "a\t\t\t\t\t1000000\t-1000000\r",
  "e\t\t\t\t\t-1000000\t1000000\r",
  "e漢字の長い長い長い名前\r",
  "g100000\r",
  "c2.5\r",
  "c100000\r",
  "e\t\t\t\t\t\t\t400\r",
]

const terminal_sizes = [(80, 24), (200, 60), (20, 14), (1, 1), (0, 0)]

test "no keys upset it, on any size of terminal" (seed: u64, size: u8, choices: List<u8>) {
  var app = App(crowded_desk(seed))
  var session = ui.Session.new(terminal_sizes[size % terminal_sizes.size])
  for choice in choices.first_items(40) {
    session.send_keys(moves[choice % moves.size], uses_alt: false)
    _ = session.render((edit provider) => with ui.View = edit provider { show(edit app) })
    expect app.map.desk.monitors.is_empty() or app.monitor() is not none
    expect app.unreachable == reach.unreachable_names(EdgeMap(app.map.desk))
  }
}
