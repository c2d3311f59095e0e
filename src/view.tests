import json
import ./desk { Desk }
import ./edge_map { EdgeMap }
import ./export { Export, count_lost_ways }
import ./monitor { Mm }
import ./playing { after, play, set_scale, wide }
import ./samples {
  coarse, crowded_desk, dense_pair, desk_of, mixed_grid, overhanging_desk, raised_pair,
  scaled_overhanging_desk, shifted_desk, square_desk, stepped_pair,
}

test "the selected screen's edges are listed" {
  expect after(raised_pair(), "").shows("right   0-399 → B  400-599 dead end")
  expect after(raised_pair(), "\t").shows("left    0-599 dead end  600-1799 → A")
  expect after(raised_pair(), "\t\t").shows("[A]") and after(raised_pair(), "\x1b[Z").shows("[B]")
}

test "the map marks crossings and dead ends" {
  screen = after(raised_pair(), "").screen
  expect screen.contains("┆┆") and screen.contains("┌━━━") and screen.contains("╏")
}

test "screens that can't be reached are named" {
  expect after(raised_pair(), "").shows("Every screen can be reached from A.")
  apart = desk_of([coarse("A", 0, 0), coarse("B", 700, 0), coarse("C", 1220, 0)])
  expect after(apart, "").shows("Can't be reached from A: B, C")
}

test "five long names that can't be reached are all shown" {
  places = ["centre", "far-left", "left", "right", "far-right", "above"]
  desk = desk_of(List.filled_by(places.size, at => {
    coarse("Dell UltraSharp U2720Q, Bloomberg terminal ({places[at]})", Mm.units(7000 * at), 0)
  }))

  for place in places { expect after(desk, "").shows("({place})") }
}

test "every page names each screen that can't be reached, if the terminal has room" (
  seed: u64,
  length: u8,
) {
  crowded = crowded_desk(seed)
  monitors = crowded.monitors.map(monitor => {
    Monitor { ..monitor, name: "<{"w".repeat(length % 30)}{monitor.name}>" }
  })

  var app = App(Desk.of(monitors, crowded.widest_gap, crowded.corner_guard))
  screen = play(edit app, each("", "p", "v"), (80, 40))

  // The map's labels and the selected screen's edges have names too, so only the list is read.
  (_, list) = screen.cut_text("Can't be reached from")
  named = (list else "").cut_text("\n{monitors[0].name}  ").0
  for name in app.unreachable { expect named.contains(name) }
}

test "an empty desk says so" { expect after(Desk(), "\t").shows("The desk is empty.") }

test "both views show the selected monitor's scale, even after a long name" {
  name = each("A", "Dell UltraSharp U2720Q, Bloomberg terminal (far-left)")
  desk = desk_of([Monitor { ..coarse(name, 0, 0), scale: 175 }])
  expect after(desk, each("", "v")).shows("175%")
}

test "an empty desk has no arrangement" { expect after(Desk(), "v").shows("Add a monitor first.") }

test "the pixel arrangement says how near it comes to the edge map" {
  screen = after(raised_pair(), "v\t").screen
  expect screen.contains("keeps 1 of 1 crossing") and screen.contains("3000×1800 at 1000, -1000")
  expect screen.contains("left    A: jumps up to 133 mm")
  expect after(raised_pair(), "vv").shows("Desk map")

  expect after(mixed_grid(), "v").shows("keeps 3 of 4 crossings")
  expect after(mixed_grid(), "v\x1b[Z").shows(": lost")
}

test "the arrangement's sizes and positions are in points, and the desk's sizes in pixels" {
  screen = after(dense_pair(200), "v").screen
  expect screen.contains("A  1200×600 at 0, 0 in points, scale 200%")
    and not screen.contains("2400")
  expect after(dense_pair(200), "v\t").shows("B  1200×600 at 1200, 0")
  expect after(dense_pair(200), "").shows("2400×1200")
}

test "the heading gives the worst jump, which a scale can cure" {
  expect after(dense_pair(100), "v", wide).summary()
    == "keeps 1 of 1 crossing, with a worst jump of 75 mm"
  cured = "keeps 1 of 1 crossing, with a worst jump of 0 mm"
  expect after(dense_pair(100), set_scale("200%") + "v", wide).summary() == cured
  expect after(stepped_pair(), "v", wide).summary() == cured
  expect after(desk_of([coarse("A", 0, 0)]), "v", wide).summary() == "keeps 0 of 0 crossings"
}

test "the worst jump is the largest that any screen's lines show" (seed: u64) {
  var app = App(crowded_desk(seed))
  heading = "{play(edit app, "v", (200, 14)).lines()[0].trim()}"
  var shown = List<Int>()
  for _ in 0..app.map.desk.monitors.size {
    for part in play(edit app, "\t", (200, 14)).split_text("jumps up to ")[1..] {
      shown.push(part.cut(' ').0.to_int() else panic("a jump is a number"))
    }
  }

  if shown.max() is some(worst) {
    expect heading.ends_with("a worst jump of {worst} mm")
  } else {
    expect not heading.contains("jump")
  }
}

test "the pixel arrangement counts its extra contacts, and names the selected screen's" {
  desk = each(overhanging_desk(), scaled_overhanging_desk())
  expect after(desk, "v", wide).summary()
    == "keeps 2 of 2 crossings, with 1 extra contact and a worst jump of 200 mm"

  lines = after(desk, "v\t\t").screen.lines().map(line => "{line.trim()}")
  expect lines.has("bottom  A: extra  B: jumps up to 200 mm")

  expect after(overhanging_desk(), "v", (40, 24)).shows("1 extra contact")

  square = after(square_desk(), "v").screen
  expect square.contains("keeps 4 of 4 crossings") and not square.contains("extra")
  expect not square.contains("wrong way")
}

test "a crossing that only works one way isn't kept, and is lost from where the pointer sticks" {
  from_c = after(shifted_desk(), "v\t\t").screen
  expect from_c.contains("keeps 1 of 3 crossings, with 1 extra contact")
  expect from_c.contains("bottom  A: lost  B: lost")
  expect after(shifted_desk(), "v\t").shows("top     C: jumps up to 400 mm")
}

fn exported(map: EdgeMap) -> json.Doc { json.parse(Export(map).to_json()) }

// Such as "A top C".
fn way_of(entry: json.Tree) -> Text {
  (from, to) = (entry.at("from"), entry.at("to"))
  "{from.at("screen").text()} {from.at("side").text()} {to.at("screen").text()}"
}

// The ways that the pixel arrangement marks with `word`, as each screen is selected in turn.
fn ways_marked(edit app: App, word: Str) -> List<Text> {
  var ways = List<Text>()
  for _ in 0..app.map.desk.monitors.size {
    lines = play(edit app, "\t", (200, 14)).lines().map(line => "{line.trim()}")
    name = app.map.desk.monitors[app.selected].name
    for side in Side.all {
      line = lines.first_where(line => line.starts_with(side.name)) else panic("no {side} line")
      for part in line.split_text("  ") {
        if part.trim().strip_suffix(": {word}") is some(other) {
          ways.push("{name} {side} {other}")
        }
      }
    }
  }

  ways
}

test "the pixel arrangement shows the same extra contacts as the export" (seed: u64) {
  var app = App(crowded_desk(seed))
  heading = "{play(edit app, "v").lines()[0]}"
  ways = exported(app.map).at("extra_contacts").list(f: entry => way_of(entry.tree()))
  expect ways_marked(edit app, "extra").sorted() == ways.sorted()
  if ways.is_empty() {
    expect not heading.contains("extra")
  } else {
    expect heading.contains("with {ways.size / 2} extra contact")
  }
}

test "the pixel arrangement loses the same crossings as the export" (seed: u64) {
  var app = App(crowded_desk(seed))
  heading = "{play(edit app, "v").lines()[0]}"
  file = exported(app.map)
  crossings = file.at("crossings").list(f: entry => entry.tree())
  lost = crossings.filter(crossing => not crossing.at("is_in_arrangement").bool())
  expect ways_marked(edit app, "lost").sorted() == lost.map(entry => way_of(entry)).sorted()

  kept_both_ways = crossings.size - count_lost_ways(file)
  expect heading.contains("keeps {kept_both_ways / 2} of {crossings.size / 2} ")
}
