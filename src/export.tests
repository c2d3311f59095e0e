import ./desk { Desk }
import ./edge_map { EdgePixel }
import ./monitor { Monitor }
import ./samples {
  blocky_pair, coarse, crowded_desk, dense_pair, desk_of, fine, guarded, level_pair, mixed_grid,
  overhanging_desk, scaled, scaled_overhanging_desk, shifted_desk, square_desk, stepped_pair,
  trader_desk, unscaled,
}

fn to_json(map: EdgeMap) -> Text { Export(map).to_json() }

// How many of an exported file's crossings are out of the arrangement, one way or both. They're
// counted as the file lists them, once in each direction.
pub fn count_lost_ways(file: json.Doc) -> Int {
  crossings = file.at("crossings").list(f: entry => entry.tree())
  blocked = crossings.filter(crossing => not crossing.at("is_in_arrangement").bool())
  crossings.count(crossing => {
    blocked.any(entry => ["from", "to"].any(end => entry.at(end).equals(crossing.at("from"))))
  })
}

test "the export has the arrangement, both ways of each crossing, the dead ends and the names" {
  text = to_json(EdgeMap(desk_of([coarse("A", 0, 0), fine("B", 520, 100), coarse("C", 0, 900)])))
  compact = text.replace(" ", "").replace("\n", "")
  expect compact.starts_with(`{"unreachable":["C"],"arrangement":[{"name":"A","x":0,"y":0,`)
  expect compact.contains(
    `{"name":"B","x":1000,"y":-1000,"width":3000,"height":1800,"rotation":0,`
      + `"scale_percent":100,"columns":3000,"rows":1800}`
  )
  a = `{"screen":"A","side":"right","start":0,"count":400}`
  b = `{"screen":"B","side":"left","start":600,"count":1200}`
  expect compact.contains(`"crossings":[{"from":` + a + `,"to":` + b + `,"is_in_arrangement":true}`)
  expect compact.contains(`{"from":` + b + `,"to":` + a + `,"is_in_arrangement":true}]`)
  expect compact.contains(`{"screen":"A","side":"right","start":400,"count":200}`)
}

test "a screen is exported with its rotation, and its size as it stands" {
  (rotation, width, height) =
    each((0, 1000, 600), (90, 600, 1000), (180, 1000, 600), (270, 600, 1000))
  text = to_json(EdgeMap(desk_of([Monitor { ..coarse("A", 0, 0), rotation }])))
  expect json.decode<Export>(text).arrangement
    == [Screen { name: "A", x: 0, y: 0, width, height, rotation, columns: width, rows: height }]
}

test "the trader's Chat screen is exported turned, with its long edge against Orders" {
  export = json.decode<Export>(to_json(EdgeMap(trader_desk())))
  expect export.arrangement.map(screen => screen.rotation) == [0, 90, 0, 0, 0, 0]

  // Orders' picture runs from 95.9 to 494.4 mm below the top of Chat's, which is 531.4 mm tall.
  from = Stretch { screen: "Chat", side: :right, start: 346, count: 1440 }
  to = Stretch { screen: "Orders", side: :left, start: 0, count: 2160 }
  expect export.crossings.has(Crossing { from, to, is_in_arrangement: true })
  expect export.arrangement[1] == Screen {
    name: "Chat",
    x: -1080,
    y: 14,
    width: 1080,
    height: 1920,
    rotation: 90,
    columns: 1080,
    rows: 1920,
  }
}

test "a crossing that the arrangement can't keep says so" {
  export = Export(EdgeMap(mixed_grid()))
  expect export.crossings.count(crossing => not crossing.is_in_arrangement) == 2
}

data Passage is Json { from: Stretch, to: Stretch }

// Read by name, since decoding an Export would take a missing list for an empty one.
fn extra_contacts_in(text: Str) -> List<Passage> {
  json.parse(text).at("extra_contacts").list(f: entry => entry.decode_strict<Passage>())
}

test "screens that touch with no crossing are an extra contact, in each direction" {
  text = to_json(EdgeMap(overhanging_desk()))
  expect json.decode<Export>(text).arrangement.map(screen => (screen.x, screen.y))
    == [(0, 0), (1200, 0), (800, -1200)]

  a = Stretch { screen: "A", side: :top, start: 800, count: 400 }
  c = Stretch { screen: "C", side: :bottom, start: 0, count: 400 }
  expect extra_contacts_in(text) == [Passage { from: a, to: c }, Passage { from: c, to: a }]
}

test "screens that only meet at a corner aren't an extra contact" {
  expect extra_contacts_in(to_json(EdgeMap(square_desk()))) == []
}

test "a crossing isn't in the arrangement if none of its own pixels touches the other screen" {
  text = to_json(EdgeMap(shifted_desk()))
  export = json.decode<Export>(text)
  expect export.arrangement.map(screen => (screen.x, screen.y))
    == [(0, 0), (2400, 300), (2400, -900)]

  a = Stretch { screen: "A", side: :right, start: 0, count: 300 }
  c = Stretch { screen: "C", side: :left, start: 900, count: 300 }
  expect extra_contacts_in(text) == [Passage { from: a, to: c }, Passage { from: c, to: a }]

  flags = export.crossings.map(way => "{way.from.screen}{way.to.screen} {way.is_in_arrangement}")
  expect flags == ["AB true", "AC false", "BA true", "BC true", "CA false", "CB false"]
}

fn exported(desk: Desk) -> Export { json.decode<Export>(to_json(EdgeMap(desk))) }

fn Export.places(self) -> List<(Int, Int, Int, Int)> {
  @arrangement.map(screen => (screen.x, screen.y, screen.width, screen.height))
}

// A crossing in both directions, which the arrangement keeps.
fn kept(a: Stretch, b: Stretch) -> List<Crossing> {
  [
    Crossing { from: a, to: b, is_in_arrangement: true },
    Crossing { from: b, to: a, is_in_arrangement: true },
  ]
}

test "a scale changes the arrangement, and not the crossing" {
  (plain, doubled) = (exported(dense_pair(100)), exported(dense_pair(200)))
  expect plain.places() == [(0, 0, 2400, 1200), (2400, 300, 1200, 600)]
  expect doubled.places() == [(0, 0, 1200, 600), (1200, 0, 1200, 600)]
  expect doubled.arrangement[0] is Screen { scale_percent: 200, columns: 2400, rows: 1200, .. }

  a = Stretch { screen: "A", side: :right, start: 0, count: 1200 }
  b = Stretch { screen: "B", side: :left, start: 0, count: 600 }
  expect plain.crossings == kept(a, b) and doubled.crossings == kept(a, b)
}

test "a lone screen's size is in points, and its dead ends are in pixels" {
  (columns, rows, scale, width, height) =
    each((2560, 1440, 150, 1707, 960), (1366, 768, 400, 342, 192), (1, 1, 400, 1, 1))
  monitor = Monitor { ..coarse("A", 0, 0), columns, rows, scale }
  expect exported(desk_of([monitor])).places() == [(0, 0, width, height)]

  turned = exported(desk_of([monitor.rotated()]))
  expect turned.places() == [(0, 0, height, width)]
  expect (turned.arrangement[0].columns, turned.arrangement[0].rows) == (rows, columns)
  expect turned.dead_ends.filter(dead => dead.side is :top)
    == [Stretch { screen: "A", side: :top, start: 0, count: rows }]
}

test "a crossing is in the arrangement by the points that its pixels lie in" {
  export = exported(stepped_pair())
  expect export.places() == [(0, 0, 1200, 600), (1200, 400, 400, 200)]
  expect export.crossings == kept(
    Stretch { screen: "A", side: :right, start: 800, count: 400 },
    Stretch { screen: "B", side: :left, start: 0, count: 200 },
  )
}

test "an extra contact has the pixels that lie in the touching points" {
  text = to_json(EdgeMap(scaled_overhanging_desk()))
  expect json.decode<Export>(text).places()
    == [(0, 0, 1200, 600), (1200, 0, 1200, 600), (800, -1200, 1600, 1200)]

  a = Stretch { screen: "A", side: :top, start: 1200, count: 600 }
  c = Stretch { screen: "C", side: :bottom, start: 0, count: 500 }
  expect extra_contacts_in(text) == [Passage { from: a, to: c }, Passage { from: c, to: a }]
}

test "the crossings' pixels, the dead ends and the unreachable list are the same at any scales" (
  seed: u64,
) {
  desk = crowded_desk(seed)
  mixed = exported(desk)
  plain = exported(unscaled(desk))
  expect mixed.crossings.map(way => (way.from, way.to))
    == plain.crossings.map(way => (way.from, way.to))
  expect mixed.dead_ends == plain.dead_ends and mixed.unreachable == plain.unreachable
}

fn Export.dead_ends_on(self, screen: Str, side: Side) -> List<(Int, Int)> {
  @dead_ends
    .filter(dead => dead.screen == screen and dead.side == side)
    .map(dead => (dead.start, dead.count))
}

test "guarded pixels are exported as dead ends" {
  export = exported(guarded(level_pair(), 5))
  expect export.crossings == kept(
    Stretch { screen: "A", side: :right, start: 10, count: 580 },
    Stretch { screen: "B", side: :left, start: 20, count: 1160 },
  )
  expect export.dead_ends_on("A", :right) == [(0, 10), (590, 10)]
  expect export.dead_ends_on("B", :left) == [(0, 20), (1180, 20)]
  expect export.dead_ends_on("A", :top) == [(0, 1200)]
  expect export.extra_contacts.is_empty()
}

test "the guard is measured along the picture as it stands, without its frame or its scale" {
  a = Monitor { ..coarse("A", 0, 0), width: 600, columns: 1200 }
  b = Monitor { ..coarse("B", 0, 320), width: 300, height: 600, columns: 900, rows: 1800 }
  expect exported(guarded(desk_of([a, scaled(b.rotated(), 150)]), 2.5)).crossings == kept(
    Stretch { screen: "A", side: :top, start: 5, count: 1190 },
    Stretch { screen: "B", side: :bottom, start: 7, count: 1785 },
  )
}

test "a guard that leaves under three pixels cuts a screen off, in the arrangement too" {
  export = exported(guarded(blocky_pair(), each(35.1, 1000)))
  expect export.crossings.is_empty() and export.dead_ends_on("A", :right) == [(0, 10)]
  expect export.unreachable == ["B"] and export.places() == [(0, 0, 10, 10), (210, 0, 10, 10)]
}

fn Stretch.has(self, name: Str, side: Side, pixel: Int) -> Bool {
  @screen == name and @side == side and @start <= pixel < @start + @count
}

test "the README's formula on the exported file gives what the pen does" (seed: u64) {
  map = EdgeMap(crowded_desk(seed))
  export = json.decode<Export>(to_json(map))
  for screen, monitor in map.desk.monitors {
    for side in Side.all {
      for pixel in 0..monitor.pixels(side.axis.other()) {
        ways = export.crossings.filter(crossing => crossing.from.has(monitor.name, side, pixel))
        expect ways.size + export.dead_ends.count(dead => dead.has(monitor.name, side, pixel)) == 1
        exported = ways.first().map(way => {
          offset = (2 * (pixel - way.from.start) + 1) * way.to.count / (2 * way.from.count)
          "{way.to.screen} {way.to.side} {way.to.start + offset}"
        })

        expect exported == map.cross(EdgePixel { screen, side, pixel })
          .map(to => "{map.desk.monitors[to.screen].name} {to.side} {to.pixel}")
      }
    }
  }
}

// The point that each pixel of a side lies in, by the README's formula.
fn Screen.points_along(self, side: Side) -> List<Int> {
  (n, m) = if side is :left | :right { (@rows, @height) } else { (@columns, @width) }
  List.filled_by(n, p => (2 * p + 1) * m / (2 * n))
}

// A plain model of a pointer in the arrangement. Returns the screen that has the next point
// straight out from an edge pixel's, and the pixels of its own edge that lie in that point.
fn Export.beyond(self, screen: Screen, side: Side, pixel: Int) -> (Text, Span)? {
  point = screen.points_along(side)[pixel]
  (x, y) = match side {
    :left => (screen.x - 1, screen.y + point)
    :right => (screen.x + screen.width, screen.y + point)
    :top => (screen.x + point, screen.y - 1)
    :bottom => (screen.x + point, screen.y + screen.height)
  }

  other = try @arrangement.first_where(other => {
    other.x <= x < other.x + other.width and other.y <= y < other.y + other.height
  })

  landing = if side is :left | :right { y - other.y } else { x - other.x }
  points = other.points_along(side)
  (
    other.name,
    Span { start: points.count(at => at < landing), end: points.count(at => at <= landing) },
  )
}

test "the extra contacts are just where the pointer gets through with no crossing" (seed: u64) {
  text = to_json(EdgeMap(crowded_desk(seed)))
  export = json.decode<Export>(text)

  var expected = List<Passage>()
  for screen in export.arrangement {
    for side in Side.all {
      for pixel in 0..if side is :left | :right { screen.rows } else { screen.columns } {
        (other, landing) = export.beyond(screen, side, pixel) else continue
        way = (screen.name, side, other)
        if export.crossings.any(
          known => (known.from.screen, known.from.side, known.to.screen) == way
        ) {
          continue
        }

        if edit expected.last() is some(last)
            and (last.from.screen, last.from.side, last.to.screen) == way {
          last.from.count += 1
          last.to.count = landing.end - last.to.start
        } else {
          expected.push(Passage {
            from: Stretch { screen: screen.name, side, start: pixel, count: 1 },
            to: Stretch {
              screen: other,
              side: side.opposite(),
              start: landing.start,
              count: landing.size(),
            },
          })
        }
      }
    }
  }

  listed = extra_contacts_in(text)
  expect listed.size == expected.size and expected.all(contact => listed.has(contact))
}

test "a crossing is in the arrangement just if the pointer crosses from one of its pixels" (
  seed: u64,
) {
  export = json.decode<Export>(to_json(EdgeMap(crowded_desk(seed))))
  for screen in export.arrangement {
    for crossing in export.crossings.filter(crossing => crossing.from.screen == screen.name) {
      from = crossing.from
      reached = List
        .filled_by(from.count, at => from.start + at)
        .filter_map(pixel => export.beyond(screen, from.side, pixel)?.0)
      expect crossing.is_in_arrangement == reached.has(crossing.to.screen)
    }
  }
}
