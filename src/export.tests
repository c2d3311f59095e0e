import ./edge_map { EdgePixel }
import ./samples { coarse, crowded_desk, desk_of, fine }

test "the export has the arrangement, both ways of each crossing, the dead ends and the names" {
  text = to_json(EdgeMap(desk_of([coarse("A", 0, 0), fine("B", 520, 100), coarse("C", 0, 900)])))
  compact = text.replace(" ", "").replace("\n", "")
  expect compact.starts_with(`{"unreachable":["C"],"arrangement":[{"name":"A","x":0,"y":0,`)
  expect compact.contains(`{"name":"B","x":1000,"y":-1000,"width":3000,"height":1800,"rotation":0}`)
  a = `{"screen":"A","side":"right","start":0,"count":400}`
  b = `{"screen":"B","side":"left","start":600,"count":1200}`
  expect compact.contains(`"crossings":[{"from":` + a + `,"to":` + b + `,"is_in_arrangement":true}`)
  expect compact.contains(`{"from":` + b + `,"to":` + a + `,"is_in_arrangement":true}]`)
  expect compact.contains(`{"screen":"A","side":"right","start":400,"count":200}`)
}

test "a crossing that the arrangement can't keep says so" {
  // The fine screens are too tall in pixels for D to touch both B and C.
  grid = [fine("A", 0, 0), coarse("B", 520, 0), fine("C", 0, 320), coarse("D", 520, 320)]
  export = Export(EdgeMap(desk_of(grid)))
  expect export.crossings.count(crossing => not crossing.is_in_arrangement) == 2
}

fn Stretch.has(self, name: Str, side: Side, pixel: Int) -> Bool {
  @screen == name and @side == side and @start <= pixel < @start + @count
}

test "the README's formula on the exported file gives what the pen does" (seed: u64) {
  map = EdgeMap(crowded_desk(seed))
  export = json.decode<Export>(to_json(map))
  for screen, monitor in map.desk.monitors {
    for side in Side.all {
      for pixel in 0..monitor.pixels(side.axis.other()) {
        ways = export.crossings.filter(crossing => crossing.from.has(monitor.name, side, pixel))
        expect ways.size + export.dead_ends.count(dead => dead.has(monitor.name, side, pixel)) == 1
        exported = ways.first().map(way => {
          offset = (2 * (pixel - way.from.start) + 1) * way.to.count / (2 * way.from.count)
          "{way.to.screen} {way.to.side} {way.to.start + offset}"
        })

        expect exported == map.cross(EdgePixel { screen, side, pixel })
          .map(to => "{map.desk.monitors[to.screen].name} {to.side} {to.pixel}")
      }
    }
  }
}
