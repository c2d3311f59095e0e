// The file that the technician hands on: the edge mappings, and the arrangement that's like them.
import json { Json }
import ./arrangement { arrange, is_kept }
import ./edge_map { EdgeMap }
import ./geometry { Rect, Side, Span }
import ./reach { unreachable_names }

data Export is Json {
  unreachable: List<Text>,
  arrangement: List<Screen>,
  crossings: List<Crossing>,
  dead_ends: List<Stretch>,
}

data Screen { name: Text, x: Int, y: Int, width: Int, height: Int, rotation: Int }

// `count` pixels along one edge, beginning with pixel `start`.
data Stretch { screen: Text, side: Side, start: Int, count: Int }

data Crossing { from: Stretch, to: Stretch, is_in_arrangement: Bool }

fn stretch(map: EdgeMap, screen: Size, side: Side, pixels: Span) -> Stretch {
  Stretch {
    screen: map.desk.monitors[screen].name,
    side,
    start: pixels.start,
    count: pixels.size(),
  }
}

fn screen_at(map: EdgeMap, index: Size, rect: Rect) -> Screen {
  monitor = map.desk.monitors[index]
  Screen {
    name: monitor.name,
    x: rect.x.start,
    y: rect.y.start,
    width: rect.x.size(),
    height: rect.y.size(),
    rotation: monitor.rotation,
  }
}

fn Export.new(map: EdgeMap) -> Export {
  claim result.unreachable == unreachable_names(map)
  claim result.arrangement.size == map.desk.monitors.size
  claim every i, monitor in map.desk.monitors {
    screen = result.arrangement[i]
    screen.name == monitor.name
      and screen.width == monitor.pixels(:horizontal)
      and screen.height == monitor.pixels(:vertical)
      and screen.rotation == monitor.rotation
  }

  claim every i, a in result.arrangement {
    every j, b in result.arrangement {
      i == j
        or a.x + a.width <= b.x
        or b.x + b.width <= a.x
        or a.y + a.height <= b.y
        or b.y + b.height <= a.y
    }
  }

  rects = arrange(map)
  var crossings = List<Crossing>(), dead_ends = List<Stretch>()
  for screen in 0..rects.size {
    for side in Side.all {
      for run in map.runs(screen, side) {
        from = stretch(map, screen, side, run.pixels)
        if run.seam is some(seam) {
          entry = seam.entry(side)
          to = stretch(map, entry.screen, side.opposite(), entry.pixels)
          crossings.push(Crossing { from, to, is_in_arrangement: is_kept(seam, rects) })
        } else {
          dead_ends.push(from)
        }
      }
    }
  }

  arrangement = List.filled_by(rects.size, screen => screen_at(map, screen, rects[screen]))
  Export { unreachable: unreachable_names(map), arrangement, crossings, dead_ends }
}

pub fn to_json(map: EdgeMap) -> Text { json.pretty(json.encode(Export(map))) + "\n" }

pub fn is_export(bytes: [u8]) -> Bool {
  bytes.utf8() is some(text) and json.try_decode<Export>(text) is not none
}
