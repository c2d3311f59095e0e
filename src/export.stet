// The file that the technician hands on: the edge mappings, and the arrangement that's like them.
part proofs/export

import json { Json }
import ./arrangement { arrange, joins_the_same_screens }
import ./edge_map {
  EdgeMap, EdgePixel, Run, always_answers, are_apart, follows_its_run, gates_are_apart, go_around,
  is_on_edge,
}
import ./geometry { Rect, Side, Span, is_flush }
import ./judging { Contact, can_cross, extra_contacts, has_seam, leads_across, touching_pixels }
import ./reach { unreachable_names }
import ./ruler { carried, comes_back, is_within_a_pixel }
import ./seams { Seam }

pub type Export {
  unreachable: List<Text>,
  arrangement: List<Screen>,
  crossings: List<Crossing>,
  dead_ends: List<Stretch>,
  // Older exports don't have this, and still have to be known for exports.
  extra_contacts: List<ExtraContact> = [],
}

Export is Json

// Its place and size are in points. `columns` and `rows` are its pixels, as it stands.
data Screen {
  name: Text,
  x: Int,
  y: Int,
  width: Int,
  height: Int,
  rotation: Int,
  // Older exports don't have these three either.
  scale_percent: Int = 100,
  columns: Int = 0,
  rows: Int = 0,
}

// `count` pixels along one edge, beginning with pixel `start`.
data Stretch { screen: Text, side: Side, start: Int, count: Int }

data Crossing { from: Stretch, to: Stretch, is_in_arrangement: Bool }

data ExtraContact { from: Stretch, to: Stretch }

fn stretch(map: EdgeMap, screen: Size, side: Side, pixels: Span) -> Stretch {
  Stretch {
    screen: map.desk.monitors[screen].name,
    side,
    start: pixels.start,
    count: pixels.size(),
  }
}

fn crossings_in(map: EdgeMap, runs: [Run], rects: [Rect]) -> List<Crossing> {
  proved require are_apart(runs), every run in runs { run.is_sound(map) }
  claim every crossing in result {
    any run in runs { crossing.stands_for(map, run) }
  }

  claim every run in runs {
    if run.seam is not none {
      any crossing in result { crossing.stands_for(map, run) }
    }
  }

  claim every j in 0..result.size {
    every i in 0..j { result[i].from.is_apart_from(result[j].from) }
  }

  claim every crossing in result { crossing.is_flagged_by(map, rects) }

  var crossings = List<Crossing>()
  for at, run in runs {
    invariant every crossing in crossings {
      any done in 0..at { crossing.stands_for(map, runs[done]) }
    }

    invariant every j in 0..crossings.size {
      every i in 0..j { crossings[i].from.is_apart_from(crossings[j].from) }
    }

    seam = run.seam else continue
    entry = seam.entry(run.side)
    crossings.push(Crossing {
      from: stretch(map, run.screen, run.side, run.pixels),
      to: stretch(map, entry.screen, run.side.opposite(), entry.pixels),
      is_in_arrangement: can_cross(map, seam, run.side, rects),
    })
  }

  crossings
}

fn dead_ends_in(map: EdgeMap, runs: [Run]) -> List<Stretch> {
  proved require are_apart(runs), every run in runs { run.is_sound(map) }
  claim every dead_end in result {
    any run in runs { dead_end.is_dead_end_for(map, run) }
  }

  claim every run in runs {
    if run.seam is none {
      any dead_end in result { dead_end.is_dead_end_for(map, run) }
    }
  }

  claim every j in 0..result.size {
    every i in 0..j { result[i].is_apart_from(result[j]) }
  }

  runs.filter(run => run.seam is none).map(run => stretch(map, run.screen, run.side, run.pixels))
}

fn extra_contact(map: EdgeMap, contact: Contact, rects: [Rect]) -> ExtraContact {
  claim if contact.is_extra(map, rects) { result.stands_for(map, contact, rects) }

  ExtraContact {
    from: touched_stretch(map, rects, contact.screen, contact.side, contact.other),
    to: touched_stretch(map, rects, contact.other, contact.side.opposite(), contact.screen),
  }
}

fn touched_stretch(map: EdgeMap, rects: [Rect], screen: Size, side: Side, other: Size) -> Stretch {
  pixels = touching_pixels(map.desk.monitors[screen], rects[screen], side, rects[other])
    else panic("the screens of a contact touch")
  stretch(map, screen, side, pixels)
}

fn screen_at(map: EdgeMap, index: Size, rect: Rect) -> Screen {
  monitor = map.desk.monitors[index]
  Screen {
    name: monitor.name,
    x: rect.x.start,
    y: rect.y.start,
    width: rect.x.size(),
    height: rect.y.size(),
    rotation: monitor.rotation,
    scale_percent: monitor.scale,
    columns: monitor.pixels(:horizontal),
    rows: monitor.pixels(:vertical),
  }
}

pub fn Export.new(map: EdgeMap) -> Export {
  claim result.unreachable == unreachable_names(map)
  claim result.arrangement.size == map.desk.monitors.size
  claim every i, monitor in map.desk.monitors {
    screen = result.arrangement[i]
    screen.name == monitor.name
      and screen.width == monitor.points(:horizontal)
      and screen.height == monitor.points(:vertical)
      and screen.scale_percent == monitor.scale
      and screen.columns == monitor.pixels(:horizontal)
      and screen.rows == monitor.pixels(:vertical)
      and screen.rotation == monitor.rotation
  }

  claim every i, a in result.arrangement {
    every j, b in result.arrangement {
      i == j
        or a.x + a.width <= b.x
        or b.x + b.width <= a.x
        or a.y + a.height <= b.y
        or b.y + b.height <= a.y
    }
  }

  claim if result.arrangement.first() is some(main) { main.x == 0 and main.y == 0 }
  claim any rects: List<Rect> {
    result.places_screens_at(rects)
      and joins_the_same_screens(rects, map.seams)
      and every crossing in result.crossings { crossing.is_flagged_by(map, rects) }
      and result.lists_extra_contacts(map, rects)
  }

  claim result.lists_no_contact_twice()

  // proofs/export.stet goes on from these three to the rules of crossing.
  claim result.lists_no_pixel_twice()
  claim result.lists_only_real_runs(map)
  claim result.lists_every_pixel(map)

  (rects, runs) = (arrange(map), map.all_runs())
  export = Export {
    unreachable: unreachable_names(map),
    arrangement: List.filled_by(rects.size, screen => screen_at(map, screen, rects[screen])),
    crossings: crossings_in(map, runs, rects),
    dead_ends: dead_ends_in(map, runs),
    extra_contacts: extra_contacts(map, rects).map(contact => extra_contact(map, contact, rects)),
  }

  prove export.places_screens_at(rects)
  proof misses_no_pixel(map, export, runs)
  export
}

// Where it has each screen.
pub fn Export.rects(self) -> List<Rect> {
  claim @places_screens_at(result)

  @arrangement.map(screen => Rect(screen.x, screen.y, screen.width, screen.height))
}

pub fn Export.to_json(self) -> Text {
  claim json.means(result, self)

  json.pretty(json.encode(self)) + "\n"
}

pub fn is_export(bytes: [u8]) -> Bool {
  bytes.utf8() is some(text) and json.try_decode<Export>(text) is not none
}
