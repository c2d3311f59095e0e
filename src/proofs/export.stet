// The rules of crossing, as they hold of the exported file.
part of export

spec fn Stretch.holds(self, name: Str, side: Side, pixel: Int) -> Bool {
  @screen == name and @side == side and @start <= pixel < @start + @count
}

spec fn Stretch.is_apart_from(self, other: Stretch) -> Bool {
  @screen != other.screen
    or @side != other.side
    or @start + @count <= other.start
    or other.start + other.count <= @start
}

spec fn Stretch.names(self, map: EdgeMap, screen: Size, side: Side, pixels: Span) -> Bool {
  screen < map.desk.monitors.size
    and @screen == map.desk.monitors[screen].name
    and @side == side
    and @start == pixels.start
    and @start + @count == pixels.end
}

spec fn Stretch.is_dead_end_for(self, map: EdgeMap, run: Run) -> Bool {
  run.seam is none and @names(map, run.screen, run.side, run.pixels)
}

spec fn Crossing.stands_for(self, map: EdgeMap, run: Run) -> Bool {
  run.seam is some(seam)
    and @from.names(map, run.screen, run.side, run.pixels)
    and @to.names(
      map,
      seam.entry(run.side).screen,
      run.side.opposite(),
      seam.entry(run.side).pixels,
    )
}

// `is_in_arrangement` is true just if the pointer can cross from one of the crossing's own pixels.
spec fn Crossing.is_flagged_by(self, map: EdgeMap, rects: [Rect]) -> Bool {
  every i, a in rects {
    every j, b in rects {
      if i < map.desk.monitors.size
          and j < map.desk.monitors.size
          and map.desk.monitors[i].name == @from.screen
          and map.desk.monitors[j].name == @to.screen {
        @is_in_arrangement == any pixel in @from.start..@from.start + @from.count {
          leads_across(map.desk.monitors[i], a, @from.side, pixel, b)
        }
      }
    }
  }
}

// The stretch has just the pixels of that side of `screen` that lie in points which `other`
// touches.
spec fn Stretch.is_where_touched(
  self,
  map: EdgeMap,
  rects: [Rect],
  screen: Size,
  side: Side,
  other: Size,
) -> Bool {
  screen < map.desk.monitors.size
    and screen < rects.size
    and other < rects.size
    and @screen == map.desk.monitors[screen].name
    and @side == side
    and every pixel: Int {
      (@start <= pixel < @start + @count)
        == leads_across(map.desk.monitors[screen], rects[screen], side, pixel, rects[other])
    }
}

spec fn ExtraContact.stands_for(self, map: EdgeMap, contact: Contact, rects: [Rect]) -> Bool {
  contact.is_extra(map, rects)
    and @from.is_where_touched(map, rects, contact.screen, contact.side, contact.other)
    and @to.is_where_touched(map, rects, contact.other, contact.side.opposite(), contact.screen)
}

spec fn Export.lists_extra_contacts(self, map: EdgeMap, rects: [Rect]) -> Bool {
  (every extra in @extra_contacts {
    any contact: Contact { extra.stands_for(map, contact, rects) }
  })
    and every contact: Contact {
      if contact.is_extra(map, rects) {
        any extra in @extra_contacts { extra.stands_for(map, contact, rects) }
      }
    }
}

spec fn Export.lists_no_contact_twice(self) -> Bool {
  every j, b in @extra_contacts {
    every a in @extra_contacts[..j] {
      a.from.screen != b.from.screen or a.from.side != b.from.side or a.to.screen != b.to.screen
    }
  }
}

spec fn Export.places_screens_at(self, rects: [Rect]) -> Bool {
  rects.size == @arrangement.size and every i, screen in @arrangement {
    (rects[i].x.start, rects[i].x.end) == (screen.x, screen.x + screen.width)
      and (rects[i].y.start, rects[i].y.end) == (screen.y, screen.y + screen.height)
  }
}

spec fn Export.lists_no_pixel_twice(self) -> Bool {
  (every j in 0..@crossings.size {
    every i in 0..j { @crossings[i].from.is_apart_from(@crossings[j].from) }
  })
    and (every j in 0..@dead_ends.size {
      every i in 0..j { @dead_ends[i].is_apart_from(@dead_ends[j]) }
    })
    and every crossing in @crossings {
      every dead_end in @dead_ends { crossing.from.is_apart_from(dead_end) }
    }
}

spec fn Export.lists_only_real_runs(self, map: EdgeMap) -> Bool {
  (every crossing in @crossings {
    any run: Run { run.is_sound(map) and crossing.stands_for(map, run) }
  })
    and every dead_end in @dead_ends {
      any run: Run { run.is_sound(map) and dead_end.is_dead_end_for(map, run) }
    }
}

spec fn Export.lists_every_pixel(self, map: EdgeMap) -> Bool {
  every monitor in map.desk.monitors {
    every side: Side {
      every pixel in 0..monitor.pixels(side.axis.other()) {
        (any crossing in @crossings { crossing.from.holds(monitor.name, side, pixel) })
          or any dead_end in @dead_ends { dead_end.holds(monitor.name, side, pixel) }
      }
    }
  }
}

proof fn misses_no_pixel(map: EdgeMap, export: Export, runs: [Run]) {
  require every screen, monitor in map.desk.monitors { go_around(runs, screen, monitor) }
  require every run in runs {
    if run.seam is none {
      any dead_end in export.dead_ends { dead_end.is_dead_end_for(map, run) }
    } else {
      any crossing in export.crossings { crossing.stands_for(map, run) }
    }
  }

  claim export.lists_every_pixel(map)
}

// The formula that README.md gives to whoever reads the file.
spec fn Crossing.landing(self, pixel: Int) -> Int {
  require @from.count > 0

  @to.start + (2 * (pixel - @from.start) + 1) * @to.count / (2 * @from.count)
}

// An exported crossing takes each of its pixels just where the edge map does.
pub proof fn crossing_matches_the_map(
  map: EdgeMap,
  export: Export,
  crossing: Crossing,
  from: EdgePixel,
) {
  require export.lists_only_real_runs(map), export.crossings.has(crossing)
  require from.screen < map.desk.monitors.size
  require crossing.from.holds(map.desk.monitors[from.screen].name, from.side, from.pixel)
  claim if map.cross(from) returns answer {
    answer is some(to)
      and crossing.to.holds(map.desk.monitors[to.screen].name, to.side, to.pixel)
      and to.pixel == crossing.landing(from.pixel)
  }

  always_answers(map, from)
  prove every run: Run {
    if run.is_sound(map) and crossing.stands_for(map, run) {
      map.cross(from) is some(to)
        and crossing.to.holds(map.desk.monitors[to.screen].name, to.side, to.pixel)
        and to.pixel == crossing.landing(from.pixel)
    }
  } by {
    follows_its_run(map, from, run)
  }
}

// No pixel of an exported dead end leads anywhere.
pub proof fn dead_end_matches_the_map(
  map: EdgeMap,
  export: Export,
  dead_end: Stretch,
  from: EdgePixel,
) {
  require export.lists_only_real_runs(map), export.dead_ends.has(dead_end)
  require from.screen < map.desk.monitors.size
  require dead_end.holds(map.desk.monitors[from.screen].name, from.side, from.pixel)
  claim if map.cross(from) returns answer { answer is none }
}

// Each crossing is also exported in the other direction.
pub proof fn has_a_way_back(map: EdgeMap, export: Export, out: Crossing) {
  require export.lists_only_real_runs(map), export.lists_every_pixel(map)
  require export.crossings.has(out)
  claim any back in export.crossings { back.from == out.to and back.to == out.from }

  prove every run: Run {
    if run.is_sound(map) and out.stands_for(map, run) {
      any back in export.crossings { back.from == out.to and back.to == out.from }
    }
  } by {
    if run.seam is some(seam) { lists_seam(map, export, seam, run.side.opposite()) }
  }
}

// The first pixel of the gate is listed, and the only sound run that has it is this seam's.
proof fn lists_seam(map: EdgeMap, export: Export, seam: Seam, side: Side) {
  require export.lists_only_real_runs(map), export.lists_every_pixel(map)
  require map.seams.has(seam), seam.axis == side.axis

  spec exit = seam.exit(side)
  spec entry = seam.entry(side)
  claim any crossing in export.crossings {
    crossing.from.names(map, exit.screen, side, exit.pixels)
      and crossing.to.names(map, entry.screen, side.opposite(), entry.pixels)
  }

  gate = seam.exit(side)
  monitor = map.desk.monitors[gate.screen]
  prove every run: Run {
    if run.is_sound(map) and run.has(gate.screen, side, gate.pixels.start) { run.seam == seam }
  } by {
    if run.seam is some(other) and other != seam {
      gates_are_apart(map, gate.screen, side, other, seam)
    }
  }

  prove every dead_end in export.dead_ends {
    not dead_end.holds(monitor.name, side, gate.pixels.start)
  }

  prove any crossing in export.crossings {
    crossing.from.holds(monitor.name, side, gate.pixels.start)
  }
}

// By the formula, going out and straight back lands within one pixel of the coarser screen.
pub proof fn lands_within_a_pixel(
  map: EdgeMap,
  export: Export,
  out: Crossing,
  back: Crossing,
  from: EdgePixel,
  to: Size,
) {
  require export.lists_only_real_runs(map), export.crossings.has(out)
  require back.from == out.to, back.to == out.from
  require from.screen < map.desk.monitors.size, to < map.desk.monitors.size
  require out.from.holds(map.desk.monitors[from.screen].name, from.side, from.pixel)
  require out.to.screen == map.desk.monitors[to].name
  claim back.from.count > 0
    and is_within_a_pixel(
      map.ruler(from.screen, out.from.side),
      map.ruler(to, out.to.side),
      from.pixel,
      back.landing(out.landing(from.pixel)),
    )

  (here, there) = (map.ruler(from.screen, out.from.side), map.ruler(to, out.to.side))
  prove back.from.count > 0
  prove every run: Run {
    if run.is_sound(map) and out.stands_for(map, run) {
      is_within_a_pixel(here, there, from.pixel, back.landing(out.landing(from.pixel)))
    }
  } by {
    if run.seam is some(seam) {
      entry = seam.entry(run.side)
      prove run.screen == from.screen and entry.screen == to
      comes_back(here, there, seam.stretch, run.pixels, entry.pixels, from.pixel)
      landing = carried(from.pixel, run.pixels, entry.pixels)
      prove landing == out.landing(from.pixel)
      prove carried(landing, entry.pixels, run.pixels) == back.landing(landing)
    }
  }
}

spec fn Export.has_crossing(self, from: Str, side: Side, to: Str) -> Bool {
  any way in @crossings {
    way.from.screen == from and way.from.side == side and way.to.screen == to
  }
}

spec fn Export.has_extra_contact(self, from: Str, side: Side, to: Str) -> Bool {
  any way in @extra_contacts {
    way.from.screen == from and way.from.side == side and way.to.screen == to
  }
}

// Screens that touch have a crossing or an extra contact on that side, and never both. Screens that
// don't touch have no extra contact.
pub proof fn accounts_for_every_contact(
  map: EdgeMap,
  export: Export,
  rects: [Rect],
  contact: Contact,
) {
  require export.lists_only_real_runs(map), export.lists_every_pixel(map)
  require export.lists_extra_contacts(map, rects), rects.size == map.desk.monitors.size
  require contact.screen < rects.size, contact.other < rects.size

  spec from = map.desk.monitors[contact.screen].name
  spec to = map.desk.monitors[contact.other].name
  claim export.has_extra_contact(from, contact.side, to)
    == (is_flush(rects[contact.screen], contact.side, rects[contact.other])
      and not export.has_crossing(from, contact.side, to))

  if map.seams.first_where(
    seam => is_on_edge(seam, contact.screen, contact.side)
      and seam.entry(contact.side).screen == contact.other
  ) is some(seam) {
    lists_seam(map, export, seam, contact.side)
  }

  prove export.has_crossing(from, contact.side, to)
    == has_seam(map, contact.screen, contact.side, contact.other)
  prove export.has_extra_contact(from, contact.side, to) == contact.is_extra(map, rects)
}
