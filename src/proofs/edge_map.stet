// The rules that every crossing keeps, on every desk.
part of edge_map

// An edge pixel is in at most one seam, so it leads to at most one screen.
pub proof fn leads_one_way(map: EdgeMap, from: EdgePixel, i: Size, j: Size) {
  require i < map.seams.size, j < map.seams.size
  require leaves_by(from, map.seams[i]), leaves_by(from, map.seams[j])
  claim i == j

  (a, b) = (map.seams[i], map.seams[j])
  ruler = map.ruler(from.screen, from.side)
  centre_is_in(ruler, a.stretch, a.exit(from.side).pixels, from.pixel)
  centre_is_in(ruler, b.stretch, b.exit(from.side).pixels, from.pixel)
  prove a.stretch.overlaps(b.stretch)

  // Of two screens that faced the same stretch, the nearer would be in the way of the other.
  prove a.entry(from.side).screen == b.entry(from.side).screen
}

pub proof fn gates_are_apart(map: EdgeMap, screen: Size, side: Side, a: Seam, b: Seam) {
  require map.seams.has(a), map.seams.has(b), a != b
  require is_on_edge(a, screen, side), is_on_edge(b, screen, side)
  require a.exit(side).pixels.start <= b.exit(side).pixels.start
  claim a.exit(side).pixels.end <= b.exit(side).pixels.start

  i = map.seams.find(a) else return
  j = map.seams.find(b) else return
  from = EdgePixel { screen, side, pixel: b.exit(side).pixels.start }
  if leaves_by(from, a) { leads_one_way(map, from, i, j) }
}

// A claim says nothing of a call that doesn't return. This shows that the rules below leave out no
// crossing that way.
pub proof fn always_answers(map: EdgeMap, from: EdgePixel) {
  claim map.cross(from) returns _
  claim if from.screen < map.desk.monitors.size { map.ruler(from.screen, from.side) returns _ }
}

// A pixel leads wherever its run says that it does.
pub proof fn follows_its_run(map: EdgeMap, from: EdgePixel, run: Run) {
  require run.is_sound(map), run.has(from.screen, from.side, from.pixel)
  claim if map.cross(from) returns answer {
    if run.seam is some(seam) {
      answer is some(to)
        and to.screen == seam.entry(from.side).screen
        and to.side == from.side.opposite()
        and seam.entry(from.side).pixels.has(to.pixel)
        and to.pixel == carried(from.pixel, run.pixels, seam.entry(from.side).pixels)
    } else {
      answer is none
    }
  }

  own = run.seam else return
  i = map.seams.find(own) else return
  j = map.seams.find_where(seam => leaves_by(from, seam)) else return
  leads_one_way(map, from, i, j)
}

// A crossing can always be undone, and that lands within one pixel of the coarser screen.
pub proof fn comes_straight_back(map: EdgeMap, from: EdgePixel) {
  claim if map.cross(from) returns some(to) { map.cross(to) returns _ }
  claim if map.cross(from) returns some(to) and map.cross(to) returns answer {
    answer is some(back)
      and back.screen == from.screen
      and back.side == from.side
      and is_within_a_pixel(
        map.ruler(from.screen, from.side),
        map.ruler(to.screen, to.side),
        from.pixel,
        back.pixel,
      )
  }

  if map.cross(from) returns some(to) {
    always_answers(map, from)
    always_answers(map, to)
    i = map.seams.find_where(seam => leaves_by(from, seam)) else return
    seam = map.seams[i]
    (exit, entry) = (seam.exit(from.side), seam.entry(from.side))
    prove to.screen == entry.screen and to.side == from.side.opposite()
    prove to.pixel == carry(from.pixel, exit.pixels, entry.pixels)
    prove leaves_by(to, seam)
    j = map.seams.find_where(other => leaves_by(to, other)) else return
    leads_one_way(map, to, i, j)
    prove map.cross(to) is some(back) and back.pixel == carry(to.pixel, entry.pixels, exit.pixels)
    (here, there) = (map.ruler(from.screen, from.side), map.ruler(to.screen, to.side))
    comes_back(here, there, seam.stretch, exit.pixels, entry.pixels, from.pixel)
  }
}

// A crossing lands on a real pixel of another screen's facing edge, at the same real height to
// within one and a half pixels of the coarser screen.
pub proof fn keeps_its_height(map: EdgeMap, from: EdgePixel) {
  claim if map.cross(from) returns some(to) {
    to.screen != from.screen
      and to.screen < map.desk.monitors.size
      and to.side == from.side.opposite()
      and 0 <= to.pixel < map.ruler(to.screen, to.side).pixels
      and is_level(
        map.ruler(from.screen, from.side),
        from.pixel,
        map.ruler(to.screen, to.side),
        to.pixel,
      )
  }

  always_answers(map, from)
  if map.cross(from) is some(to) { always_answers(map, to) }
  seam = map.seams.first_where(seam => leaves_by(from, seam)) else return
  (exit, entry) = (seam.exit(from.side), seam.entry(from.side))
  (here, there) = (map.ruler(exit.screen, from.side), map.ruler(entry.screen, from.side))
  stays_level(here, there, seam.stretch, exit.pixels, entry.pixels, from.pixel)
}

// Whether a line that runs towards `side`, level with `point`, meets `rect`.
spec fn is_in_line(rect: Rect, side: Side, point: Int) -> Bool {
  match side {
    :left | :right => rect.y.start <= point < rect.y.end
    :top | :bottom => rect.x.start <= point < rect.x.end
  }
}

// Whether `to`'s picture is the first thing straight out from a point on `from`'s side, and its
// frame is within the widest gap.
spec fn is_in_sight(desk: Desk, from: Size, side: Side, point: Int, to: Size) -> Bool {
  if from >= desk.monitors.size or to >= desk.monitors.size { return false }
  (here, there) = (desk.monitors[from].outline(), desk.monitors[to].outline())
  0 <= distance(here, side, there) <= desk.widest_gap.units
    and is_in_line(desk.monitors[from].picture(), side, point)
    and is_in_line(desk.monitors[to].picture(), side, point)
    and every other in desk.monitors {
      not is_in_line(other.outline(), side, point)
        or distance(other.outline(), side, there) >= distance(here, side, there)
        or distance(here, side, other.outline()) >= distance(here, side, there)
    }
}

// A crossing goes the way that the pointer was pushed, and never through a monitor or its frame,
// or over more than the widest gap.
pub proof fn jumps_over_nothing(map: EdgeMap, from: EdgePixel) {
  claim if map.cross(from) returns some(to) {
    centre = map.ruler(from.screen, from.side).centre(from.pixel)
    is_in_sight(map.desk, from.screen, from.side, centre, to.screen)
  }

  always_answers(map, from)
  seam = map.seams.first_where(seam => leaves_by(from, seam)) else return
  centre_is_in(
    map.ruler(from.screen, from.side),
    seam.stretch,
    seam.exit(from.side).pixels,
    from.pixel,
  )
}

// The pixel's centre is nearer than the guard to the top or left end of its edge, or no further
// than the guard from the other end. Distances are times `2 * pixels`, so that they're exact.
pub spec fn is_guarded(desk: Desk, at: EdgePixel) -> Bool {
  if at.screen >= desk.monitors.size { return false }
  along: Axis = if at.side is :left | :right { :vertical } else { :horizontal }
  monitor = desk.monitors[at.screen]
  (pixels, length) = (monitor.pixels(along), monitor.length(along).units)
  from_start = (2 * at.pixel + 1) * length
  guard = 2 * pixels * desk.corner_guard.units
  from_start < guard or 2 * pixels * length - from_start <= guard
}

// The pointer never leaves a screen by a guarded pixel, or arrives at one.
pub proof fn holds_the_corners(map: EdgeMap, from: EdgePixel) {
  claim if map.cross(from) returns some(to) {
    not is_guarded(map.desk, from) and not is_guarded(map.desk, to)
  }

  seam = map.seams.first_where(seam => leaves_by(from, seam)) else return
  gate_is_unguarded(map, seam, from)

  // Where it arrives is a pixel of the same seam's other gate.
  if map.cross(from) returns some(to) { gate_is_unguarded(map, seam, to) }
}

proof fn gate_is_unguarded(map: EdgeMap, seam: Seam, from: EdgePixel) {
  require seam.is_sound(map.desk), leaves_by(from, seam)
  claim not is_guarded(map.desk, from)

  (ruler, gate) = (map.ruler(from.screen, from.side), seam.exit(from.side))
  keeps_margin(ruler, map.desk.corner_guard.units, seam.stretch, gate.pixels, from.pixel)
}
