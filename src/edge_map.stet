// Where each edge pixel of a desk leads.
part proofs/edge_map

import ./desk { Desk }
import ./geometry { Axis, Rect, Side, Span, distance }
import ./monitor { Monitor }
import ./ruler {
  Ruler, carried, carry, centre_is_in, comes_back, is_level, is_within_a_pixel, keeps_margin,
  stays_level,
}
import ./seams { Seam, are_sound, find_seams }

// `pixel` counts along the edge, from the top or the left of the screen as it stands.
pub data EdgePixel { screen: Size, side: Side, pixel: Int }

// A run of pixels along one edge, and the seam that it leads through, or none for a dead end.
pub data Run { screen: Size, side: Side, pixels: Span, seam: Seam? }

pub type EdgeMap { pub readonly desk: Desk, pub readonly seams: List<Seam> }
  claim are_sound(@seams, @desk)

pub fn EdgeMap.new(take desk: Desk) -> EdgeMap {
  seams = find_seams(desk)
  EdgeMap { desk, seams }
}

pub fn EdgeMap.ruler(self, screen: Size, side: Side) -> Ruler {
  require screen < @desk.monitors.size
  claim never panics
  claim result == match side {
    :left | :right => Ruler(@desk.monitors[screen], :vertical)
    :top | :bottom => Ruler(@desk.monitors[screen], :horizontal)
  }

  Ruler(@desk.monitors[screen], side.axis.other())
}

pub fn is_on_edge(seam: Seam, screen: Size, side: Side) -> Bool {
  seam.axis == side.axis and seam.exit(side).screen == screen
}

pub fn leaves_by(from: EdgePixel, seam: Seam) -> Bool {
  is_on_edge(seam, from.screen, from.side) and seam.exit(from.side).pixels.has(from.pixel)
}

// Where a pointer arrives if it's pushed outward from an edge pixel, or none at a dead end.
pub fn EdgeMap.cross(self, from: EdgePixel) -> EdgePixel? {
  claim never panics
  claim terminates
  claim (result is not none) == any seam in @seams { leaves_by(from, seam) }
  claim if result is some(to) {
    any seam in @seams {
      leaves_by(from, seam) and to.screen == seam.entry(from.side).screen
    }
  }

  seam = try @seams.first_where(seam => leaves_by(from, seam))
  (exit, entry) = (seam.exit(from.side), seam.entry(from.side))
  EdgePixel {
    screen: entry.screen,
    side: from.side.opposite(),
    pixel: carry(from.pixel, exit.pixels, entry.pixels),
  }
}

// The run is on the desk, and is either a whole gate of its seam or a dead end with no way out.
pub spec fn Run.is_sound(self, map: EdgeMap) -> Bool {
  @screen < map.desk.monitors.size
    and 0 <= @pixels.start < @pixels.end <= map.desk.monitors[@screen].pixels(@side.axis.other())
    and if @seam is some(seam) {
      map.seams.has(seam)
        and is_on_edge(seam, @screen, @side)
        and seam.exit(@side).pixels == @pixels
    } else {
      every seam in map.seams {
        if is_on_edge(seam, @screen, @side) { not seam.exit(@side).pixels.overlaps(@pixels) }
      }
    }
}

pub spec fn Run.has(self, screen: Int, side: Side, pixel: Int) -> Bool {
  @screen == screen and @side == side and @pixels.start <= pixel < @pixels.end
}

// The seams that lead out of an edge, in order along it.
fn EdgeMap.seams_on(self, screen: Size, side: Side) -> List<Seam> {
  claim every seam in result { @seams.has(seam) and is_on_edge(seam, screen, side) }
  claim every seam in @seams {
    if is_on_edge(seam, screen, side) { result.has(seam) }
  }

  claim every j in 0..result.size {
    every i in 0..j {
      result[i].exit(side).pixels.end <= result[j].exit(side).pixels.start
    }
  }

  var seams = @seams.filter(seam => is_on_edge(seam, screen, side))
  prove every j in 0..seams.size {
    every i in 0..j { seams[i] != seams[j] }
  }

  seams.sort_by(seam => seam.exit(side).pixels.start)

  prove every j in 0..seams.size {
    every i in 0..j {
      seams[i].exit(side).pixels.end <= seams[j].exit(side).pixels.start
    }
  } by {
    gates_are_apart(self, screen, side, seams[i], seams[j])
  }

  seams
}

// The whole of an edge, in order.
pub fn EdgeMap.runs(self, screen: Size, side: Side) -> List<Run> {
  require screen < @desk.monitors.size
  claim every run in result {
    run.screen == screen and run.side == side and run.is_sound(self)
  }

  claim every j in 0..result.size {
    every i in 0..j { result[i].pixels.end <= result[j].pixels.start }
  }

  claim every pixel in 0..@desk.monitors[screen].pixels(side.axis.other()) {
    any run in result { run.has(screen, side, pixel) }
  }

  var runs = List<Run>(), done = 0
  seams = @seams_on(screen, side)
  end = @ruler(screen, side).pixels
  prove every seam in seams {
    0 <= seam.exit(side).pixels.start < seam.exit(side).pixels.end <= end
  }

  for at, seam in seams {
    invariant done == if at == 0 { 0 } else { seams[at - 1].exit(side).pixels.end }
    invariant every run in runs {
      run.screen == screen and run.side == side and run.is_sound(self) and run.pixels.end <= done
    }

    invariant every pixel in 0..done {
      any run in runs { run.has(screen, side, pixel) }
    }

    pixels = seam.exit(side).pixels
    if done < pixels.start { runs.push(dead_end(screen, side, done, pixels.start)) }
    runs.push(Run { screen, side, pixels, seam })
    done = pixels.end
  }

  if done < end { runs.push(dead_end(screen, side, done, end)) }
  runs
}

pub spec fn are_apart(runs: [Run]) -> Bool {
  every j in 0..runs.size {
    every i in 0..j {
      runs[i].screen != runs[j].screen
        or runs[i].side != runs[j].side
        or runs[i].pixels.end <= runs[j].pixels.start
    }
  }
}

pub spec fn go_around(runs: [Run], screen: Int, monitor: Monitor) -> Bool {
  every side: Side {
    every pixel in 0..monitor.pixels(side.axis.other()) {
      any run in runs { run.has(screen, side, pixel) }
    }
  }
}

fn EdgeMap.runs_around(self, screen: Size) -> List<Run> {
  require screen < @desk.monitors.size
  claim every run in result { run.screen == screen and run.is_sound(self) }
  claim are_apart(result) and go_around(result, screen, @desk.monitors[screen])

  @runs(screen, :left) + @runs(screen, :right) + @runs(screen, :top) + @runs(screen, :bottom)
}

// Every edge of every screen.
pub fn EdgeMap.all_runs(self) -> List<Run> {
  claim every run in result { run.is_sound(self) }
  claim are_apart(result)
  claim every screen, monitor in @desk.monitors { go_around(result, screen, monitor) }

  var runs = List<Run>()
  for screen in 0..@desk.monitors.size {
    invariant every run in runs { run.screen < screen and run.is_sound(self) }

    runs.append(@runs_around(screen))
  }

  runs
}

fn dead_end(screen: Size, side: Side, start: Int, end: Int) -> Run {
  Run { screen, side, pixels: Span { start, end }, seam: none }
}
