// Where each edge pixel of a desk leads.
part proofs/edge_map

import ./desk { Desk }
import ./geometry { Rect, Side, Span }
import ./ruler { Ruler, carry, centre_is_in, comes_back, is_level, is_within_a_pixel, stays_level }
import ./seams { Seam, are_sound, find_seams }

// `pixel` counts along the edge, from the top or the left of the screen as it stands.
pub data EdgePixel { screen: Size, side: Side, pixel: Int }

// A run of pixels along one edge, and the seam that it leads through, or none for a dead end.
pub data Run { pixels: Span, seam: Seam? }

pub type EdgeMap { pub readonly desk: Desk, pub readonly seams: List<Seam> }
  claim are_sound(@seams, @desk)

pub fn EdgeMap.new(take desk: Desk) -> EdgeMap {
  seams = find_seams(desk)
  EdgeMap { desk, seams }
}

pub fn EdgeMap.ruler(self, screen: Size, side: Side) -> Ruler {
  require screen < @desk.monitors.size
  claim never panics
  claim result == match side {
    :left | :right => Ruler(@desk.monitors[screen], :vertical)
    :top | :bottom => Ruler(@desk.monitors[screen], :horizontal)
  }

  Ruler(@desk.monitors[screen], side.axis.other())
}

pub fn is_on_edge(seam: Seam, screen: Size, side: Side) -> Bool {
  seam.axis == side.axis and seam.exit(side).screen == screen
}

pub fn leaves_by(from: EdgePixel, seam: Seam) -> Bool {
  is_on_edge(seam, from.screen, from.side) and seam.exit(from.side).pixels.has(from.pixel)
}

// Where a pointer arrives if it's pushed outward from an edge pixel, or none at a dead end.
pub fn EdgeMap.cross(self, from: EdgePixel) -> EdgePixel? {
  claim never panics
  claim terminates
  claim (result is not none) == any seam in @seams { leaves_by(from, seam) }
  claim if result is some(to) {
    any seam in @seams {
      leaves_by(from, seam) and to.screen == seam.entry(from.side).screen
    }
  }

  seam = try @seams.first_where(seam => leaves_by(from, seam))
  (exit, entry) = (seam.exit(from.side), seam.entry(from.side))
  EdgePixel {
    screen: entry.screen,
    side: from.side.opposite(),
    pixel: carry(from.pixel, exit.pixels, entry.pixels),
  }
}

// The whole of an edge, in order.
pub fn EdgeMap.runs(self, screen: Size, side: Side) -> List<Run> {
  var seams = @seams.filter(seam => is_on_edge(seam, screen, side))
  seams.sort_by(seam => seam.exit(side).pixels.start)

  var runs = List<Run>(), done = 0
  for seam in seams {
    pixels = seam.exit(side).pixels
    if done < pixels.start { runs.push(dead_end(done, pixels.start)) }
    runs.push(Run { pixels, seam })
    done = pixels.end
  }

  end = @ruler(screen, side).pixels
  if done < end { runs.push(dead_end(done, end)) }
  runs
}

fn dead_end(start: Int, end: Int) -> Run { Run { pixels: Span { start, end }, seam: none } }
