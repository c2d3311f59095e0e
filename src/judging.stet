// Judges a finished arrangement against the crossings that it stands in for.
import ./edge_map { EdgeMap, is_on_edge }
import ./geometry { Axis, Rect, Side, Span, distance, is_across, is_flush }
import ./monitor { Monitor }
import ./points { pixels_lying_in, point_of }
import ./ruler { Ruler }
import ./seams { Seam }

// What an arrangement gets wrong, as both `x` and `v` tell of it.
pub data Flaws {
  // How many crossings can't be made both ways.
  lost_count: Int,
  extra_contacts: List<Contact>,
  reversed_pairs: List<(Size, Size)>,
}

pub fn Flaws.new(map: EdgeMap, rects: [Rect]) -> Flaws {
  Flaws {
    lost_count: map.seams.count(seam => not is_kept(map, seam, rects)),
    extra_contacts: extra_contacts(map, rects),
    reversed_pairs: reversed_pairs(map, rects),
  }
}

// Counts each pair of screens once, though the list has it in both directions.
pub fn Flaws.extra_count(self) -> Int { @extra_contacts.count(contact => contact.side.is_forward) }

// That pixel of the screen at `from` lies in a point that has `to` straight across from it,
// touching.
pub spec fn leads_across(monitor: Monitor, from: Rect, side: Side, pixel: Int, to: Rect) -> Bool {
  along: Axis = if side is :left | :right { :vertical } else { :horizontal }
  is_across(from, side, point_of(monitor, along, pixel), to)
}

// The pixels of that side of the screen at `from` which lie in the points that `to` touches, or
// none if it touches none.
pub fn touching_pixels(monitor: Monitor, from: Rect, side: Side, to: Rect) -> Span? {
  claim (result is not none) == is_flush(from, side, to)
  claim every pixel: Int {
    (result is some(pixels) and pixels.start <= pixel < pixels.end)
      == leads_across(monitor, from, side, pixel, to)
  }

  if not from.touches(to, side) { return none }
  pixels_lying_in(monitor, side.axis.other(), from.in_line_with(to, side))
}

// Whether a pointer that's moving towards `side` gets over a seam in the arrangement, from at least
// one pixel of its gate. The way back has its own gate, so its answer may differ.
pub fn can_cross(map: EdgeMap, seam: Seam, side: Side, rects: [Rect]) -> Bool {
  require seam.first.screen < rects.size, seam.second.screen < rects.size
  require rects.size == map.desk.monitors.size
  spec exit = seam.exit(side)
  claim result == any pixel in exit.pixels.start..exit.pixels.end {
    leads_across(
      map.desk.monitors[exit.screen],
      rects[exit.screen],
      side,
      pixel,
      rects[seam.entry(side).screen],
    )
  }

  gate = seam.exit(side)
  (monitor, from, to) =
    (map.desk.monitors[gate.screen], rects[gate.screen], rects[seam.entry(side).screen])
  facing = gate.pixels.intersection(touching_pixels(monitor, from, side, to) else return false)
  if facing.is_empty() { return false }

  prove leads_across(monitor, from, side, facing.start, to)
  true
}

pub fn is_kept(map: EdgeMap, seam: Seam, rects: [Rect]) -> Bool {
  side = seam.axis.forward()
  can_cross(map, seam, side, rects) and can_cross(map, seam, side.opposite(), rects)
}

// Whether two screens are the wrong way round, if a crossing leaves `from` by `side` for `to`.
pub fn is_reversed(from: Rect, side: Side, to: Rect) -> Bool {
  from.gap_to(to, side.opposite()) >= 0
}

// A crossing leaves `screen` by some side, and `other` is wholly beyond the opposite one.
pub spec fn are_wrong_way_round(map: EdgeMap, rects: [Rect], screen: Size, other: Size) -> Bool {
  screen < rects.size and other < rects.size and any side: Side {
    has_seam(map, screen, side, other)
      and distance(rects[screen], side.opposite(), rects[other]) >= 0
  }
}

// The pairs of screens that are the wrong way round, each once.
pub fn reversed_pairs(map: EdgeMap, rects: [Rect]) -> List<(Size, Size)> {
  require rects.size == map.desk.monitors.size
  claim every screen: Size {
    every other: Size {
      (result.has((screen, other)) or result.has((other, screen)))
        == are_wrong_way_round(map, rects, screen, other)
    }
  }

  var pairs = List<(Size, Size)>()
  for at, seam in map.seams {
    invariant every done in map.seams[..at] {
      (one, other) = (done.first.screen, done.second.screen)
      if distance(rects[one], done.axis.forward().opposite(), rects[other]) >= 0 {
        pairs.has((one, other))
      }
    }

    (first, second) = (seam.first.screen, seam.second.screen)
    if is_reversed(rects[first], seam.axis.forward(), rects[second]) {
      pairs.push_unique((first, second))
    }
  }

  pairs
}

// The furthest that the arrangement moves the pointer out of line, in millimetres, as it crosses
// between a seam's screens. That's at one end of the stretch where they touch. None if the seam
// can't be crossed towards `side`.
pub fn worst_jump(map: EdgeMap, seam: Seam, side: Side, rects: [Rect]) -> F64? {
  if not can_cross(map, seam, side, rects) { return none }

  (first, second, along) = (seam.first.screen, seam.second.screen, seam.axis.other())
  (a, b) = (rects[first].span(along), rects[second].span(along))
  (a_ruler, b_ruler) = (
    Ruler.of_points(map.desk.monitors[first], along),
    Ruler.of_points(map.desk.monitors[second], along),
  )
  shared = a.intersection(b)
  [shared.start, shared.end - 1]
    .map(at => (a_ruler.centre_mm(at - a.start) - b_ruler.centre_mm(at - b.start)).abs())
    .max_by(jump => jump)
}

// The worst jump of all the seams, either way. None if none of them can be crossed.
pub fn worst_jump_of_all(map: EdgeMap, rects: [Rect]) -> F64? {
  map.seams
    .flat_map(seam => {
      forward = seam.axis.forward()
      [forward, forward.opposite()].filter_map(side => worst_jump(map, seam, side, rects))
    })
    .max_by(jump => jump)
}

// That side of `screen` touches `other` in the arrangement.
pub data Contact { screen: Size, side: Side, other: Size }

pub spec fn Contact.is_extra(self, map: EdgeMap, rects: [Rect]) -> Bool {
  @screen < rects.size
    and @other < rects.size
    and is_flush(rects[@screen], @side, rects[@other])
    and not has_seam(map, @screen, @side, @other)
}

// Where the arrangement lets the pointer through though no seam does, once in each direction.
pub fn extra_contacts(map: EdgeMap, rects: [Rect]) -> List<Contact> {
  claim every contact: Contact { result.has(contact) == contact.is_extra(map, rects) }
  claim every j in 0..result.size {
    every i in 0..j { result[i] != result[j] }
  }

  var contacts = List<Contact>()
  for screen, rect in rects {
    for tried, side in Side.all {
      for other, other_rect in rects {
        invariant every contact: Contact {
          contacts.has(contact)
            == ((contact.screen < screen
                or (contact.screen == screen
                  and (Int(contact.side) < tried
                    or (contact.side == side and contact.other < other))))
              and contact.is_extra(map, rects))
        }

        if rect.touches(other_rect, side) and not has_seam(map, screen, side, other) {
          contacts.push(Contact { screen, side, other })
        }
      }
    }
  }

  contacts
}

pub fn has_seam(map: EdgeMap, screen: Size, side: Side, other: Size) -> Bool {
  map.seams.any(seam => is_on_edge(seam, screen, side) and seam.entry(side).screen == other)
}
