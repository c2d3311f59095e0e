// Pairs up the stretches of edge that face each other.
import ./desk { Desk }
import ./geometry { Axis, Side, Span }
import ./monitor { Monitor }
import ./ruler { Ruler, fewest_pixels }

// Some of the pixels along one edge of a screen.
pub data Gate { screen: Size, pixels: Span }

// The pointer travels along `axis` to cross a seam, either way. `first` is on the left or upper
// screen, and `stretch` is the part of the desk, at right angles to `axis`, that the gates share.
pub data Seam { axis: Axis, stretch: Span, first: Gate, second: Gate }

// The gate by which a pointer that's moving towards `side` leaves.
pub fn Seam.exit(self, side: Side) -> Gate {
  if side.is_forward { @first } else { @second }
}

pub fn Seam.entry(self, side: Side) -> Gate {
  if side.is_forward { @second } else { @first }
}

// The gates are the pixels in a stretch where the two pictures face each other, near enough,
// clear of their guarded corners and with no part of another monitor between them.
pub spec fn Seam.is_sound(self, desk: Desk) -> Bool {
  faces(desk, @axis, @first.screen, @second.screen, @stretch)
    and Ruler(desk.monitors[@first.screen], @axis.other()).covers(@stretch, @first.pixels)
    and Ruler(desk.monitors[@second.screen], @axis.other()).covers(@stretch, @second.pixels)
}

pub spec fn faces(desk: Desk, axis: Axis, first: Size, second: Size, stretch: Span) -> Bool {
  if first >= desk.monitors.size or second >= desk.monitors.size { return false }
  (a, b) = (desk.monitors[first], desk.monitors[second])
  0 <= b.outline().span(axis).start - a.outline().span(axis).end <= desk.widest_gap.units
    and lies_in(stretch, unguarded(desk, a, axis.other()))
    and lies_in(stretch, unguarded(desk, b, axis.other()))
    and every other in desk.monitors { is_out_of_the_way(other, a, b, axis, stretch) }
}

// Where a picture's edges that run `along` may be crossed. A span has its start and not its end, so
// a centre at exactly the guard's distance is guarded at the bottom or right end alone.
pub fn unguarded(desk: Desk, monitor: Monitor, along: Axis) -> Span {
  monitor.picture().span(along).inset(desk.corner_guard.units)
}

pub spec fn lies_in(inner: Span, outer: Span) -> Bool {
  outer.start <= inner.start < inner.end <= outer.end
}

pub spec fn is_out_of_the_way(
  other: Monitor,
  a: Monitor,
  b: Monitor,
  axis: Axis,
  stretch: Span,
) -> Bool {
  other.outline().span(axis).end <= a.outline().span(axis).end
    or other.outline().span(axis).start >= b.outline().span(axis).start
    or not other.outline().span(axis.other()).overlaps(stretch)
}

pub spec fn in_order(spans: [Span]) -> Bool {
  every j in 0..spans.size {
    every i in 0..j { spans[i].end <= spans[j].start }
  }
}

// What's left of `spans` once `hole` is cut out of them.
fn without(spans: [Span], hole: Span) -> List<Span> {
  claim if in_order(spans) and hole.start <= hole.end { in_order(result) }
  claim every part in result {
    not part.overlaps(hole) and any span in spans { lies_in(part, span) }
  }

  var parts = List<Span>()
  for span in spans {
    before = Span { start: span.start, end: min(span.end, hole.start) }
    after = Span { start: max(span.start, hole.end), end: span.end }
    if not before.is_empty() { parts.push(before) }
    if not after.is_empty() { parts.push(after) }
  }

  parts
}

fn facing_stretches(desk: Desk, axis: Axis, first: Size, second: Size) -> List<Span> {
  require first < desk.monitors.size, second < desk.monitors.size
  claim in_order(result)
  claim every stretch in result { faces(desk, axis, first, second, stretch) }

  (a, b) = (desk.monitors[first], desk.monitors[second])
  between = Span { start: a.outline().span(axis).end, end: b.outline().span(axis).start }
  shared = unguarded(desk, a, axis.other()).intersection(unguarded(desk, b, axis.other()))
  if not (0 <= between.size() <= desk.widest_gap.units) or shared.is_empty() { return [] }

  var stretches: List<Span> = [shared]
  for at, other in desk.monitors {
    invariant every stretch in stretches {
      lies_in(stretch, shared)
        and every done in desk.monitors[..at] { is_out_of_the_way(done, a, b, axis, stretch) }
    }

    if other.outline().span(axis).overlaps(between) {
      stretches = without(stretches, other.outline().span(axis.other()))
    }
  }

  stretches
}

fn gate_for(desk: Desk, screen: Size, axis: Axis, stretch: Span) -> Gate? {
  require screen < desk.monitors.size
  claim if result is some(gate) {
    gate.screen == screen
      and Ruler(desk.monitors[screen], axis.other()).covers(stretch, gate.pixels)
  }

  pixels = Ruler(desk.monitors[screen], axis.other()).pixels_in(stretch)
  if pixels.size() >= fewest_pixels { Gate { screen, pixels } } else { none }
}

// The order that `find_seams` finds them in, which shows that it never finds one twice.
pub spec fn comes_before(a: Seam, b: Seam) -> Bool {
  if a.axis != b.axis { return a.axis is :horizontal }
  if a.first.screen != b.first.screen { return a.first.screen < b.first.screen }
  if a.second.screen != b.second.screen { return a.second.screen < b.second.screen }
  a.stretch.end <= b.stretch.start
}

pub spec fn are_sound(seams: [Seam], desk: Desk) -> Bool {
  (every seam in seams { seam.is_sound(desk) }) and every j in 0..seams.size {
    every i in 0..j { comes_before(seams[i], seams[j]) }
  }
}

fn seams_between(desk: Desk, axis: Axis, first: Size, second: Size) -> List<Seam> {
  require first < desk.monitors.size, second < desk.monitors.size
  claim are_sound(result, desk)
  claim every seam in result {
    seam.axis == axis and seam.first.screen == first and seam.second.screen == second
  }

  var seams = List<Seam>()
  stretches = facing_stretches(desk, axis, first, second)
  for at, stretch in stretches {
    invariant every seam in seams {
      seam.axis == axis
        and seam.first.screen == first
        and seam.second.screen == second
        and stretches[..at].has(seam.stretch)
    }

    first_gate = gate_for(desk, first, axis, stretch) else continue
    second_gate = gate_for(desk, second, axis, stretch) else continue
    seams.push(Seam { axis, stretch, first: first_gate, second: second_gate })
  }

  seams
}

fn seams_across(desk: Desk, axis: Axis) -> List<Seam> {
  claim are_sound(result, desk)
  claim every seam in result { seam.axis == axis }

  var seams = List<Seam>()
  for first in 0..desk.monitors.size {
    for second in 0..desk.monitors.size {
      invariant every seam in seams {
        seam.axis == axis
          and (seam.first.screen < first
            or (seam.first.screen == first and seam.second.screen < second))
      }

      seams.append(seams_between(desk, axis, first, second))
    }
  }

  seams
}

pub fn find_seams(desk: Desk) -> List<Seam> {
  claim are_sound(result, desk)

  seams_across(desk, :horizontal) + seams_across(desk, :vertical)
}
