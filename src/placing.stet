// Where a monitor ends up when it's moved among the others. All of these work on outlines.
import ./geometry { Rect, Side, Span }
import ./monitor { Monitor }

// Moves up to `distance` towards `side`, and stops against the first monitor in the way.
pub fn slid(monitor: Monitor, side: Side, distance: Int, others: [Monitor]) -> Rect {
  (outline, along) = (monitor.outline(), side.axis.other())
  var room = distance
  for other in others {
    gap = outline.gap_to(other.outline(), side)
    if gap >= 0 and outline.span(along).overlaps(other.outline().span(along)) {
      room = min(room, gap)
    }
  }

  outline.shifted(side.axis, side.sign() * room)
}

// The next free place towards `side`, over other monitors if need be, where the frame is flush with
// another's, or the picture's edge or middle is level with another's.
pub fn snapped(monitor: Monitor, side: Side, others: [Monitor]) -> Rect? {
  (outline, picture) = (monitor.outline().span(side.axis), monitor.picture().span(side.axis))
  shifts = others.flat_map(other => {
    flush_shifts(outline, other.outline().span(side.axis))
      + level_shifts(picture, other.picture().span(side.axis))
  })

  shifts
    .filter(shift => shift * side.sign() > 0)
    .sorted_by(shift => shift.abs())
    .map(shift => monitor.outline().shifted(side.axis, shift))
    .first_where(place => not others.any(other => place.overlaps(other.outline())))
}

fn flush_shifts(own: Span, other: Span) -> List<Int> {
  [other.start - own.end, other.end - own.start]
}

fn level_shifts(own: Span, other: Span) -> List<Int> {
  [other.start - own.start, other.middle() - own.middle(), other.end - own.end]
}

// Where the monitor is if there's room there, and otherwise the free place that it takes the least
// moving across, plus up or down, to get to.
pub fn nearest_free(monitor: Monitor, others: [Monitor]) -> Rect {
  // Making room never pushes a monitor under the desk, or further under.
  claim -result.y.end >= min(0, monitor.bottom.units)

  (outline, obstacles) = (monitor.outline(), others.map(other => other.outline()))

  // Unless that place is straight up or down, a frame at its side stops it from being nearer.
  var shifts: List<Int> = [0]
  for obstacle in obstacles { shifts.append(flush_shifts(outline.x, obstacle.x)) }

  var places = List<Rect>()
  for shift in shifts {
    moved = outline.shifted(:horizontal, shift)
    places.push(moved.pushed_clear(:top, obstacles))
    places.push(moved.pushed_clear(:bottom, obstacles))
  }

  // The desk's top is at 0, and y grows downward.
  lowest = max(0, outline.y.end)
  places.retain(place => place.y.end <= lowest)
  places.min_by(
    place => (place.x.start - outline.x.start).abs() + (place.y.start - outline.y.start).abs()
  ) else panic("there's always room above")
}
