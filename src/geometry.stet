// Spans and rectangles, in whole units. The desk counts in tenths of a millimetre and the
// arrangement in points. In both, x grows to the right and y grows downward.

pub type Axis = horizontal | vertical

pub table Axis.other(self) -> Axis {
  :horizontal => :vertical
  :vertical   => :horizontal
}

// A side of a rectangle, and so also a direction to move in. `axis` is the one that you travel
// along to leave by that side, and `is_forward` says whether the coordinate grows as you do.
pub table Side | axis: Axis  | is_forward: Bool {
  left         | :horizontal | false
  right        | :horizontal | true
  top          | :vertical   | false
  bottom       | :vertical   | true
}

// The side by which you leave as the coordinate grows.
pub table Axis.forward(self) -> Side {
  :horizontal => :right
  :vertical   => :bottom
}

pub table Side.opposite(self) -> Side {
  :left   => :right
  :right  => :left
  :top    => :bottom
  :bottom => :top
}

pub fn Side.sign(self) -> Int {
  if @is_forward { 1 } else { -1 }
}

// From `start` up to but not including `end`. It's empty unless `start < end`.
pub data Span { start: Int, end: Int }

pub fn Span.size(self) -> Int { @end - @start }

pub fn Span.middle(self) -> Int { (@start + @end).floor_div(2) }

pub fn Span.has(self, point: Int) -> Bool { @start <= point < @end }

pub fn Span.is_empty(self) -> Bool { @start >= @end }

pub fn Span.overlaps(self, other: Span) -> Bool { @start < other.end and other.start < @end }

pub fn Span.intersection(self, other: Span) -> Span {
  Span { start: max(@start, other.start), end: min(@end, other.end) }
}

// The shortest span that holds both.
pub fn Span.hull(self, other: Span) -> Span {
  Span { start: min(@start, other.start), end: max(@end, other.end) }
}

pub fn Span.shifted(self, distance: Int) -> Span {
  Span { start: @start + distance, end: @end + distance }
}

// What's left once `margin` is taken off each end, which may be nothing.
pub fn Span.inset(self, margin: Int) -> Span { Span { start: @start + margin, end: @end - margin } }

pub data Rect { x: Span, y: Span }

pub fn Rect.new(x: Int, y: Int, width: Int, height: Int) -> Rect {
  Rect { x: Span { start: x, end: x + width }, y: Span { start: y, end: y + height } }
}

pub fn Rect.span(self, axis: Axis) -> Span {
  match axis {
    :horizontal => @x
    :vertical => @y
  }
}

// Rectangles that only touch don't overlap.
pub fn Rect.overlaps(self, other: Rect) -> Bool {
  claim result
    == not (@x.end <= other.x.start
      or other.x.end <= @x.start
      or @y.end <= other.y.start
      or other.y.end <= @y.start)

  @x.overlaps(other.x) and @y.overlaps(other.y)
}

pub fn Rect.shifted(self, axis: Axis, distance: Int) -> Rect {
  match axis {
    :horizontal => Rect { x: @x.shifted(distance), y: @y }
    :vertical => Rect { x: @x, y: @y.shifted(distance) }
  }
}

// The same rectangle, with the upper left corner of `origin` taken as 0, 0.
pub fn Rect.measured_from(self, origin: Rect) -> Rect {
  Rect { x: @x.shifted(-origin.x.start), y: @y.shifted(-origin.y.start) }
}

// How far `to` lies beyond that side of `from`. It spells out the four sides, so that claims don't
// share a slip in Side's table.
pub spec fn distance(from: Rect, side: Side, to: Rect) -> Int {
  match side {
    :left => from.x.start - to.x.end
    :right => to.x.start - from.x.end
    :top => from.y.start - to.y.end
    :bottom => to.y.start - from.y.end
  }
}

// The distance from this rectangle's `side` to the opposite side of `other`. It's negative unless
// `other` lies wholly beyond that side.
pub fn Rect.gap_to(self, other: Rect, side: Side) -> Int {
  claim result == distance(self, side, other)

  (own, theirs) = (@span(side.axis), other.span(side.axis))
  if side.is_forward { theirs.start - own.end } else { own.start - theirs.end }
}

// The same rectangle, moved along one axis until it just touches `anchor`'s `side`.
pub fn Rect.against(self, anchor: Rect, side: Side) -> Rect {
  @shifted(side.axis, -side.sign() * anchor.gap_to(self, side))
}

pub spec fn is_flush(a: Rect, side: Side, b: Rect) -> Bool {
  distance(a, side, b) == 0 and match side {
    :left | :right => a.y.start < b.y.end and b.y.start < a.y.end
    :top | :bottom => a.x.start < b.x.end and b.x.start < a.x.end
  }
}

// `b` is straight across from that point of `a`'s side, and touches it. Points count from the top
// or the left of `a`.
pub spec fn is_across(a: Rect, side: Side, point: Int, b: Rect) -> Bool {
  (own, theirs) = if side is :left | :right { (a.y, b.y) } else { (a.x, b.x) }
  distance(a, side, b) == 0
    and 0 <= point < own.end - own.start
    and theirs.start <= own.start + point < theirs.end
}

pub spec fn are_touching(a: Rect, b: Rect) -> Bool {
  is_flush(a, :left, b) or is_flush(a, :right, b) or is_flush(a, :top, b) or is_flush(a, :bottom, b)
}

// Whether `other` shares a stretch of this rectangle's `side`, and not just a corner.
pub fn Rect.touches(self, other: Rect, side: Side) -> Bool {
  claim result == is_flush(self, side, other)

  @gap_to(other, side) == 0 and @span(side.axis.other()).overlaps(other.span(side.axis.other()))
}

// The part of this rectangle's `side` that's in line with `other`, counted from that side's start.
pub fn Rect.in_line_with(self, other: Rect, side: Side) -> Span {
  (own, theirs) = (@span(side.axis.other()), other.span(side.axis.other()))
  own.intersection(theirs).shifted(-own.start)
}

pub spec fn same_size(a: Rect, b: Rect) -> Bool {
  a.x.end - a.x.start == b.x.end - b.x.start and a.y.end - a.y.start == b.y.end - b.y.start
}

pub spec fn is_free_place(place: Rect, rect: Rect, obstacles: [Rect]) -> Bool {
  same_size(place, rect) and every obstacle in obstacles { not place.overlaps(obstacle) }
}

spec fn is_past(rect: Rect, obstacle: Rect, side: Side) -> Bool {
  distance(obstacle, side, rect) >= 0
}

// The same rectangle, moved towards `side` no further than it takes to overlap none of `obstacles`.
pub fn Rect.pushed_clear(self, side: Side, obstacles: [Rect]) -> Rect {
  claim terminates
  claim is_free_place(result, self, obstacles)
  claim result == self or any obstacle in obstacles { are_touching(obstacle, result) }

  var rect = self
  while obstacles.first_where(obstacle => rect.overlaps(obstacle)) is some(obstacle) {
    // Each push takes it past one more obstacle, and it never goes back.
    decreases obstacles.count(other => not is_past(rect, other, side))

    rect = rect.against(obstacle, side)
  }

  rect
}

expect not Rect(0, 0, 4, 4).overlaps(Rect(4, 0, 4, 4))
expect Rect(0, 0, 4, 4).overlaps(Rect(3, 3, 4, 4))
expect Rect(0, 0, 4, 4).gap_to(Rect(6, 0, 4, 4), :right) == 2
expect Rect(0, 9, 4, 4).gap_to(Rect(0, 0, 4, 4), :top) == 5
expect not Rect(0, 0, 4, 4).touches(Rect(4, 4, 4, 4), :right)

expect Rect(9, 0, 4, 4).pushed_clear(:left, [Rect(3, 0, 4, 4), Rect(8, 0, 4, 4)])
  == Rect(-1, 0, 4, 4)
