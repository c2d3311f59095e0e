// One monitor, as the technician measures it.
import json { Json }
import ./geometry { Axis, Rect }

// Data sheets give sizes to a tenth of a millimetre, so that's the unit of the desk's geometry.
pub type Mm = Decimal(1)

// These ranges are far beyond any desk. They only keep the arithmetic from overflowing.
pub type Length = Mm where 1 <= it <= 100_000
pub type Thickness = Mm where 0 <= it <= 100_000
pub type Position = Mm where -1_000_000 <= it <= 1_000_000
pub type PixelCount = Int where 1 <= it <= 1_000_000

// Degrees clockwise.
pub type Rotation = Int where 0 <= it <= 270 and it % 90 == 0, "must be 0, 90, 180 or 270"

// A percentage. At 200, a point of the arrangement is two pixels wide.
pub type Scale = Int where 100 <= it <= 400

pub type Name = Text where is_name(it), "can't be blank or hold control characters"

fn is_name(text: Str) -> Bool {
  not text.is_blank() and not text.char_list().any(char => char.is_unsafe_to_print())
}

pub data Monitor {
  name: Name,
  // The picture's size and resolution, before it's rotated.
  width: Length,
  height: Length,
  columns: PixelCount,
  rows: PixelCount,
  frame: Thickness,
  rotation: Rotation,
  // The frame's lower left corner as it stands. `bottom` is its height above the desk.
  left: Position,
  bottom: Position,
  // Older desks don't have this.
  scale: Scale = 100,
}

pub Monitor is Json {
  width as "width_mm"
  height as "height_mm"
  frame as "frame_mm"
  left as "left_mm"
  bottom as "bottom_mm"
  scale as "scale_percent"
}

// Whether the picture's own width runs along `axis`, once it's rotated.
fn Monitor.has_width_along(self, axis: Axis) -> Bool {
  (axis is :horizontal) == (@rotation == 0 or @rotation == 180)
}

spec fn Monitor.is_on_its_side(self) -> Bool { @rotation == 90 or @rotation == 270 }

pub fn Monitor.length(self, axis: Axis) -> Length {
  claim result == match axis {
    :horizontal => if @is_on_its_side() { @height } else { @width }
    :vertical => if @is_on_its_side() { @width } else { @height }
  }

  if @has_width_along(axis) { @width } else { @height }
}

pub fn Monitor.pixels(self, axis: Axis) -> PixelCount {
  claim result == match axis {
    :horizontal => if @is_on_its_side() { @rows } else { @columns }
    :vertical => if @is_on_its_side() { @columns } else { @rows }
  }

  if @has_width_along(axis) { @columns } else { @rows }
}

// Its size in the arrangement: the pixels over the scale, to the nearest with halves up, and at
// least 1.
pub fn Monitor.points(self, axis: Axis) -> PixelCount {
  spec twice_exact = 200 * @pixels(axis)
  claim twice_exact < (2 * result + 1) * @scale
  claim result == 1 or (2 * result - 1) * @scale <= twice_exact
  claim result <= @pixels(axis)
  claim if @scale == 100 { result == @pixels(axis) }

  max((200 * @pixels(axis) + @scale) / (2 * @scale), 1)
}

// Where the lit area is on the desk.
pub fn Monitor.picture(self) -> Rect {
  claim result.x.start == @left.units + @frame.units
    and result.x.end - result.x.start == @length(:horizontal).units
  claim -result.y.end == @bottom.units + @frame.units
    and result.y.end - result.y.start == @length(:vertical).units

  (width, height) = (@length(:horizontal).units, @length(:vertical).units)
  Rect(@left.units + @frame.units, -(@bottom.units + @frame.units + height), width, height)
}

// Where the whole monitor is on the desk, with its frame.
pub fn Monitor.outline(self) -> Rect {
  spec picture = @picture()
  claim picture.x.start - result.x.start == @frame.units
    and result.x.end - picture.x.end == @frame.units
  claim picture.y.start - result.y.start == @frame.units
    and result.y.end - picture.y.end == @frame.units

  width = @length(:horizontal).units + 2 * @frame.units
  height = @length(:vertical).units + 2 * @frame.units
  Rect(@left.units, -(@bottom.units + height), width, height)
}

pub fn Monitor.rotated(self) -> Monitor { Monitor { ..self, rotation: (@rotation + 90) % 360 } }

// The same monitor with its lower left corner at that of `outline`, unless that's out of range.
pub fn Monitor.moved_to(self, outline: Rect) -> Monitor? {
  left = try Position.of(Mm.units(outline.x.start))
  bottom = try Position.of(Mm.units(-outline.y.end))
  Monitor { ..self, left, bottom }
}
