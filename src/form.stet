// Turns what the technician types into a Monitor, or into one of the desk's own settings.
import unicode
import ./desk { Desk }
import ./monitor { Length, Mm, Monitor, Name, PixelCount, Position, Rotation, Scale, Thickness }
import ./wording { mm }

// A frame, the widest gap and the corner guard are each a Thickness.
pub const thickness_rule: Str = "is 0 to 100,000 mm, to one decimal place"

// The resolution comes before the size, since a diagonal takes its shape from it.
pub table Field | title: Str   | hint: Str                 | rule: Str {
  called        | "Name"       | ""                        | "can't hold control characters"
  resolution    | "Resolution" | "pixels, unrotated"       | "is like 2560x1440, each 1 to 1,000,000"
  size          | "Picture"    | "inches, or mm unrotated" | "is like 27 or 597.7x336.2, each side 1 to 100,000 mm, to one decimal place"
  frame         | "Frame"      | "mm wide"                 | thickness_rule
  rotation      | "Rotation"   | "degrees clockwise"       | "is 0, 90, 180 or 270"
  left          | "Left"       | "mm along the desk"       | "is within 1,000,000 mm, to one decimal place"
  bottom        | "Up"         | "mm above the desk"       | "is within 1,000,000 mm, to one decimal place"
  scale         | "Scale"      | "percent"                 | "is a whole percentage from 100 to 400"
}

// A field that's left blank keeps the value in `base`, so there's nothing to erase before typing.
pub data Form { base: Monitor, is_new: Bool, typed: List<Text> = List.filled(Field.all.size, "") }

pub data BadField { field: Field }

pub fn Field.value(self, monitor: Monitor) -> Text {
  match self {
    :called => monitor.name
    :resolution => "{monitor.columns}x{monitor.rows}"
    :size => "{mm(monitor.width)}x{mm(monitor.height)}"
    :frame => mm(monitor.frame)
    :rotation => "{monitor.rotation}"
    :left => mm(monitor.left)
    :bottom => mm(monitor.bottom)
    :scale => "{monitor.scale}%"
  }
}

fn Form.text(self, field: Field) -> Str { unicode.trim(@typed[Int(field)]) }

pub fn Form.gives_position(self) -> Bool {
  not @text(:left).is_empty() or not @text(:bottom).is_empty()
}

pub fn Form.monitor(self) -> Monitor {
  var monitor = @base
  for field in Field.all {
    if @text(field).is_empty() { continue }
    monitor = with_field(monitor, field, @text(field)) else fail BadField { field }
  }

  monitor
}

fn with_field(monitor: Monitor, field: Field, text: Str) -> Monitor? {
  match field {
    :called => Monitor { ..monitor, name: try Name.of(text) }
    :resolution => {
      (columns, rows) = try pair(text)
      Monitor { ..monitor, columns: try pixel_count(columns), rows: try pixel_count(rows) }
    }
    :size => {
      (width, height) = try picture_size(text, monitor)
      Monitor { ..monitor, width: try Length.of(width), height: try Length.of(height) }
    }
    :frame => Monitor { ..monitor, frame: try thickness(text) }
    :rotation => Monitor { ..monitor, rotation: try Rotation.of(try text.to_int()) }
    :left => Monitor { ..monitor, left: try Position.of(try Mm.read(text)) }
    :bottom => Monitor { ..monitor, bottom: try Position.of(try Mm.read(text)) }
    :scale => Monitor { ..monitor, scale: try Scale.of(try text.trim_suffix("%").to_int()) }
  }
}

pub fn thickness(text: Str) -> Thickness? { Thickness.of(try Mm.read(text)) }

fn pixel_count(text: Str) -> PixelCount? { PixelCount.of(try text.to_int()) }

fn pair(text: Str) -> (Text, Text)? {
  plain = text.lower_ascii().replace("×", "x")
  (first, second) = plain.cut('x')
  (first.trim(), (try second).trim())
}

// A diagonal is shared out on the assumption that the pixels are square.
fn picture_size(text: Str, monitor: Monitor) -> (Mm, Mm)? {
  if pair(text) is some((width, height)) { return (try Mm.read(width), try Mm.read(height)) }

  inches = try text.trim_suffix("\"").to_float()
  (columns, rows) = (F64(monitor.columns), F64(monitor.rows))
  pitch = 25.4 * inches / (columns * columns + rows * rows).sqrt()
  (try Mm.from_float(pitch * columns, :half_up), try Mm.from_float(pitch * rows, :half_up))
}

// A setting of the whole desk, which has a form to itself.
pub table DeskField | title: Str | heading: Str {
  gap               | "Gap"      | "The widest gap between frames that the pointer crosses"
  guard             | "Guard"    | "The corner guard: how far from a corner the pointer is held"
}

pub fn DeskField.value(self, desk: Desk) -> Text {
  match self {
    :gap => mm(desk.widest_gap)
    :guard => mm(desk.corner_guard)
  }
}

pub fn DeskField.set(self, edit desk: Desk, value: Thickness) {
  match self {
    :gap => desk.set_widest_gap(value)
    :guard => desk.set_corner_guard(value)
  }
}
