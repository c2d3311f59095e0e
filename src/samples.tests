// Monitors and desks for the tests.
import ./desk { Desk }
import ./monitor { Monitor, Name, Position }

// A picture of 500 by 300 mm, with 2 pixels to the millimetre, in a frame of 10 mm.
pub fn coarse(name: Name, left: Position, bottom: Position) -> Monitor {
  Monitor {
    name,
    width: 500,
    height: 300,
    columns: 1000,
    rows: 600,
    frame: 10,
    rotation: 0,
    left,
    bottom,
  }
}

// The same size, with 6 pixels to the millimetre.
pub fn fine(name: Name, left: Position, bottom: Position) -> Monitor {
  Monitor { ..coarse(name, left, bottom), columns: 3000, rows: 1800 }
}

pub fn desk_of(monitors: [Monitor]) -> Desk {
  Desk.of(monitors) catch clash { panic("the sample is wrong: {clash}") }
}
