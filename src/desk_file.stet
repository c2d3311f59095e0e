// A desk as it's saved.
import json { Json }
import ./desk { Desk }
import ./monitor { Monitor, Thickness }

data SavedDesk {
  widest_gap_mm: Thickness,
  // Older desks don't have this.
  corner_guard_mm: Thickness = 0,
  monitors: List<Monitor>,
}

SavedDesk is Json { is_saved = true }

pub fn encode(desk: Desk) -> Text {
  saved = SavedDesk {
    widest_gap_mm: desk.widest_gap,
    corner_guard_mm: desk.corner_guard,
    monitors: desk.monitors,
  }

  json.pretty(json.encode(saved)) + "\n"
}

pub fn decode(bytes: [u8]) -> Desk {
  saved = json.decode_saved<SavedDesk>(bytes)
  Desk.of(saved.monitors, saved.widest_gap_mm, saved.corner_guard_mm)
}
