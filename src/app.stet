// The state of the interface, and what the technician can do to it.
import ./desk { Desk }
import ./edge_map { EdgeMap }
import ./monitor { Monitor }
import ./reach { unreachable_names }

pub type App {
  pub readonly map: EdgeMap,
  pub readonly unreachable: List<Text>,
  // A screen of the desk, or 0 if it has none.
  pub readonly selected: Size = 0,
}

pub fn App.new(desk: Desk) -> App {
  map = EdgeMap(desk)
  App { unreachable: unreachable_names(map), map }
}

pub fn App.monitor(self) -> Monitor? { @map.desk.monitors.get(@selected) }

// Selects the screen that's `offset` further on, going round at the ends.
pub fn App.select_next(edit self, offset: Int) {
  count = @map.desk.monitors.size
  if count > 0 { @selected = (@selected + offset).floor_mod(count) }
}
