// Which screens the pointer can get to from the main one.
import ./edge_map { EdgeMap }
import ./seams { Seam }

pub spec fn joins(seam: Seam, a: Size, b: Size) -> Bool {
  (seam.first.screen == a and seam.second.screen == b)
    or (seam.first.screen == b and seam.second.screen == a)
}

// Each screen but the first has a seam with an earlier one, so there's a way to all of them.
pub spec fn is_chain(screens: [Size], seams: [Seam]) -> Bool {
  every later in 1..screens.size {
    any earlier in 0..later {
      any seam in seams { joins(seam, screens[earlier], screens[later]) }
    }
  }
}

// The main screen, and then all that can be reached from it.
pub fn reached(map: EdgeMap) -> List<Size> {
  claim terminates
  claim never panics
  claim result.first() == 0 and is_chain(result, map.seams)
  claim every seam in map.seams {
    result.has(seam.first.screen) == result.has(seam.second.screen)
  }

  var screens: List<Size> = [0], is_reached = List.filled_by(map.desk.monitors.size, at => at == 0)
  loop {
    invariant every screen in 0..is_reached.size { is_reached[screen] == screens.has(screen) }
    decreases is_reached.count(is_found => not is_found)

    way_on = map.seams.first_where(
      seam => is_reached[seam.first.screen] != is_reached[seam.second.screen]
    ) else return screens
    next = if is_reached[way_on.first.screen] { way_on.second.screen } else { way_on.first.screen }
    screens.push(next)
    is_reached[next] = true
  }
}

pub fn unreachable_names(map: EdgeMap) -> List<Text> {
  claim terminates
  claim never panics
  claim every name in result {
    any monitor in map.desk.monitors { monitor.name == name }
  }

  claim every screen, monitor in map.desk.monitors {
    result.has(monitor.name) == not reached(map).has(screen)
  }

  screens = reached(map)
  var names = List<Text>()
  for screen, monitor in map.desk.monitors {
    invariant every at, other in map.desk.monitors {
      names.has(other.name) == (at < screen and not screens.has(at))
    }

    if not screens.has(screen) { names.push(monitor.name) }
  }

  names
}
