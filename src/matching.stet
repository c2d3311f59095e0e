// Works out the scales at which a point is about the same real size on every monitor.
import ./desk { Desk }
import ./monitor { Monitor, Scale }

const scale_step = 25

// The reference's scale, times the monitor's density over the reference's, to the nearest step with
// halves up. A density is columns over width, before rotation. The result may be out of range.
pub fn wanted_scale(monitor: Monitor, reference: Monitor) -> Int {
  spec own = monitor.columns * reference.width.units
  spec theirs = reference.columns * monitor.width.units
  claim result % 25 == 0
  claim (2 * result - 25) * theirs <= 2 * reference.scale * own < (2 * result + 25) * theirs

  numerator = reference.scale * monitor.columns * reference.width.units
  denominator = scale_step * reference.columns * monitor.width.units
  scale_step * ((2 * numerator + denominator) / (2 * denominator))
}

// `held` names the monitors whose scales were held at a limit, whether or not they changed.
pub data Matched { desk: Desk, changed: Int, held: List<Text> }

pub spec fn is_held(desk: Desk, selected: Size, screen: Size) -> Bool {
  screen != selected
    and not (100 <= wanted_scale(desk.monitors[screen], desk.monitors[selected]) <= 400)
}

pub fn match_scales(desk: Desk, selected: Size) -> Matched {
  require selected < desk.monitors.size

  // Nothing changes but the other monitors' scales.
  claim result.desk.widest_gap == desk.widest_gap
  claim result.desk.corner_guard == desk.corner_guard
  claim result.desk.monitors.size == desk.monitors.size
  claim result.desk.monitors[selected] == desk.monitors[selected]
  claim every screen, monitor in desk.monitors {
    wanted = wanted_scale(monitor, desk.monitors[selected])
    screen == selected
      or result.desk.monitors[screen] == Monitor { ..monitor, scale: min(max(wanted, 100), 400) }
  }

  claim every screen, monitor in desk.monitors {
    result.held.has(monitor.name) == is_held(desk, selected, screen)
  }

  var matched = Matched { desk, changed: 0, held: [] }
  for screen, monitor in desk.monitors {
    invariant every at, other in desk.monitors {
      matched.held.has(other.name) == (at < screen and is_held(desk, selected, at))
    }

    if screen == selected { continue }

    wanted = wanted_scale(monitor, desk.monitors[selected])
    scale: Scale = wanted.clamp(100, 400)
    if scale != wanted { matched.held.push(monitor.name) }
    if scale != monitor.scale { matched.changed += 1 }
    matched.desk.set_scale(screen, scale)
  }

  matched
}
