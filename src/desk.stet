// The monitors as they stand. The first is the main screen.
import ./monitor { Monitor, Scale, Thickness }

pub const usual_widest_gap: Thickness = 100

pub type Desk {
  pub readonly monitors: List<Monitor> = [],
  // The pointer doesn't cross between frames that are further apart than this.
  pub readonly widest_gap: Thickness = usual_widest_gap,
  // The pointer doesn't cross within this distance of either end of a picture's edge.
  pub readonly corner_guard: Thickness = 0,
}
  claim every i in 0..@monitors.size {
    every j in 0..@monitors.size {
      if i != j { can_share_desk(@monitors[i], @monitors[j]) }
    }
  }

// Names have to differ, since they're how the export says where an edge leads.
pub spec fn can_share_desk(a: Monitor, b: Monitor) -> Bool {
  a.name != b.name and not a.outline().overlaps(b.outline())
}

pub type Clash = same_name(Text) | overlap(Text, Text)

pub Clash is Shown {
  fn text(self) -> Text {
    match self {
      :same_name(name) => "two monitors can't both be called {name}"
      :overlap(one, other) => "{one} would overlap {other}"
    }
  }
}

pub fn Desk.new() -> Desk { Desk {} }

pub fn Desk.of(
  monitors: [Monitor],
  widest_gap: Thickness = usual_widest_gap,
  corner_guard: Thickness = 0,
) -> Desk {
  claim succeeds == every j in 0..monitors.size {
    every i in 0..j { can_share_desk(monitors[i], monitors[j]) }
  }

  claim if succeeds {
    result.monitors == monitors
      and result.widest_gap == widest_gap
      and result.corner_guard == corner_guard
  }

  var desk = Desk { widest_gap, corner_guard }
  for monitor in monitors { desk.add(monitor) }
  desk
}

// Fails if `monitor` can't stand among the others, leaving out the one that it would replace.
fn Desk.check_room(self, monitor: Monitor, replacing: Size?) {
  claim succeeds == every i in 0..@monitors.size {
    if replacing != i { can_share_desk(monitor, @monitors[i]) }
  }

  for index, other in @monitors {
    if replacing == index { continue }
    if monitor.name == other.name { fail Clash.same_name(other.name) }
    if monitor.outline().overlaps(other.outline()) { fail Clash.overlap(monitor.name, other.name) }
  }
}

pub fn Desk.add(edit self, monitor: Monitor) {
  claim succeeds == every other in old @monitors { can_share_desk(monitor, other) }
  claim @monitors == if succeeds { old @monitors + [monitor] } else { old @monitors }

  @check_room(monitor, replacing: none)
  @monitors.push(monitor)
}

pub fn Desk.replace(edit self, index: Size, monitor: Monitor) {
  require index < @monitors.size
  claim succeeds == every i, other in old @monitors { i == index or can_share_desk(monitor, other) }
  claim @monitors
    == if succeeds { (old @monitors).with_item_at(index, monitor) } else { old @monitors }

  @check_room(monitor, replacing: index)
  @monitors[index] = monitor
}

pub fn Desk.remove(edit self, index: Size) {
  require index < @monitors.size
  claim @monitors == (old @monitors).without(index)

  _ = @monitors.remove(index)
}

pub fn Desk.make_main(edit self, index: Size) {
  require index < @monitors.size
  claim is_permutation(@monitors, old @monitors) and @monitors[0] == (old @monitors)[index]

  @monitors.swap(0, index)
}

pub fn Desk.set_scale(edit self, index: Size, scale: Scale) {
  require index < @monitors.size
  claim @monitors
    == (old @monitors).with_item_at(index, Monitor { ..(old @monitors)[index], scale })

  @monitors[index].scale = scale
}

pub fn Desk.set_widest_gap(edit self, gap: Thickness) { @widest_gap = gap }

pub fn Desk.set_corner_guard(edit self, guard: Thickness) { @corner_guard = guard }
