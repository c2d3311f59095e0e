// The state of the interface, and what the technician can do to it.
import ./desk { Desk }
import ./edge_map { EdgeMap }
import ./geometry { Rect, Side }
import ./monitor { Monitor }
import ./placing
import ./reach { unreachable_names }

// How far an arrow moves things. It's in tenths of a millimetre for a monitor.
pub table Step | size: Int | larger: Step | smaller: Step {
  tiny         | 1         | :small       | :tiny
  small        | 10        | :medium      | :tiny
  medium       | 100       | :large       | :small
  large        | 1000      | :large       | :medium
}

// A line about the last key.
pub data Notice { text: Text = "", is_warning: Bool = false }

// What undo goes back to.
data Version { desk: Desk, selected: Size }

pub type App {
  pub readonly map: EdgeMap,
  pub readonly unreachable: List<Text>,
  // A screen of the desk, or 0 if it has none.
  pub readonly selected: Size = 0,
  pub step: Step = :medium,
  pub notice: Notice = Notice {},
  past: List<Frozen<Version>> = [],
  // Whether the last change was a slide of the selected monitor. A run of those is undone as one.
  is_sliding: Bool = false,
}

pub fn App.new(desk: Desk) -> App {
  map = EdgeMap(desk)
  App { unreachable: unreachable_names(map), map }
}

pub fn App.monitor(self) -> Monitor? { @map.desk.monitors.get(@selected) }

pub fn App.tell(edit self, text: Str) { @notice = Notice { text } }

pub fn App.warn(edit self, text: Str) { @notice = Notice { text, is_warning: true } }

// Selects the screen that's `offset` further on, going round at the ends.
pub fn App.select_next(edit self, offset: Int) {
  count = @map.desk.monitors.size
  if count > 0 { @selected = (@selected + offset).floor_mod(count) }
  @is_sliding = false
}

fn App.restore(edit self, version: Version) {
  @map = EdgeMap(version.desk)
  @unreachable = unreachable_names(@map)
  @selected = version.selected
  @is_sliding = false
}

// Every change to the desk comes through here.
fn App.change(edit self, desk: Desk, selected: Size, is_slide: Bool = false) {
  if desk == @map.desk { return }
  if not (is_slide and @is_sliding) {
    @past.push(Frozen.of(Version { desk: @map.desk, selected: @selected }))
  }

  @restore(Version { desk, selected })
  @is_sliding = is_slide
}

pub fn App.undo(edit self) {
  version = @past.pop() else return @warn("There's nothing to undo.")
  @restore(version)
  @tell("Undone.")
}

fn App.others(self) -> List<Monitor> {
  var others = @map.desk.monitors
  if @selected < others.size { _ = others.remove(@selected) }
  others
}

// Replaces the selected monitor by `monitor`, standing at `outline`.
fn App.put(edit self, monitor: Monitor, outline: Rect, is_slide: Bool = false) {
  moved = monitor.moved_to(outline) else return @warn("{monitor.name} can't go that far.")
  var desk = copy @map.desk
  desk.replace(@selected, moved) catch clash { panic("a free place was chosen, but {clash}") }
  @change(desk, @selected, is_slide)
}

pub fn App.slide(edit self, side: Side) {
  monitor = @monitor() else return
  outline = placing.slid(monitor, side, @step.size, @others())
  if outline == monitor.outline() {
    return @warn("{monitor.name} is against another frame. Shift and an arrow jumps over it.")
  }

  @put(monitor, outline, is_slide: true)
}

pub fn App.snap(edit self, side: Side) {
  monitor = @monitor() else return
  outline = placing.snapped(monitor, side, @others())
    else return @warn("There's nothing more to line up with that way.")
  @put(monitor, outline)
}

pub fn App.rotate(edit self) {
  turned = (@monitor() else return).rotated()
  outline = placing.nearest_free(turned, @others())
  if outline != turned.outline() { @warn("{turned.name} was moved, to make room for the turn.") }
  @put(turned, outline)
}

pub fn App.remove(edit self) {
  monitor = @monitor() else return
  var desk = copy @map.desk
  desk.remove(@selected)
  @change(desk, max(@selected - 1, 0))
  @tell("Deleted {monitor.name}. Press u to bring it back.")
}

pub fn App.make_main(edit self) {
  monitor = @monitor() else return
  var desk = copy @map.desk
  desk.make_main(@selected)
  @change(desk, 0)
  @tell("{monitor.name} is the main screen.")
}
