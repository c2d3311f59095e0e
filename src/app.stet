// The state of the interface, and what the technician can do to it.
import ./arrangement { arrange }
import ./desk { Desk }
import ./edge_map { EdgeMap }
import ./form { DeskField, Form }
import ./geometry { Rect, Side }
import ./judging { Flaws }
import ./key_run { KeyRun }
import ./matching
import ./monitor { Monitor, Name }
import ./pen { Pen }
import ./placing
import ./reach { unreachable_names }
import ./wording

// How far an arrow moves things: in tenths of a millimetre for a monitor, and in pixels for the
// pen.
pub table Step | size: Int | larger: Step | smaller: Step {
  tiny         | 1         | :small       | :tiny
  small        | 10        | :medium      | :tiny
  medium       | 100       | :large       | :small
  large        | 1000      | :large       | :medium
}

// A line about the last key.
pub data Notice { text: Text = "", is_warning: Bool = false }

// A change to the desk goes back to placing, so what the other modes hold can't go stale.
pub type Mode = placing | pen(Pen) | arrangement(rects: List<Rect>, flaws: Flaws)

pub type Dialog = closed | monitor(Form) | setting(field: DeskField, typed: Text)

// What the first monitor's form starts from: an ordinary one of 24 inches.
const first_monitor = Monitor {
  name: "Screen 1",
  width: 531.3,
  height: 298.9,
  columns: 1920,
  rows: 1080,
  frame: 10,
  rotation: 0,
  left: 0,
  bottom: 100,
}

// What undo goes back to.
data Version { desk: Desk, selected: Size }

pub type App {
  pub readonly map: EdgeMap,
  pub readonly unreachable: List<Text>,
  // A screen of the desk, or 0 if it has none.
  pub readonly selected: Size = 0,
  pub readonly mode: Mode = :placing,
  pub step: Step = :medium,
  pub readonly notice: Notice = Notice {},
  pub dialog: Dialog = :closed,
  past: List<Frozen<Version>> = [],
  run: KeyRun = :idle,
}
  // The names that the screen shows are never out of date.
  claim @unreachable == unreachable_names(@map)

pub fn App.new(desk: Desk) -> App {
  map = EdgeMap(desk)
  App { unreachable: unreachable_names(map), map }
}

pub fn App.monitor(self) -> Monitor? { @map.desk.monitors.get(@selected) }

pub fn App.tell(edit self, text: Str) { @notice = Notice { text } }

pub fn App.warn(edit self, text: Str) { @notice = Notice { text, is_warning: true } }

// Called for every key, before whatever it does. A notice lasts until then.
pub fn App.begin_key(edit self, is_turn: Bool) {
  @notice = Notice {}
  if not is_turn { @run.interrupt(:other_key) }
}

// Selects the screen that's `offset` further on, going round at the ends.
pub fn App.select_next(edit self, offset: Int) {
  count = @map.desk.monitors.size
  if count > 0 { @selected = (@selected + offset).floor_mod(count) }
  @run.interrupt(:selection)
  if @mode is :pen(_) { @pick_up_pen() }
}

pub fn App.go_back_to_placing(edit self) {
  @mode = :placing
  @run.interrupt(:return_to_placing)
}

pub fn App.pick_up_pen(edit self) {
  if @monitor() is none { return @warn("Add a monitor first.") }
  @mode = :pen(Pen(@map, @selected))
}

pub fn App.show_arrangement(edit self) {
  if @monitor() is none { return @warn("Add a monitor first.") }
  rects = arrange(@map)
  @mode = :arrangement(rects, Flaws(@map, rects))
}

// Says that the screens were exported at `rects`, and warns of whatever won't work there.
pub fn App.tell_of_export(edit self, file: Str, rects: [Rect]) {
  warning = wording.export_warning(@map, Flaws(@map, rects), @unreachable)
    else return @tell("Exported to {file}.")
  @warn("Exported to {file}, {warning}.")
}

pub fn App.move_pen(edit self, side: Side, distance: Int) {
  if edit @mode is :pen(pen) {
    outcome = pen.move(@map, side, distance)
    @selected = pen.spot.screen
    match outcome {
      :moved => {}
      :crossed(from, to) => @tell(wording.crossing(@map, from, to))
      :stopped(at) => @warn(wording.dead_end(@map, at))
    }
  }
}

fn App.restore(edit self, version: Version) {
  @map = EdgeMap(version.desk)
  @unreachable = unreachable_names(@map)
  @selected = version.selected
  @mode = :placing
  @run.interrupt(:change_or_undo)
}

// Every change to the desk comes through here. `run` is the one that it begins or carries on.
fn App.change(edit self, desk: Desk, selected: Size, run: KeyRun = :idle) {
  if desk == @map.desk { return }
  if not (run is :moves and @run is :moves) {
    @past.push(Frozen.of(Version { desk: @map.desk, selected: @selected }))
  }

  @restore(Version { desk, selected })
  @run = run
}

pub fn App.undo(edit self) {
  version = @past.pop() else return @warn("There's nothing to undo.")
  @restore(version)
  @tell("Undone.")
}

fn App.others(self) -> List<Monitor> {
  var others = @map.desk.monitors
  if @selected < others.size { _ = others.remove(@selected) }
  others
}

// Replaces the selected monitor by `monitor`, standing at `outline`.
fn App.put(edit self, monitor: Monitor, outline: Rect, run: KeyRun = :idle) {
  moved = monitor.moved_to(outline) else return @warn("{monitor.name} can't go that far.")
  var desk = copy @map.desk
  desk.replace(@selected, moved) catch clash { panic("a free place was chosen, but {clash}") }
  @change(desk, @selected, run)
}

pub fn App.slide(edit self, side: Side) {
  monitor = @monitor() else return
  outline = placing.slid(monitor, side, @step.size, @others())
  if outline == monitor.outline() {
    return @warn("{monitor.name} is against another frame. Shift and an arrow jumps over it.")
  }

  @put(monitor, outline, :moves)
}

pub fn App.snap(edit self, side: Side) {
  monitor = @monitor() else return
  outline = placing.snapped(monitor, side, @others())
    else return @warn("There's nothing more to line up with that way.")
  @put(monitor, outline)
}

pub fn App.rotate(edit self) {
  monitor = @monitor() else return
  start = if @run is :turns(first) { first } else { monitor }
  turned = Monitor { ..monitor.rotated(), left: start.left, bottom: start.bottom }

  outline = placing.nearest_free(turned, @others())
  if outline != turned.outline() { @warn("{turned.name} was moved, to make room.") }
  @put(turned, outline, :turns(start))
}

pub fn App.remove(edit self) {
  monitor = @monitor() else return
  var desk = copy @map.desk
  desk.remove(@selected)
  @change(desk, max(@selected - 1, 0))
  @tell("Deleted {monitor.name}. Press u to bring it back.")
}

pub fn App.make_main(edit self) {
  monitor = @monitor() else return
  var desk = copy @map.desk
  desk.make_main(@selected)
  @change(desk, 0)
  @tell("{monitor.name} is the main screen.")
}

pub fn App.match_scales(edit self) {
  if @monitor() is none { return }

  matched = matching.match_scales(@map.desk, @selected)
  @change(matched.desk, @selected)
  changes = "{matched.changed.with_noun("scale", "scales")} changed."
  if matched.held.is_empty() { return @tell(changes) }
  @warn("{changes} Held at a limit: {matched.held.join(", ")}.")
}

fn App.unused_name(self) -> Name {
  var number = @map.desk.monitors.size + 1
  while @map.desk.monitors.any(monitor => monitor.name == "Screen {number}") { number += 1 }
  "Screen {number}"
}

// A new monitor starts as a twin of the selected one, in the first room to its right.
pub fn App.start_adding(edit self) {
  twin = Monitor { ..(@monitor() else first_monitor), name: @unused_name() }
  place = twin.outline().pushed_clear(:right, @map.desk.monitors.map(other => other.outline()))
  base = twin.moved_to(place) else return @warn("There's no room that far to the right.")
  @dialog = :monitor(Form { base, is_new: true })
}

pub fn App.start_editing(edit self) {
  if @monitor() is some(base) { @dialog = :monitor(Form { base, is_new: false }) }
}

// Applies the dialog and closes it, or leaves it open and says what's wrong.
pub fn App.submit(edit self) {
  match @dialog {
    :closed => {}
    :monitor(form) => @submit_monitor(form)
    :setting(field, typed) => @submit_setting(field, typed)
  }
}

fn App.submit_monitor(edit self, form: Form) {
  typed = form.monitor() catch bad { return @warn("{bad.field.title} {bad.field.rule}.") }

  // A position that was measured is never changed to make room.
  others = if form.is_new { @map.desk.monitors } else { @others() }
  outline = if form.gives_position() {
    typed.outline()
  } else {
    placing.nearest_free(typed, others)
  }

  monitor = typed.moved_to(outline) else return @warn("There's no room for {typed.name} in range.")

  var desk = copy @map.desk
  (if form.is_new { desk.add(monitor) } else { desk.replace(@selected, monitor) }) catch clash {
    return @warn("Not done: {clash}.")
  }

  if monitor != typed { @warn("{monitor.name} was moved, to make room.") }
  @change(desk, if form.is_new { desk.monitors.size - 1 } else { @selected })
  @dialog = :closed
}

fn App.submit_setting(edit self, field: DeskField, typed: Str) {
  if not typed.is_blank() {
    value = form.thickness(typed.trim())
      else return @warn("The {field.title.lower_ascii()} {form.thickness_rule}.")
    var desk = copy @map.desk
    field.set(edit desk, value)
    @change(desk, @selected)
  }

  @dialog = :closed
}
