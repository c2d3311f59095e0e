// How measurements, runs of pixels and an arrangement's flaws are put into words.
import ./edge_map { EdgeMap, EdgePixel, Run }
import ./geometry { Side }
import ./judging { Flaws }
import ./monitor { Mm, Monitor }
import ./pen { Spot }

pub fn mm(length: Mm) -> Text { length.text().without_trailing_zeros() }

pub fn resolution(monitor: Monitor) -> Text {
  "{monitor.pixels(:horizontal)}×{monitor.pixels(:vertical)}"
}

pub fn size_in_points(monitor: Monitor) -> Text {
  "{monitor.points(:horizontal)}×{monitor.points(:vertical)}"
}

pub fn scale(monitor: Monitor) -> Text { "scale {monitor.scale}%" }

pub fn measurements(monitor: Monitor) -> Text {
  size = "{mm(monitor.length(:horizontal))}×{mm(monitor.length(:vertical))} mm"
  place = "left {mm(monitor.left)}, up {mm(monitor.bottom)}"
  "{size}, frame {mm(monitor.frame)}, {monitor.rotation}°, {place}, {scale(monitor)}"
}

pub fn run_text(map: EdgeMap, run: Run, side: Side) -> Text {
  pixels = "{run.pixels.start}-{run.pixels.end - 1}"
  seam = run.seam else return "{pixels} dead end"
  "{pixels} → {map.desk.monitors[seam.entry(side).screen].name}"
}

// Such as "A and B, C and D".
pub fn pairs(map: EdgeMap, screens: [(Size, Size)]) -> Text {
  monitors = map.desk.monitors
  screens.map(((one, other)) => "{monitors[one].name} and {monitors[other].name}").join(", ")
}

// Such as "keeps 7 of 9 crossings, with a worst jump of 272 mm".
pub fn arrangement_summary(map: EdgeMap, flaws: Flaws, worst_jump: F64?) -> Text {
  summary = "keeps {map.seams.size - flaws.lost_count} of {map.seams.size.with_noun("crossing")}"

  var parts = List<Text>()
  if flaws.extra_count() > 0 { parts.push(flaws.extra_count().with_noun("extra contact")) }
  if worst_jump is some(jump) { parts.push("a worst jump of {jump.to_fixed(0)} mm") }
  if parts.is_empty() { summary } else { "{summary}, with {parts.join(" and ")}" }
}

// Such as "with 2 crossings lost (see v), and with Mail unreachable", or none if all is well.
pub fn export_warning(map: EdgeMap, flaws: Flaws, unreachable: [Text]) -> Text? {
  var counts = List<Text>()
  if flaws.lost_count > 0 { counts.push("{flaws.lost_count.with_noun("crossing")} lost") }
  if flaws.extra_count() > 0 { counts.push(flaws.extra_count().with_noun("extra contact")) }

  var parts = List<Text>()
  if not flaws.reversed_pairs.is_empty() {
    parts.push("{pairs(map, flaws.reversed_pairs)} the wrong way round")
  }

  if not counts.is_empty() { parts.push("{counts.join(" and ")} (see v)") }
  if not unreachable.is_empty() { parts.push("{unreachable.join(", ")} unreachable") }
  if parts.is_empty() { none } else { "with {parts.join(", and with ")}" }
}

pub fn pen_position(map: EdgeMap, spot: Spot) -> Text {
  left = map.ruler(spot.screen, :top).centre_mm(spot.x)
  up = -map.ruler(spot.screen, :left).centre_mm(spot.y)
  "pen at pixel {spot.x}, {spot.y}, which is left {left.to_fixed(1)}, up {up.to_fixed(1)} mm"
}

fn edge_pixel(map: EdgeMap, at: EdgePixel) -> Text {
  "{map.desk.monitors[at.screen].name} {at.pixel}"
}

pub fn crossing(map: EdgeMap, from: EdgePixel, to: EdgePixel) -> Text {
  slip = map.ruler(to.screen, to.side).centre_mm(to.pixel)
    - map.ruler(from.screen, from.side).centre_mm(from.pixel)
  back = map.cross(to) else panic("a crossing can always be undone")
  route = "{edge_pixel(map, from)} → {edge_pixel(map, to)}"
  "Crossed {route}, {slip.abs().to_fixed(2)} mm out of line. Straight back is {back.pixel}."
}

pub fn dead_end(map: EdgeMap, at: EdgePixel) -> Text {
  "Dead end: pixel {at.pixel} of the {at.side} edge of {map.desk.monitors[at.screen].name} leads nowhere."
}
