// How measurements and runs of pixels are put into words.
import ./edge_map { EdgeMap, Run }
import ./geometry { Side }
import ./monitor { Mm, Monitor }

pub fn mm(length: Mm) -> Text { length.text().without_trailing_zeros() }

pub fn resolution(monitor: Monitor) -> Text {
  "{monitor.pixels(:horizontal)}×{monitor.pixels(:vertical)}"
}

pub fn measurements(monitor: Monitor) -> Text {
  size = "{mm(monitor.length(:horizontal))}×{mm(monitor.length(:vertical))} mm"
  place = "left {mm(monitor.left)}, up {mm(monitor.bottom)}"
  "{size}, frame {mm(monitor.frame)}, {monitor.rotation}°, {place}"
}

pub fn run_text(map: EdgeMap, run: Run, side: Side) -> Text {
  pixels = "{run.pixels.start}-{run.pixels.end - 1}"
  seam = run.seam else return "{pixels} dead end"
  "{pixels} → {map.desk.monitors[seam.entry(side).screen].name}"
}
