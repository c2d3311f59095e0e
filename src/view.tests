import ./desk { Desk }
import ./samples { coarse, desk_of, fine }

// B stands 100 mm higher than A.
fn pair() -> Desk { desk_of([coarse("A", 0, 0), fine("B", 520, 100)]) }

fn play(edit app: App, keys: Str, size: (Int, Int) = (80, 24)) -> Text {
  var session = ui.Session.new(size)
  session.send_keys(keys, uses_alt: false)
  session.render((edit provider) => with ui.View = edit provider { show(edit app) }).text()
}

fn screen_after(desk: Desk, keys: Str) -> Text {
  var app = App(desk)
  play(edit app, keys)
}

test "the selected screen's edges are listed" {
  expect screen_after(pair(), "").contains("right   0-399 → B  400-599 dead end")
  expect screen_after(pair(), "\t").contains("left    0-599 dead end  600-1799 → A")
  expect screen_after(pair(), "\t\t").contains("[A]")
    and screen_after(pair(), "\x1b[Z").contains("[B]")
}

test "the map marks crossings and dead ends" {
  screen = screen_after(pair(), "")
  expect screen.contains("┆┆") and screen.contains("┌━━━") and screen.contains("╏")
}

test "screens that can't be reached are named" {
  expect screen_after(pair(), "").contains("Every screen can be reached from A.")
  apart = desk_of([coarse("A", 0, 0), coarse("B", 700, 0), coarse("C", 1220, 0)])
  expect screen_after(apart, "").contains("Can't be reached from A: B, C")
}

test "an empty desk says so" {
  expect screen_after(Desk(), "\t").contains("The desk is empty.")
}
