// These tests run the real main on a simulated machine, while something else changes its file.
import server/scenarios { main_host, read_file, remove_file, wait, write_file }
import ./desk_file
import ./main { run_main }
import ./monitor { Mm }
import ./samples { coarse, desk_of, trader }
import ./sessions { Page, Session, desk_text }

test "an overwritten desk is told of with no key pressed, until it's put back" with scenarios {
  scenarios.run(run_main, autostart: false, () => {
    session = Session.open(trader)
    session.press("r")
    saved = desk_text()
    write_file("desk.json", trader)
    wait(2s)
    expect session.shows("Not saved") and desk_text() == trader

    write_file("desk.json", saved)
    wait(2s)
    expect not session.shows("Not saved") and session.quit() == 0
  })
}

fn disk_changes() -> Int { main_host().edit_disk(disk => disk.changes_tried) }

test "an idle session writes nothing, until its file is removed" with scenarios {
  scenarios.run(run_main, autostart: false, () => {
    session = Session.open(trader)
    session.press("r")
    changes = disk_changes()
    wait(5s)
    expect disk_changes() == changes

    remove_file("desk.json")
    wait(2s)
    expect read_file("desk.json") is some(text)
      and desk_file.decode(text).monitors[0].rotation == 90
    expect not session.shows("Not saved")
  })
}

test "a desk that was only opened is told of and printed if its file is changed" with scenarios {
  other = each("", desk_file.encode(desk_of([coarse("A", 0, 0)])))
  scenarios.run(run_main, autostart: false, () => {
    session = Session.open(trader)
    write_file("desk.json", other)
    wait(2s)
    expect session.shows("Not saved")
    expect session.quit() == 1 and desk_text() == other
    expect session.shows(`"name": "Mail"`)
  })
}

test "a desk that was only opened is written again if its file is removed" with scenarios {
  scenarios.run(run_main, autostart: false, () => {
    session = Session.open(trader)
    remove_file("desk.json")
    wait(2s)
    expect read_file("desk.json") == trader
    expect not session.shows("Not saved") and session.quit() == 0
  })
}

test "a desk whose file is overwritten after the last save is printed at the end" with scenarios {
  scenarios.run(run_main, autostart: false, () => {
    session = Session.open(none, columns: 120)
    session.press("aLeft\r")
    write_file("desk.json", "shopping list")
    expect session.quit() == 1
    expect session.shows(`"name": "Left"`) and desk_text() == "shopping list"
    expect session.shows(`printed above: "something else has changed the file"`)
  })
}

test "a desk whose file is removed after the last save is saved again" with scenarios {
  scenarios.run(run_main, autostart: false, () => {
    session = Session.open(none)
    session.press("aLeft\r")
    remove_file("desk.json")
    expect session.quit() == 0
    expect desk_file.decode(desk_text()).monitors.map(monitor => "{monitor.name}") == ["Left"]
  })
}

test "after a move and its undoing, it's the rewritten file that's watched" with scenarios {
  scenarios.run(run_main, autostart: false, () => {
    session = Session.open(trader)
    session.press("k")
    session.press("u")
    saved = desk_text()
    expect desk_file.decode(saved).monitors[0].bottom == 80
    expect saved.contains("scale_percent") and saved.contains("corner_guard_mm")

    remove_file("desk.json")
    wait(2s)
    expect read_file("desk.json") == saved and not session.shows("Not saved")

    write_file("desk.json", trader)
    wait(2s)
    expect session.shows("Not saved")
    expect session.quit() == 1 and desk_text() == trader
  })
}

test "a file that nobody has changed isn't written, even on quitting" with scenarios {
  keys = each("", "x", "k")
  scenarios.run(run_main, autostart: false, () => {
    session = Session.open(trader)
    wait(3s)
    session.press(keys)
    expect (desk_text() == trader) == (keys != "k")

    changes = disk_changes()
    wait(3s)
    expect session.quit() == 0 and disk_changes() == changes
  })
}

type Intruder = first_desk | same_size | cut_short | longer | nothing
type Event = move | open(Page) | overwrite(Intruder) | remove | put_back
type Events = List<Event> where it.size <= 12

fn desk_after(moves: Int) -> Text {
  desk_file.encode(desk_of([coarse("A", 0, Mm.units(100 * moves))]))
}

// As a person might lay it out, so that it shows if the file is written afresh.
fn first_desk() -> Text { desk_after(0).replace("  ", " ") }

test "two seconds after anything, my desk is in the file or I'm warned, on any page" (
  events: Events,
) with scenarios {
  (columns, rows) = each((80, 24), (80, 11), (40, 8))
  scenarios.run(run_main, autostart: false, () => {
    session = Session.open(first_desk(), columns, rows)

    // `own` is what the program last read or saved, and `file` is what the file should hold.
    var moves = 0, own = first_desk()
    var file: Text? = own
    for event in events {
      match event {
        :move => {
          session.go_to(:placing)
          session.press("k")
          moves += 1
        }
        :open(page) => session.go_to(page)
        :overwrite(intruder) => file = match intruder {
          :first_desk => first_desk()
          :same_size => own.replace("A", "B")
          :cut_short => own.trim_end()
          :longer => own + own
          :nothing => ""
        }
        :remove => file = none
        :put_back => file = own
      }

      if event is :overwrite(_) | :remove | :put_back {
        if file is some(text) { write_file("desk.json", text) } else { remove_file("desk.json") }
      }

      wait(2s)
      if file is none or file == own {
        if moves > 0 { own = desk_after(moves) }
        file = own
      }

      expect read_file("desk.json") == file
      expect session.shows("Not saved") == (file != own)
    }

    expect session.quit() == if file != own { 1 } else { 0 }
    expect read_file("desk.json") == file
  })
}

test "no view or form hides the warning, even on a low terminal" with scenarios {
  (page, (columns, rows)) = (each(Page.all), each((80, 24), (80, 11), (40, 8)))
  scenarios.run(run_main, autostart: false, () => {
    session = Session.open(trader, columns, rows)
    session.press("r{page.key}")
    write_file("desk.json", trader)
    wait(2s)
    expect session.shows("Not saved")
  })
}
