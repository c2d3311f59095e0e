// These tests run the real main on a simulated machine. A terminal sends Alt and a letter as Esc
// and that letter together.
import server/scenarios { read_file }
import ./main { run_main }
import ./samples { trader }
import ./sessions { Page, Session, desk_text }

test "Alt-D leaves a form open, and only a plain d deletes a monitor" with scenarios {
  scenarios.run(run_main, autostart: false, () => {
    session = Session.open(trader)
    session.press("eabc\x1bd")
    expect session.shows("Edit Orders") and desk_text() == trader

    session.press("\x1b")
    expect not session.shows("Edit Orders")

    screen = session.screen()
    for letter in ["d", "r", "q"] {
      session.press("\x1b{letter}")
      expect session.screen() == screen and desk_text() == trader
    }

    session.press("d")
    expect session.shows("Deleted Orders") and not desk_text().contains("Orders")
  })
}

test "Alt with any letter changes nothing, in any view or blank form" with scenarios {
  page = each(Page.all)
  scenarios.run(run_main, autostart: false, () => {
    session = Session.open(trader)
    session.go_to(page)
    screen = session.screen()
    for letter in "abcdefghijklmnopqrstuvwxyzABCDEFGHIJKLMNOPQRSTUVWXYZ".chars {
      session.press("\x1b{letter}")
      expect session.screen() == screen
    }

    expect session.quit() == 0 and desk_text() == trader and read_file("out.json") is none
  })
}
