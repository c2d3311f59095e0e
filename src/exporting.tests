// These tests run the real main on a simulated machine, and read what it says of an export.
import server/scenarios { read_file }
import ./desk { Desk }
import ./desk_file
import ./main { run_main }
import ./samples { coarse, desk_of, overhanging_desk, shifted_desk, ultrawide_desk }
import ./sessions { Session, trader }

const unguarded_export: Str = embed "golden/unguarded_trader_export.json"

// The screen's line that tells of the export.
fn Session.notice(self) -> Text {
  screen = @screen()
  (screen.lines().first_where(line => line.starts_with("Exported")) else "").trim()
}

test "x warns that the example loses two crossings, and exports it all the same" with scenarios {
  scenarios.run(run_main, autostart: false, () => {
    session = Session.open(trader)
    session.press("x")
    expect session.notice() == "Exported to out.json, with 2 crossings lost (see v)."
    expect read_file("out.json") == unguarded_export
  })
}

test "x warns of just what there is to warn of" with scenarios {
  pair = overhanging_desk().monitors[..2]
  far = coarse("Far", 5000, 0)
  (desk, warning): (Desk, Str) = each(
    (desk_of(pair), ""),
    (overhanging_desk(), ", with 1 extra contact (see v)"),
    (ultrawide_desk(300, 0, 0), ", with 1 crossing lost (see v)"),
    (shifted_desk(), ", with 2 crossings lost and 1 extra contact (see v)"),
    (desk_of(pair + [far]), ", with Far unreachable"),
    (
      desk_of(overhanging_desk().monitors + [far]),
      ", with 1 extra contact (see v), and with Far unreachable",
    ),
  )

  scenarios.run(run_main, autostart: false, () => {
    session = Session.open(desk_file.encode(desk))
    session.press("x")
    expect session.notice() == "Exported to out.json{warning}."
  })
}
