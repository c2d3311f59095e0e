// These tests run the real main on a simulated machine, and read what it says of an export.
import json
import server/scenarios { read_file }
import ./desk { Desk }
import ./desk_file
import ./export { count_lost_ways }
import ./main { run_main }
import ./samples {
  coarse, crowded_desk, desk_of, mixed_grid, overhanging_desk, shifted_desk, spaced_pair,
  tangled_desk, trader, trader_export, ultrawide_desk,
}
import ./sessions { Session }

// The screen's line that tells of the export.
fn Session.notice(self) -> Text {
  screen = @screen()
  (screen.lines().first_where(line => line.starts_with("Exported")) else "").trim()
}

test "x warns that the example loses two crossings, and exports it all the same" with scenarios {
  scenarios.run(run_main, autostart: false, () => {
    session = Session.open(trader)
    session.press("x")
    expect session.notice() == "Exported to out.json, with 2 crossings lost (see v)."
    expect read_file("out.json") == trader_export
  })
}

test "x warns of just what there is to warn of" with scenarios {
  pair = overhanging_desk().monitors[..2]
  far = coarse("Far", 5000, 0)
  (desk, warning): (Desk, Str) = each(
    (desk_of(pair), ""),
    (overhanging_desk(), ", with 1 extra contact (see v)"),
    (mixed_grid(), ", with 1 crossing lost and 1 extra contact (see v)"),
    (ultrawide_desk(300, 0, 0), ", with 2 crossings lost and 1 extra contact (see v)"),
    (shifted_desk(), ", with 2 crossings lost and 1 extra contact (see v)"),
    (desk_of(pair + [far]), ", with Far unreachable"),
    (
      desk_of(overhanging_desk().monitors + [far]),
      ", with 1 extra contact (see v), and with Far unreachable",
    ),
  )

  scenarios.run(run_main, autostart: false, () => {
    session = Session.open(desk_file.encode(desk))
    session.press("x")
    expect session.notice() == "Exported to out.json{warning}."
  })
}

test "x says why it didn't export, and that's no failure on quitting" with scenarios {
  (desk, export, reason): (Desk, Str, Str) = each(
    (Desk(), "out.json", "Add a monitor first."),
    (spaced_pair(), "no/out.json", `Not exported: "no/out.json": no such file or folder.`),
  )

  scenarios.run(run_main, autostart: false, () => {
    session = Session.open(desk_file.encode(desk), export: export)
    session.press("x")
    expect session.shows(reason) and session.quit() == 0
  })
}

test "x and v count the same flaws of a desk that had to be built again" with scenarios {
  scenarios.run(run_main, autostart: false, () => {
    session = Session.open(desk_file.encode(ultrawide_desk(300, 0, 50)), columns: 120)
    session.press("v")
    expect session.shows("keeps 3 of 4 crossings, with 1 extra contact and a worst jump of 146 mm")
    session.press("x")
    expect session.notice().ends_with("with 1 crossing lost and 1 extra contact (see v).")

    screens = json.parse(read_file("out.json") else "").at("arrangement").list(f: it => it.tree())
    expect screens.map(screen => (screen.at("x").int(), screen.at("y").int()))
      == [(0, 0), (-630, -2160), (-1080, 0), (3440, -403)]
  })
}

test "x and v name two screens that couldn't be put the right way round" with scenarios {
  scenarios.run(run_main, autostart: false, () => {
    session = Session.open(desk_file.encode(tangled_desk()))
    session.press("x")
    expect session.notice().starts_with("Exported to out.json, with F and G the wrong way round, ")
    expect session.shows("(see v).")
    session.press("v")
    expect session.shows("The wrong way round: F and G")

    // F stands on G, and is exported wholly below it.
    screens = json.parse(read_file("out.json") else "").at("arrangement").list(f: it => it.tree())
    (f, g) = (screens[5], screens[6])
    expect f.at("y").int() >= g.at("y").int() + g.at("height").int()
  })
}

// The number just before `noun` in `text`, or none if it has no such word.
fn count_of(noun: Str, text: Str) -> Int? {
  (before, some(_)) = text.cut_text(" {noun}") else return none
  (try before.words().last()).to_int() else panic("a count comes before {noun}")
}

test "x tells of every flaw that's in the file that it wrote, and of no other" (seed: u64)
    with scenarios {
  scenarios.run(run_main, autostart: false, () => {
    session = Session.open(desk_file.encode(crowded_desk(seed)), columns: 200)
    session.press("x")
    notice = session.notice()
    export = json.parse(read_file("out.json") else panic("nothing was exported"))

    // The file has each crossing and contact once in each direction.
    lost = count_lost_ways(export)
    extras = export.at("extra_contacts").list(f: entry => entry.tree()).size
    for (noun, ways) in [("crossing", lost), ("extra contact", extras)] {
      expect count_of(noun, notice) == if ways == 0 { none } else { ways / 2 }
    }

    expect notice.contains("see v") == (lost + extras > 0)
    unreachable = export.at("unreachable").list(f: name => name.text())
    expect notice.ends_with("{unreachable.join(", ")} unreachable.") == not unreachable.is_empty()
  })
}
