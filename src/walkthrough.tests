// Follows README.md's example, on the real main on a simulated machine.
import server/scenarios { read_file }
import ./main { run_main }
import ./playing { set_scale }
import ./samples { trader }
import ./sessions { Session }

test "the README's example runs as shown" with scenarios {
  steps: List<(Text, Text)> = [
    ("", "right   0-179 dead end  180-2002 → Charts  2003-2159 dead end"),
    ("k", "235-2056 → Charts"),
    ("u", "180-2002 → Charts"),
    ("pL", "Crossed Orders 1080 → Charts 711, 0.07 mm out of line. Straight back is 1080."),
    ("hp", "[Orders]"),
    ("v", "Pixel arrangement  keeps 7 of 9 crossings, with a worst jump of 272 mm"),
    ("v" + set_scale("150"), "scale 150%"),
    ("sv", "Pixel arrangement  keeps 8 of 9 crossings, with a worst jump of 46 mm"),
    ("x", "Exported to out.json, with 1 crossing lost (see v)."),
  ]

  scenarios.run(run_main, autostart: false, () => {
    session = Session.open(trader)
    for (keys, expected) in steps {
      session.press(keys)
      expect session.shows(expected)
    }

    expect session.quit() == 0 and read_file("out.json") is not none
  })
}
