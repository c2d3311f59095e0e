// These tests run the real main on a fake terminal. Time is simulated, so waiting takes no time.
import json
import sockets { FakeSignals }
import system { FakeDisk, FakeEnv, FakeLog, FakeStdin, FakeStdout }
import unix { FakeTerminal }
import ./samples { coarse, desk_of, level_pair, trader, trader_export }

with Env = FakeEnv { vars: Map(), arguments: ["desk.json", "out.json"] },
  Fs, Disk, FileInfo, FileControl = FakeDisk.new(),
  Log = FakeLog.new(),
  Signals = FakeSignals.new(),
  Stdin = FakeStdin { input: [], stays_open: true },
  Stdout, Console = FakeStdout.new(),
  Terminal = FakeTerminal.new()

// For the tests that run main in a scenario, which can't share a file with these fakes.
pub fn run_main() -> u8 { main() }

test "q quits, and the terminal is put back" {
  // If the q were lost, the program would rightly keep running.
  run_as_written()
  Stdin.after(2s, "q")
  expect main() == 0 and Terminal.mode is :normal
  expect Stdout.out.contains("empty.")
}

test "Ctrl-C isn't a success" {
  run_as_written()
  Stdin.after(1s, "\x03")
  expect main() == 130
}

test "the terminal is put back after SIGTERM" {
  run_as_written()  // If the signal were lost, the program would rightly keep running.
  Signals.after(1s, :term)
  _ = main()
  expect Terminal.mode is :normal and Signals.exit_signal == :term
}

test "it says so if there's no terminal" {
  Terminal.attached = false
  expect main() == 1 and Log.lines.any(line => line.contains("can't use the terminal"))
}

test "a file that isn't a desk is refused" {
  Fs.files["desk.json"] = copy "shopping list".bytes
  Stdin.after(1s, "q")
  expect main() == 1 and Log.lines.any(line => line.contains("can't read the desk"))
  expect Fs.files["desk.json"] == "shopping list"
}

test "a desk with a scale of 0 is refused, and left alone" {
  text = desk_file.encode(desk_of([coarse("A", 0, 0)]))
    .replace(`"scale_percent": 100`, `"scale_percent": 0`)
  Fs.files["desk.json"] = copy text.bytes
  Stdin.after(1s, "q")
  expect main() == 1 and Log.lines.any(line => line.contains("can't read the desk"))
  expect Fs.files["desk.json"] == text
}

test "a desk with a corner guard of -1 is refused, and left alone" {
  text = `{"widest_gap_mm": 100, "corner_guard_mm": -1, "monitors": []}`
  Fs.files["desk.json"] = copy text.bytes
  Stdin.after(1s, "q")
  expect main() == 1 and Log.lines.any(line => line.contains("corner_guard_mm"))
  expect Fs.files["desk.json"] == text
}

fn saved_names() -> List<Text> {
  desk_file.decode(Fs.files["desk.json"]).monitors.map(monitor => "{monitor.name}")
}

test "a desk is saved, and the next run carries on from it" {
  run_as_written()
  Stdin.after(1s, "aLeft\rq")
  expect main() == 0 and saved_names() == ["Left"]
  Stdin.after(1s, "aRight\r\x03")
  expect main() == 130 and saved_names() == ["Left", "Right"]
}

test "a scale is saved, and the next run shows it" {
  run_as_written()
  Stdin.after(1s, "aLeft\t\t\t\t\t\t\t200%\rq")
  expect main() == 0
  expect json.parse(Fs.files["desk.json"]).at("monitors").item(0).at("scale_percent").json()
    == "200"

  Stdout.out.clear()
  Stdin.after(1s, "q")
  expect main() == 0 and Stdout.out.contains("scale 200%")
}

test "the corner guard is saved, and the next run has it" {
  run_as_written()
  Fs.files["desk.json"] = desk_file.encode(level_pair()).into_bytes()
  Stdin.after(1s, "c5\rq")
  expect main() == 0 and json.parse(Fs.files["desk.json"]).at("corner_guard_mm").json() == "5.0"

  Stdout.out.clear()
  Stdin.after(1s, "q")
  expect main() == 0 and Stdout.out.contains("10-589")
}

test "the last change is saved after a signal" {
  run_as_written()
  Stdin.after(1s, "aLeft\r")
  Signals.after(1010ms, each(:term, :hup))
  _ = main()
  expect saved_names() == ["Left"]
}

test "an empty desk isn't exported" {
  run_as_written()
  Stdin.after(1s, "x")
  Stdin.after(2s, "q")
  expect main() == 0 and not Fs.files.has("out.json")
}

test "just looking writes nothing" {
  run_as_written()
  Stdin.after(1s, "q")
  expect main() == 0 and not Fs.files.has("desk.json")
}

test "a desk that can't be saved says so, and is printed at the end" {
  run_as_written()
  Fs.free_bytes = 0
  Stdin.after(1s, "aLeft\r")
  Stdin.after(2s, "q")
  expect main() == 1
  expect Stdout.out.contains("Not saved") and Stdout.out.contains(`"name": "Left"`)
}

test "x exports from any page, and replaces the last export" {
  run_as_written()
  Stdin.after(1s, "ax\rxaFar\t\t\t\t\t5000\r" + each("", "p", "v") + "x")
  Stdin.after(2s, "q")
  expect main() == 0 and Stdout.out.contains("Exported")
  exported = json.parse(Fs.files["out.json"])
  expect exported.at("unreachable").item(0).text() == "Far"
  expect exported.at("arrangement").item(0).at("name").text() == "x"
}

const old_export: [u8] = embed "golden/old_trader_export.json"

test "an export from before there were scales, or extra contacts, is replaced by the same values" {
  run_as_written()
  earlier =
    old_export.replace(`"dead_ends"`, each(`"dead_ends"`, `"extra_contacts": [], "dead_ends"`))
  (Fs.files["desk.json"], Fs.files["out.json"]) = (copy trader.bytes, earlier)
  Stdin.after(1s, "xv")
  Stdin.after(2s, "q")
  expect main() == 0 and Stdout.out.contains("keeps 7 of 9 crossings")

  (before, after) = (json.parse(old_export), json.parse(Fs.files["out.json"]))
  for name in ["unreachable", "crossings", "dead_ends"] {
    expect after.at(name).equals(before.at(name))
  }

  screens = before.at("arrangement").list(f: screen => {
    (width, height) = (screen.at("width").json(), screen.at("height").json())
    screen.json()
      .replace("}", `,"scale_percent":100,"columns":` + width + `,"rows":` + height + "}")
  })

  expect after.at("arrangement").json() == "[{screens.join(",")}]"
  expect Fs.files["desk.json"] == trader

  expect after.at("extra_contacts").json() == "[]"
}

test "a desk from before there was a corner guard isn't rewritten, and exports the same bytes" {
  run_as_written()
  Fs.files["desk.json"] = copy trader.bytes
  Stdin.after(1s, "x")
  Stdin.after(2s, "q")
  expect main() == 0 and Fs.files["desk.json"] == trader
  expect Fs.files["out.json"] == trader_export
}

test "matched scales are saved, and nothing is if none changed" {
  run_as_written()
  Fs.files["desk.json"] = copy trader.bytes
  Stdin.after(1s, "sq")
  expect main() == 0 and Fs.files["desk.json"] == trader

  Stdin.after(1s, "\tsq")
  expect main() == 0
  scales = desk_file.decode(Fs.files["desk.json"]).monitors.map(monitor => monitor.scale)
  expect scales == [150, 100, 125, 100, 125, 100]
}

test "an export never replaces a desk" {
  run_as_written()
  other = desk_file.encode(desk_of([coarse("A", 0, 0)]))
  Fs.files["out.json"] = copy other.bytes
  Stdin.after(1s, "a\rx")
  Stdin.after(2s, "q")
  expect main() == 0 and Stdout.out.contains("Not exported")
  expect Fs.files["out.json"] == other
}
