#!/usr/bin/env python3
"""Exports a wall of 400 mismatched monitors from the built program, before and after matching
their scales and then guarding their corners, and checks the files."""
import fcntl, itertools, json, os, pty, random, select, struct, termios, time

SIDE = 20
MODELS = [(597.7, 336.2, 2560, 1440), (597.7, 336.2, 3840, 2160), (531.3, 298.9, 1920, 1080)]

random.seed(1)
monitors = []
for row, column in itertools.product(range(SIDE), range(SIDE)):
    width, height, columns, rows = random.choice(MODELS)
    monitors.append(dict(name=f"R{row}C{column}", width_mm=width, height_mm=height, columns=columns,
                         rows=rows, frame_mm=8, rotation=0, left_mm=630 * column,
                         bottom_mm=370 * row + random.randrange(15)))
monitors.append(dict(monitors[0], name="Lost", left_mm=-2000))
with open("desk.json", "w") as file:
    json.dump(dict(widest_gap_mm=100, monitors=monitors), file)

pid, terminal = pty.fork()
if pid == 0:
    fcntl.ioctl(0, termios.TIOCSWINSZ, struct.pack("HHHH", 60, 200, 0, 0))
    program = os.environ["PROGRAM"]
    os.execve(program, [program, "desk.json", "out.json"], dict(os.environ, TERM="xterm"))


def press(keys, expected):
    start, shown = time.monotonic(), b""
    os.write(terminal, keys)
    while expected not in shown:
        assert select.select([terminal], [], [], 60)[0], f"it didn't show {expected}"
        shown += os.read(terminal, 1 << 16)
    print(f"{keys}: {time.monotonic() - start:.2f} s")


def exported():
    with open("out.json") as file:
        return json.load(file)


press(b"", b"quit")
press(b"h", b"-10")
press(b"v", b"keeps")
press(b"x", b"Exported")
unscaled = exported()
press(b"vs", b"changed")
press(b"v", b"keeps")
press(b"x", b"Exported")
matched = exported()
press(b"vc5\r", b"dead")
press(b"x", b"Exported")
guarded = exported()
press(b"q", b"\x1b[?1049l")
assert os.waitpid(pid, 0)[1] == 0


def way(entry):
    return entry["from"]["screen"], entry["from"]["side"], entry["to"]["screen"]


def check(export):
    assert export["unreachable"] == ["Lost"]
    assert len(export["arrangement"]) == len(monitors)
    assert len(export["crossings"]) == 4 * SIDE * (SIDE - 1)
    for a, b in itertools.combinations(export["arrangement"], 2):
        assert (a["x"] + a["width"] <= b["x"] or b["x"] + b["width"] <= a["x"]
                or a["y"] + a["height"] <= b["y"] or b["y"] + b["height"] <= a["y"]), (a, b)

    placed = {screen["name"]: screen for screen in export["arrangement"]}
    for name, side, other in map(way, export["crossings"]):
        a, b = placed[name], placed[other]
        assert side != "right" or b["x"] + b["width"] > a["x"], (a, b)
        assert side != "bottom" or b["y"] + b["height"] > a["y"], (a, b)

    touching = set()
    for a, b in itertools.permutations(export["arrangement"], 2):
        for at, size, along, length, side, back in [("x", "width", "y", "height", "right", "left"),
                                                    ("y", "height", "x", "width", "bottom", "top")]:
            if a[at] + a[size] == b[at] and -b[length] < b[along] - a[along] < a[length]:
                touching |= {(a["name"], side, b["name"]), (b["name"], back, a["name"])}
    extras = sorted(map(way, export["extra_contacts"]))
    assert extras and extras == sorted(touching - set(map(way, export["crossings"])))


def pixels(export):
    return [(entry["from"], entry["to"]) for entry in export["crossings"]], export["dead_ends"]


check(unscaled)
check(matched)
assert {screen["scale_percent"] for screen in matched["arrangement"]} == {100, 150}
assert pixels(matched) == pixels(unscaled)

check(guarded)
by_name = {monitor["name"]: monitor for monitor in monitors}
for crossing in guarded["crossings"]:
    gate = crossing["from"]
    monitor, is_upright = by_name[gate["screen"]], gate["side"] in ("left", "right")
    length, count = ((monitor["height_mm"], monitor["rows"]) if is_upright
                     else (monitor["width_mm"], monitor["columns"]))
    first, last = gate["start"], gate["start"] + gate["count"] - 1
    assert 5 <= (first + 0.5) * length / count and (last + 0.5) * length / count < length - 5, gate
