#!/usr/bin/env python3
"""Changes the desk's file under the built program, on a real disk and in real time."""
import fcntl, os, pathlib, pty, select, struct, termios, time

desk = pathlib.Path("desk.json")


def start():
    global pid, terminal
    pid, terminal = pty.fork()
    if pid == 0:
        fcntl.ioctl(0, termios.TIOCSWINSZ, struct.pack("HHHH", 24, 80, 0, 0))
        program = os.environ["PROGRAM"]
        os.execve(program, [program, "desk.json", "out.json"], dict(os.environ, TERM="xterm"))
    wait_until(lambda drawn: b"quit" in drawn, 60)


def finish(keys, expected):
    os.write(terminal, keys)
    wait_until(lambda drawn: expected in drawn, 60)
    return os.waitstatus_to_exitcode(os.waitpid(pid, 0)[1])


def wait_until(is_done, seconds):
    """`is_done` is given what has been drawn since the wait began."""
    deadline, drawn = time.monotonic() + seconds, b""
    while not is_done(drawn):
        assert time.monotonic() < deadline, drawn
        if select.select([terminal], [], [], 0.02)[0]:
            drawn += os.read(terminal, 1 << 16)


def overwrite():
    desk.write_text("shopping list")


def replace_by_pipe():
    os.mkfifo("pipe")
    os.rename("pipe", desk)


def grow_huge():
    os.truncate(desk, 1 << 36)


start()
os.write(terminal, b"aLeft\r")
wait_until(lambda _: desk.exists(), 60)
saved = desk.read_bytes()

for meddle in (overwrite, replace_by_pipe, grow_huge):
    meddle()
    wait_until(lambda drawn: b"Not saved" in drawn, 2)
    desk.unlink()

    # The key help is drawn again as it moves down into the warning's row.
    wait_until(lambda drawn: desk.exists() and b"quit" in drawn, 2)
    assert desk.read_bytes() == saved

assert finish(b"q", b"\x1b[?1049l") == 0
assert os.listdir() == ["desk.json"]

# A session that only looks and exports leaves the very same file.
desk.write_bytes(saved.replace(b"\n", b""))
before = desk.stat()
start()
time.sleep(1)
assert finish(b"xq", b"\x1b[?1049l") == 0
after = desk.stat()
assert (after.st_ino, after.st_mtime_ns) == (before.st_ino, before.st_mtime_ns)

# It's watched all the same.
start()
desk.write_bytes(b"")
wait_until(lambda drawn: b"Not saved" in drawn, 2)
assert finish(b"q", b"printed above") == 1
assert desk.read_bytes() == b""
