#!/usr/bin/env python3
"""Changes the desk's file under the built program, on a real disk and in real time."""
import fcntl, os, pathlib, pty, select, struct, termios, time

desk = pathlib.Path("desk.json")
pid, terminal = pty.fork()
if pid == 0:
    fcntl.ioctl(0, termios.TIOCSWINSZ, struct.pack("HHHH", 24, 80, 0, 0))
    program = os.environ["PROGRAM"]
    os.execve(program, [program, "desk.json", "out.json"], dict(os.environ, TERM="xterm"))


def wait_until(is_done, seconds):
    """`is_done` is given what has been drawn since the wait began."""
    deadline, drawn = time.monotonic() + seconds, b""
    while not is_done(drawn):
        assert time.monotonic() < deadline, drawn
        if select.select([terminal], [], [], 0.02)[0]:
            drawn += os.read(terminal, 1 << 16)


def overwrite():
    desk.write_text("shopping list")


def replace_by_pipe():
    os.mkfifo("pipe")
    os.rename("pipe", desk)


def grow_huge():
    os.truncate(desk, 1 << 36)


wait_until(lambda drawn: b"quit" in drawn, 60)
os.write(terminal, b"aLeft\r")
wait_until(lambda _: desk.exists(), 60)
saved = desk.read_bytes()

for meddle in (overwrite, replace_by_pipe, grow_huge):
    meddle()
    wait_until(lambda drawn: b"Not saved" in drawn, 2)
    desk.unlink()

    # The key help is drawn again as it moves down into the warning's row.
    wait_until(lambda drawn: desk.exists() and b"quit" in drawn, 2)
    assert desk.read_bytes() == saved

os.write(terminal, b"q")
wait_until(lambda drawn: b"\x1b[?1049l" in drawn, 60)
assert os.waitpid(pid, 0)[1] == 0
assert os.listdir() == ["desk.json"]
