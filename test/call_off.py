#!/usr/bin/env python3
"""Stops the built program's search while it's running, which takes no time in a simulation."""
import fcntl
import os
import pathlib
import pty
import select
import signal
import struct
import subprocess
import termios
import time

DOWN, LEFT, ESC, CTRL_C = "\x1b[B", "\x1b[D", "\x1b", "\x03"
REDRAW = "\x0c"  # Without Ctrl-L, only what has changed is sent.


class Board:
    """The program on a terminal of its own, with a fresh sample."""

    def __init__(self, folder):
        self.folder = pathlib.Path(folder)
        self.terminal, side = pty.openpty()
        fcntl.ioctl(side, termios.TIOCSWINSZ, struct.pack("HHHH", 24, 80, 0, 0))
        self.program = subprocess.Popen(
            [os.environ["PROGRAM"], "--sample", folder],
            stdin=side,
            stdout=side,
            stderr=side,
            # Only a controlling terminal sends SIGHUP when it's closed.
            start_new_session=True,
            preexec_fn=lambda: fcntl.ioctl(0, termios.TIOCSCTTY, 0),
        )
        os.close(side)

    def __enter__(self):
        self.press("", "Total 5,109,000")
        return self

    def __exit__(self, *_):
        self.program.kill()

    def press(self, keys, *expected):
        os.write(self.terminal, keys.encode())
        output, deadline = b"", time.monotonic() + 20
        while not all(text.encode() in output for text in expected):
            assert time.monotonic() < deadline, f"it didn't show {expected}: {output[-500:]}"
            if select.select([self.terminal], [], [], 1)[0]:
                output += os.read(self.terminal, 1 << 16)

    def start_search(self):
        self.press("f", "Searching")
        time.sleep(0.05)

    def file(self, name):
        return (self.folder / name).read_text()

    def wait_for_draft(self):
        deadline = time.monotonic() + 20
        while not (self.folder / "draft.json").exists():
            assert time.monotonic() < deadline, "the draft wasn't saved"
            time.sleep(0.05)
        return self.file("draft.json")


for name, stop, code in [
    ("ctrl-c", lambda board: board.press(CTRL_C), 130),
    ("q", lambda board: board.press("q"), 0),
    ("term", lambda board: board.program.terminate(), -signal.SIGTERM),
    ("close", lambda board: os.close(board.terminal), -signal.SIGHUP),
]:
    with Board(name) as board:
        board.press(DOWN * 10 + LEFT + REDRAW, "Total 4,624,000")
        before = board.wait_for_draft()
        board.start_search()
        stop(board)
        assert board.program.wait(20) == code, name
        assert board.file("draft.json") == before, f"the draft changed after {name}"

with Board("esc") as board:
    board.press(DOWN * 10 + LEFT + REDRAW, "Total 4,624,000")
    board.press("u" + REDRAW, "Total 5,109,000")
    board.start_search()
    board.press(ESC, "called off")
    board.press(REDRAW, "Total 5,109,000")
    board.press("r" + REDRAW, "Total 4,624,000")

    board.start_search()
    board.press("sSquare\r" + REDRAW, "Square  ", "Total 3,363,000")
    assert '"Square"' in board.file("plans.json")
