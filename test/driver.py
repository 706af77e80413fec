"""Runs the built program on a terminal of its own. The scripts beside this one share it."""
import contextlib
import fcntl
import os
import pathlib
import pty
import select
import struct
import subprocess
import termios
import time

DOWN, RIGHT, LEFT, ESC, CTRL_C = "\x1b[B", "\x1b[C", "\x1b[D", "\x1b", "\x03"
# Without Ctrl-L, only what has changed is sent. Like any key, it clears the notice.
REDRAW = "\x0c"


class Board:
    """The program on a folder. Each wait for it fails after `patience` seconds."""

    def __init__(self, folder, *options, columns=80, rows=24, patience=20):
        self.folder, self.patience = pathlib.Path(folder), patience
        self.terminal, side = pty.openpty()
        fcntl.ioctl(side, termios.TIOCSWINSZ, struct.pack("HHHH", rows, columns, 0, 0))
        self.program = subprocess.Popen(
            [os.environ["PROGRAM"], *options, folder],
            stdin=side,
            stdout=side,
            stderr=side,
            # Only a controlling terminal sends SIGHUP when it's closed.
            start_new_session=True,
            preexec_fn=lambda: fcntl.ioctl(0, termios.TIOCSCTTY, 0),
        )
        os.close(side)

    def __enter__(self):
        # Keys that are typed before the first frame would be taken in line mode.
        select.select([self.terminal], [], [], self.patience)
        return self

    def __exit__(self, *_):
        self.program.kill()

    def press(self, keys, *expected):
        """Types the keys, and waits until the program has sent each of the texts."""
        os.write(self.terminal, keys.encode())
        output, deadline = b"", time.monotonic() + self.patience
        while not all(text.encode() in output for text in expected):
            assert time.monotonic() < deadline, f"it didn't show {expected}: {output[-2000:]}"
            output += self._read()

    def close_terminal(self):
        os.close(self.terminal)
        self.terminal = None

    def wait_for_exit(self):
        """Returns the exit code, or a signal's number as a negative one."""
        deadline = time.monotonic() + self.patience
        # It can't end while the terminal's buffer is full.
        with contextlib.suppress(OSError):  # A read fails once the program has closed its side.
            while self.terminal is not None and self.program.poll() is None:
                assert time.monotonic() < deadline, "it didn't end"
                self._read()
        return self.program.wait(deadline - time.monotonic())

    def file(self, name):
        return (self.folder / name).read_text()

    def _read(self):
        is_ready = select.select([self.terminal], [], [], 0.1)[0]
        return os.read(self.terminal, 1 << 16) if is_ready else b""
