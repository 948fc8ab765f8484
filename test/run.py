#!/usr/bin/env python3
"""Types into the built program, $PROGRAM, on a pseudo-terminal, and checks the real folder."""
import fcntl
import os
import pty
import select
import struct
import subprocess
import termios
import time


class Renamer:
    def __init__(self, folder):
        self.keyboard, terminal = pty.openpty()
        fcntl.ioctl(terminal, termios.TIOCSWINSZ, struct.pack("4H", 24, 100, 0, 0))
        self.process = subprocess.Popen([os.environ["PROGRAM"], folder], stdin=terminal, stdout=terminal)
        os.close(terminal)
        self.press("", "quit")

    def __enter__(self):
        return self

    def __exit__(self, *_):
        self.process.kill()
        self.process.wait()
        os.close(self.keyboard)

    def press(self, keys, expected):
        """Types the keys, and waits until the program draws the expected text."""
        os.write(self.keyboard, keys.encode())
        drawn, deadline = b"", time.monotonic() + 60
        while expected.encode() not in drawn:
            ready, _, _ = select.select([self.keyboard], [], [], max(deadline - time.monotonic(), 0))
            assert ready, f"it didn't draw {expected!r}, but {drawn!r}"
            drawn += os.read(self.keyboard, 65536)

    def quit(self):
        self.press("q", "\x1b[?1049l")  # This leaves the alternate screen.
        assert self.process.wait(60) == 0


def make_folder(folder, names):
    """Each file holds its first name, so it can be recognized later."""
    os.mkdir(folder)
    for name in names:
        with open(os.path.join(folder, name), "wb") as file:
            file.write(os.fsencode(name))


def opens_and_quits():
    make_folder("scans", ["a.pdf"])
    with Renamer("scans") as renamer:
        renamer.quit()


opens_and_quits()
