"""Runs the built program, $PROGRAM, on a pseudo-terminal."""
import fcntl
import os
import pty
import re
import select
import struct
import subprocess
import termios

DOWN, RIGHT, LEFT = b"\x1b[B", b"\x1b[C", b"\x1b[D"


class Board:
    def __init__(self, plan, columns=200, rows=50):
        self.keyboard, terminal = pty.openpty()
        fcntl.ioctl(terminal, termios.TIOCSWINSZ, struct.pack("4H", rows, columns, 0, 0))
        self.program = subprocess.Popen([os.environ["PROGRAM"], plan], stdin=terminal, stdout=terminal)
        os.close(terminal)
        self.press(b"", "pick up")

    def press(self, keys, pattern):
        """Types the keys, and waits for text that matches the pattern to be drawn."""
        os.write(self.keyboard, keys)
        drawn = b""
        while True:
            text = " ".join(re.sub(rb"\x1b\[[0-9;?]*[A-Za-z]", b" ", drawn).decode(errors="replace").split())
            if found := re.search(pattern, text):
                return found
            assert select.select([self.keyboard], [], [], 60)[0], f"it didn't show {pattern!r}, but {text[-300:]!r}"
            drawn += os.read(self.keyboard, 65536)

    def quit(self, keys=b"q"):
        os.write(self.keyboard, keys)
        try:
            while os.read(self.keyboard, 65536):
                pass
        except OSError:
            pass  # On Linux, this is how a read says that the program has closed the terminal.

        assert self.program.wait() == 0
