"""Runs the built program, $PROGRAM, on a pseudo-terminal, for the scripts beside this file."""
import fcntl
import os
import pty
import select
import struct
import subprocess
import termios

PROGRAM = os.environ["PROGRAM"]


class Window:
    """A terminal of 80 by 24, with a game that's ready for keys. `options` go to Popen."""

    def __init__(self, arguments, **options):
        self.ours, theirs = pty.openpty()
        fcntl.ioctl(theirs, termios.TIOCSWINSZ, struct.pack("4H", 24, 80, 0, 0))
        self.process = subprocess.Popen([PROGRAM, *arguments], stdin=theirs, stdout=theirs, **options)
        os.close(theirs)
        self.output = b""
        self.read_until(b"quit")

    def press(self, keys):
        os.write(self.ours, keys)

    def read(self):
        assert select.select([self.ours], [], [], 30)[0], self.output
        chunk = os.read(self.ours, 4096)
        self.output += chunk
        return chunk

    def read_until(self, text):
        start = len(self.output)
        while text not in self.output[start:]:
            self.read()

    def read_to_end(self):
        try:
            while self.read():
                pass
        except OSError:
            pass  # The program has closed the terminal.

    def close(self):
        os.close(self.ours)
