#!/usr/bin/env python3
"""Closes a real terminal under the built program, $PROGRAM, in each way that a game can meet it."""
import fcntl
import os
import pathlib
import pty
import select
import signal
import struct
import subprocess
import tempfile
import termios

PROGRAM = os.environ["PROGRAM"]
LINE = "To carry on: brigade play --seed 7 wk7 vk7 vl7 vl6 .\n"


class Window:
    """A game in a terminal and a folder of its own, which has made the moves in LINE."""

    def __init__(self, on_hang_up=signal.SIG_DFL, is_controlling=True):
        def prepare():
            signal.signal(signal.SIGHUP, on_hang_up)
            if is_controlling:
                fcntl.ioctl(0, termios.TIOCSCTTY, 0)

        self.file = pathlib.Path(tempfile.mkdtemp(dir="."), "brigade-games.txt")
        self.ours, theirs = pty.openpty()
        fcntl.ioctl(theirs, termios.TIOCSWINSZ, struct.pack("4H", 24, 80, 0, 0))
        self.process = subprocess.Popen(
            [PROGRAM, "play", "--seed", "7"],
            cwd=self.file.parent,
            stdin=theirs,
            stdout=theirs,
            stderr=theirs,
            start_new_session=True,
            preexec_fn=prepare,
        )
        os.close(theirs)

        # The legend is opened last, so every move has been made once it shows.
        self.read_until(b"quit")
        os.write(self.ours, b"ljjwvlvkv ?")
        self.read_until(b"alight")

    def read_until(self, text):
        output = b""
        while text not in output:
            assert select.select([self.ours], [], [], 30)[0], output
            output += os.read(self.ours, 4096)

    def close(self):
        os.close(self.ours)

    def suspend(self):
        self.process.send_signal(signal.SIGSTOP)
        os.waitpid(self.process.pid, os.WUNTRACED)

    def send(self, *signals):
        for number in signals:
            self.process.send_signal(number)

    def expect(self, status, saved):
        assert self.process.wait(30) == status, self.process.returncode
        assert (self.file.read_text() if self.file.is_file() else None) == saved
        assert set(self.file.parent.iterdir()) <= {self.file}


# Only a controlling terminal sends SIGHUP.
for is_controlling in [True, False]:
    window = Window(is_controlling=is_controlling)
    window.close()
    window.expect(-signal.SIGHUP, LINE)

window = Window(on_hang_up=signal.SIG_IGN)
window.close()
window.expect(0, LINE)

# A shell that's hung up on sends its suspended jobs SIGTERM too, before or after the terminal goes.
window = Window()
window.suspend()
window.send(signal.SIGTERM)
window.close()
window.send(signal.SIGCONT)
window.expect(-signal.SIGTERM, LINE)

window = Window()
window.suspend()
window.send(signal.SIGHUP, signal.SIGTERM, signal.SIGCONT)
window.read_until(b"To carry on")
window.expect(-signal.SIGTERM, LINE)

# Nothing that's in the file's place crashes the game or holds it up.
for block in [os.mkdir, os.mkfifo]:
    window = Window()
    block(window.file)
    window.close()
    window.expect(-signal.SIGHUP, None)

window = Window()
with open(window.file, "w") as locked:
    fcntl.flock(locked, fcntl.LOCK_EX)
    window.close()
    window.expect(-signal.SIGHUP, "")
