#!/usr/bin/env python3
"""Closes a real terminal under the built program, $PROGRAM, in each way that a game can meet it."""
import fcntl
import os
import pathlib
import signal
import subprocess
import tempfile
import termios

from window import Window

LINE = "To carry on: brigade play --seed 7 wk7 vk7 vl7 vl6 .\n"


class Game(Window):
    """A game in a terminal and a folder of its own, which has made the moves in LINE."""

    def __init__(self, on_hang_up=signal.SIG_DFL, is_controlling=True):
        def prepare():
            signal.signal(signal.SIGHUP, on_hang_up)
            if is_controlling:
                fcntl.ioctl(0, termios.TIOCSCTTY, 0)

        self.file = pathlib.Path(tempfile.mkdtemp(dir="."), "brigade-games.txt")
        super().__init__(
            ["play", "--seed", "7"],
            cwd=self.file.parent,
            stderr=subprocess.STDOUT,
            start_new_session=True,
            preexec_fn=prepare,
        )

        # The legend is opened last, so every move has been made once it shows.
        self.press(b"ljjwvlvkv ?")
        self.read_until(b"alight")

    def suspend(self):
        self.process.send_signal(signal.SIGSTOP)
        os.waitpid(self.process.pid, os.WUNTRACED)

    def send(self, *signals):
        for number in signals:
            self.process.send_signal(number)

    def expect(self, status, saved):
        assert self.process.wait(30) == status, self.process.returncode
        assert (self.file.read_text() if self.file.is_file() else None) == saved
        assert set(self.file.parent.iterdir()) <= {self.file}


# Only a controlling terminal sends SIGHUP.
for is_controlling in [True, False]:
    game = Game(is_controlling=is_controlling)
    game.close()
    game.expect(-signal.SIGHUP, LINE)

game = Game(on_hang_up=signal.SIG_IGN)
game.close()
game.expect(0, LINE)

# A shell that's hung up on sends its suspended jobs SIGTERM too, before or after the terminal goes.
game = Game()
game.suspend()
game.send(signal.SIGTERM)
game.close()
game.send(signal.SIGCONT)
game.expect(-signal.SIGTERM, LINE)

game = Game()
game.suspend()
game.send(signal.SIGHUP, signal.SIGTERM, signal.SIGCONT)
game.read_until(b"To carry on")
game.expect(-signal.SIGTERM, LINE)

# Nothing that's in the file's place crashes the game or holds it up.
for block in [os.mkdir, os.mkfifo]:
    game = Game()
    block(game.file)
    game.close()
    game.expect(-signal.SIGHUP, None)

game = Game()
with open(game.file, "w") as locked:
    fcntl.flock(locked, fcntl.LOCK_EX)
    game.close()
    game.expect(-signal.SIGHUP, "")
