#!/usr/bin/env python3
"""Plays the built program, $PROGRAM, on a pseudo-terminal, in two sittings, and replays the game."""
import fcntl
import os
import pty
import struct
import subprocess
import termios

PROGRAM = os.environ["PROGRAM"]


def play(arguments, keys):
    """Returns the verdict and the command that the program prints once the keys have ended it."""
    ours, theirs = pty.openpty()
    fcntl.ioctl(theirs, termios.TIOCSWINSZ, struct.pack("4H", 24, 80, 0, 0))
    process = subprocess.Popen([PROGRAM, *arguments], stdin=theirs, stdout=theirs)
    os.close(theirs)

    output = b""
    while b"quit" not in output:
        output += os.read(ours, 4096)
    os.write(ours, keys)
    try:
        while chunk := os.read(ours, 4096):
            output += chunk
    except OSError:
        pass  # The program has closed the terminal.

    assert process.wait() == 0
    verdict, hint = output.decode().splitlines()[-2:]
    return verdict, hint.split(": brigade ")[1].split()


# Ctrl-C keeps the moves, just as q does.
_, command = play(["play", "--seed", "7"], b"ljjwvlvkv  \x03")
assert command == "play --seed 7 wk7 vk7 vl7 vl6 . .".split(), command

verdict, command = play(command, b" " * 28 + b"q")
assert command[0] == "replay" and command.count(".") == 30, command

replayed = subprocess.run([PROGRAM, *command], check=True, capture_output=True, text=True).stdout
assert verdict.endswith(replayed.splitlines()[-1]), (verdict, replayed)

# A key that comes straight after Escape isn't lost, and walks are in the printed command.
start = "play --seed 7 wk7 vk7 vl7 vm7 . .".split()
for left in [b"h", b"\x1b[D"]:
    _, command = play(start, b"llljjm\x1b" + left + b"mkmujmkmq")
    assert command == start + ["ml7l6"], command
