#!/usr/bin/env python3
"""Plays the built program, $PROGRAM, on a pseudo-terminal, in two sittings, and replays the game."""
import subprocess

from window import PROGRAM, Window


def play(arguments, keys):
    """Returns the verdict and the command that the program prints once the keys have ended it."""
    window = Window(arguments)
    window.press(keys)
    window.read_to_end()
    assert window.process.wait() == 0, window.output
    verdict, hint = window.output.decode().splitlines()[-2:]
    return verdict, hint.split(": brigade ")[1].split()


# Ctrl-C keeps the moves, just as q does.
_, command = play(["play", "--seed", "7"], b"ljjwvlvkv  \x03")
assert command == "play --seed 7 wk7 vk7 vl7 vl6 . .".split(), command

verdict, command = play(command, b" " * 28 + b"q")
assert command[0] == "replay" and command.count(".") == 30, command

replayed = subprocess.run([PROGRAM, *command], check=True, capture_output=True, text=True).stdout
assert verdict.endswith(replayed.splitlines()[-1]), (verdict, replayed)

# A key that comes straight after Escape isn't lost, and walks are in the printed command.
start = "play --seed 7 wk7 vk7 vl7 vm7 . .".split()
for left in [b"h", b"\x1b[D"]:
    _, command = play(start, b"llljjm\x1b" + left + b"mkmujmkmq")
    assert command == start + ["ml7l6"], command
