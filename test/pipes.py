#!/usr/bin/env python3
"""Exports and saves to a pipe or a terminal. Reading one to see what it holds would never end."""
import os
from helpers.screen import Screen

os.mkfifo("pipe")
for timeline in ("/dev/stdout", "pipe"):
    screen = Screen("plan.json", "--timeline", timeline)
    screen.press(b"", b"Repeatable.")
    screen.press(b"x", f"Not exported: {timeline}: it's a pipe, a socket or a device".encode())
    screen.close()

# A plan can be read from a pipe, but not saved there.
screen = Screen("pipe")
with open("plan.json") as plan, open("pipe", "w") as pipe:
    pipe.write(plan.read())
screen.press(b"", b"Repeatable.")
screen.press(b"jjj2", b"Not saved")
screen.press(b"q", b"copied to")
screen.close()
