#!/usr/bin/env python3
"""Leaves after the saved plan's file has been replaced or deleted."""
import os, time
from helpers.plans import read
from helpers.screen import Screen


def first_camera_mode(name):
    return read(name)["equipment"][1]["schedule"][0]


def edit_and_save(name):
    screen = Screen(name)
    screen.press(b"", b"Repeatable.")
    screen.press(b"jjj2", b"")
    deadline = time.monotonic() + 30
    while first_camera_mode(name) != 2:
        assert time.monotonic() < deadline
        time.sleep(0.05)
    return screen


# Reading a pipe to see what it holds would never end.
screen = edit_and_save("plan.json")
os.remove("plan.json")
os.mkfifo("plan.json")
screen.press(b"q", b"copied to ./unsaved-plan-1.json")
screen.close()
assert first_camera_mode("unsaved-plan-1.json") == 2

screen = edit_and_save(os.path.abspath("unsaved-plan-2.json"))
os.remove("unsaved-plan-2.json")
screen.close()
assert not os.path.exists("unsaved-plan-2.json") and first_camera_mode("unsaved-plan-3.json") == 2
