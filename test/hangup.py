#!/usr/bin/env python3
"""Closes the terminal while the plan can't be saved, so that nothing can be printed either."""
from pathlib import Path
from helpers.plans import read
from helpers.screen import Screen

screen = Screen("plan.json")
screen.press(b"", b"Repeatable.")
plan = read("plan.json")
Path("plan.json").write_text("someone else's")

screen.press(b"jjj2", b"Press w")
screen.close()

assert Path("plan.json").read_text() == "someone else's"
plan["equipment"][1]["schedule"][0] = 2
assert read("unsaved-plan-1.json") == plan
