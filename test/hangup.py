#!/usr/bin/env python3
"""Closes the terminal while the plan can't be saved, so that nothing can be printed either."""
import json
from screen import Screen

screen = Screen("plan.json")
screen.press(b"", b"Repeatable.")
with open("plan.json") as file:
    plan = json.load(file)
with open("plan.json", "w") as file:
    file.write("someone else's")

screen.press(b"jjj2", b"Press w")
screen.close()

with open("plan.json") as file:
    assert file.read() == "someone else's"

plan["equipment"][1]["schedule"][0] = 2
with open("unsaved-plan-1.json") as file:
    assert json.load(file) == plan
