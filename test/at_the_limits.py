#!/usr/bin/env python3
"""Edits, saves and exports the largest plan that's allowed, with every number at its limit."""
import os
from pathlib import Path
from helpers.plans import EQUIPMENT, SLOTS, largest_plan, mode, read, write
from helpers.screen import Screen

plan = largest_plan(
    [mode(name, 10_000, 1_000_000) for name in ("even", "odd")],
    pattern=[1, 2],
    is_pass=True,
    start_watt_hours=1_000_000,
    start_megabytes=100_000_000,
)
write("plan.json", plan)

os.umask(0o022)
screen = Screen("plan.json")
screen.press(b"", b"memory first runs short in slot 1 ")
screen.press(b"jj\x1b[F0x", b"Exported")
assert screen.quit() == 0

plan["equipment"][0]["schedule"][-1] = 0
assert read("plan.json") == plan

lines = Path("timeline.csv").read_text().splitlines()
assert len(lines) == 1 + SLOTS * EQUIPMENT
assert lines[-EQUIPMENT] == "35996400,9999:00:00,Unit 0,off,0,0"

# The rest of the team can read it.
assert os.stat("timeline.csv").st_mode & 0o777 == 0o644
