#!/usr/bin/env python3
"""Starts the largest plan where it settles, trillions of orbits off, and opens it again."""
from helpers.plans import largest_plan, mode, read, write
from helpers.screen import Screen

# The first two slots each gain a millijoule, and the last loses one. So it settles a millijoule
# short of a full battery.
modes = [mode("even", 100), mode("under", 99.999), mode("over", 100.001)]
plan = largest_plan(modes, slot_seconds=1, is_pass=True)
first, *_, radio, camera = plan["equipment"]
first["schedule"][:2] = [2, 2]
first["schedule"][-1] = 3

# The radio sends in the first slot what the camera records in the last.
radio.update(name="Radio", is_radio=True)
camera.update(name="Camera")
radio["modes"][2:] = camera["modes"][2:] = [mode("busy", 100, 1_000_000)]
radio["schedule"][0] = camera["schedule"][-1] = 2
write("plan.json", plan)

screen = Screen("plan.json")
screen.press(b"", b"Press")
screen.press(b"s", b"Repeatable.")
assert screen.quit() == 0

plan["satellite"].update(start_watt_hours=999_999.999, start_megabytes=1000)
assert read("plan.json") == plan

screen = Screen("plan.json")
screen.press(b"", b"Repeatable.")
assert screen.quit() == 0
