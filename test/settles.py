#!/usr/bin/env python3
"""Starts the largest plan where it settles, trillions of orbits off, and opens it again."""
import json
from screen import Screen

SLOTS, EQUIPMENT = 10_000, 100

# The first two slots each gain a millijoule, and the last loses one. So it settles a millijoule
# short of a full battery.
modes = [
    {"name": name, "watts": watts, "kilobytes_per_second": 0}
    for name, watts in [("off", 0), ("even", 100), ("under", 99.999), ("over", 100.001)]
]
plan = {
    "satellite": {
        "solar_watts": 10_000,
        "battery_watt_hours": 1_000_000,
        "start_watt_hours": 0,
        "memory_megabytes": 100_000_000,
        "start_megabytes": 0,
    },
    "slot_seconds": 1,
    "slots": [{"is_sunlit": True, "is_pass": True}] * SLOTS,
    "equipment": [
        {"name": f"Unit {number}", "is_radio": False, "modes": modes, "schedule": [1] * SLOTS}
        for number in range(EQUIPMENT - 2)
    ],
}
plan["equipment"][0]["schedule"] = [2, 2] + [1] * (SLOTS - 3) + [3]

# The radio sends in the first slot what the camera records in the last.
busy = {"name": "busy", "watts": 100, "kilobytes_per_second": 1_000_000}
plan["equipment"] += [
    {"name": name, "is_radio": name == "Radio", "modes": modes[:2] + [busy], "schedule": schedule}
    for name, schedule in [("Radio", [2] + [1] * (SLOTS - 1)), ("Camera", [1] * (SLOTS - 1) + [2])]
]
with open("plan.json", "w") as file:
    json.dump(plan, file)

# Only what changes is drawn again, so each step waits for text that's all new.
screen = Screen("plan.json")
screen.press(b"", b"Press")
screen.press(b"s", b"Repeatable.")
assert screen.quit() == 0

plan["satellite"].update(start_watt_hours=999_999.999, start_megabytes=1000)
with open("plan.json") as file:
    assert json.load(file) == plan

screen = Screen("plan.json")
screen.press(b"", b"Repeatable.")
assert screen.quit() == 0
