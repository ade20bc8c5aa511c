#!/usr/bin/env python3
"""Follows the largest plan to a shortage that's a billion orbits off, and to the last orbit."""
import json
from screen import Screen

SLOTS, EQUIPMENT = 10_000, 100

# The sun covers all but one slot's 0.001 Wh. What's used by the shortage doesn't fit in 64 bits.
modes = [
    {"name": name, "watts": watts, "kilobytes_per_second": 0}
    for name, watts in [("off", 0), ("even", 100), ("over", 100.001)]
]
plan = {
    "satellite": {
        "solar_watts": 10_000,
        "battery_watt_hours": 1_000_000,
        "start_watt_hours": 1_000_000,
        "memory_megabytes": 100_000_000,
        "start_megabytes": 0,
    },
    "slot_seconds": 3600,
    "slots": [{"is_sunlit": True, "is_pass": False}] * SLOTS,
    "equipment": [
        {"name": f"Unit {number}", "is_radio": False, "modes": modes, "schedule": [1] * SLOTS}
        for number in range(EQUIPMENT)
    ],
}
plan["equipment"][0]["schedule"][0] = 2
with open("plan.json", "w") as file:
    json.dump(plan, file)

# Only what changes is drawn again, so each step waits for text that's all new.
screen = Screen("plan.json")
screen.press(b"", b"1000000001000100.001")
screen.press(b"f", b"1000000001")
screen.press(b"g999999999999999\r[jj0", b"Repeatable.")
screen.press(b"u", b"1000000001000100.001")
screen.press(b"q", b"\x1b[?1049l")  # This leaves the full screen.
screen.close()
