#!/usr/bin/env python3
"""Follows the largest plan to a shortage that's a billion orbits off, and to the last orbit."""
from helpers.plans import largest_plan, mode, write
from helpers.screen import Screen

# The sun covers all but one slot's 0.001 Wh. What's used by the shortage doesn't fit in 64 bits.
plan = largest_plan([mode("even", 100), mode("over", 100.001)], start_watt_hours=1_000_000)
plan["equipment"][0]["schedule"][0] = 2
write("plan.json", plan)

screen = Screen("plan.json")
screen.press(b"", b"1000000001000100.001")
screen.press(b"f", b"1000000001")
screen.press(b"g999999999999999\r[jj0", b"Repeatable.")
screen.press(b"u", b"1000000001000100.001")
assert screen.quit() == 0
