#!/usr/bin/env python3
"""Edits, saves and exports the largest plan that's allowed, with every number at its limit."""
import fcntl, json, os, pty, select, struct, subprocess, termios

SLOTS, EQUIPMENT = 10_000, 100

modes = [{"name": "off", "watts": 0, "kilobytes_per_second": 0}] + [
    {"name": name, "watts": 10_000, "kilobytes_per_second": 1_000_000} for name in ("even", "odd")
]
plan = {
    "satellite": {
        "solar_watts": 10_000,
        "battery_watt_hours": 1_000_000,
        "start_watt_hours": 1_000_000,
        "memory_megabytes": 100_000_000,
        "start_megabytes": 100_000_000,
    },
    "slot_seconds": 3600,
    "slots": [{"is_sunlit": True, "is_pass": True}] * SLOTS,
    "equipment": [
        {
            "name": f"Unit {number}",
            "is_radio": False,
            "modes": modes,
            "schedule": [1 + slot % 2 for slot in range(SLOTS)],
        }
        for number in range(EQUIPMENT)
    ],
}
with open("plan.json", "w") as file:
    json.dump(plan, file)

os.umask(0o022)
terminal, far_end = pty.openpty()
fcntl.ioctl(far_end, termios.TIOCSWINSZ, struct.pack("HHHH", 24, 80, 0, 0))
program = subprocess.Popen(
    [os.environ["PROGRAM"], "plan.json"],
    stdin=far_end, stdout=far_end, stderr=far_end, env={**os.environ, "TERM": "xterm"},
)


def press(keys, expected):
    os.write(terminal, keys)
    shown = b""
    while expected not in shown:
        assert select.select([terminal], [], [], 60)[0], f"no {expected} in {shown[-2000:]}"
        shown += os.read(terminal, 65536)


try:
    press(b"", b"memory first runs short in slot 1 ")
    press(b"jj\x1b[F0x", b"Exported")
    press(b"q", b"\x1b[?1049l")  # This leaves the full screen.
    assert program.wait(60) == 0
finally:
    program.kill()

plan["equipment"][0]["schedule"][-1] = 0
with open("plan.json") as file:
    assert json.load(file) == plan

with open("timeline.csv") as file:
    lines = file.read().splitlines()
assert len(lines) == 1 + SLOTS * EQUIPMENT
assert lines[-EQUIPMENT] == "35996400,9999:00:00,Unit 0,off,0,0"

# The rest of the team can read it.
assert os.stat("timeline.csv").st_mode & 0o777 == 0o644
