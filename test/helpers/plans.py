"""Builds the largest plans that are allowed, and reads and writes a plan's file."""
import json, os, tempfile

SLOTS, EQUIPMENT = 10_000, 100
TOP = os.getcwd()

LARGEST_SATELLITE = {
    "solar_watts": 10_000,
    "battery_watt_hours": 1_000_000,
    "start_watt_hours": 0,
    "memory_megabytes": 100_000_000,
    "start_megabytes": 0,
}


def mode(name, watts, kilobytes_per_second=0):
    return {"name": name, "watts": watts, "kilobytes_per_second": kilobytes_per_second}


def largest_plan(modes, pattern=(1,), slot_seconds=3600, is_pass=False, **satellite):
    """Every slot is sunlit. Every piece has "off" and these modes, and repeats the pattern."""
    return {
        "satellite": {**LARGEST_SATELLITE, **satellite},
        "slot_seconds": slot_seconds,
        "slots": [{"is_sunlit": True, "is_pass": is_pass} for _ in range(SLOTS)],
        "equipment": [
            {
                "name": f"Unit {number}",
                "is_radio": False,
                "modes": [mode("off", 0), *modes],
                "schedule": list(pattern) * (SLOTS // len(pattern)),
            }
            for number in range(EQUIPMENT)
        ],
    }


def idle_plan(dark_slots=0, first_modes=()):
    """A plan that's slow enough to save that a script can act in the middle of it.

    All else is sunlit and off. The modes are in the row that jjj moves to.
    """
    plan = largest_plan(
        [mode("standby", 0.3), mode("photo", 1.5, 4)],
        pattern=[0],
        slot_seconds=60,
        solar_watts=3,
        battery_watt_hours=5,
        start_watt_hours=3,
        memory_megabytes=4,
        start_megabytes=0.5,
    )
    for slot in plan["slots"][:dark_slots]:
        slot["is_sunlit"] = False
    plan["equipment"][1]["schedule"][: len(first_modes)] = first_modes
    return plan


def write(name, plan):
    with open(name, "w") as file:
        file.write(json.dumps(plan))


def read(name):
    with open(name) as file:
        return json.load(file)


def start_afresh():
    """Moves to a new folder, which has only the idle plan, in plan.json."""
    os.chdir(tempfile.mkdtemp(dir=TOP))
    write("plan.json", idle_plan())
