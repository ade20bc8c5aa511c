"""A plan that's slow enough to save that a script can act in the middle of it."""
import json, os, tempfile

SLOTS, EQUIPMENT = 10_000, 100
TOP = os.getcwd()


def large_plan(dark_slots=0, first_modes=()):
    """All else is sunlit and off. The modes are in the row that jjj moves to."""
    modes = [
        {"name": name, "watts": watts, "kilobytes_per_second": rate}
        for name, watts, rate in [("off", 0, 0), ("standby", 0.3, 0), ("photo", 1.5, 4)]
    ]
    equipment = [
        {"name": f"Unit {number}", "is_radio": False, "modes": modes, "schedule": [0] * SLOTS}
        for number in range(EQUIPMENT)
    ]
    equipment[1]["schedule"][: len(first_modes)] = first_modes
    return {
        "satellite": {
            "solar_watts": 3,
            "battery_watt_hours": 5,
            "start_watt_hours": 3,
            "memory_megabytes": 4,
            "start_megabytes": 0.5,
        },
        "slot_seconds": 60,
        "slots": [{"is_sunlit": slot >= dark_slots, "is_pass": False} for slot in range(SLOTS)],
        "equipment": equipment,
    }


def write(name, plan):
    with open(name, "w") as file:
        file.write(json.dumps(plan))


def read(name):
    with open(name) as file:
        return json.load(file)


def start_afresh():
    """Moves to a new folder, which has only the large plan, in plan.json."""
    os.chdir(tempfile.mkdtemp(dir=TOP))
    write("plan.json", large_plan())
