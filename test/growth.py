#!/usr/bin/env python3
"""Checks that a plan whose doors are too narrow takes about as long as one whose doors aren't."""

import json
import os
import subprocess
from pathlib import Path

WIDE, NARROW = 10**7, 0.9  # The narrow ones are what a plan in metres has, by a code in millimetres.


def one_lobby():
    rooms = [f"Room {number}" for number in range(40_000)]
    return rooms, ["Lobby"], [(room, "Lobby") for room in rooms] + [("Lobby", "outside")]


def processor_time(rooms, corridors, routes, width):
    Path("code").write_text(json.dumps({"area_per_person": {"office": 10}, "width_per_person": 5}))
    plan = {
        "rooms": [{"name": name, "use": "office", "area": 25} for name in rooms],
        "corridors": corridors,
        "doors": [{"name": f"Door {at}", "from": start, "to": end, "width": width} for at, (start, end) in enumerate(routes)],
    }
    Path("plan").write_text(json.dumps(plan))

    before = os.times().children_user
    ran = subprocess.run([os.environ["PROGRAM"], "code", "plan"], capture_output=True, text=True)
    assert "\nResult: " in ran.stdout, ran.stderr
    assert ("  Overloaded: " in ran.stdout) == (width == NARROW)
    return os.times().children_user - before


wide, narrow = (processor_time(*one_lobby(), width) for width in (WIDE, NARROW))
assert narrow < 3 * wide, f"{narrow:.1f} s with narrow doors, and {wide:.1f} s with wide ones"
