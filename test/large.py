#!/usr/bin/env python3
"""Runs the built program on plans far larger than a real building, and checks every head count."""

import json
import os
import re
import subprocess
from pathlib import Path

# Scripts run a development build, which remarks on it if the isolated call to Python takes long.
SLOW_TASK = re.compile(r"^A task has held its core .*\n(?:(?:  |in a task |It kept that core ).*\n)*", re.M)


def door(start, end, width, number=0):
    return {"name": f"{start} to {end} {number}", "from": start, "to": end, "width": width}


def tower(floors, rooms_per_floor, exits):
    """Each floor has two stairs, which gather people all the way down to one lobby."""
    rooms, corridors, doors = [], ["Lobby"], []
    for floor in range(floors):
        hall = f"Hall {floor}"
        corridors.append(hall)
        for number in range(rooms_per_floor):
            rooms.append(f"Room {floor}.{number}")
            doors.append(door(rooms[-1], hall, 800))
        for side in ("North", "South"):
            stair = f"{side} {floor}"
            corridors.append(stair)
            doors += [door(hall, stair, 900), door(stair, f"{side} {floor - 1}" if floor else "Lobby", 50_000)]
    doors += [door("Lobby", "outside", 900 + number, number) for number in range(exits)]
    return rooms, corridors, doors


def chain(length):
    """One route, as long as the plan."""
    rooms = [f"Room {number}" for number in range(length)]
    return rooms, [], [door(start, end, 10**7) for start, end in zip(rooms, [*rooms[1:], "outside"])]


def check(rooms, corridors, doors):
    Path("code").write_text(json.dumps({"area_per_person": {"office": 10}, "width_per_person": 5}))
    plan = {"rooms": [{"name": name, "use": "office", "area": 25} for name in rooms], "corridors": corridors, "doors": doors}
    Path("plan").write_text(json.dumps(plan))
    ran = subprocess.run([os.environ["PROGRAM"], "code", "plan"], capture_output=True, text=True)
    assert ran.returncode == 1 and SLOW_TASK.sub("", ran.stderr) == "", ran.stderr

    counts = re.findall(r"At exits: (\d+).*\n  No route: (\d+)", ran.stdout)
    assert len(counts) == 1 + sum(each["to"] == "outside" for each in doors)
    assert all(int(escaped) + int(stuck) == 3 * len(rooms) for escaped, stuck in counts)
    assert ran.stdout.count("  Overloaded: ") == ran.stdout.count("\n    Fed by: Room ")


check(*tower(floors=100, rooms_per_floor=100, exits=20))
check(*chain(100_000))
