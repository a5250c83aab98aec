#!/usr/bin/env python3
"""Runs the built program on plans far larger than a real building, and checks every head count."""

import re

import program
from program import Plan

# Scripts run a development build, which remarks on it if the isolated call to Python takes long.
SLOW_TASK = re.compile(r"^A task has held its core .*\n(?:(?:  |in a task |It kept that core ).*\n)*", re.M)


def tower(floors, rooms_per_floor, exits):
    """Each floor has two stairs, which gather people all the way down to one lobby."""
    rooms, corridors, routes = [], ["Lobby"], []
    for floor in range(floors):
        hall = f"Hall {floor}"
        corridors.append(hall)
        for number in range(rooms_per_floor):
            rooms.append(f"Room {floor}.{number}")
            routes.append((rooms[-1], hall, 800))
        for side in ("North", "South"):
            stair = f"{side} {floor}"
            corridors.append(stair)
            routes += [(hall, stair, 900), (stair, f"{side} {floor - 1}" if floor else "Lobby", 50_000)]
    routes += [("Lobby", "outside", 900 + number) for number in range(exits)]
    return rooms, corridors, routes


def chain(length):
    """One route, as long as the plan."""
    rooms = [f"Room {number}" for number in range(length)]
    return rooms, [], [(start, end, 10**7) for start, end in zip(rooms, [*rooms[1:], "outside"])]


def check(rooms, corridors, routes):
    ran = program.run(Plan(dict.fromkeys(rooms, 25), corridors, routes), area_per_person=10, width_per_person=5)
    assert ran.exit_code == 1 and SLOW_TASK.sub("", ran.stderr) == "", ran.stderr

    counts = re.findall(r"At exits: (\d+).*\n  No route: (\d+)", ran.report)
    assert len(counts) == 1 + sum(end == "outside" for _, end, _ in routes)
    assert all(int(escaped) + int(stuck) == 3 * len(rooms) for escaped, stuck in counts)
    assert ran.report.count("  Overloaded: ") == ran.report.count("\n    Fed by: Room ")


check(*tower(floors=100, rooms_per_floor=100, exits=20))
check(*chain(100_000))
