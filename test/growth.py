#!/usr/bin/env python3
"""Checks that overloaded doors cost no more time than it takes to report them, in plans of each shape."""

import program
from program import Plan

WIDE, NARROW = 10**7, 0.9  # The narrow ones are what a plan in metres has, by a code in millimetres.


def one_lobby():
    rooms = [f"Room {number}" for number in range(40_000)]
    return rooms, ["Lobby"], [(room, "Lobby") for room in rooms] + [("Lobby", "outside")]


def suites():
    """Each suite has an inner room, an outer room and a passage, which are far apart in the plan."""
    inner, outer, passages = ([f"{kind} {number}" for number in range(10_000)] for kind in ("Inner", "Outer", "Passage"))
    routes = [*zip(inner, outer), *zip(outer, passages), *((passage, "Lobby") for passage in passages)]
    return inner + outer, [*passages, "Lobby"], routes + [("Lobby", "outside")]


def branches():
    """Corridors join in pairs, until there's only one."""
    count = 2**14
    names = [f"Space {number}" for number in range(2 * count - 1)]
    routes = [(name, names[(at - 1) // 2] if at else "outside") for at, name in enumerate(names)]
    return names[-count:], names[:-count], routes


def time_per_byte(rooms, corridors, routes, width):
    """Processor time, over the size of the plan and the report."""
    plan = Plan(dict.fromkeys(rooms, 25), corridors, [(start, end, width) for start, end in routes])
    ran = program.run(plan, area_per_person=10, width_per_person=5)
    assert ("  Overloaded: " in ran.report) == (width == NARROW)
    return ran.seconds / (ran.plan_bytes + len(ran.report))


slow = []
for shape in (one_lobby, suites, branches):
    ratio = time_per_byte(*shape(), NARROW) / time_per_byte(*shape(), WIDE)
    if ratio > 3:
        slow.append(f"{shape.__name__}: {ratio:.0f} times as long for each byte, with narrow doors")
assert not slow, "\n".join(slow)
