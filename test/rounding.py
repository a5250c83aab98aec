#!/usr/bin/env python3
"""Runs the built program on towers of 2,000 rooms and 20 exits in which rounding adds up, with crowds of any size."""

import math
import re
from collections import defaultdict
from decimal import Decimal
from fractions import Fraction

import program
from program import Plan, door_name

ROOMS, EXITS = 2000, 20
MILLIONTH = Decimal("0.000001")


def exact_shares(loads, routes):
    """The routes have to be in walking order."""
    crowds, widths, shares = defaultdict(Fraction, loads), defaultdict(int), []
    for start, _, width in routes:
        widths[start] += width
    for start, end, width in routes:
        shares.append(crowds[start] * Fraction(width, widths[start]))
        crowds[end] += shares[-1]
    return shares


def tower(floors, load, west_spare):
    """Each room has a door of 18 to the East stairwell for every 17 to the West, and rounds in favour of East.
    East's flights just have room for the share of its lowest, and West's have `west_spare` more than that."""
    loads = {f"Room {number}": load for number in range(ROOMS)}
    total = ROOMS * load
    sides = {"East": (18, 0), "West": (17, west_spare)}
    routes = [(room, f"{side} {at % floors}", sides[side][0] * load) for at, room in enumerate(loads) for side in sides]
    corridors = ["Lobby"]
    for floor in reversed(range(floors)):
        for side, (width, spare) in sides.items():
            corridors.append(f"{side} {floor}")
            routes.append((corridors[-1], f"{side} {floor - 1}" if floor else "Lobby", math.ceil(Fraction(total * width, 35)) + spare))
    routes += [("Lobby", "outside", total // 10 + number) for number in range(EXITS)]
    return loads, corridors, routes


def check(loads, corridors, routes, passes):
    """Widths are given as capacities. A person takes a millionth of each measure, which allows the largest crowd."""
    areas = {room: load * MILLIONTH for room, load in loads.items()}
    plan = Plan(areas, corridors, [(start, end, capacity * MILLIONTH) for start, end, capacity in routes])
    ran = program.run(plan, area_per_person=MILLIONTH, width_per_person=MILLIONTH)
    assert ran.seconds < 20
    assert ran.exit_code == (0 if passes else 1), ran.stderr

    counts, cases = ran.counts(), ran.cases()
    too_narrow = set()
    for at, share in enumerate(exact_shares(loads, routes)):
        capacity = routes[at][2]
        assert math.floor(share) <= counts[door_name(at)] <= (capacity if passes else math.ceil(share))
        if math.floor(share) > capacity:
            too_narrow.add(door_name(at))

    assert len(cases) == 1 + EXITS
    for case in cases:
        assert f"  At exits: {sum(loads.values())} (" in case
        assert set(re.findall(r"Overloaded: (.*) carries", case)) == too_narrow


# Each load is 3 more than a multiple of 35, and the last makes nearly the most people that can be counted.
for load in (3, 35 * 10**6 + 3, (2**63 // ROOMS // 35 - 1) * 35 + 3):
    for floors in (100, 2000):
        check(*tower(floors, load, west_spare=0), passes=True)
        check(*tower(floors, load, west_spare=-2), passes=False)
