#!/usr/bin/env python3
"""Runs the built program on towers of 2,000 rooms and 20 exits in which rounding adds up, with crowds of any size."""

import json
import math
import os
import re
import subprocess
from collections import defaultdict
from fractions import Fraction
from pathlib import Path

ROOMS, EXITS = 2000, 20


def exact_shares(loads, routes):
    """The routes have to be in walking order."""
    crowds, widths, shares = defaultdict(Fraction, loads), defaultdict(int), []
    for start, _, width in routes:
        widths[start] += width
    for start, end, width in routes:
        shares.append(crowds[start] * Fraction(width, widths[start]))
        crowds[end] += shares[-1]
    return shares


def tower(floors, load, west_spare):
    """Each room has a door of 18 to the East stairwell for every 17 to the West, and rounds in favour of East.
    East's flights just have room for the share of its lowest, and West's have `west_spare` more than that."""
    loads = {f"Room {number}": load for number in range(ROOMS)}
    total = ROOMS * load
    sides = {"East": (18, 0), "West": (17, west_spare)}
    routes = [(room, f"{side} {at % floors}", sides[side][0] * load) for at, room in enumerate(loads) for side in sides]
    corridors = ["Lobby"]
    for floor in reversed(range(floors)):
        for side, (width, spare) in sides.items():
            corridors.append(f"{side} {floor}")
            routes.append((corridors[-1], f"{side} {floor - 1}" if floor else "Lobby", math.ceil(Fraction(total * width, 35)) + spare))
    routes += [("Lobby", "outside", total // 10 + number) for number in range(EXITS)]
    return loads, corridors, routes


def check(loads, corridors, routes, passes):
    """Areas are loads and widths are capacities, in the millionths that allow the largest crowd."""
    plan = {
        "rooms": [{"name": name, "use": "any", "area": f"<{load}>"} for name, load in loads.items()],
        "corridors": corridors,
        "doors": [{"name": f"D{at}", "from": start, "to": end, "width": f"<{width}>"} for at, (start, end, width) in enumerate(routes)],
    }
    Path("code").write_text('{"area_per_person": {"any": 0.000001}, "width_per_person": 0.000001}')
    Path("plan").write_text(re.sub(r'"<(\d+)>"', r"\1e-6", json.dumps(plan)))

    # This is processor time, since other scripts run alongside.
    before = os.times().children_user
    ran = subprocess.run([os.environ["PROGRAM"], "code", "plan"], capture_output=True, text=True)
    assert os.times().children_user - before < 20
    assert ran.returncode == (0 if passes else 1), ran.stderr

    _, table, *cases, _, _ = ran.stdout.split("\n\n")
    counts = {row[0]: int(row[7]) for row in (re.split(r"  +", row) for row in table.splitlines()[2:])}
    too_narrow = set()
    for at, share in enumerate(exact_shares(loads, routes)):
        capacity = routes[at][2]
        assert math.floor(share) <= counts[f"D{at}"] <= (capacity if passes else math.ceil(share))
        if math.floor(share) > capacity:
            too_narrow.add(f"D{at}")

    assert len(cases) == 1 + EXITS
    for case in cases:
        assert f"  At exits: {sum(loads.values())} (" in case
        assert set(re.findall(r"Overloaded: (D\d+)", case)) == too_narrow


# Each load is 3 more than a multiple of 35, and the last makes nearly the most people that can be counted.
for load in (3, 35 * 10**6 + 3, (2**63 // ROOMS // 35 - 1) * 35 + 3):
    for floors in (100, 2000):
        check(*tower(floors, load, west_spare=0), passes=True)
        check(*tower(floors, load, west_spare=-2), passes=False)
