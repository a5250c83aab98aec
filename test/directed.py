#!/usr/bin/env python3
"""Runs the built program with --directed on towers of 2,000 rooms and 20 exits, with crowds of any size."""

import re

import program
from program import Plan, door_name

ROOMS, EXITS = 2000, 20


def tower(floors, scale, north_share, south_share, room_share=2):
    """Each floor's hall has two stairs, which each take the given share of everyone. Widths are capacities."""
    loads = {f"Room {number}": scale * (5 + number * 7 % 23) for number in range(ROOMS)}
    total = sum(loads.values())
    routes = [(room, f"Hall {at % floors}", load * room_share) for at, (room, load) in enumerate(loads.items())]
    corridors = ["Lobby"]
    for floor in range(floors):
        corridors.append(f"Hall {floor}")
        for side, share in (("North", north_share), ("South", south_share)):
            stair = f"{side} {floor}"
            corridors.append(stair)
            routes += [(f"Hall {floor}", stair, total), (stair, f"{side} {floor - 1}" if floor else "Lobby", total * share)]
    routes += [("Lobby", "outside", total // 10 + number) for number in range(EXITS)]
    return loads, corridors, [(start, end, int(width)) for start, end, width in routes]


def run_directed(loads, corridors, routes, stair_factor):
    """Returns the exit code, each door's count with every exit open, and the report's cases."""
    plan, factors = Plan(loads, corridors, routes), {"area_per_person": 1, "width_per_person": 1}
    if stair_factor:
        # The flights become stairs, and are widened to keep their capacities.
        factors["stair_width_per_person"] = stair_factor
        plan.stairs = {at for at, (start, _, _) in enumerate(routes) if start.startswith(("North", "South"))}
        plan.routes = [(start, end, width * stair_factor if at in plan.stairs else width) for at, (start, end, width) in enumerate(routes)]

    ran = program.run(plan, "--directed", **factors)
    assert ran.seconds < 20
    if stair_factor:
        stairs = [row["Door"] for row in ran.door_rows() if row["From"].startswith(("North", "South"))]
        assert ran.door_table()[-1] == f"Stairs, at {stair_factor} per person: {', '.join(stairs)}"

    cases = ran.cases()
    assert len(cases) == 1 + EXITS and all(f"  At exits: {sum(loads.values())} (" in case for case in cases)
    return ran.exit_code, ran.counts(), cases


def check_directed(loads, corridors, routes, stair_factor=None):
    code, counts, cases = run_directed(loads, corridors, routes, stair_factor)
    assert code == 0 and all(case.splitlines()[0].endswith(": pass if directed") for case in cases)

    inside = {**dict.fromkeys([*corridors, "outside"], 0), **loads}
    for at, (start, end, width) in enumerate(routes):
        assert counts[door_name(at)] <= width
        inside[start] -= counts[door_name(at)]
        inside[end] += counts[door_name(at)]
    assert inside.pop("outside") == sum(loads.values()) and not any(inside.values())


def check_too_small(loads, corridors, routes, bottlenecks, shortfall, stair_factor=None):
    code, _, cases = run_directed(loads, corridors, routes, stair_factor)
    for case in cases:
        short_by = [int(people) for people in re.findall(r"short by (\d+)", case)]
        assert code == 1 and len(short_by) == bottlenecks and sum(short_by) == shortfall


for scale in (1, 10**8):
    check_directed(*tower(100, scale, north_share=0.02, south_share=1))

    # The two lowest flights are the bottleneck.
    loads, corridors, routes = tower(100, scale, north_share=0.45, south_share=0.5)
    flights = sum(width for _, end, width in routes if end == "Lobby")
    check_too_small(loads, corridors, routes, 1, sum(loads.values()) - flights)

    # Each room is its own bottleneck.
    loads, corridors, routes = tower(100, scale, north_share=1, south_share=1, room_share=0.5)
    check_too_small(loads, corridors, routes, ROOMS, sum(load - load // 2 for load in loads.values()))

# At the factor for doors, these stairs would have room for everyone without directing.
check_directed(*tower(100, 10**8, north_share=0.3, south_share=1), stair_factor=2)
loads, corridors, routes = tower(100, 10**8, north_share=0.45, south_share=0.5)
flights = sum(width for _, end, width in routes if end == "Lobby")
check_too_small(loads, corridors, routes, 1, sum(loads.values()) - flights, stair_factor=2)

# The search takes a round for each floor, so a tall tower is the hardest.
check_directed(*tower(250, 10**8, north_share=0.02, south_share=1))
