"""Answers the port in older.stet by calling the older module, one room at a time."""

import occupancy
from stet import Survey


def check(spaces, doors, width_per_person):
    door_widths = [[] for _ in spaces]
    for door in doors:
        door_widths[door.from_].append(door.width)

    # A building lists its doors space by space, so their verdicts come out in the same order.
    loads, doors_pass = [], []
    for space, widths in zip(spaces, door_widths):
        # To the older module, a corridor is a room with no floor to fill.
        area, area_per_person = (0, 1) if space.room is None else (space.room.area, space.room.area_per_person)
        result = occupancy.check_room(area, area_per_person, widths, width_per_person)
        loads.append(result.load)
        doors_pass.extend(result.doors_pass)
    return Survey(loads, doors_pass)
