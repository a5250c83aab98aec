"""The older, room-by-room occupancy check.

It works out how many people each room holds, and checks each door alone against the room that it
leaves. It knows nothing of routes, so it never sees the people who arrive from other rooms.

Measurements may be ints, Decimals or Fractions, in whatever units the inspector's code uses. The
arithmetic is exact, because in floats 2.1 / 0.7 is a little over 3 and would round up to 4 people.
"""

import math
from dataclasses import dataclass
from fractions import Fraction


@dataclass(frozen=True)
class RoomResult:
    load: int
    doors_pass: list[bool]


def room_load(area, area_per_person):
    """How many people a room holds. A part of a person counts as a whole one."""
    return math.ceil(Fraction(area) / Fraction(area_per_person))


def is_wide_enough(width, people, width_per_person):
    return Fraction(width) >= people * Fraction(width_per_person)


def check_room(area, area_per_person, door_widths, width_per_person):
    """Checks each of a room's doors against its whole load, as if it were the only door."""
    load = room_load(area, area_per_person)
    return RoomResult(load, [is_wide_enough(width, load, width_per_person) for width in door_widths])
