#!/usr/bin/env python3
"""Tests the older Python module by itself."""

import sys
import unittest
from decimal import Decimal
from pathlib import Path

sys.dont_write_bytecode = True
sys.path.insert(0, str(Path(__file__).resolve().parent.parent / "older"))

from occupancy import RoomResult, check_room, is_wide_enough, room_load


class OlderCheck(unittest.TestCase):
    def test_part_of_a_person_counts_as_one(self):
        self.assertEqual([room_load(area, 10) for area in (0, 1, 100, 101)], [0, 1, 10, 11])

    def test_an_exact_fit_is_not_rounded_up(self):
        self.assertEqual(room_load(Decimal("2.1"), Decimal("0.7")), 3)

    def test_a_door_may_be_exactly_full(self):
        self.assertTrue(is_wide_enough(Decimal("0.6"), 3, Decimal("0.2")))
        self.assertFalse(is_wide_enough(Decimal("0.599999"), 3, Decimal("0.2")))

    def test_each_door_has_to_take_the_whole_room(self):
        self.assertEqual(check_room(200, 1, [1000, 900, 900], 5), RoomResult(200, [True, False, False]))

    def test_a_room_without_doors_still_has_a_load(self):
        self.assertEqual(check_room(30, 10, [], 5), RoomResult(3, []))


unittest.main()
