import ./sketch

// Three rooms of one person each have equal doors to East and West, so each exit's share is 1.5.
// Rounding in each room sends all three East. Returns the counts at East's exit and West's.
fn at_exits(east: Int, west: Int) -> List<People> {
  var doors = List<(Str, Str, Int)>()
  for room in ["A", "B", "C"] { doors += [(room, "East", 9), (room, "West", 9)] }
  site = sketch.build(
    [("A", 1), ("B", 1), ("C", 1), ("East", 0), ("West", 0)],
    doors + [("East", "outside", east), ("West", "outside", west)],
  )
  split_by_width(site, [1, 1, 1, 0, 0], [true; 8]).through[6..]
}

test "counts that overload just the doors that are too narrow stand" {
  expect at_exits(3, 1) == [3, 0]
}

test "a sharing that fits is used, even if that takes a door's share rounded up" {
  expect at_exits(2, 2) == [2, 1]
  expect at_exits(1, 2) == [1, 2]
}

test "if none fits, rounding up overloads the door that changes the counts least" {
  expect at_exits(1, 1) == [2, 1]
}
