import ./first_counts
import ./sketch

// Searches with every door open. The spaces and doors have to be given in their tables' order.
fn proposal(spaces: [(Str, Int)], doors: [(Str, Str, Int)]) -> Proposal {
  site = sketch.build(spaces, doors)
  loads = spaces.map(((_, load)) => People(load))
  start = first_counts.find(site, loads, List.filled(doors.size, true))
  propose(
    site,
    site.doors.map(door => Range { least: 0, most: site.capacity(door) }),
    start.through,
  )
}

fn counts(spaces: [(Str, Int)], doors: [(Str, Str, Int)]) -> List<People>? {
  :counts(through, _) = proposal(spaces, doors) else return none
  through
}

test "people who are turned away take the way out that changes fewest doors" {
  doors = [
    ("Hall", "Lobby", 90),
    ("Hall", "Passage", 90),
    ("Hall", "outside", 90),
    ("Lobby", "outside", 90),
    ("Passage", "outside", 20),
  ]
  expect counts([("Hall", 150), ("Lobby", 0), ("Passage", 0)], doors) == [50, 20, 80, 50, 20]

  // Once that's full, the rest take the longer one.
  expect counts([("Hall", 180), ("Lobby", 0), ("Passage", 0)], doors) == [70, 20, 90, 70, 20]
}

test "one room's people make way for those of a room that has no choice" {
  doors = [
    ("Cafe", "Arcade", 180),
    ("Shop", "Arcade", 180),
    ("Shop", "outside", 180),
    ("Arcade", "outside", 100),
  ]
  expect counts([("Cafe", 100), ("Shop", 60), ("Arcade", 0)], doors) == [100, 0, 60, 100]
}

test "a crowd of any size is moved at once" {
  many = 1_000_000_000_000
  doors = [("Hall", "Passage", many), ("Hall", "outside", many), ("Passage", "outside", 1)]
  expect counts([("Hall", many), ("Passage", 0)], doors) == [1, many - 1, 1]
}

test "if nothing fits, the spaces that are too full are found, and no others" {
  doors = [("Gallery", "Studio", 160), ("Office", "Studio", 160), ("Office", "outside", 160)]
  spaces = [("Gallery", 30), ("Office", 10), ("Studio", 200)]
  expect proposal(spaces, doors + [("Studio", "outside", 180)])
    == :trapped([true, false, true, false])
}

test "of two sets that are short by as much, the smaller is found" {
  doors = [("Hall", "Lobby", 220), ("Lobby", "outside", 220)]
  expect proposal([("Hall", 400), ("Lobby", 0)], doors) == :trapped([true, false, false])
}
