import ./sketch

fn listed(spaces: [(Str, Int)], doors: [(Str, Str, Int)]) -> Text {
  sketch.build(spaces, doors).spaces.map(space => space.name).join(" ")
}

test "a room waits for those that lead into it, and the rest keep the plan's order" {
  rooms = [("Lobby", 1), ("B", 1), ("C", 1), ("D", 1)]
  expect listed(rooms, [("D", "Lobby", 1), ("C", "Lobby", 1)]) == "B C D Lobby"
  expect listed(rooms, [("C", "Lobby", 1), ("D", "Lobby", 1)]) == "B C D Lobby"
}

test "a room waits no longer than it has to" {
  rooms = [("Lobby", 1), ("B", 1), ("C", 1), ("D", 1)]
  expect listed(rooms, [("C", "Lobby", 1)]) == "B C Lobby D"
}

test "a corridor doesn't hold back the room that it leads to" {
  spaces = [("Office", 1), ("Store", 1), ("Lobby", 1), ("Shop", 1), ("Porch", 0), ("Hall", 0)]
  doors = [("Office", "Hall", 1), ("Hall", "Lobby", 1), ("Lobby", "Porch", 1)]
  expect listed(spaces, doors) == "Office Store Hall Lobby Shop Porch"
}

expect turns(Graph.of_lists([]), 0) == []
