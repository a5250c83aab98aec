import ./first_counts
import ./sketch

// Describes each overloaded door, with every door open.
fn overloaded(spaces: [(Str, Int)], doors: [(Str, Str, Int)]) -> List<Text> {
  site = sketch.build(spaces, doors)
  loads = older.survey(site).loads
  flow = first_counts.find(site, loads, List.filled(site.doors.size, true))
  find(site, loads, flow).map(overload => {
    rooms = overload.fed_by.map(room => site.spaces[room].name)
    "{site.doors[overload.door].name}: {rooms.join(" ")}"
  })
}

test "a door may be exactly full" {
  expect overloaded([("A", 10)], [("A", "outside", 10)]) == []
  expect overloaded([("A", 11)], [("A", "outside", 10)]) == ["A>outside: A"]
}

test "a shared exit names each room upstream, and no corridor or other room" {
  doors = [
    ("A", "Hall", 10),
    ("Hall", "Lobby", 10),
    ("B", "Lobby", 10),
    ("Lobby", "outside", 10),
    ("C", "outside", 10),
  ]
  expect overloaded([("A", 5), ("B", 5), ("C", 5), ("Lobby", 1), ("Hall", 0)], doors)
    == ["Lobby>outside: A B Lobby"]
}

test "a room that sends nobody that way isn't named" {
  doors = [("A", "outside", 10), ("A", "B", 1), ("B", "outside", 1)]
  expect overloaded([("A", 1), ("B", 2)], doors) == ["B>outside: B"]
}

test "a room with two ways to a door is named once" {
  doors = [("A", "Hall", 9), ("A", "Lobby", 9), ("Hall", "Lobby", 9), ("Lobby", "outside", 9)]
  expect overloaded([("A", 10), ("Hall", 0), ("Lobby", 0)], doors) == ["Lobby>outside: A"]
}
