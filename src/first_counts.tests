import ./sketch

fn two_wings() -> Building {
  sketch.build(
    [("West", 61), ("East", 40), ("Lobby", 5), ("Hall", 0)],
    [
      ("West", "Hall", 10),
      ("West", "Lobby", 10),
      ("East", "Lobby", 10),
      ("Lobby", "outside", 10),
      ("Hall", "outside", 10),
    ],
  )
}

test "people gather in a shared lobby, along with its own load" {
  expect find(two_wings(), [61, 40, 5, 0], [true; 5])
    == Evacuation { through: [31, 30, 40, 75, 31], remaining: [0, 0, 0, 0] }
}

test "nobody walks into a corridor whose exit is closed" {
  expect find(two_wings(), [61, 40, 5, 0], [true, true, true, true, false])
    == Evacuation { through: [0, 61, 40, 106, 0], remaining: [0, 0, 0, 0] }
}

test "people with no route remain in their own rooms" {
  expect find(two_wings(), [61, 40, 5, 0], [true, true, true, false, true])
    == Evacuation { through: [61, 0, 0, 0, 61], remaining: [0, 40, 5, 0] }
}

test "a room with no door has no route" {
  expect find(sketch.build([("Vault", 3)], []), [3], [])
    == Evacuation { through: [], remaining: [3] }
}
