import ./sketch

// The doors are Hall>Lobby, Hall>Passage, Hall>outside, Lobby>outside and Passage>outside.
fn hall() -> Building {
  sketch.build(
    [("Hall", 150), ("Lobby", 0), ("Passage", 0)],
    [
      ("Hall", "Lobby", 180),
      ("Hall", "Passage", 180),
      ("Hall", "outside", 180),
      ("Lobby", "outside", 180),
      ("Passage", "outside", 20),
    ],
  )
}

test "nobody is directed to an unavailable exit, or toward one" {
  is_open = [true, true, true, false, true]
  by_width = evacuation.evacuate(hall(), [150, 0, 0], is_open)
  expect not has_room(hall(), by_width)
  expect find(hall(), [150, 0, 0], is_open, by_width)
    == :directed(Evacuation { through: [0, 20, 130, 0, 20], remaining: [0, 0, 0] })
}

test "the check refuses counts that don't fit, or that change more than they have to" {
  (limits, by_width) = ([People(180), 180, 180, 180, 20], [People(50); 5])
  prices = [1, 0, 2, 0]
  expect is_best(hall(), limits, by_width, [50, 20, 80, 50, 20], prices)
  expect not is_best(hall(), limits, by_width, [50, 21, 79, 50, 21], prices)
  expect not is_best(hall(), limits, by_width, [51, 20, 79, 51, 20], prices)
  expect not is_best(hall(), limits, by_width, [50, 19, 81, 50, 19], prices)
}
