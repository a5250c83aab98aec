import ./sketch

test "spaces stay together if a door joins them, but not if they only share a way out" {
  site = sketch.build(
    [("A", 30), ("B", 20), ("C", 10), ("Passage", 0), ("Lobby", 0)],
    [
      ("A", "Passage", 99),
      ("B", "Lobby", 5),
      ("C", "Passage", 99),
      ("Passage", "Lobby", 7),
      ("Passage", "outside", 99),
      ("Lobby", "outside", 99),
    ],
  )
  is_open = [true, true, true, true, false, true]
  expect among(site, [30, 20, 10, 0, 0], is_open, [true, true, true, true, false, false]) == [
    Bottleneck { spaces: [0, 2, 3], doors: [3], load: 40, capacity: 7 },
    Bottleneck { spaces: [1], doors: [1], load: 20, capacity: 5 },
  ]
}
