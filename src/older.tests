import ./sketch

test "Python gives each room's load, and checks each door against its own room alone" {
  site = sketch.build(
    [("Lobby", 2), ("Office", 10), ("Hall", 0)],
    [("Lobby", "outside", 2), ("Office", "Hall", 9), ("Hall", "Lobby", 1), ("Office", "Lobby", 10)],
  )
  expect site.doors.map(door => door.name)
    == ["Office>Hall", "Office>Lobby", "Hall>Lobby", "Lobby>outside"]
  expect survey(site) == Survey { loads: [10, 0, 2], doors_pass: [false, true, true, true] }
}

test "an answer that leaves out a room or a door is refused" {
  Older.check.answer_next(
    each(Survey { loads: [], doors_pass: [true] }, Survey { loads: [1], doors_pass: [] })
  )
  expect survey(sketch.build([("A", 1)], [("A", "outside", 1)])) fails SurveyError.wrong_size
}

test "loads whose total can't be counted are refused" {
  Older.check.answer_next(Survey { loads: [Int.max_value(), 1], doors_pass: [] })
  expect survey(sketch.build([("A", 1), ("B", 1)], [])) fails SurveyError.too_many_people
}
