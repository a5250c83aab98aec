import ./sketch

fn refusal(plan: Plan) -> Text {
  _ = Building.new(plan, sketch.unit_code()) catch refused { return refused.message() }
  "accepted"
}

test "spaces and doors are put in walking order" {
  site = sketch.build(
    [("Lobby", 5), ("Office", 9), ("Hall", 0)],
    [
      ("Lobby", "outside", 1),
      ("Hall", "Lobby", 1),
      ("Office", "outside", 1),
      ("Office", "Hall", 1),
    ],
  )
  expect site.spaces.map(space => space.name) == ["Office", "Hall", "Lobby"]
  expect site.doors.map(door => (door.from, door.to)) == [(0, 3), (0, 1), (1, 2), (2, 3)]
  expect site.doors_from(0) == (0, 2) and site.doors_from(2) == (3, 4)
}

test "a circular route is refused, and named in the direction of travel" {
  plan = sketch.plan(
    [("Office", 9), ("A", 0), ("B", 0), ("C", 0)],
    [("Office", "A", 1), ("A", "B", 1), ("B", "C", 1), ("C", "A", 1), ("C", "outside", 1)],
  )
  expect refusal(plan) == "circular route: B -> C -> A -> B"
}

test "a circular route is refused even if nobody would take it" {
  expect refusal(sketch.plan([("Office", 9), ("A", 0)], [("A", "A", 1)]))
    == "circular route: A -> A"
}

test "routes that part and meet again aren't circular" {
  plan = sketch.plan(
    [("A", 9), ("B", 0), ("C", 0), ("D", 0)],
    [("A", "B", 1), ("A", "C", 1), ("B", "D", 1), ("C", "D", 1)],
  )
  expect refusal(plan) == "accepted"
}

test "every name has to mean one thing" {
  expect refusal(sketch.plan([("A", 1), ("outside", 0)], []))
    == `a room or corridor can't be named "outside"`
  expect refusal(sketch.plan([("A", 1), ("A", 0)], [])) == `two rooms or corridors are named "A"`
  expect refusal(sketch.plan([("A", 1)], [("A", "outside", 1), ("A", "outside", 2)]))
    == `two doors are named "A>outside"`
  expect refusal(sketch.plan([("A", 1)], [("A", "a", 1)]))
    == `door "A>a": no room or corridor is named "a"`
  expect refusal(sketch.plan([("A", 1)], [("outside", "A", 1)]))
    == `door "outside>A": no room or corridor is named "outside"`
}

test "a room's use has to be in the code" {
  var plan = sketch.plan([("A", 1)], [])
  plan.rooms[0].use = "sauna"
  expect refusal(plan) == `room "A": the code has no factor for "sauna"`
}

// The plan has the stairs in the opposite order to the building.
fn plan_with_stairs() -> Plan {
  var plan = sketch.plan(
    [("A", 1), ("Loft", 0)],
    [("A", "outside", 1100), ("Loft", "outside", 1100), ("A", "Loft", 1100)],
  )
  plan.doors[1].stair = true
  plan.doors[2].stair = true
  plan
}

test "a stair's capacity is by the stair factor, and another door's isn't" {
  code = Code { ..sketch.unit_code(), width_per_person: 5, stair_width_per_person: 7.6 }
  site = Building.new(plan_with_stairs(), code)
  expect site.doors.map(door => site.capacity(door)) == [220, 144, 144]
}

test "without a stair factor, the first stair in the plan is named" {
  expect refusal(plan_with_stairs())
    == `stair "Loft>outside": the code has no stair_width_per_person`
}
