// Compares the command with a slow model, in which people walk out of the plan one at a time.
import json
import server/scenarios { run_command, write_file }
import ./building { Building }
import ./inputs { Plan }
import ./main
import ./sketch

// Spaces are named by their numbers, and the highest number is the outside.
const outside = 5

type Place = Int where 0 <= it <= outside
type Load = Int where 0 <= it <= 12
type Width = Int where 1 <= it <= 12
data Door { from: Place, to: Place, width: Width }
type Doors = List<Door> where it.size <= 12

fn place_name(place: Int) -> Text {
  if place == outside { "outside" } else { "S{place}" }
}

// `written` has the spaces in the plan's order.
fn draw(written: [Int], loads: [Load], doors: [Door]) -> Plan {
  var plan = Plan { rooms: [], doors: [] }
  for space in written {
    name = place_name(space)
    if loads[space] == 0 {
      plan.corridors.push(name)
    } else {
      plan.rooms.push(inputs.Room { name, use: "any", area: sketch.measure(loads[space]) })
    }
  }

  for at, door in doors {
    from = place_name(door.from)
    to = place_name(door.to)
    plan.doors.push(inputs.Door { name: "D{at}", from, to, width: sketch.measure(door.width) })
  }

  plan
}

fn can_walk(doors: [Door], start: Int, goal: Int) -> Bool {
  var reached = Set.of([start])
  for _ in 0..outside {
    for door in doors {
      if reached.has(door.from) { reached.add(door.to) }
    }
  }

  reached.has(goal)
}

// The order of the spaces in the report, as NOTES.md gives it.
fn listed_spaces(written: [Int], loads: [Load], doors: [Door]) -> List<Int> {
  rooms = written.filter(space => loads[space] > 0)
  var unlisted = written.sorted_by(space => {
    rooms.find_where(room => if loads[space] > 0 {
      room == space
    } else {
      can_walk(doors, space, room)
    }) else rooms.size
  })

  var listed = List<Int>()
  while unlisted.find_where(space => doors.all(door => door.to != space or listed.has(door.from)))
      is some(next) {
    listed.push(unlisted.remove(next))
  }

  listed
}

fn listed_doors(listed: [Int], doors: [Door]) -> List<Int> {
  listed.flat_map(
    space => List.filled_by(doors.size, at => at).filter(at => doors[at].from == space)
  )
}

// Returns the door that the next person out of `space` takes.
fn next_door(doors: [Door], closed: Int?, counts: [Int], space: Int) -> Int? {
  var open = copy doors, choices = List<Int>()
  if closed is some(exit) { _ = open.remove(exit) }
  for at, door in doors {
    if closed != at and door.from == space and can_walk(open, door.to, outside) { choices.push(at) }
  }

  choices.min_by(at => F64(counts[at] + 1) / F64(doors[at].width))
}

fn expected_outcome(listed: [Int], loads: [Load], doors: [Door], closed: Int?) -> Text {
  var counts = List.filled(doors.size, 0), escaped = 0, stuck = Map<Text, Int>()
  for room in listed {
    for _ in 0..loads[room] {
      var place = room
      while next_door(doors, closed, counts, place) is some(door) {
        counts[door] += 1
        place = doors[door].to
      }

      if place == outside { escaped += 1 } else { stuck.increment(place_name(room)) }
    }
  }

  var used = List<Door>(), exits = List<Text>(), overloads = ""
  for at in listed_doors(listed, doors) {
    door = doors[at]
    if counts[at] > 0 { used.push(door) }
    if door.to == outside and closed != at { exits.push("D{at}: {counts[at]}") }
  }

  for at in listed_doors(listed, doors) {
    door = doors[at]
    if counts[at] <= door.width { continue }
    remark = if loads[door.from] <= door.width { " (overlooked)" } else { "" }
    rooms = listed.filter(room => loads[room] > 0 and can_walk(used, room, door.from))
    overloads.add("  Overloaded: D{at} carries {counts[at]}, capacity {door.width}{remark}\n")
    overloads.add("    Fed by: {rooms.map(room => place_name(room)).join(", ")}\n")
  }

  condition = closed.map(exit => "D{exit} unavailable") else "every exit open"
  verdict = if overloads.is_empty() and stuck.is_empty() { "pass" } else { "FAIL" }
  no_route = stuck.map((name, people) => "{name}: {people}")
  "With {condition}: {verdict}\n"
    + "  At exits: {escaped}{in_brackets(exits)}\n"
    + "  No route: {loads.sum() - escaped}{in_brackets(no_route)}\n"
    + overloads
}

fn in_brackets(items: [Text]) -> Text {
  if items.is_empty() { "" } else { " ({items.join(", ")})" }
}

test "the report agrees with people who walk out one at a time" (
  ranks: [Place; 5],
  loads: [Load; 5],
  drawn: Doors,
) with scenarios {
  // Doors are turned toward the higher number. Circular routes have their own test.
  doors = drawn.filter(door => door.from != door.to).map(door => {
    Door { ..door, from: min(door.from, door.to), to: max(door.from, door.to) }
  })

  // A plan needn't be written in walking order.
  written = [3, 0, 4, 2, 1].sorted_by(space => ranks[space])
  listed = listed_spaces(written, loads, doors)
  var expected: List<Text> = [expected_outcome(listed, loads, doors, none)]
  for at in listed_doors(listed, doors) {
    if doors[at].to == outside { expected.push(expected_outcome(listed, loads, doors, at)) }
  }

  scenarios.run(main.main, autostart: false, () => {
    write_file("code", json.encode(sketch.unit_code()))
    write_file("plan", json.encode(draw(written, loads, doors)))
    ran = run_command("code plan")
    sections = ran.stdout.split_text("\n\n")
    outcomes = sections.filter(section => section.starts_with("With "))
    expect outcomes.map(text => "{text}\n") == expected
    expect ran.exit_code == if expected.any(text => text.contains("FAIL")) { 1 } else { 0 }

    overlooked = sections[sections.size - 2]
    for at, door in doors {
      is_overloaded = expected.any(text => text.contains("Overloaded: D{at} "))
      expect overlooked.contains("  D{at}: ") == (is_overloaded and loads[door.from] <= door.width)
    }
  })
}

test "a plan is refused exactly when a door leads back to itself" (drawn: Doors) {
  doors = drawn.filter(door => door.from != outside)
  plan = draw([3, 0, 4, 2, 1], [1, 0, 1, 0, 1], doors)
  if doors.any(door => can_walk(doors, door.to, door.from)) {
    expect Building.new(plan, sketch.unit_code()) fails :circular_route(_)
  } else {
    expect Building.new(plan, sketch.unit_code()).doors.size == doors.size
  }
}
