// Reports on plans in which rounding adds up along a route.
import json
import server/scenarios { CommandResult }
import ../command { code_with_stairs }
import ../inputs { Door, Plan, Room }
import ../sketch { measure }

fn office(name: Str, people: Int) -> Room {
  Room { name, use: "office", area: measure(10 * people) }
}

fn door(name: Str, from: Str, to: Str, width: Int) -> Door {
  Door { name, from, to, width: measure(width) }
}

fn stair(name: Str, from: Str, to: Str, width: Int) -> Door {
  Door { ..door(name, from, to, width), stair: true }
}

fn with_lobby(take plan: Plan) -> Plan {
  plan.corridors.push("Lobby")
  for exit in ["Front", "Back"] { plan.doors.push(door(exit, "Lobby", "outside", 2000)) }
  plan
}

// Four floors of 75 people have equal doors to each stairwell, which is a name and a width.
fn four_floors(stairwells: [(Str, Int)]) -> Plan {
  var plan = Plan { rooms: [], doors: [] }
  for floor in reverse 1..5 {
    plan.rooms.push(office("Floor {floor}", 75))
    for (side, width) in stairwells {
      landing = "{side} {floor}"
      below = if floor == 1 { "Lobby" } else { "{side} {floor - 1}" }
      plan.corridors.push(landing)
      plan.doors.push(door("{side} door {floor}", "Floor {floor}", landing, 900))
      plan.doors.push(stair("{side} flight {floor}", landing, below, width))
    }
  }

  with_lobby(plan)
}

// Each office has a door to each corridor, which is a name and the width of those doors.
fn offices(count: Int, people: Int, corridors: [(Str, Int)], onward: [Door]) -> Plan {
  var plan = Plan { rooms: [], doors: [] }
  for (side, _) in corridors { plan.corridors.push(side) }
  for number in 1..=count {
    plan.rooms.push(office("Office {number}", people))
    for (side, width) in corridors {
      plan.doors.push(door("{side} door {number}", "Office {number}", side, width))
    }
  }

  plan.doors.extend(onward)
  plan
}

// The table's "On routes" column.
fn counts(ran: CommandResult) -> List<Int> {
  rows = command.sections(ran)[1].lines()
  rows[2..rows.size - 1].map(row => {
    numbers = row.words().filter_map(word => word.to_int())
    numbers[numbers.size - 1]
  })
}

// All that follows the tables.
fn cases(ran: CommandResult) -> Text { command.sections(ran)[2..].join("\n\n") }

test "a narrow stair gets its share of many small rooms, and fails" with scenarios {
  stairs = [stair("East stair", "East", "Lobby", 1600), stair("West stair", "West", "Lobby", 800)]
  plan = with_lobby(offices(100, 3, [("East", 900), ("West", 850)], stairs))
  ran = command.run(json.encode(plan), code_with_stairs("7.6"))
  expect ran.exit_code == 1 and counts(ran).last_items(4) == [155, 145, 150, 150]
  expect cases(ran).count("Overloaded: ") == 3
  expect cases(ran).count("Overloaded: West stair carries 145, capacity 105 (overlooked)\n") == 3
}

test "stairwells that are just wide enough for their shares pass" with scenarios {
  stdout = """
    Room loads
    Room     Use     Area  People
    Floor 4  office   750      75
    Floor 3  office   750      75
    Floor 2  office   750      75
    Floor 1  office   750      75
    Total                     300

    Doors, with every exit open
    Door           From     To       Width  Capacity  Own room  Older  On routes  New
    East door 4    Floor 4  East 4     900       180        75  pass          38  pass
    West door 4    Floor 4  West 4     900       180        75  pass          37  pass
    East door 3    Floor 3  East 3     900       180        75  pass          37  pass
    West door 3    Floor 3  West 3     900       180        75  pass          38  pass
    East door 2    Floor 2  East 2     900       180        75  pass          38  pass
    West door 2    Floor 2  West 2     900       180        75  pass          37  pass
    East door 1    Floor 1  East 1     900       180        75  pass          37  pass
    West door 1    Floor 1  West 1     900       180        75  pass          38  pass
    East flight 4  East 4   East 3    1140       150         0  pass          38  pass
    West flight 4  West 4   West 3    1140       150         0  pass          37  pass
    East flight 3  East 3   East 2    1140       150         0  pass          75  pass
    West flight 3  West 3   West 2    1140       150         0  pass          75  pass
    East flight 2  East 2   East 1    1140       150         0  pass         113  pass
    West flight 2  West 2   West 1    1140       150         0  pass         112  pass
    East flight 1  East 1   Lobby     1140       150         0  pass         150  pass
    West flight 1  West 1   Lobby     1140       150         0  pass         150  pass
    Front          Lobby    outside   2000       400         0  pass         150  pass
    Back           Lobby    outside   2000       400         0  pass         150  pass
    Stairs, at 7.6 per person: East flight 4, West flight 4, East flight 3, West flight 3, East flight 2, West flight 2, East flight 1, West flight 1

    With every exit open: pass
      At exits: 300 (Front: 150, Back: 150)
      No route: 0

    With Front unavailable: pass
      At exits: 300 (Back: 300)
      No route: 0

    With Back unavailable: pass
      At exits: 300 (Front: 300)
      No route: 0

    Doors that the older check overlooked
      None

    Result: pass

    """
  plan = four_floors([("East", 1140), ("West", 1140)])
  expect command.run(json.encode(plan), code_with_stairs("7.6"))
    == CommandResult { exit_code: 0, stdout }
}

test "a narrow stairwell fails if its doors are listed last" with scenarios {
  plan = four_floors([("East", 1200), ("West", 1130)])
  ran = command.run(json.encode(plan), code_with_stairs("7.6"))
  expect ran.exit_code == 1
  expect counts(ran)
    == [38, 37, 37, 38, 38, 37, 37, 38, 38, 37, 75, 75, 113, 112, 150, 150, 150, 150]
  expect cases(ran) == """
    With every exit open: FAIL
      At exits: 300 (Front: 150, Back: 150)
      No route: 0
      Overloaded: West flight 1 carries 150, capacity 148 (overlooked)
        Fed by: Floor 4, Floor 3, Floor 2, Floor 1

    With Front unavailable: FAIL
      At exits: 300 (Back: 300)
      No route: 0
      Overloaded: West flight 1 carries 150, capacity 148 (overlooked)
        Fed by: Floor 4, Floor 3, Floor 2, Floor 1

    With Back unavailable: FAIL
      At exits: 300 (Front: 300)
      No route: 0
      Overloaded: West flight 1 carries 150, capacity 148 (overlooked)
        Fed by: Floor 4, Floor 3, Floor 2, Floor 1

    Doors that the older check overlooked
      West flight 1: with every exit open; with Front unavailable; with Back unavailable

    Result: FAIL with every exit open; with Front unavailable; with Back unavailable

    """
}

test "it fails if they're listed first, and then the counts stand" with scenarios {
  plan = four_floors([("West", 1130), ("East", 1200)])
  ran = command.run(json.encode(plan), code_with_stairs("7.6"))
  expect ran.exit_code == 1
  expect counts(ran)
    == [38, 37, 38, 37, 38, 37, 38, 37, 38, 37, 76, 74, 114, 111, 152, 148, 150, 150]
  expect cases(ran) == """
    With every exit open: FAIL
      At exits: 300 (Front: 150, Back: 150)
      No route: 0
      Overloaded: West flight 1 carries 152, capacity 148 (overlooked)
        Fed by: Floor 4, Floor 3, Floor 2, Floor 1

    With Front unavailable: FAIL
      At exits: 300 (Back: 300)
      No route: 0
      Overloaded: West flight 1 carries 152, capacity 148 (overlooked)
        Fed by: Floor 4, Floor 3, Floor 2, Floor 1

    With Back unavailable: FAIL
      At exits: 300 (Front: 300)
      No route: 0
      Overloaded: West flight 1 carries 152, capacity 148 (overlooked)
        Fed by: Floor 4, Floor 3, Floor 2, Floor 1

    Doors that the older check overlooked
      West flight 1: with every exit open; with Front unavailable; with Back unavailable

    Result: FAIL with every exit open; with Front unavailable; with Back unavailable

    """
}

test "directing starts from the corrected counts" with scenarios {
  plan = four_floors([("East", 1200), ("West", 1130)])
  ran = command.run(json.encode(plan), code_with_stairs("7.6"), arguments: "--directed code plan")
  expect ran.exit_code == 0
  expect counts(ran)
    == [38, 37, 37, 38, 38, 37, 39, 36, 38, 37, 75, 75, 113, 112, 152, 148, 150, 150]
  expect cases(ran) == """
    With every exit open: pass if directed
      At exits: 300 (Front: 150, Back: 150)
      No route: 0
      Directed: East door 1 carries 39 instead of 37
      Directed: West door 1 carries 36 instead of 38
      Directed: East flight 1 carries 152 instead of 150
      Directed: West flight 1 carries 148 instead of 150

    With Front unavailable: pass if directed
      At exits: 300 (Back: 300)
      No route: 0
      Directed: East door 1 carries 39 instead of 37
      Directed: West door 1 carries 36 instead of 38
      Directed: East flight 1 carries 152 instead of 150
      Directed: West flight 1 carries 148 instead of 150

    With Back unavailable: pass if directed
      At exits: 300 (Front: 300)
      No route: 0
      Directed: East door 1 carries 39 instead of 37
      Directed: West door 1 carries 36 instead of 38
      Directed: East flight 1 carries 152 instead of 150
      Directed: West flight 1 carries 148 instead of 150

    Doors that the older check overlooked
      None

    Result: pass if directed with every exit open; with Front unavailable; with Back unavailable

    """
}

// Ten offices have doors to East and West, which end in stairs, and to a corridor with a wide exit.
fn three_ways(people: Int, west_doors: Int, east_stair: Int, west_stair: Int) -> Plan {
  offices(
    10,
    people,
    [("East", 900), ("West", west_doors), ("Main", 1800)],
    [
      stair("East stair", "East", "outside", east_stair),
      stair("West stair", "West", "outside", west_stair),
      door("Main exit", "Main", "outside", 2000),
    ],
  )
}

fn ten_times(each_office: List<Int>) -> List<Int> { List.filled(10, each_office).join([]) }

test "rounding doesn't fail a stair when an exit is unavailable" with scenarios {
  plan = three_ways(21, west_doors: 900, east_stair: 800, west_stair: 800)
  ran = command.run(json.encode(plan), code_with_stairs("7.6"))
  expect ran.exit_code == 0 and counts(ran) == ten_times([5, 5, 11]) + [50, 50, 110]
  expect cases(ran) == """
    With every exit open: pass
      At exits: 210 (East stair: 50, West stair: 50, Main exit: 110)
      No route: 0

    With East stair unavailable: pass
      At exits: 210 (West stair: 70, Main exit: 140)
      No route: 0

    With West stair unavailable: pass
      At exits: 210 (East stair: 70, Main exit: 140)
      No route: 0

    With Main exit unavailable: pass
      At exits: 210 (East stair: 105, West stair: 105)
      No route: 0

    Doors that the older check overlooked
      None

    Result: pass

    """
}

test "rounding doesn't pass a stair when an exit is unavailable" with scenarios {
  plan = three_ways(9, west_doors: 760, east_stair: 420, west_stair: 305)
  ran = command.run(json.encode(plan), code_with_stairs("7.6"))
  expect ran.exit_code == 1 and counts(ran) == ten_times([2, 2, 5]) + [20, 20, 50]
  expect cases(ran) == """
    With every exit open: pass
      At exits: 90 (East stair: 20, West stair: 20, Main exit: 50)
      No route: 0

    With East stair unavailable: pass
      At exits: 90 (West stair: 20, Main exit: 70)
      No route: 0

    With West stair unavailable: pass
      At exits: 90 (East stair: 30, Main exit: 60)
      No route: 0

    With Main exit unavailable: FAIL
      At exits: 90 (East stair: 49, West stair: 41)
      No route: 0
      Overloaded: West stair carries 41, capacity 40 (overlooked)
        Fed by: {List.filled_by(10, at => "Office {at + 1}").join(", ")}

    Doors that the older check overlooked
      West stair: with Main exit unavailable

    Result: FAIL with Main exit unavailable

    """
}

test "counts that give the right verdicts stand, though they're some way from the shares"
    with scenarios {
  stairs = [stair("East stair", "East", "Lobby", 900), stair("West stair", "West", "Lobby", 900)]
  plan = with_lobby(offices(10, 21, [("East", 900), ("West", 900)], stairs))
  ran = command.run(json.encode(plan), code_with_stairs("7.6"))
  expect ran.exit_code == 0 and counts(ran) == ten_times([11, 10]) + [110, 100, 105, 105]
  expect cases(ran) == """
    With every exit open: pass
      At exits: 210 (Front: 105, Back: 105)
      No route: 0

    With Front unavailable: pass
      At exits: 210 (Back: 210)
      No route: 0

    With Back unavailable: pass
      At exits: 210 (Front: 210)
      No route: 0

    Doors that the older check overlooked
      None

    Result: pass

    """
}

test "the people left over by rounding still skip a full stair" with scenarios {
  doors: List<Door> = [stair("Stair", "Hall", "Lobby", 1200), door("Door", "Hall", "Lobby", 800)]
  plan = with_lobby(Plan { rooms: [office("Hall", 263)], doors })
  ran = command.run(json.encode(plan), code_with_stairs("7.6"))
  expect ran.exit_code == 0 and counts(ran) == [157, 106, 132, 131]
  expect cases(ran) == """
    With every exit open: pass
      At exits: 263 (Front: 132, Back: 131)
      No route: 0

    With Front unavailable: pass
      At exits: 263 (Back: 263)
      No route: 0

    With Back unavailable: pass
      At exits: 263 (Front: 263)
      No route: 0

    Doors that the older check overlooked
      None

    Result: pass

    """
}

test "rounding up overloads an exit if no sharing fits" with scenarios {
  plan = `
    {"rooms": [{"name": "Hall", "use": "hall", "area": 101}],
     "corridors": ["East", "West"],
     "doors": [{"name": "East door", "from": "Hall", "to": "East", "width": 900},
               {"name": "West door", "from": "Hall", "to": "West", "width": 900},
               {"name": "East exit", "from": "East", "to": "outside", "width": 250},
               {"name": "West exit", "from": "West", "to": "outside", "width": 250}]}
    `
  stdout = """
    Room loads
    Room   Use   Area  People
    Hall   hall   101     101
    Total                 101

    Doors, with every exit open
    Door       From  To       Width  Capacity  Own room  Older  On routes  New
    East door  Hall  East       900       180       101  pass          51  pass
    West door  Hall  West       900       180       101  pass          50  pass
    East exit  East  outside    250        50         0  pass          51  FAIL  overlooked
    West exit  West  outside    250        50         0  pass          50  pass

    With every exit open: FAIL
      At exits: 101 (East exit: 51, West exit: 50)
      No route: 0
      Overloaded: East exit carries 51, capacity 50 (overlooked)
        Fed by: Hall

    With East exit unavailable: FAIL
      At exits: 101 (West exit: 101)
      No route: 0
      Overloaded: West exit carries 101, capacity 50 (overlooked)
        Fed by: Hall

    With West exit unavailable: FAIL
      At exits: 101 (East exit: 101)
      No route: 0
      Overloaded: East exit carries 101, capacity 50 (overlooked)
        Fed by: Hall

    Doors that the older check overlooked
      East exit: with every exit open; with West exit unavailable
      West exit: with East exit unavailable

    Result: FAIL with every exit open; with East exit unavailable; with West exit unavailable

    """
  expect command.run(plan) == CommandResult { exit_code: 1, stdout }
}

test "counts that are corrected to fit aren't said to be directed" with scenarios {
  plan = `
    {"rooms": [{"name": "Hall", "use": "hall", "area": 101}],
     "corridors": ["East", "West"],
     "doors": [{"name": "East door", "from": "Hall", "to": "East", "width": 900},
               {"name": "West door", "from": "Hall", "to": "West", "width": 900},
               {"name": "East exit", "from": "East", "to": "outside", "width": 250},
               {"name": "West exit", "from": "West", "to": "outside", "width": 255}]}
    `
  stdout = """
    Room loads
    Room   Use   Area  People
    Hall   hall   101     101
    Total                 101

    Doors, with every exit open
    Door       From  To       Width  Capacity  Own room  Older  On routes  New
    East door  Hall  East       900       180       101  pass          50  pass
    West door  Hall  West       900       180       101  pass          51  pass
    East exit  East  outside    250        50         0  pass          50  pass
    West exit  West  outside    255        51         0  pass          51  pass

    With every exit open: pass
      At exits: 101 (East exit: 50, West exit: 51)
      No route: 0

    With East exit unavailable: FAIL
      At exits: 101 (West exit: 101)
      No route: 0
      Overloaded: West exit carries 101, capacity 51 (overlooked)
        Fed by: Hall
      Bottleneck: load 101, capacity 51, short by 50
        Rooms: Hall
        Doors: West exit

    With West exit unavailable: FAIL
      At exits: 101 (East exit: 101)
      No route: 0
      Overloaded: East exit carries 101, capacity 50 (overlooked)
        Fed by: Hall
      Bottleneck: load 101, capacity 50, short by 51
        Rooms: Hall
        Doors: East exit

    Doors that the older check overlooked
      East exit: with West exit unavailable
      West exit: with East exit unavailable

    Result: FAIL with East exit unavailable; with West exit unavailable

    """
  expect command.run(plan, arguments: "--directed code plan")
    == CommandResult { exit_code: 1, stdout }
}
