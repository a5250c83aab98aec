// Whole reports for `--directed`, from the real main and the real Python.
import server/scenarios { CommandResult, run_command, write_file }
import ./main

// A hall's area is its load, and a person needs a width of 5.
const hall_code = `{"area_per_person": {"hall": 1}, "width_per_person": 5}`

fn expect_report(arguments: Str, code: [u8], plan: [u8], expected: CommandResult) {
  scenarios.run(main.main, autostart: false, () => {
    write_file("code", code)
    write_file("plan", plan)
    expect run_command(arguments) == expected
  })
}

const hall_with_a_gate = `
  {"rooms": [{"name": "Hall", "use": "hall", "area": 150}],
   "corridors": ["Lobby", "Passage"],
   "doors": [{"name": "Front", "from": "Hall", "to": "outside", "width": 900},
             {"name": "Lobby door", "from": "Hall", "to": "Lobby", "width": 900},
             {"name": "Side door", "from": "Hall", "to": "Passage", "width": 900},
             {"name": "Back", "from": "Lobby", "to": "outside", "width": 900},
             {"name": "Gate", "from": "Passage", "to": "outside", "width": 100}]}
  `

test "a hall with a narrow gate fails unless the option is given" with scenarios {
  stdout = """
    Room loads
    Room   Use   Area  People
    Hall   hall   150     150
    Total                 150

    Doors, with every exit open
    Door        From     To       Width  Capacity  Own room  Older  On routes  New
    Front       Hall     outside    900       180       150  pass          50  pass
    Lobby door  Hall     Lobby      900       180       150  pass          50  pass
    Side door   Hall     Passage    900       180       150  pass          50  pass
    Back        Lobby    outside    900       180         0  pass          50  pass
    Gate        Passage  outside    100        20         0  pass          50  FAIL  overlooked

    With every exit open: FAIL
      At exits: 150 (Front: 50, Back: 50, Gate: 50)
      No route: 0
      Overloaded: Gate carries 50, capacity 20 (overlooked)
        Fed by: Hall

    With Front unavailable: FAIL
      At exits: 150 (Back: 75, Gate: 75)
      No route: 0
      Overloaded: Gate carries 75, capacity 20 (overlooked)
        Fed by: Hall

    With Back unavailable: FAIL
      At exits: 150 (Front: 75, Gate: 75)
      No route: 0
      Overloaded: Gate carries 75, capacity 20 (overlooked)
        Fed by: Hall

    With Gate unavailable: pass
      At exits: 150 (Front: 75, Back: 75)
      No route: 0

    Doors that the older check overlooked
      Gate: with every exit open; with Front unavailable; with Back unavailable

    Result: FAIL with every exit open; with Front unavailable; with Back unavailable

    """
  expect_report("code plan", hall_code, hall_with_a_gate, CommandResult { exit_code: 1, stdout })
}

test "a hall with a narrow gate passes if directed" with scenarios {
  stdout = """
    Room loads
    Room   Use   Area  People
    Hall   hall   150     150
    Total                 150

    Doors, with every exit open
    Door        From     To       Width  Capacity  Own room  Older  On routes  New
    Front       Hall     outside    900       180       150  pass          80  pass
    Lobby door  Hall     Lobby      900       180       150  pass          50  pass
    Side door   Hall     Passage    900       180       150  pass          20  pass
    Back        Lobby    outside    900       180         0  pass          50  pass
    Gate        Passage  outside    100        20         0  pass          20  pass

    With every exit open: pass if directed
      At exits: 150 (Front: 80, Back: 50, Gate: 20)
      No route: 0
      Directed: Front carries 80 instead of 50
      Directed: Side door carries 20 instead of 50
      Directed: Gate carries 20 instead of 50

    With Front unavailable: pass if directed
      At exits: 150 (Back: 130, Gate: 20)
      No route: 0
      Directed: Lobby door carries 130 instead of 75
      Directed: Side door carries 20 instead of 75
      Directed: Back carries 130 instead of 75
      Directed: Gate carries 20 instead of 75

    With Back unavailable: pass if directed
      At exits: 150 (Front: 130, Gate: 20)
      No route: 0
      Directed: Front carries 130 instead of 75
      Directed: Side door carries 20 instead of 75
      Directed: Gate carries 20 instead of 75

    With Gate unavailable: pass
      At exits: 150 (Front: 75, Back: 75)
      No route: 0

    Doors that the older check overlooked
      None

    Result: pass if directed with every exit open; with Front unavailable; with Back unavailable

    """
  expect_report("--directed code plan", hall_code, hall_with_a_gate, CommandResult {
    exit_code: 0,
    stdout,
  })
}

test "the result names just the cases that needed directing" with scenarios {
  plan = `
    {"rooms": [{"name": "Hall", "use": "hall", "area": 120}],
     "corridors": ["Passage"],
     "doors": [{"name": "Front", "from": "Hall", "to": "outside", "width": 900},
               {"name": "Back", "from": "Hall", "to": "outside", "width": 500},
               {"name": "Side door", "from": "Hall", "to": "Passage", "width": 600},
               {"name": "Gate", "from": "Passage", "to": "outside", "width": 200}]}
    `
  stdout = """
    Room loads
    Room   Use   Area  People
    Hall   hall   120     120
    Total                 120

    Doors, with every exit open
    Door       From     To       Width  Capacity  Own room  Older  On routes  New
    Front      Hall     outside    900       180       120  pass          54  pass
    Back       Hall     outside    500       100       120  FAIL          30  pass  cleared
    Side door  Hall     Passage    600       120       120  pass          36  pass
    Gate       Passage  outside    200        40         0  pass          36  pass

    With every exit open: pass
      At exits: 120 (Front: 54, Back: 30, Gate: 36)
      No route: 0

    With Front unavailable: pass if directed
      At exits: 120 (Back: 80, Gate: 40)
      No route: 0
      Directed: Back carries 80 instead of 55
      Directed: Side door carries 40 instead of 65
      Directed: Gate carries 40 instead of 65

    With Back unavailable: pass if directed
      At exits: 120 (Front: 80, Gate: 40)
      No route: 0
      Directed: Front carries 80 instead of 72
      Directed: Side door carries 40 instead of 48
      Directed: Gate carries 40 instead of 48

    With Gate unavailable: pass
      At exits: 120 (Front: 77, Back: 43)
      No route: 0

    Doors that the older check overlooked
      None

    Result: pass if directed with Front unavailable; with Back unavailable

    """
  expect_report("code plan --directed", hall_code, plan, CommandResult { exit_code: 0, stdout })
}

test "a split by width that fits stands" with scenarios {
  plan = `
    {"rooms": [{"name": "Hall", "use": "hall", "area": 150}],
     "corridors": [],
     "doors": [{"name": "Front", "from": "Hall", "to": "outside", "width": 900},
               {"name": "Back", "from": "Hall", "to": "outside", "width": 750}]}
    `
  stdout = """
    Room loads
    Room   Use   Area  People
    Hall   hall   150     150
    Total                 150

    Doors, with every exit open
    Door   From  To       Width  Capacity  Own room  Older  On routes  New
    Front  Hall  outside    900       180       150  pass          82  pass
    Back   Hall  outside    750       150       150  pass          68  pass

    With every exit open: pass
      At exits: 150 (Front: 82, Back: 68)
      No route: 0

    With Front unavailable: pass
      At exits: 150 (Back: 150)
      No route: 0

    With Back unavailable: pass
      At exits: 150 (Front: 150)
      No route: 0

    Doors that the older check overlooked
      None

    Result: pass

    """
  expect_report("--directed code plan", hall_code, plan, CommandResult { exit_code: 0, stdout })
}
