// Reports that follow people along their routes, and compare the two verdicts on each door.
import server/scenarios { CommandResult }
import ../command { example_code, example_plan, example_report }

test "the example's report" with scenarios {
  expect command.run(example_plan, example_code)
    == CommandResult { exit_code: 1, stdout: example_report.utf8_lossy() }
}

test "a room with no doors is still checked, and its people have no route" with scenarios {
  stdout = """
    Room loads
    Room   Use   Area  People
    Hall   hall   0.5       1
    Total                   1

    Doors, with every exit open
    Door  From  To  Width  Capacity  Own room  Older  On routes  New

    With every exit open: FAIL
      At exits: 0
      No route: 1 (Hall: 1)

    Doors that the older check overlooked
      None

    Result: FAIL with every exit open

    """
  expect command.run(`{"rooms": [{"name": "Hall", "use": "hall", "area": 0.5}], "doors": []}`)
    == CommandResult { exit_code: 1, stdout }
}

test "a building passes only if it can do without any one exit" with scenarios {
  room = `"rooms": [{"name": "A", "use": "office", "area": 1000}]`
  front = `{"name": "Front", "from": "A", "to": "outside", "width": 500}`
  back = `{"name": "Back", "from": "A", "to": "outside", "width": 500}`
  two_exits = command.run("\{{room}, \"doors\": [{front}, {back}]}", example_code)
  expect two_exits.exit_code == 0
  expect two_exits.stdout.ends_with("overlooked\n  None\n\nResult: pass\n")

  one_exit = command.run("\{{room}, \"doors\": [{front}]}", example_code)
  expect one_exit.exit_code == 1
  expect one_exit.stdout.contains(
    "With Front unavailable: FAIL\n  At exits: 0\n  No route: 100 (A: 100)\n"
  )
  expect one_exit.stdout.ends_with("\nResult: FAIL with Front unavailable\n")
}

test "decimals are exact, down to a millionth" with scenarios {
  code = `{"area_per_person": {"seats": 0.7}, "width_per_person": 0.2}`
  plan = `
    {"rooms": [{"name": "Booth", "use": "seats", "area": 2.1}],
     "corridors": [],
     "doors": [{"name": "Front", "from": "Booth", "to": "outside", "width": 0.6},
               {"name": "Back", "from": "Booth", "to": "outside", "width": 0.599999}]}
    `
  stdout = """
    Room loads
    Room   Use    Area  People
    Booth  seats   2.1       3
    Total                    3

    Doors, with every exit open
    Door   From   To          Width  Capacity  Own room  Older  On routes  New
    Front  Booth  outside       0.6         3         3  pass           2  pass
    Back   Booth  outside  0.599999         2         3  FAIL           1  pass  cleared

    With every exit open: pass
      At exits: 3 (Front: 2, Back: 1)
      No route: 0

    With Front unavailable: FAIL
      At exits: 3 (Back: 3)
      No route: 0
      Overloaded: Back carries 3, capacity 2
        Fed by: Booth

    With Back unavailable: pass
      At exits: 3 (Front: 3)
      No route: 0

    Doors that the older check overlooked
      None

    Result: FAIL with Front unavailable

    """
  expect command.run(plan, code) == CommandResult { exit_code: 1, stdout }
}

test "a door into a dead end is unused, and a room is listed after those that lead to it"
    with scenarios {
  plan = `
    {"rooms": [{"name": "Foyer", "use": "hall", "area": 20},
               {"name": "Shop", "use": "hall", "area": 30},
               {"name": "Hall", "use": "hall", "area": 100}],
     "corridors": ["Yard", "Passage"],
     "doors": [{"name": "Front", "from": "Foyer", "to": "outside", "width": 900},
               {"name": "Side", "from": "Foyer", "to": "outside", "width": 600},
               {"name": "Shop front", "from": "Shop", "to": "outside", "width": 800},
               {"name": "Shop back", "from": "Shop", "to": "outside", "width": 800},
               {"name": "Passage door", "from": "Passage", "to": "Foyer", "width": 900},
               {"name": "Yard door", "from": "Hall", "to": "Yard", "width": 400},
               {"name": "Hall door", "from": "Hall", "to": "Passage", "width": 900}]}
    `
  stdout = """
    Room loads
    Room   Use   Area  People
    Shop   hall    30      30
    Hall   hall   100     100
    Foyer  hall    20      20
    Total                 150

    Doors, with every exit open
    Door          From     To       Width  Capacity  Own room  Older  On routes  New
    Shop front    Shop     outside    800       160        30  pass          15  pass
    Shop back     Shop     outside    800       160        30  pass          15  pass
    Yard door     Hall     Yard       400        80       100  FAIL           0  unused
    Hall door     Hall     Passage    900       180       100  pass         100  pass
    Passage door  Passage  Foyer      900       180         0  pass         100  pass
    Front         Foyer    outside    900       180        20  pass          72  pass
    Side          Foyer    outside    600       120        20  pass          48  pass

    With every exit open: pass
      At exits: 150 (Shop front: 15, Shop back: 15, Front: 72, Side: 48)
      No route: 0

    With Shop front unavailable: pass
      At exits: 150 (Shop back: 30, Front: 72, Side: 48)
      No route: 0

    With Shop back unavailable: pass
      At exits: 150 (Shop front: 30, Front: 72, Side: 48)
      No route: 0

    With Front unavailable: pass
      At exits: 150 (Shop front: 15, Shop back: 15, Side: 120)
      No route: 0

    With Side unavailable: pass
      At exits: 150 (Shop front: 15, Shop back: 15, Front: 120)
      No route: 0

    Doors that the older check overlooked
      None

    Result: pass

    """
  expect command.run(plan) == CommandResult { exit_code: 0, stdout }
}
