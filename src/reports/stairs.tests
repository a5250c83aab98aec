// Reports that show what the stair factor does.
import server/scenarios { CommandResult }
import ../command { code_with_stairs, offices_with_stairs }

test "a stair may be exactly full" with scenarios {
  stdout = """
    Room loads
    Room        Use     Area  People
    Top office  office   800      80
    Mid office  office   640      64
    Total                        144

    Doors, with every exit open
    Door          From        To       Width  Capacity  Own room  Older  On routes  New
    Upper flight  Top office  Landing   1100       144        80  pass          80  pass
    Mid door      Mid office  Landing    850       170        64  pass          64  pass
    Lower flight  Landing     Lobby     1100       144         0  pass         144  pass
    Front         Lobby       outside   1200       240         0  pass          72  pass
    Back          Lobby       outside   1200       240         0  pass          72  pass
    Stairs, at 7.6 per person: Upper flight, Lower flight

    With every exit open: pass
      At exits: 144 (Front: 72, Back: 72)
      No route: 0

    With Front unavailable: pass
      At exits: 144 (Back: 144)
      No route: 0

    With Back unavailable: pass
      At exits: 144 (Front: 144)
      No route: 0

    Doors that the older check overlooked
      None

    Result: pass

    """
  expect command.run(offices_with_stairs, code_with_stairs("7.6"))
    == CommandResult { exit_code: 0, stdout }
}

test "one more person overloads it" with scenarios {
  plan = offices_with_stairs.replace("640", "641")
  stdout = """
    Room loads
    Room        Use     Area  People
    Top office  office   800      80
    Mid office  office   641      65
    Total                        145

    Doors, with every exit open
    Door          From        To       Width  Capacity  Own room  Older  On routes  New
    Upper flight  Top office  Landing   1100       144        80  pass          80  pass
    Mid door      Mid office  Landing    850       170        65  pass          65  pass
    Lower flight  Landing     Lobby     1100       144         0  pass         145  FAIL  overlooked
    Front         Lobby       outside   1200       240         0  pass          73  pass
    Back          Lobby       outside   1200       240         0  pass          72  pass
    Stairs, at 7.6 per person: Upper flight, Lower flight

    With every exit open: FAIL
      At exits: 145 (Front: 73, Back: 72)
      No route: 0
      Overloaded: Lower flight carries 145, capacity 144 (overlooked)
        Fed by: Top office, Mid office

    With Front unavailable: FAIL
      At exits: 145 (Back: 145)
      No route: 0
      Overloaded: Lower flight carries 145, capacity 144 (overlooked)
        Fed by: Top office, Mid office

    With Back unavailable: FAIL
      At exits: 145 (Front: 145)
      No route: 0
      Overloaded: Lower flight carries 145, capacity 144 (overlooked)
        Fed by: Top office, Mid office

    Doors that the older check overlooked
      Lower flight: with every exit open; with Front unavailable; with Back unavailable

    Result: FAIL with every exit open; with Front unavailable; with Back unavailable

    """
  expect command.run(plan, code_with_stairs("7.60")) == CommandResult { exit_code: 1, stdout }
}

test "a stair can be overlooked when only its own room uses it" with scenarios {
  plan = `
    {"rooms": [{"name": "Gallery", "use": "hall", "area": 150}],
     "doors": [{"name": "North steps", "from": "Gallery", "to": "outside", "width": 1200,
                "stair": true},
               {"name": "South steps", "from": "Gallery", "to": "outside", "width": 800,
                "stair": true}]}
    `
  stdout = """
    Room loads
    Room     Use   Area  People
    Gallery  hall   150     150
    Total                   150

    Doors, with every exit open
    Door         From     To       Width  Capacity  Own room  Older  On routes  New
    North steps  Gallery  outside   1200       150       150  pass          90  pass
    South steps  Gallery  outside    800       100       150  pass          60  pass
    Stairs, at 8 per person: North steps, South steps

    With every exit open: pass
      At exits: 150 (North steps: 90, South steps: 60)
      No route: 0

    With North steps unavailable: FAIL
      At exits: 150 (South steps: 150)
      No route: 0
      Overloaded: South steps carries 150, capacity 100 (overlooked)
        Fed by: Gallery

    With South steps unavailable: pass
      At exits: 150 (North steps: 150)
      No route: 0

    Doors that the older check overlooked
      South steps: with North steps unavailable

    Result: FAIL with North steps unavailable

    """
  expect command.run(plan, code_with_stairs("8")) == CommandResult { exit_code: 1, stdout }
}

const hall_with_steps = `
  {"rooms": [{"name": "Hall", "use": "hall", "area": 100}],
   "doors": [{"name": "Steps", "from": "Hall", "to": "outside", "width": 1200, "stair": true},
             {"name": "Front", "from": "Hall", "to": "outside", "width": 800}]}
  `

test "a crowd divides between a stair and a door by width" with scenarios {
  stdout = """
    Room loads
    Room   Use   Area  People
    Hall   hall   100     100
    Total                 100

    Doors, with every exit open
    Door   From  To       Width  Capacity  Own room  Older  On routes  New
    Steps  Hall  outside   1200       157       100  pass          60  pass
    Front  Hall  outside    800       160       100  pass          40  pass
    Stairs, at 7.6 per person: Steps

    With every exit open: pass
      At exits: 100 (Steps: 60, Front: 40)
      No route: 0

    With Steps unavailable: pass
      At exits: 100 (Front: 100)
      No route: 0

    With Front unavailable: pass
      At exits: 100 (Steps: 100)
      No route: 0

    Doors that the older check overlooked
      None

    Result: pass

    """
  expect command.run(hall_with_steps, code_with_stairs("7.6"))
    == CommandResult { exit_code: 0, stdout }
}

test "a stair is overloaded by its share, but not by rounding while the door has room"
    with scenarios {
  just_full = command.run(hall_with_steps.replace("100", "263"), code_with_stairs("7.6"))
  expect command.sections(just_full)[2] == """
    With every exit open: pass
      At exits: 263 (Steps: 157, Front: 106)
      No route: 0
    """

  too_full = command.run(hall_with_steps.replace("100", "300"), code_with_stairs("7.6"))
  expect command.sections(too_full)[2] == """
    With every exit open: FAIL
      At exits: 300 (Steps: 180, Front: 120)
      No route: 0
      Overloaded: Steps carries 180, capacity 157
        Fed by: Hall
    """
}

const studio = `
  {"rooms": [{"name": "Studio", "use": "hall", "area": 240}],
   "corridors": ["East landing", "West landing", "Lobby"],
   "doors": [{"name": "East door", "from": "Studio", "to": "East landing", "width": 900},
             {"name": "West door", "from": "Studio", "to": "West landing", "width": 900},
             {"name": "East flight", "from": "East landing", "to": "Lobby", "width": 1200,
              "stair": true},
             {"name": "West flight", "from": "West landing", "to": "Lobby", "width": 760,
              "stair": true},
             {"name": "Front", "from": "Lobby", "to": "outside", "width": 1500},
             {"name": "Back", "from": "Lobby", "to": "outside", "width": 1500}]}
  `

test "people are directed away from a full stair" with scenarios {
  stdout = """
    Room loads
    Room    Use   Area  People
    Studio  hall   240     240
    Total                  240

    Doors, with every exit open
    Door         From          To            Width  Capacity  Own room  Older  On routes  New
    East door    Studio        East landing    900       180       240  FAIL         140  pass  cleared
    West door    Studio        West landing    900       180       240  FAIL         100  pass  cleared
    East flight  East landing  Lobby          1200       157         0  pass         140  pass
    West flight  West landing  Lobby           760       100         0  pass         100  pass
    Front        Lobby         outside        1500       300         0  pass         120  pass
    Back         Lobby         outside        1500       300         0  pass         120  pass
    Stairs, at 7.6 per person: East flight, West flight

    With every exit open: pass if directed
      At exits: 240 (Front: 120, Back: 120)
      No route: 0
      Directed: East door carries 140 instead of 120
      Directed: West door carries 100 instead of 120
      Directed: East flight carries 140 instead of 120
      Directed: West flight carries 100 instead of 120

    With Front unavailable: pass if directed
      At exits: 240 (Back: 240)
      No route: 0
      Directed: East door carries 140 instead of 120
      Directed: West door carries 100 instead of 120
      Directed: East flight carries 140 instead of 120
      Directed: West flight carries 100 instead of 120

    With Back unavailable: pass if directed
      At exits: 240 (Front: 240)
      No route: 0
      Directed: East door carries 140 instead of 120
      Directed: West door carries 100 instead of 120
      Directed: East flight carries 140 instead of 120
      Directed: West flight carries 100 instead of 120

    Doors that the older check overlooked
      None

    Result: pass if directed with every exit open; with Front unavailable; with Back unavailable

    """
  expect command.run(studio, code_with_stairs("7.6"), arguments: "--directed code plan")
    == CommandResult { exit_code: 0, stdout }
}

test "stairs can be a bottleneck" with scenarios {
  plan = studio.replace("240", "280")
  stdout = """
    Room loads
    Room    Use   Area  People
    Studio  hall   280     280
    Total                  280

    Doors, with every exit open
    Door         From          To            Width  Capacity  Own room  Older  On routes  New
    East door    Studio        East landing    900       180       280  FAIL         140  pass  cleared
    West door    Studio        West landing    900       180       280  FAIL         140  pass  cleared
    East flight  East landing  Lobby          1200       157         0  pass         140  pass
    West flight  West landing  Lobby           760       100         0  pass         140  FAIL  overlooked
    Front        Lobby         outside        1500       300         0  pass         140  pass
    Back         Lobby         outside        1500       300         0  pass         140  pass
    Stairs, at 7.6 per person: East flight, West flight

    With every exit open: FAIL
      At exits: 280 (Front: 140, Back: 140)
      No route: 0
      Overloaded: West flight carries 140, capacity 100 (overlooked)
        Fed by: Studio
      Bottleneck: load 280, capacity 257, short by 23
        Rooms: Studio
        Doors: East flight, West flight

    With Front unavailable: FAIL
      At exits: 280 (Back: 280)
      No route: 0
      Overloaded: West flight carries 140, capacity 100 (overlooked)
        Fed by: Studio
      Bottleneck: load 280, capacity 257, short by 23
        Rooms: Studio
        Doors: East flight, West flight

    With Back unavailable: FAIL
      At exits: 280 (Front: 280)
      No route: 0
      Overloaded: West flight carries 140, capacity 100 (overlooked)
        Fed by: Studio
      Bottleneck: load 280, capacity 257, short by 23
        Rooms: Studio
        Doors: East flight, West flight

    Doors that the older check overlooked
      West flight: with every exit open; with Front unavailable; with Back unavailable

    Result: FAIL with every exit open; with Front unavailable; with Back unavailable

    """
  expect command.run(plan, code_with_stairs("7.6"), arguments: "--directed code plan")
    == CommandResult { exit_code: 1, stdout }
}

test "a stair factor changes nothing in a plan with no stairs" with scenarios {
  plan = `
    {"rooms": [{"name": "Hall", "use": "hall", "area": 200}],
     "doors": [{"name": "Front", "from": "Hall", "to": "outside", "width": 1100, "stair": false},
               {"name": "Back", "from": "Hall", "to": "outside", "width": 1000}]}
    `
  stdout = """
    Room loads
    Room   Use   Area  People
    Hall   hall   200     200
    Total                 200

    Doors, with every exit open
    Door   From  To       Width  Capacity  Own room  Older  On routes  New
    Front  Hall  outside   1100       220       200  pass         105  pass
    Back   Hall  outside   1000       200       200  pass          95  pass

    With every exit open: pass
      At exits: 200 (Front: 105, Back: 95)
      No route: 0

    With Front unavailable: pass
      At exits: 200 (Back: 200)
      No route: 0

    With Back unavailable: pass
      At exits: 200 (Front: 200)
      No route: 0

    Doors that the older check overlooked
      None

    Result: pass

    """
  expect command.run(plan, code_with_stairs("7.6")) == CommandResult { exit_code: 0, stdout }
}

test "a stair factor below that of doors can clear a stair" with scenarios {
  plan = `
    {"rooms": [{"name": "Hall", "use": "hall", "area": 200}],
     "corridors": [],
     "doors": [{"name": "Steps", "from": "Hall", "to": "outside", "width": 800, "stair": true},
               {"name": "Front", "from": "Hall", "to": "outside", "width": 1200}]}
    `
  stdout = """
    Room loads
    Room   Use   Area  People
    Hall   hall   200     200
    Total                 200

    Doors, with every exit open
    Door   From  To       Width  Capacity  Own room  Older  On routes  New
    Steps  Hall  outside    800       200       200  FAIL          80  pass  cleared
    Front  Hall  outside   1200       240       200  pass         120  pass
    Stairs, at 4 per person: Steps

    With every exit open: pass
      At exits: 200 (Steps: 80, Front: 120)
      No route: 0

    With Steps unavailable: pass
      At exits: 200 (Front: 200)
      No route: 0

    With Front unavailable: pass
      At exits: 200 (Steps: 200)
      No route: 0

    Doors that the older check overlooked
      None

    Result: pass

    """
  expect command.run(plan, code_with_stairs("4")) == CommandResult { exit_code: 0, stdout }
}
