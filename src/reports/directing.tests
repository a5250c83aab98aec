// Reports with `--directed`: who is directed, and where the bottlenecks are.
import server/scenarios { CommandResult }
import ../command { example_code, example_plan }

const hall_with_a_gate = `
  {"rooms": [{"name": "Hall", "use": "hall", "area": 150}],
   "corridors": ["Lobby", "Passage"],
   "doors": [{"name": "Front", "from": "Hall", "to": "outside", "width": 900},
             {"name": "Lobby door", "from": "Hall", "to": "Lobby", "width": 900},
             {"name": "Side door", "from": "Hall", "to": "Passage", "width": 900},
             {"name": "Back", "from": "Lobby", "to": "outside", "width": 900},
             {"name": "Gate", "from": "Passage", "to": "outside", "width": 100}]}
  `

test "a hall with a narrow gate fails unless the option is given" with scenarios {
  stdout = """
    Room loads
    Room   Use   Area  People
    Hall   hall   150     150
    Total                 150

    Doors, with every exit open
    Door        From     To       Width  Capacity  Own room  Older  On routes  New
    Front       Hall     outside    900       180       150  pass          50  pass
    Lobby door  Hall     Lobby      900       180       150  pass          50  pass
    Side door   Hall     Passage    900       180       150  pass          50  pass
    Back        Lobby    outside    900       180         0  pass          50  pass
    Gate        Passage  outside    100        20         0  pass          50  FAIL  overlooked

    With every exit open: FAIL
      At exits: 150 (Front: 50, Back: 50, Gate: 50)
      No route: 0
      Overloaded: Gate carries 50, capacity 20 (overlooked)
        Fed by: Hall

    With Front unavailable: FAIL
      At exits: 150 (Back: 75, Gate: 75)
      No route: 0
      Overloaded: Gate carries 75, capacity 20 (overlooked)
        Fed by: Hall

    With Back unavailable: FAIL
      At exits: 150 (Front: 75, Gate: 75)
      No route: 0
      Overloaded: Gate carries 75, capacity 20 (overlooked)
        Fed by: Hall

    With Gate unavailable: pass
      At exits: 150 (Front: 75, Back: 75)
      No route: 0

    Doors that the older check overlooked
      Gate: with every exit open; with Front unavailable; with Back unavailable

    Result: FAIL with every exit open; with Front unavailable; with Back unavailable

    """
  expect command.run(hall_with_a_gate) == CommandResult { exit_code: 1, stdout }
}

test "a hall with a narrow gate passes if directed" with scenarios {
  stdout = """
    Room loads
    Room   Use   Area  People
    Hall   hall   150     150
    Total                 150

    Doors, with every exit open
    Door        From     To       Width  Capacity  Own room  Older  On routes  New
    Front       Hall     outside    900       180       150  pass          80  pass
    Lobby door  Hall     Lobby      900       180       150  pass          50  pass
    Side door   Hall     Passage    900       180       150  pass          20  pass
    Back        Lobby    outside    900       180         0  pass          50  pass
    Gate        Passage  outside    100        20         0  pass          20  pass

    With every exit open: pass if directed
      At exits: 150 (Front: 80, Back: 50, Gate: 20)
      No route: 0
      Directed: Front carries 80 instead of 50
      Directed: Side door carries 20 instead of 50
      Directed: Gate carries 20 instead of 50

    With Front unavailable: pass if directed
      At exits: 150 (Back: 130, Gate: 20)
      No route: 0
      Directed: Lobby door carries 130 instead of 75
      Directed: Side door carries 20 instead of 75
      Directed: Back carries 130 instead of 75
      Directed: Gate carries 20 instead of 75

    With Back unavailable: pass if directed
      At exits: 150 (Front: 130, Gate: 20)
      No route: 0
      Directed: Front carries 130 instead of 75
      Directed: Side door carries 20 instead of 75
      Directed: Gate carries 20 instead of 75

    With Gate unavailable: pass
      At exits: 150 (Front: 75, Back: 75)
      No route: 0

    Doors that the older check overlooked
      None

    Result: pass if directed with every exit open; with Front unavailable; with Back unavailable

    """
  expect command.run(hall_with_a_gate, arguments: "--directed code plan")
    == CommandResult { exit_code: 0, stdout }
}

test "the result names just the cases that needed directing" with scenarios {
  plan = `
    {"rooms": [{"name": "Hall", "use": "hall", "area": 120}],
     "corridors": ["Passage"],
     "doors": [{"name": "Front", "from": "Hall", "to": "outside", "width": 900},
               {"name": "Back", "from": "Hall", "to": "outside", "width": 500},
               {"name": "Side door", "from": "Hall", "to": "Passage", "width": 600},
               {"name": "Gate", "from": "Passage", "to": "outside", "width": 200}]}
    `
  stdout = """
    Room loads
    Room   Use   Area  People
    Hall   hall   120     120
    Total                 120

    Doors, with every exit open
    Door       From     To       Width  Capacity  Own room  Older  On routes  New
    Front      Hall     outside    900       180       120  pass          54  pass
    Back       Hall     outside    500       100       120  FAIL          30  pass  cleared
    Side door  Hall     Passage    600       120       120  pass          36  pass
    Gate       Passage  outside    200        40         0  pass          36  pass

    With every exit open: pass
      At exits: 120 (Front: 54, Back: 30, Gate: 36)
      No route: 0

    With Front unavailable: pass if directed
      At exits: 120 (Back: 80, Gate: 40)
      No route: 0
      Directed: Back carries 80 instead of 55
      Directed: Side door carries 40 instead of 65
      Directed: Gate carries 40 instead of 65

    With Back unavailable: pass if directed
      At exits: 120 (Front: 80, Gate: 40)
      No route: 0
      Directed: Front carries 80 instead of 72
      Directed: Side door carries 40 instead of 48
      Directed: Gate carries 40 instead of 48

    With Gate unavailable: pass
      At exits: 120 (Front: 77, Back: 43)
      No route: 0

    Doors that the older check overlooked
      None

    Result: pass if directed with Front unavailable; with Back unavailable

    """
  expect command.run(plan, arguments: "code plan --directed")
    == CommandResult { exit_code: 0, stdout }
}

test "a split by width that fits stands" with scenarios {
  plan = `
    {"rooms": [{"name": "Hall", "use": "hall", "area": 150}],
     "corridors": [],
     "doors": [{"name": "Front", "from": "Hall", "to": "outside", "width": 900},
               {"name": "Back", "from": "Hall", "to": "outside", "width": 750}]}
    `
  stdout = """
    Room loads
    Room   Use   Area  People
    Hall   hall   150     150
    Total                 150

    Doors, with every exit open
    Door   From  To       Width  Capacity  Own room  Older  On routes  New
    Front  Hall  outside    900       180       150  pass          82  pass
    Back   Hall  outside    750       150       150  pass          68  pass

    With every exit open: pass
      At exits: 150 (Front: 82, Back: 68)
      No route: 0

    With Front unavailable: pass
      At exits: 150 (Back: 150)
      No route: 0

    With Back unavailable: pass
      At exits: 150 (Front: 150)
      No route: 0

    Doors that the older check overlooked
      None

    Result: pass

    """
  expect command.run(plan, arguments: "--directed code plan")
    == CommandResult { exit_code: 0, stdout }
}

test "the example can be directed with every exit open, and is too small without one"
    with scenarios {
  stdout = """
    Room loads
    Room     Use        Area  People
    Hall     assembly    180     240
    Class 1  classroom    90      45
    Class 2  classroom    75      38
    Office   office       32       4
    Total                        327

    Doors, with every exit open
    Door           From      To        Width  Capacity  Own room  Older  On routes  New
    Hall door      Hall      Lobby      1500       300       240  pass         133  pass
    Stage exit     Hall      outside     900       180       240  FAIL         107  pass  cleared
    Class 1 door   Class 1   Corridor    850       170        45  pass          45  pass
    Class 2 door   Class 2   Corridor    850       170        38  pass          38  pass
    Office door    Office    Lobby       800       160         4  pass           4  pass
    Corridor door  Corridor  Lobby       900       180         0  pass          83  pass
    Main exit      Lobby     outside    1100       220         0  pass         220  pass

    With every exit open: pass if directed
      At exits: 327 (Stage exit: 107, Main exit: 220)
      No route: 0
      Directed: Hall door carries 133 instead of 150
      Directed: Stage exit carries 107 instead of 90
      Directed: Main exit carries 220 instead of 237

    With Stage exit unavailable: FAIL
      At exits: 327 (Main exit: 327)
      No route: 0
      Overloaded: Main exit carries 327, capacity 220 (overlooked)
        Fed by: Hall, Class 1, Class 2, Office
      Bottleneck: load 327, capacity 220, short by 107
        Rooms: Hall, Class 1, Class 2, Office
        Doors: Main exit

    With Main exit unavailable: FAIL
      At exits: 240 (Stage exit: 240)
      No route: 87 (Class 1: 45, Class 2: 38, Office: 4)
      Overloaded: Stage exit carries 240, capacity 180
        Fed by: Hall
      Bottleneck: load 240, capacity 180, short by 60
        Rooms: Hall
        Doors: Stage exit

    Doors that the older check overlooked
      Main exit: with Stage exit unavailable

    Result: FAIL with Stage exit unavailable; with Main exit unavailable

    """
  expect command.run(example_plan, example_code, arguments: "--directed code plan")
    == CommandResult { exit_code: 1, stdout }
}

test "separate bottlenecks are named separately, and each is as small as it can be" with scenarios {
  plan = `
    {"rooms": [{"name": "Hall", "use": "hall", "area": 400},
               {"name": "Gallery", "use": "hall", "area": 30},
               {"name": "Studio", "use": "hall", "area": 200},
               {"name": "Office", "use": "hall", "area": 10}],
     "corridors": ["Lobby"],
     "doors": [{"name": "Hall door", "from": "Hall", "to": "Lobby", "width": 1100},
               {"name": "Main exit", "from": "Lobby", "to": "outside", "width": 1100},
               {"name": "Gallery door", "from": "Gallery", "to": "Studio", "width": 800},
               {"name": "Studio exit", "from": "Studio", "to": "outside", "width": 900},
               {"name": "Office door", "from": "Office", "to": "Studio", "width": 800},
               {"name": "Office exit", "from": "Office", "to": "outside", "width": 800}]}
    `
  stdout = """
    Room loads
    Room     Use   Area  People
    Hall     hall   400     400
    Gallery  hall    30      30
    Office   hall    10      10
    Studio   hall   200     200
    Total                   640

    Doors, with every exit open
    Door          From     To       Width  Capacity  Own room  Older  On routes  New
    Hall door     Hall     Lobby     1100       220       400  FAIL         400  FAIL
    Gallery door  Gallery  Studio     800       160        30  pass          30  pass
    Office door   Office   Studio     800       160        10  pass           5  pass
    Office exit   Office   outside    800       160        10  pass           5  pass
    Studio exit   Studio   outside    900       180       200  FAIL         235  FAIL
    Main exit     Lobby    outside   1100       220         0  pass         400  FAIL  overlooked

    With every exit open: FAIL
      At exits: 640 (Office exit: 5, Studio exit: 235, Main exit: 400)
      No route: 0
      Overloaded: Hall door carries 400, capacity 220
        Fed by: Hall
      Overloaded: Studio exit carries 235, capacity 180
        Fed by: Gallery, Office, Studio
      Overloaded: Main exit carries 400, capacity 220 (overlooked)
        Fed by: Hall
      Bottleneck: load 400, capacity 220, short by 180
        Rooms: Hall
        Doors: Hall door
      Bottleneck: load 230, capacity 180, short by 50
        Rooms: Gallery, Studio
        Doors: Studio exit

    With Office exit unavailable: FAIL
      At exits: 640 (Studio exit: 240, Main exit: 400)
      No route: 0
      Overloaded: Hall door carries 400, capacity 220
        Fed by: Hall
      Overloaded: Studio exit carries 240, capacity 180
        Fed by: Gallery, Office, Studio
      Overloaded: Main exit carries 400, capacity 220 (overlooked)
        Fed by: Hall
      Bottleneck: load 400, capacity 220, short by 180
        Rooms: Hall
        Doors: Hall door
      Bottleneck: load 240, capacity 180, short by 60
        Rooms: Gallery, Office, Studio
        Doors: Studio exit

    With Studio exit unavailable: FAIL
      At exits: 410 (Office exit: 10, Main exit: 400)
      No route: 230 (Gallery: 30, Studio: 200)
      Overloaded: Hall door carries 400, capacity 220
        Fed by: Hall
      Overloaded: Main exit carries 400, capacity 220 (overlooked)
        Fed by: Hall
      Bottleneck: load 400, capacity 220, short by 180
        Rooms: Hall
        Doors: Hall door

    With Main exit unavailable: FAIL
      At exits: 240 (Office exit: 5, Studio exit: 235)
      No route: 400 (Hall: 400)
      Overloaded: Studio exit carries 235, capacity 180
        Fed by: Gallery, Office, Studio
      Bottleneck: load 230, capacity 180, short by 50
        Rooms: Gallery, Studio
        Doors: Studio exit

    Doors that the older check overlooked
      Main exit: with every exit open; with Office exit unavailable; with Studio exit unavailable

    Result: FAIL with every exit open; with Office exit unavailable; with Studio exit unavailable; with Main exit unavailable

    """
  expect command.run(plan, arguments: "--directed code plan")
    == CommandResult { exit_code: 1, stdout }
}

test "a directed case still fails if anyone has no route" with scenarios {
  plan = `
    {"rooms": [{"name": "Cafe", "use": "hall", "area": 100},
               {"name": "Shop", "use": "hall", "area": 60},
               {"name": "Store", "use": "hall", "area": 2}],
     "corridors": ["Arcade"],
     "doors": [{"name": "Cafe door", "from": "Cafe", "to": "Arcade", "width": 900},
               {"name": "Shop door", "from": "Shop", "to": "Arcade", "width": 900},
               {"name": "Shop exit", "from": "Shop", "to": "outside", "width": 900},
               {"name": "Arcade exit", "from": "Arcade", "to": "outside", "width": 500}]}
    `
  stdout = """
    Room loads
    Room   Use   Area  People
    Cafe   hall   100     100
    Shop   hall    60      60
    Store  hall     2       2
    Total                 162

    Doors, with every exit open
    Door         From    To       Width  Capacity  Own room  Older  On routes  New
    Cafe door    Cafe    Arcade     900       180       100  pass         100  pass
    Shop door    Shop    Arcade     900       180        60  pass           0  unused
    Shop exit    Shop    outside    900       180        60  pass          60  pass
    Arcade exit  Arcade  outside    500       100         0  pass         100  pass

    With every exit open: FAIL
      At exits: 160 (Shop exit: 60, Arcade exit: 100)
      No route: 2 (Store: 2)
      Directed: Shop door carries 0 instead of 30
      Directed: Shop exit carries 60 instead of 30
      Directed: Arcade exit carries 100 instead of 130

    With Shop exit unavailable: FAIL
      At exits: 160 (Arcade exit: 160)
      No route: 2 (Store: 2)
      Overloaded: Arcade exit carries 160, capacity 100 (overlooked)
        Fed by: Cafe, Shop
      Bottleneck: load 160, capacity 100, short by 60
        Rooms: Cafe, Shop
        Doors: Arcade exit

    With Arcade exit unavailable: FAIL
      At exits: 60 (Shop exit: 60)
      No route: 102 (Cafe: 100, Store: 2)

    Doors that the older check overlooked
      Arcade exit: with Shop exit unavailable

    Result: FAIL with every exit open; with Shop exit unavailable; with Arcade exit unavailable

    """
  expect command.run(plan, arguments: "code plan --directed")
    == CommandResult { exit_code: 1, stdout }
}

test "a building can be one person short, at doors that aren't side by side" with scenarios {
  plan = `
    {"rooms": [{"name": "Hall", "use": "hall", "area": 201}],
     "corridors": ["Lobby", "Passage"],
     "doors": [{"name": "Front", "from": "Hall", "to": "outside", "width": 909},
               {"name": "Lobby door", "from": "Hall", "to": "Lobby", "width": 904},
               {"name": "Side door", "from": "Hall", "to": "Passage", "width": 900},
               {"name": "Back", "from": "Lobby", "to": "outside", "width": 1200},
               {"name": "Gate", "from": "Passage", "to": "outside", "width": 104}]}
    `
  stdout = """
    Room loads
    Room   Use   Area  People
    Hall   hall   201     201
    Total                 201

    Doors, with every exit open
    Door        From     To       Width  Capacity  Own room  Older  On routes  New
    Front       Hall     outside    909       181       201  FAIL         114  pass  cleared
    Lobby door  Hall     Lobby      904       180       201  FAIL          67  pass  cleared
    Side door   Hall     Passage    900       180       201  FAIL          20  pass  cleared
    Back        Lobby    outside   1200       240         0  pass          67  pass
    Gate        Passage  outside    104        20         0  pass          20  pass

    With every exit open: pass if directed
      At exits: 201 (Front: 114, Back: 67, Gate: 20)
      No route: 0
      Directed: Front carries 114 instead of 67
      Directed: Side door carries 20 instead of 67
      Directed: Gate carries 20 instead of 67

    With Front unavailable: FAIL
      At exits: 201 (Back: 101, Gate: 100)
      No route: 0
      Overloaded: Gate carries 100, capacity 20 (overlooked)
        Fed by: Hall
      Bottleneck: load 201, capacity 200, short by 1
        Rooms: Hall
        Doors: Lobby door, Gate

    With Back unavailable: pass if directed
      At exits: 201 (Front: 181, Gate: 20)
      No route: 0
      Directed: Front carries 181 instead of 101
      Directed: Side door carries 20 instead of 100
      Directed: Gate carries 20 instead of 100

    With Gate unavailable: pass
      At exits: 201 (Front: 101, Back: 100)
      No route: 0

    Doors that the older check overlooked
      Gate: with Front unavailable

    Result: FAIL with Front unavailable

    """
  expect command.run(plan, arguments: "--directed code plan")
    == CommandResult { exit_code: 1, stdout }
}

test "a door with no room for even one person is still among a bottleneck's doors" with scenarios {
  plan = `
    {"rooms": [{"name": "Hall", "use": "hall", "area": 200}],
     "corridors": [],
     "doors": [{"name": "Front", "from": "Hall", "to": "outside", "width": 900},
               {"name": "Hatch", "from": "Hall", "to": "outside", "width": 4}]}
    `
  stdout = """
    Room loads
    Room   Use   Area  People
    Hall   hall   200     200
    Total                 200

    Doors, with every exit open
    Door   From  To       Width  Capacity  Own room  Older  On routes  New
    Front  Hall  outside    900       180       200  FAIL         200  FAIL
    Hatch  Hall  outside      4         0       200  FAIL           0  unused

    With every exit open: FAIL
      At exits: 200 (Front: 200, Hatch: 0)
      No route: 0
      Overloaded: Front carries 200, capacity 180
        Fed by: Hall
      Bottleneck: load 200, capacity 180, short by 20
        Rooms: Hall
        Doors: Front, Hatch

    With Front unavailable: FAIL
      At exits: 200 (Hatch: 200)
      No route: 0
      Overloaded: Hatch carries 200, capacity 0
        Fed by: Hall
      Bottleneck: load 200, capacity 0, short by 200
        Rooms: Hall
        Doors: Hatch

    With Hatch unavailable: FAIL
      At exits: 200 (Front: 200)
      No route: 0
      Overloaded: Front carries 200, capacity 180
        Fed by: Hall
      Bottleneck: load 200, capacity 180, short by 20
        Rooms: Hall
        Doors: Front

    Doors that the older check overlooked
      None

    Result: FAIL with every exit open; with Front unavailable; with Hatch unavailable

    """
  expect command.run(plan, arguments: "--directed code plan")
    == CommandResult { exit_code: 1, stdout }
}
