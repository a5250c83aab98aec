Room loads
Room     Use        Area  People
Hall     assembly    180     240
Class 1  classroom    90      45
Class 2  classroom    75      38
Office   office       32       4
Total                        327

Doors, with every exit open
Door           From      To        Width  Capacity  Own room  Older  On routes  New
Hall door      Hall      Lobby      1500       300       240  pass         150  pass
Stage exit     Hall      outside     900       180       240  FAIL          90  pass  cleared
Class 1 door   Class 1   Corridor    850       170        45  pass          45  pass
Class 2 door   Class 2   Corridor    850       170        38  pass          38  pass
Office door    Office    Lobby       800       160         4  pass           4  pass
Corridor door  Corridor  Lobby       900       180         0  pass          83  pass
Main exit      Lobby     outside    1100       220         0  pass         237  FAIL  overlooked

With every exit open: FAIL
  At exits: 327 (Stage exit: 90, Main exit: 237)
  No route: 0
  Overloaded: Main exit carries 237, capacity 220 (overlooked)
    Fed by: Hall, Class 1, Class 2, Office

With Stage exit unavailable: FAIL
  At exits: 327 (Main exit: 327)
  No route: 0
  Overloaded: Main exit carries 327, capacity 220 (overlooked)
    Fed by: Hall, Class 1, Class 2, Office

With Main exit unavailable: FAIL
  At exits: 240 (Stage exit: 240)
  No route: 87 (Class 1: 45, Class 2: 38, Office: 4)
  Overloaded: Stage exit carries 240, capacity 180
    Fed by: Hall

Doors that the older check overlooked
  Main exit: with every exit open; with Stage exit unavailable

Result: FAIL with every exit open; with Stage exit unavailable; with Main exit unavailable
