# Room occupancy and exits
This command is for building inspectors. It checks each door of a building against everyone who
passes through it on the way out, and lists the doors that a room-by-room check overlooks.

That older check is a Python module, older/occupancy.py. It works out how many people each room
holds, and checks each door alone against the room that it leaves. This command calls it, and then
carries those people along your routes, through corridors and shared lobbies. It compares the two
verdicts on each door, and repeats its own check with each exit unavailable.

## Running it
You need Stet, Python 3.11 or later and a C compiler. These commands build the program, and check a
small community centre. If you move the program, keep the folder main.foreign beside it.

    stet build
    tmp/main example/code.json example/centre.json

The centre fails. Its main exit can't take everyone who gathers in the lobby, and it can't do without
either exit. The next two sections go through its two files and its report.

The exit code is 0 if the building passes, and 1 if it fails. It's 2 if the check couldn't be made,
and then standard error says why.

## Writing the two files
The first file has the factors from your building code. Any units will do if the plan uses the same
ones, but nothing checks that it does. These are square metres and millimetres, and come from no real
code.

```json
{
  "area_per_person": { "office": 10, "classroom": 2, "assembly": 0.75 },
  "width_per_person": 5
}
```

A room's *load* is how many people it holds, which is its area divided by the factor for its use,
rounded up. A door's *capacity* is its width divided by the width per person, rounded down. No other
rule of your code is checked, such as a least width or a longest distance.

The second file is the plan. It lists the rooms and the corridors, which are both called *spaces*,
and the doors between them.

```json
{
  "rooms": [
    { "name": "Hall", "use": "assembly", "area": 180 },
    { "name": "Class 1", "use": "classroom", "area": 90 },
    { "name": "Class 2", "use": "classroom", "area": 75 },
    { "name": "Office", "use": "office", "area": 32 }
  ],
  "corridors": ["Corridor", "Lobby"],
  "doors": [
    { "name": "Hall door", "from": "Hall", "to": "Lobby", "width": 1500 },
    { "name": "Stage exit", "from": "Hall", "to": "outside", "width": 900 },
    { "name": "Class 1 door", "from": "Class 1", "to": "Corridor", "width": 850 },
    { "name": "Class 2 door", "from": "Class 2", "to": "Corridor", "width": 850 },
    { "name": "Office door", "from": "Office", "to": "Lobby", "width": 800 },
    { "name": "Corridor door", "from": "Corridor", "to": "Lobby", "width": 900 },
    { "name": "Main exit", "from": "Lobby", "to": "outside", "width": 1100 }
  ]
}
```

- The doors are the routes. People go through each in one direction, and never walk back. A door to
  `outside` is a *final exit*.
- Circular routes are refused, so write a corridor that can be left at either end as one space with
  two doors.
- A plan with no rooms is refused, since nobody would be counted.
- Nobody starts in a corridor. Write a lobby that has its own occupants as a room, since routes may
  pass through rooms too.
- A name is refused if it begins or ends with a space, even a no-break one. Spaces and commas inside
  it are fine.
- Other names that merely look alike are accepted, as different rooms or doors. They might differ by
  a doubled space inside, a letter from another alphabet, or an invisible character such as a
  zero-width space, even at the end. So check that each door in the report is a real one.

### Stairs
If your code asks for a different width per person on stairs, add that factor.

```json
{ "area_per_person": { "office": 10 }, "width_per_person": 5, "stair_width_per_person": 7.6 }
```

Write each flight as a door, with its real width and `"stair": true`. A final exit can be one too.

```json
{ "name": "Lower flight", "from": "Landing", "to": "Lobby", "width": 1100, "stair": true }
```

Its capacity is its width divided by the stair factor, rounded down. Here that's 144, where a door
as wide takes 220. A plan with a stair is refused if the code has no stair factor, and the factor
changes nothing in a plan with no stairs. The report names any stairs after the table of doors, so
check that none is missing.

    Stairs, at 7.6 per person: Upper flight, Lower flight

## Reading the report
This is the report on the centre.

    Room loads
    Room     Use        Area  People
    Hall     assembly    180     240
    Class 1  classroom    90      45
    Class 2  classroom    75      38
    Office   office       32       4
    Total                        327

    Doors, with every exit open
    Door           From      To        Width  Capacity  Own room  Older  On routes  New
    Hall door      Hall      Lobby      1500       300       240  pass         150  pass
    Stage exit     Hall      outside     900       180       240  FAIL          90  pass  cleared
    Class 1 door   Class 1   Corridor    850       170        45  pass          45  pass
    Class 2 door   Class 2   Corridor    850       170        38  pass          38  pass
    Office door    Office    Lobby       800       160         4  pass           4  pass
    Corridor door  Corridor  Lobby       900       180         0  pass          83  pass
    Main exit      Lobby     outside    1100       220         0  pass         237  FAIL  overlooked

    With every exit open: FAIL
      At exits: 327 (Stage exit: 90, Main exit: 237)
      No route: 0
      Overloaded: Main exit carries 237, capacity 220 (overlooked)
        Fed by: Hall, Class 1, Class 2, Office

    With Stage exit unavailable: FAIL
      At exits: 327 (Main exit: 327)
      No route: 0
      Overloaded: Main exit carries 327, capacity 220 (overlooked)
        Fed by: Hall, Class 1, Class 2, Office

    With Main exit unavailable: FAIL
      At exits: 240 (Stage exit: 240)
      No route: 87 (Class 1: 45, Class 2: 38, Office: 4)
      Overloaded: Stage exit carries 240, capacity 180
        Fed by: Hall

    Doors that the older check overlooked
      Main exit: with every exit open; with Stage exit unavailable

    Result: FAIL with every exit open; with Stage exit unavailable; with Main exit unavailable

In the table of doors, `Older` is the older check's verdict on the people under `Own room`. `New` is
this command's verdict on the people under `On routes`, which is the door's *count*.

A door is *overloaded* if its count is over its capacity, and *unused* if nobody takes it. It's
*overlooked* if the older check passes it and the new one fails it, and *cleared* if it's the other
way round.

After the tables come the *cases*. Each is one check of the building, with every exit open or with
one unavailable. A case fails if a door is overloaded, or if anyone has no route to an open exit. The
building passes only if every case does.

## What a verdict means
- **Only final exits are made unavailable, one at a time.** So a building whose people have one exit
  always fails, but a floor with a single stair can pass if its lobby has two exits. A pass says
  nothing about a blocked stair or inner door, or about losing two exits at once.
- **Losing an exit earns no allowance.** The other doors have to carry everyone, each at its usual
  width per person. If your code asks for less, such as half of the capacity, a building can fail
  here and still meet it.
- **People don't look ahead.** A crowd divides by width between the doors that still lead to an open
  exit, even if there's a narrow door further on. So a hall that passes with two wide exits can fail
  once you add a third route with a narrow gate. A fail doesn't show that the crowd couldn't fit some
  other way, unless you use `--directed`, which is described below.
- **People go by width, even at a stair.** So a stair can be overloaded while the door beside it has
  room to spare.
- **The older check knows nothing of stairs.** It tests one as it does any door, so a stair can be
  overlooked even when only its own room uses it.
- **Counts are rounded to whole people, and that can add up.** Ten rooms of 21, each with equal doors
  to two corridors, send 110 one way and 100 the other if both ways have room. And a verdict within
  one person of a capacity can depend on the order of the doors in the plan. The next section has the
  rule.
- **A report can be very long.** Every case names all the rooms feeding each overloaded door. For a
  failing plan with hundreds of exits, that can come to hundreds of megabytes or more.

## How people are rounded
A door's *exact share* is what it would carry if every crowd along the way divided by width, in
fractions of a person. One that's within a millionth of a whole number may be taken as that number. A
door is *too narrow* if its exact share, rounded down, is over its capacity.

A *sharing* is any way to take everyone who has a route to an open exit, in whole people, along your
routes. It *fits* if no door carries more than its capacity.

The *first counts* round each crowd to whole people in its own space. The people left over by
rounding down skip a door or stair that's exactly full, if the doors out of that space have room for
everyone. Then, in each case, the first of these steps that applies gives the counts:
1. If the first counts overload just the doors that are too narrow, they stand.
2. If some sharing fits, and gives every door at least its exact share rounded down, it's used.
3. Every door gets its exact share rounded up or down, and the case fails. Only here can rounding up
   overload a door although the doors beside it have room.

Where there's a choice, the sharing that changes the first counts least is used. The result is called
the *split by width*.

So if 100 offices of 3 each have a door of 900 to one stair and a door of 850 to another, the second
stair's exact share is 145.7. If it has room for 105, it carries 145 and fails.

## Too small, or only in need of directing?
Add `--directed`, before or after the two files. In each case where the split by width overloads a
door, the command then looks for a sharing that fits.

    tmp/main --directed example/code.json example/centre.json

If any sharing fits, the report uses the one that changes the doors' counts least, and lists the
changes. The case still fails if anyone has no route.

    With every exit open: pass if directed
      At exits: 327 (Stage exit: 107, Main exit: 220)
      No route: 0
      Directed: Hall door carries 133 instead of 150
      Directed: Stage exit carries 107 instead of 90
      Directed: Main exit carries 220 instead of 237

If none fits, the report keeps the split by width, and adds the *bottlenecks*, which are where the
building is too small. These rooms hold more people than these doors can take, however they're
directed.

      Bottleneck: load 327, capacity 220, short by 107
        Rooms: Hall, Class 1, Class 2, Office
        Doors: Main exit

If no case fails, the exit code is 0, and the last line names any that needed directing. Keep two
things in mind:
- **`pass if directed` relies on signs or stewards.** Left to themselves, the crowds would overload a
  door. Each unavailable exit may need different directions, and the exit code is 0 all the same.
- **Widening one bottleneck may uncover another,** further along the route or before it. So run the
  check again after each change.

NOTES.md has the finer rules.

## What's proved
The proofs begin once the two files have been read, and stop before the results are turned into
text. They don't cover the Python, and don't rule out a crash. A crash in the command itself would
exit with 101, or with 102 if it ran out of memory.

These hold for any plan that's accepted:
- It has at least one room.
- No two rooms or corridors, and no two doors, have names that differ only by spaces at their ends.
- Every room, corridor and door is kept, once each, and nothing is added. A room keeps its own use,
  area and factor, a door keeps its own ends and width, and the width per person is the code's.
- Every door that's marked as a stair has the code's stair factor, and no other door has.
- Python is asked about those rooms and doors, and its answer reaches the new check unchanged.

These hold in every case, for any building and any loads:
- The people at the final exits and the people with no route add up to the rooms' loads. Whoever
  starts in a space or enters it either leaves by one of its doors or is counted as having no route.
- The people with no route are exactly those whose own room has none, and nobody leaves by the
  unavailable exit.
- A crowd only takes doors that still lead to an open exit.
- A door whose exact share is a whole person or more over its capacity is found to be overloaded,
  unless the case is directed.
- A door whose exact share is within its capacity is never found to be overloaded.
- Unless the case is directed, its counts follow the three steps in "How people are rounded", and no
  other sharing that the step allows changes less.
- In the first counts, a crowd divides between all of its doors by their widths, and is rounded
  exactly as NOTES.md says. Capacities affect that only where a stair and an ordinary door leave the
  same space.
- In the first counts, if the doors that a crowd can take out of a space have room for it, none of
  them is overloaded, unless there are both stairs and ordinary doors. Then one's portion can be too
  large for it even when rounded down, and it still takes that many.
- Every door whose count is over its capacity is found to be overloaded, once, and no other door is.
- An overloaded door has at least one room feeding it. Those rooms are exactly the occupied ones from
  which doors in use lead there, once each.
- A stair that carries more people than the stair factor allows is always found to be overloaded.
- A case passes exactly when no door is overloaded and every occupied room has a route.

All of that holds with `--directed` too, so directing never loses or invents anyone, or uses an
unavailable exit. These hold as well:
- Without the option, or if the split by width fits, nobody is directed and no bottleneck is named.
- Directed counts overload no door, and no sharing that fits changes less.
- With the option, a door is found to be overloaded only if no sharing fits. Then there's at least
  one bottleneck.
- A bottleneck's doors are exactly those that lead out of its spaces toward an open exit. Its load
  and its capacity are their true totals, and the load is the greater.

The search for a sharing or a bottleneck isn't proved. All that's said here of the counts in steps 2
and 3, of directed counts and of bottlenecks rests on checks of its answer, which are made on every
run.

These hold for a run whose arguments are accepted:
- The exit code is 0 if the building passes with every exit open and with each one unavailable, and
  1 if it fails in any of those cases. If the check or its report stops with an error, it's 2.
- There's no verdict, and so no pass, unless at least one person was counted. That rests on a check
  of Python's answer, which is made on every run.
- For the report's closing list, a door is recorded as overlooked in a case exactly when it's
  overloaded in that case and the older check passes it.

## What's checked on every run
If one of these checks fails, there's no verdict, and the exit code is 2:
- No name begins or ends with a space, and no route is circular.
- Python gave one answer for each room and door, with no negative load, and a total that's above 0
  and can be counted.

Only a bug could make one of these fail, and the command would then crash:
- Each exact share was worked out to within a millionth.
- The counts from each search keep everyone, are within their bounds and change least. If the search
  found none, then none could be within those bounds.
- Each bottleneck really is too full.

## What's only tested
Tests, and no proofs, cover these:
- The Python module, its loads and its verdicts, and that the exit code is 2 if it crashes.
- Reading the command line and the files, that a valid plan is accepted, and the reason given for
  refusing one.
- Which characters count as spaces.
- That a stair factor changes nothing in the report on a plan with no stairs.
- The order in which rooms and doors are listed.
- That the search always ends with an answer that passes its checks, and the same one each time, and
  that step 3 always finds a sharing.
- That the bottlenecks are the smallest set with the greatest shortfall, and how that's divided.
- All of the printed report, including the table of the two verdicts, which doors are *cleared*,
  which cases are said to pass if directed, and the line that names the stairs.

One test compares the whole report and the exit code with those of a slow model, in which people
walk out one at a time. It varies the factors, the routes, the stairs and the plan's order, in plans
of five spaces and up to twelve doors. The model works out the shares in exact fractions, finds the
least change one person at a time, and tries every set of spaces for the bottlenecks. Scripts run a
tower of 10,000 rooms and 20 exits, which takes about two seconds, and check that large plans stay
quick when every door is overloaded.

One script runs towers of 2,000 rooms and 20 exits whose first counts don't stand, with up to nearly
the most people that can be counted. With two stairwells, each takes about a second or less, even on
2,000 floors. Twenty stairwells on that many floors, which is 80,000 doors, can take 10 to 20 seconds.

Another script directs towers of 2,000 rooms and 20 exits, with up to three trillion people. With 100
floors that takes under a second. The time grows with the length of the routes and not with the
crowd, so the same rooms on 500 floors can take 7 seconds, and on 2,000 floors 20.

## Changing the program
Run `stet test` as you work. A change is ready when `stet prove --thorough` and
`stet test --thorough --scripts` pass.

NOTES.md numbers the rules that must always hold. Their claims have the same numbers, so a search of
src/ for `Rule 4:` finds those for rule 4. Most are on `Trial.run`, which works out one case.

| Job | Modules in src/ |
|-|-|
| Reading the files, and putting the plan in order | main, inputs, building, listing |
| Calling Python | older |
| Running a case, and finding its overloaded doors | trials, overloads |
| Accounting for everyone, in any sharing | evacuation, routes |
| The split by width | rounding, first_counts, crowds, shares |
| `--directed` | directing, bottlenecks |
| The search for a sharing, and the check of its answer | rerouting, nearest |
| Terms for claims | sharings, positions |
| Printing | report |

| To test | Add to | With the helpers in |
|-|-|-|
| One module | The .tests file beside it | src/sketch.tests |
| What the command accepts or refuses | src/main.tests | src/command.tests |
| What a report says | The file for its topic in src/reports/ | src/command.tests |
| Many plans against the slow model | src/model/agreement.tests | The rest of src/model/ |
| A large plan, or speed | A script in test/ | test/program.py |
