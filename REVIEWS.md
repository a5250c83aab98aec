# Reviews
The owner has decided every point that these two reviews raised. README.md and NOTES.md give the
rules as they now are.

## 2027-01-07, at c60114d (after stairs)
**No bug found.** All of this was tried on the built program:
- The 24 given cases, and 1,500 random plans of up to nine spaces with stairs, with and without
  `--directed`. Every report and exit code agreed with a separate model of NOTES.md's rules. That
  took in 883 directed cases, each checked for the least change, and 3,049 with bottlenecks.
- Numbers at and past their limits, exponents, `null`, repeated and misspelled fields, and names that
  are invisible, in other scripts, or like lines of the report.
- Files that are empty, cut short, doubled, swapped, not UTF-8, linked or piped. A full disk, a
  missing main.foreign, and a stray occupancy.py in the working folder.
- Towers of 2,000 rooms with 20 stairwells and up to 200 floors, a mesh, 2,001 exits, 100,000 rooms,
  and a route and a circle of 50,000 doors. The slowest took 3 seconds.

### For the owner to decide
Each of these does what NOTES.md or README.md says, but could mislead an inspector. The factors are
5 at a door and 7.6 on a stair, and each Lobby has two exits of 2000.

1. **Rounding adds up along a route, so the order of the doors can decide the verdict.** Ten rooms of
   21 people each have a door of 900 to corridor East and one to corridor West. Each corridor has a
   stair to the Lobby. Exact halves would put 105 on each stair, but every room's odd person takes
   the door that's listed first, so the stairs carry 110 and 100.
   - With an East stair of 900 and a West one of 760 (capacity 100), it's `Result: pass` and exit
     code 0 if the East doors are listed first. The same building fails if the West doors are.
   - With two stairs of 800 (capacity 105), it fails either way, by rounding alone. So rule 3 in
     NOTES.md holds only among the doors out of one space.

   Should ties keep going the same way? README.md now warns of this.
2. **A stair can pass where the ticket's split, "just as they do today", would fail it.** This is
   NOTES.md's open question, and it changes the exit code. A hall of 263 has a stair of 1200
   (capacity 157) and a door of 800, both to the Lobby. Width alone puts 158 on the stair. The program
   puts 157 there and gives `Result: pass`, with no word of directing even under `--directed`. It can
   move more than one person: of 1,053, a stair of 6000 beside two doors of 1000 takes 789, not 791.
3. **A copied exit whose name only looks the same still gives a pass.** A hall of 150 passes on two
   exits of 900 that are both shown as `Main exit`, if one has a no-break space inside. So it does
   with `Front` and `Front` plus U+200B, or `Entrée` with its accent encoded in two ways. An earlier
   ticket accepted this limit.
4. **Losing a stair inside the building is never tried.** A hall of 144 whose only way out is one
   stair of 1100 to the Lobby passes. That was settled before a plan could mark its stairs.

## 2027-01-07, at 22762c2 (a second look, at what the first left out)
**No bug found.** All of this was tried on the built program:
- 1,000 random plans of 12 to 90 spaces under `--directed`, with stairs, decimal factors, and rooms
  of up to hundreds of millions. Each report and exit code agreed with a separate model that uses
  another flow solver. That took in 11,833 directed cases, each checked for the least change, and
  9,886 with bottlenecks, of which 3,819 had several.
- 300 such plans with no stairs, against a build from before stairs (7246cac). The reports and exit
  codes were identical, with and without `--directed` or a stair factor.
- The command line: the option repeated, misspelled or between the files, and odd file names. Also an
  empty environment, Python's own variables, the program linked or copied elsewhere, closed streams,
  40 runs at once, and the program or its Python killed during a run.
- Files as other tools write them, with a byte-order mark, CRLF, UTF-16, quoted numbers or escaped
  names. Names in Persian, Hebrew and Japanese, and circles that nobody reaches.
- A stadium of 3,200 rows, a hall with 1,000 exits, and towers of 100 floors whose stairwells
  cross. Each took under 5 seconds. Malls are in point 3.

### For the owner to decide
These follow NOTES.md too. The factors are as above, unless others are given.

1. **Rounding favours the wider door, so a narrow stair can pass with far less than its share.** This
   needs no tie, and the order of the doors doesn't matter. So a new rule for ties wouldn't cure it,
   and README.md's warning, which speaks of ties, doesn't describe it. Each room has a door of 900 to
   corridor East and one of 850 to West. East has a stair of 1600 (capacity 210) to the Lobby.
   - With 100 rooms of 3, and a West stair of 800 (capacity 105), every room splits 2 and 1. The West
     stair carries 100, and it's `Result: pass` with exit code 0. Its share by width is about 146.
   - With 200 rooms of 1, and a West stair of 700 (capacity 92), that stair is `unused` and the plan
     passes. Its share by width is about 97.

   Should the parts of a person that are rounded away in small rooms count further along the route?
2. **Units that don't match can give a pass.** With `width_per_person` in metres (0.005) and the plan
   in millimetres, a hall of 5,000 passes on two exits of 900. The only sign is a capacity of 180000
   in the table. So does a hall of 200 on two stairs of 1100, if only the stair factor is in inches
   (0.3). README.md does say that the units must match.
3. **A report can run to gigabytes when there are many exits,** since each case repeats every
   overloaded door and its rooms. Take shops that each have their own exit, and a door to one long
   mall whose sections are overloaded. With 500 shops the report is 205 MB, in under a second. With
   2,000 it's 13 GB, in 57 seconds.
