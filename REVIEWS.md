# Reviews

## 2027-01-07, at c60114d (after stairs)
**No bug found.** All of this was tried on the built program:
- The 24 given cases, and 1,500 random plans of up to nine spaces with stairs, with and without
  `--directed`. Every report and exit code agreed with a separate model of NOTES.md's rules. That
  took in 883 directed cases, each checked for the least change, and 3,049 with bottlenecks.
- Numbers at and past their limits, exponents, `null`, repeated and misspelled fields, and names that
  are invisible, in other scripts, or like lines of the report.
- Files that are empty, cut short, doubled, swapped, not UTF-8, linked or piped. A full disk, a
  missing main.foreign, and a stray occupancy.py in the working folder.
- Towers of 2,000 rooms with 20 stairwells and up to 200 floors, a mesh, 2,001 exits, 100,000 rooms,
  and a route and a circle of 50,000 doors. The slowest took 3 seconds.

### For the owner to decide
Each of these does what NOTES.md or README.md says, but could mislead an inspector. The factors are
5 at a door and 7.6 on a stair, and each Lobby has two exits of 2000.

1. **Rounding adds up along a route, so the order of the doors can decide the verdict.** Ten rooms of
   21 people each have a door of 900 to corridor East and one to corridor West. Each corridor has a
   stair to the Lobby. Exact halves would put 105 on each stair, but every room's odd person takes
   the door that's listed first, so the stairs carry 110 and 100.
   - With an East stair of 900 and a West one of 760 (capacity 100), it's `Result: pass` and exit
     code 0 if the East doors are listed first. The same building fails if the West doors are.
   - With two stairs of 800 (capacity 105), it fails either way, by rounding alone. So rule 3 in
     NOTES.md holds only among the doors out of one space.

   Should ties keep going the same way? README.md now warns of this.
2. **A stair can pass where the ticket's split, "just as they do today", would fail it.** This is
   NOTES.md's open question, and it changes the exit code. A hall of 263 has a stair of 1200
   (capacity 157) and a door of 800, both to the Lobby. Width alone puts 158 on the stair. The program
   puts 157 there and gives `Result: pass`, with no word of directing even under `--directed`. It can
   move more than one person: of 1,053, a stair of 6000 beside two doors of 1000 takes 789, not 791.
3. **A copied exit whose name only looks the same still gives a pass.** A hall of 150 passes on two
   exits of 900 that are both shown as `Main exit`, if one has a no-break space inside. So it does
   with `Front` and `Front` plus U+200B, or `Entrée` with its accent encoded in two ways. An earlier
   ticket accepted this limit.
4. **Losing a stair inside the building is never tried.** A hall of 144 whose only way out is one
   stair of 1100 to the Lobby passes. That was settled before a plan could mark its stairs.
