# Notes
README.md explains the words that are used here.

## Rules that must always hold
1. **Nobody is lost or invented.** However the crowds are split, rounded or directed, every occupant
   is counted at exactly one final exit that's open, or is reported as having no route. Nobody is
   said to have no route while they have one.
2. **Every overloaded door is reported,** and names the rooms feeding it. A door is checked against
   everyone who passes through it, wherever they started.
3. **A stair is held to the stair factor.** It never passes for more people than that allows,
   directed or not.
4. **Verdicts follow the exact shares.** A door whose exact share is within its capacity is never
   reported as overloaded. One whose exact share is a whole person or more over its capacity never
   passes, unless people are directed.
5. **Rounding up overloads a door only as a last resort,** when no sharing fits that gives every door
   at least its exact share rounded down.
6. **Directing has to be asked for, and never overloads a door.** Without `--directed`, nobody is
   directed and no bottleneck is named.
7. **With `--directed`, a door is overloaded only if no sharing fits.** Then at least one bottleneck
   is named, and each holds more people than its doors can take.
8. **Circular routes are refused.**
9. **A space at the end of a name never makes a second room, corridor or door.** No two rooms or
   corridors, and no two doors, in a plan that's accepted have names that differ only by such spaces.
10. **The loads and the older verdicts are Python's,** from the older module, unchanged.
11. **There's no verdict unless at least one person was counted,** and so no pass.

## Other rules

### The two files
- Areas, widths and factors are above 0, with at most six decimal places. One with more is refused
  and never rounded. So is a file with an unknown or repeated field, or a use that has no factor.
- The stair factor may be less than `width_per_person`. Neither it nor `stair` may be `null`.
- A stair needs the stair factor even if nobody would take it. The refusal names the first stair in
  the plan.
- Names have to match exactly. No two doors may share a name, nor may two rooms or corridors, and
  neither a room nor a corridor may be named `outside`.
- A name is refused if it has only spaces and invisible characters, or if it has a line break, a
  control character such as a tab, or a mark that sets the direction of text. Those reasons come
  before a space at either end.
- A name is never trimmed. A space at its end is whatever Unicode counts as white space, which an
  invisible character such as U+200B or U+FEFF isn't.
- The rules on a name's characters cover rooms, corridors and doors, a door's two ends and a room's
  use, and the reason says where in the plan the name is.
- A plan isn't refused for a room that has no route, even if that room has no doors at all.

### The counts
- The older check tests a door against its room's whole load, as if it were the only door, and gives
  the same verdict whichever exit is unavailable. It always passes a corridor's doors, since a
  corridor has no load of its own.
- In the first counts, each door gets its portion of the crowd rounded down. The people left over go
  one at a time to the door that would then be least crowded for its width. In a tie, that's the one
  that's first in the plan.
- A sharing's *change* is the sum, over all doors, of how far each count is from the one that it
  replaces. In a tie any will do, but the same files always give the same report.
- Directing may take a door any distance from its exact share.

### Bottlenecks
- The *shortfall* of a set of spaces is its rooms' loads, less the capacities of the doors that lead
  out of it. The bottlenecks are the smallest set with the greatest shortfall, divided into as many
  parts as possible while any two spaces that a door joins stay together.
- They leave out the spaces that have no route.
- A door with no room for even one person is still a route. So it's listed among a bottleneck's
  doors, with a capacity of 0.

### The report
- A case's final counts, whether corrected for rounding or directed, decide which doors are unused,
  cleared or overlooked, and which rooms feed a door. A correction for rounding isn't directing, and
  the report doesn't mark it.
- Crowds mix where they meet. So if a room's people reach a corridor, that room is named as feeding
  every door in use beyond it, even if it holds only one person.
- Rooms and doors are listed in the plan's order, except that a space comes after those that lead
  into it, and doors are grouped by the space that they leave. So the next space is always the first
  in the plan that has nothing unlisted leading into it, and the groups of doors follow the spaces.
- For that order, a corridor takes the place of the first room in the plan that it leads to, by any
  route, or else comes after the rooms. Corridors that tie are in the plan's order.
- The stairs, the `Directed` lines and a bottleneck's rooms and doors are in their tables' order.
  Bottlenecks follow the overloaded doors, in the order of their first rooms.
- If any case fails, the last line names just those that did.
