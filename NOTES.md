# Notes

## Rules that must always hold
1. Every occupant is counted at exactly one final exit, or is reported as having no route. Nobody is
   said to have no route while they have one, and nobody leaves by an unavailable exit.
2. A door is checked against everyone who passes through it, wherever they started.
3. Splitting a crowd between doors never loses or invents anyone. Rounding up overloads a door only
   if no sharing fits that gives every door at least its exact share rounded down.
4. Circular routes are refused.
5. Every overloaded door is reported, and always names the rooms feeding it.
6. The room loads and the older verdicts are the older Python module's, unchanged.
7. A plan never passes unless at least one person was counted.
8. No two rooms or corridors, and no two doors, in a plan that's accepted have names that differ only
   by spaces at their ends.
9. With `--directed`, a door is reported as overloaded only if no sharing fits. Then at least one
   bottleneck is named, and each holds more people than its doors can take.
10. Directing never loses or invents anyone, never overloads a door, and never uses an unavailable
    exit.
11. Without `--directed`, nobody is directed and no bottleneck is named.
12. A stair never passes for more people than the stair factor allows, directed or not.
13. Stairs change nothing in a plan that has none, whether or not the code has a stair factor.
14. A door whose exact share is a whole person or more over its capacity never passes, unless people
    are directed.
15. A door whose exact share is within its capacity is never reported as overloaded.
16. If the first counts stand in every case, the report and the exit code are just those that they
    give, with or without `--directed`.

## Other rules
- The older check tests each door against the whole load of the room that it leaves, as if it were
  the only door. So the new check can also clear a door that the older one failed.
- Unless it's directed, a crowd divides by width among the doors that still lead to an open exit,
  without looking ahead.
- Final exits are made unavailable one at a time, and inner doors aren't.
- With an exit unavailable, the other doors carry everyone, each at its usual width per person.
- Nobody walks a route backwards. People who have no declared route left are reported as having none.
- Crowds mix where they meet. So if a room's people reach a corridor, that room is named as feeding
  every door in use beyond it, even if it holds only one person.
- The older verdict on a door is the same whichever exit is unavailable. It always passes a
  corridor's doors, since a corridor has no load of its own.
- A plan with no rooms is refused, even if it has corridors and doors.
- A room with no route is reported, and the plan isn't refused for it, even if it has no doors at all.
- Rooms and doors are listed in the plan's order, except that a space comes after those that lead
  into it, and doors are grouped by the space that they leave. So the next space is always the first
  in the plan that has nothing unlisted leading into it, and the groups of doors follow the spaces.
- For that order, a corridor takes the place of the first room in the plan that it leads to, by any
  route, or else comes after the rooms. Corridors that tie are in the plan's order.
- Names have to match exactly. No two doors may share a name, nor may two rooms or corridors, and
  neither a room nor a corridor may be named `outside`.
- A name is refused if it has only spaces and invisible characters, or if it has a line break, a
  control character such as a tab, or a mark that sets the direction of text.
- Any other name is refused if it begins or ends with a space, and is never trimmed. A space is
  whatever Unicode counts as white space, including a no-break space. An invisible character, such as
  U+200B or U+FEFF, isn't one.
- Those two rules cover the names of rooms, corridors and doors, a door's two ends and a room's use,
  and the reason says where in the plan the name is.
- Areas, widths and factors are above 0, with at most six decimal places. One with more is refused
  and never rounded. So is a file with an unknown or repeated field, or a use that has no factor.

### The split by width
README.md gives the rule, and says what an *exact share* and a *sharing* are.
- The *first counts* divide the whole people who reach each space. After each door gets its part
  rounded down, the people left over go one at a time to the door that would then be least crowded
  for its width. In a tie, that's the one that's first in the plan.
- But if the doors together have room for the crowd, those people skip any that's exactly full. That
  only changes a count where a stair and an ordinary door lead out of the same space. A stair whose
  part is too large even when rounded down still takes it.
- An exact share that's within a millionth of a whole number may be taken as that number.
- A sharing's *change* is the sum, over all doors, of how far each count is from the one that it
  replaces. In a tie any will do, but the same files always give the same report.
- Corrected counts aren't directing, and the report doesn't mark them. They decide which doors are
  unused, cleared or overlooked, and which rooms feed a door.

### Stairs
- A stair is a door with `"stair": true`, and may be a final exit. Its capacity is its width divided
  by `stair_width_per_person`, rounded down, wherever the new check uses a capacity.
- Crowds divide between stairs and doors by width, and not by capacity.
- The older check tests a stair as it does any door, at `width_per_person`.
- The stair factor may be less than `width_per_person`. Neither it nor `stair` may be `null`.
- A plan with a stair is refused if the code has no stair factor, even if nobody would take that
  stair. The reason names the first stair in the plan.
- If there are stairs, a line straight after the table of doors gives the factor, and names them in
  the table's order.

### With `--directed`
- Each case is worked out afresh: with every exit open, and with each one unavailable.
- If the split by width fits, it stands. Otherwise the sharing that fits and changes it least is
  used, however far that takes a door from its exact share.
- A directed case's counts take the place of those by width everywhere, including whether a door is
  unused, cleared or overlooked. Its heading still says `FAIL` if anyone has no route.
- If no sharing fits, the split by width is reported, and then the bottlenecks. They leave out the
  unavailable exit, the spaces that have no route, and the doors into those.
- The *shortfall* of a set of spaces is its rooms' loads, less the capacities of the doors that lead
  out of it. The bottlenecks are the smallest set with the greatest shortfall, divided into as many
  parts as possible while any two spaces that a door joins stay together.
- A door that's too narrow for one person is still a route. So it's listed among a bottleneck's
  doors, with a capacity of 0.
- `Directed` lines and a bottleneck's rooms and doors are in their tables' order. Bottlenecks are in
  the order of their first rooms.
- The last line names the cases that failed, or if none did, those that needed directing.
