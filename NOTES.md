# Notes

## Open questions
The spec is silent on these. Each says what the program does until the owner decides.

1. **What does "checks each door alone" mean for a room with several doors?** The older module
   tests each door against the whole load of the room that it leaves, as if it were the only one.
   So the new check can also clear a door that the older one failed.
2. **How does a crowd divide between doors?** By their widths, among the doors that still lead to an
   open exit. People don't look ahead to avoid a narrow door further on. So a hall that passes with
   two wide exits can fail once a third route, with a narrow gate, is added to its plan.
3. **Must the other doors carry everyone when an exit is unavailable?** Yes, at the same width per
   person. Some codes ask for less, such as half of the capacity, so this may be stricter than yours.
4. **May people walk a route backwards when their exit is unavailable?** No. They only follow
   declared routes, and are reported as having no route if none is left.
5. **Should inner doors be made unavailable too?** Only final exits are, one at a time. So a building
   whose people have one exit always fails, but a floor with a single stair passes if its lobby has
   two exits.
6. **Should a plan with no rooms be refused?** It passes, with exit code 0. So an export that lost
   its rooms looks like a safe building to a script.
7. **Should names that could be confused be refused?** They aren't. `A` and `A ` can be two rooms,
   and a room named `A, B` reads as two in a list of the rooms feeding a door.

## Rules that must always hold
1. Every occupant is counted at exactly one final exit, or is reported as having no route. Nobody is
   said to have no route while they have one, and nobody leaves by an unavailable exit.
2. A door is checked against everyone who passes through it, wherever they started.
3. Splitting a crowd between doors never loses or invents anyone, and rounding never overloads a
   door when the doors together have room.
4. Circular routes are refused.
5. Every overloaded door is reported, and always names the rooms feeding it.
6. The room loads and the older verdicts are the older Python module's, unchanged.

## Other rules
- After each door gets its share rounded down, the people left over go one at a time to the door that
  would then be least crowded for its width. In a tie, that's the one that's first in the plan.
- Crowds mix where they meet. So if a room's people reach a corridor, that room is named as feeding
  every door in use beyond it, even if it has fewer people than there are doors.
- The older verdict on a door is the same whichever exit is unavailable. It always passes a
  corridor's doors, since a corridor has no load of its own.
- A room with no route is reported, and the plan isn't refused for it.
- Rooms and doors are listed in the plan's order, except that a space comes after those that lead
  into it, and doors are grouped by the space that they leave. So the next space is always the first
  in the plan that has nothing unlisted leading into it, and the groups of doors follow the spaces.
- For that order, a corridor takes the place of the first room in the plan that it leads to, by any
  route, or else comes after the rooms. Corridors that tie are in the plan's order.
- Names have to match exactly. No two doors may share a name, nor may two rooms or corridors, and
  neither a room nor a corridor may be named `outside`.
- A name is refused if it has only spaces and invisible characters, or if it has a line break, a
  control character such as a tab, or a mark that sets the direction of text.
- Areas, widths and factors are above 0, with at most six decimal places. One with more is refused
  and never rounded. So is a file with an unknown or repeated field, or a use that has no factor.
