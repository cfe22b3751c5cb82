# Notes

## Open questions
None.

## Rules that must always hold
1. A truss that can move without stretching a member is refused, gets no forces, and I'm told which
   joints move. A slight kink in one place doesn't stop that for a movement that's plainly free in
   another. Moving a whole truss across the map changes neither its verdict nor the joints named.
2. A truss that stands is never called a mechanism, whichever ties had to drop out on the way.
3. A tie is never reported as pushing.
4. Every member appears exactly once in the results, with or without combinations, marked as pulling,
   pushing or idle.
5. The forces of the members and supports balance my loads at every joint, and each member's force
   agrees with how far it stretches.
6. A member that would yield or buckle is never passed as safe, and never counts as idle. A force
   below a billionth of the largest isn't judged.
7. A mistake in my file is pointed out, and never guessed at, and no load that I wrote is silently
   left out.
8. A steady frame of any size is never failed as unsteady, even if it has slack ties or play. One that
   isn't steady is never passed if it has up to ten idle ties, however small a part of it is at fault.
   With more, it at least fails if it's unsteady with each at half, both ways.
9. Each combination gets the forces and verdict that its loads would get in a file of their own.
10. A report never hides the worst case. It never passes a truss that fails or folds under any
    combination, a member's row has the least margin that any gives it unless it counts as idle, and a
    `HOLDS` line never gives more than the least margin that any member has.
11. `--idle-below` changes only the members' rows, and never a force. Without it, only a member with no
    force is idle.

## Other rules
Here, an idle member is one with no force at all.

### What's free to move
- A weight that hangs from two ties is solved, and the same truss with no load is refused. Likewise, a
  panel with one diagonal tie and no shear is refused, while any shear that pulls the tie lets it stand.
- A joint that's only held by a millimeter's kink is taken as drawn. The truss is solved and judged
  like any other, so it still has to be steady. Drawn exactly in line, it's refused.
- A movement that stretches the members by less than about a hundred-millionth of its own size is
  free. So joints that are in line but for rounding count as in line, and a girder that's some 20,000
  times as long as it's deep counts as a mechanism.
- If taking a force below a billionth of the largest as none would free a joint that's held taut by
  over a millionth of all the loads, the joint isn't named, and a truss with no other free joint can't
  be solved accurately.
- A refusal needn't single out the tie that starts a collapse, and may list sound ties that could go
  slack once the truss is falling. Where a truss can collapse in several ways, the order of the file
  can change which ties are listed, and whether a part that its loads hold taut is named.
- A cross-braced panel has play when weight shortens its posts and slackens both of its ties. The
  forces are the same throughout any play. If a member turns too far at any end of it, the truss fails,
  and such an end is shown. If no tie catches it by a millionth, the truss can't be solved accurately.

### The report
- There's no limit on stretch. A soft member can be shown squashed by more than its own length.
- The last line gives one reason for failing: moving too far comes first, then an overload, and then
  not being steady.
- A margin that's under 1 by no more than a trillionth is rounding error, and counts as 1.
- Within rounding of the limit on steadiness, or of `--idle-below`'s FORCE, either answer will do. Of
  margins that are equal but for rounding, any may be named, whether of members or combinations.
- If nothing moves, the first joint is said to move most.
- If several combinations can't be solved accurately, the error names them all.

### The file
- Only the first mistake in a file is reported, and statements are checked by kind, in the order of
  README.md's table. In a file with combinations, a case that none uses comes after those, and is
  reported at the first line that names it. In a file with none, naming any case is a mistake.
  A character that can pass for the end of a line comes before them all.
- Names are case-sensitive, and have no spaces or `#`. Bars and ties share one set of names. A case
  and a combination may have the same name.
- A joint has at most one support, and a file needs at least one member. Two joints may be in the same
  place if no member joins them, and members that cross aren't joined.
- Loads on one joint that cancel but for rounding count as no load, whichever cases they come from.
  A member's weight is only taken as exact to a billionth, since its length is rounded too.
- A case counts as used even if its only factor is zero. A weight for a material that no member is
  made of adds nothing, but its case exists.
- A size, a material's figure, a density or a member's length can't be below 1e-9, though FORCE can.
  The limit of ±1e15 is on what's written, including FORCE, and not on a load once it's multiplied.
