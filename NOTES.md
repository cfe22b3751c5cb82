# Notes

## Open questions
None.

## Rules that must always hold
1. A truss that can move without stretching a member is refused, gets no forces, and I'm told which
   joints move. A slight kink in one place doesn't stop that for a movement that's plainly free in
   another.
2. A truss that stands is never called a mechanism, whichever ties had to drop out on the way.
3. A tie is never reported as pushing.
4. Every member appears exactly once in the results, marked as pulling, pushing or idle.
5. The forces balance my loads at every joint, and agree with how far each member stretches.
6. A member that would yield or buckle is never passed as safe, and never counts as idle. A force
   below a billionth of the largest isn't judged.
7. A mistake in my file is pointed out, and never guessed at.
8. A frame with up to ten idle ties is never passed unless it's steady, however small a part of the
   truss is at fault. With more, it at least fails if it's unsteady with each at half, both ways.
9. A steady frame of any size is never failed as unsteady, even if it has slack ties or play.
10. Each combination gets the forces and verdict that its loads would get in a file of their own, and
    the supports balance those loads.
11. The report on combinations never passes a truss that fails or folds under any of them, and shows
    every member exactly once, with the least margin that any gives it, unless it counts as idle.
12. No load that I wrote is silently left out.
13. `--idle-below` changes only the members' rows, and never a force. Without it, only a member with no
    force is idle.
14. Moving a whole truss changes neither its verdict nor the joints that a refusal names, so a mechanism
    is refused wherever on the map I draw it.
15. A `HOLDS` line never gives more than the least margin that any member has.

## Other rules
- A frame whose play a slack tie catches is solved, and the joints that have play are named. So a
  cross-braced panel isn't a mechanism when weight shortens its posts and slackens both of its ties.
- A movement that the loads resist isn't free. So a weight that hangs from two ties is solved, and
  the same truss with no load is refused.
- A joint that's only held by a millimeter's kink is taken as drawn. The truss is solved and judged
  like any other, so it still has to be steady. Drawn exactly in line, it's refused.
- There's no limit on stretch. A soft member can be shown squashed by more than its own length.
- A refusal needn't single out the tie that starts a collapse. It may also list sound ties that could
  go slack once the truss is falling, and leave out one that a named joint needs to slacken.
- A tie that's idle can't brace against a movement that would shorten it. So a panel with one
  diagonal tie and no shear is refused, while any shear that pulls the tie lets it stand.
- A refusal names every joint that's free. It may or may not name a part that its own loads hold taut,
  even one that isn't joined to the part that collapses. Where a truss can collapse in several ways,
  the order of the file can change whether such a part is named, and which ties are listed as going
  slack.
- A movement that stretches the members by less than about a hundred-millionth of its own size is
  free. So joints that are in line but for rounding count as in line, and a girder that's some 20,000
  times as long as it's deep counts as a mechanism. A slack tie only catches a movement that stretches
  it by a millionth, and a joint is only named if it moves a millionth as far as the one that moves
  most.
- Where slight kinks or very thin members upset the search, only a movement that's plainly free, as
  README.md defines it, is sure to be found. One that's less free than that can be missed, so the
  truss can't be solved accurately, or is refused without that joint.
- A force below a billionth of the largest one counts as none, and its member is idle. If that would
  free a joint that's held taut by over a millionth of all the loads, the joint isn't named, and a
  truss with no other free joint can't be solved accurately.
- With `--idle-below FORCE`, a member also counts as idle if its force is below FORCE and it isn't
  overloaded. In the report on combinations, that has to be so under all of them. It gets a short row
  with its largest force. Within rounding of FORCE, either will do. The other rules here mean by idle
  that it has no force at all.
- FORCE can't be above 1e15, like any number in the file. It isn't a size, so it may be below 1e-9.
- Loads on one joint that cancel but for rounding count as no load, whichever cases they come from.
  A member's weight is only taken as exact to a billionth, since its length is rounded too.
- A case counts as used even if its only factor is zero. A weight for a material that no member is
  made of adds nothing, but its case exists.
- Of margins that are equal but for rounding, any may be named, whether of members or combinations. If
  nothing moves, the first joint is said to move most.
- If several combinations can't be solved accurately, the error names them all.
- A truss moves too far if any member turns by more than 0.05 radians, about 3°. It still gets its
  figures, but it fails.
- A shallow arch that would snap through fails, as any frame does that isn't steady. The last line
  gives one reason: moving too far comes first, then an overload, and then not being steady. Within
  rounding of the limit on steadiness, either verdict will do.
- Where there's play, the movements shown are those at one end of it. The forces are the same
  throughout. If a member turns too far at any end, the truss fails, and such an end is shown. If no
  tie catches the play by a millionth, the truss can't be solved accurately.
- A margin is printed rounded down, and one above 999 as `>999`. A margin of exactly 1 holds, and
  one that's under 1 by no more than a trillionth is rounding error, and counts as 1.
- Only the first mistake in a file is reported, and statements are checked by kind, in the order of
  README.md's table. In a file with combinations, a case that none uses comes after those, and is
  reported at the first line that names it. In a file with none, naming any case is a mistake.
  A character that can pass for the end of a line comes before them all.
- Names are case-sensitive, and have no spaces or `#`. Bars and ties share one set of names. A case
  and a combination may have the same name.
- A joint has at most one support, and a file needs at least one member. Two joints may be in the same
  place if no member joins them, and members that cross aren't joined.
- A number can't be beyond ±1e15. A size, a material's figure, a density or a member's length can't
  be below 1e-9. These limits are on what's written, and not on a load once it's multiplied.
