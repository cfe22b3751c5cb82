# Notes

## Open questions
- **Is a frame with a little play a mechanism?** When weight shortens the posts of a cross-braced
  panel, both of its ties go slack, and it can sway a hair before one catches it. Read to the
  letter, the spec refuses it, and with it most cross-braced frames. Here it's solved, since the
  sway can't go on without stretching a tie, and the report names the joints that have play.
- **Do the loads count in deciding what can move?** A weight that hangs from two ties could be
  lifted without stretching either. Here a movement that the loads resist isn't free, so that truss
  is solved. The same truss with no load is refused.
- **Should a joint that's only held by a slight kink be refused?** If a joint between two bars is in
  line to the millimeter and nothing else holds it, the truss holds so long as no force bends that
  kink. Drawn exactly in line, it's refused. The alternative is to count a millimeter or so as in line.
- **Should there be a limit on stretch, as there is on turning?** A rubber block can be shown squashed
  by more than its own length, and still hold. Steel and timber yield long before that.
- **Should a refusal single out the tie that starts a collapse?** With one tie the wrong way round in
  a girder, it also lists sound ties that could go slack once the girder is falling.

## Rules that must always hold
1. A truss that can move without stretching a member is refused, gets no forces, and I'm told which
   joints move. A slight kink in one place doesn't stop that for a movement that's plainly free in
   another.
2. A truss that stands is never called a mechanism, whichever ties had to drop out on the way.
3. A tie is never reported as pushing.
4. Every member appears exactly once in the results, marked as pulling, pushing or idle.
5. The forces balance my loads at every joint, and agree with how far each member stretches.
6. A member that would yield or buckle is never passed as safe.
7. A mistake in my file is pointed out, and never guessed at.
8. A frame that isn't steady is never passed, however small a part of the truss is at fault.
9. A steady frame is never failed as unsteady, even if it has slack ties or play.

## Other rules
- A tie that's idle can't brace against a movement that would shorten it. So a panel with one
  diagonal tie and no shear is refused, while any shear that pulls the tie lets it stand.
- A refusal names every joint that's free, apart from a part that its own loads hold taut and that
  only a collapse elsewhere would drag along. Where a truss can collapse in several ways, the order
  of the file can change whether such a part is named, and which ties are listed as going slack.
- A movement that stretches the members by less than about a hundred-millionth of its own size is
  free. So joints that are in line but for rounding count as in line, and a girder that's some 20,000
  times as long as it's deep counts as a mechanism. A slack tie only catches a movement that stretches
  it by a millionth, and a joint is only named if it moves a millionth as far as the one that moves
  most.
- Where slight kinks or very thin members upset the search, only a movement that's plainly free, as
  README.md defines it, is sure to be found. One that's less free than that can be missed, so the
  truss can't be solved accurately, or is refused without that joint. Such a truss's refusal may also
  name a part that only a collapse would drag along.
- A force below a billionth of the largest one counts as none, and its member is idle. If that would
  free a joint that's held taut by over a millionth of all the loads, the joint isn't named, and a
  truss with no other free joint can't be solved accurately.
- Loads on one joint that cancel but for rounding count as no load.
- A truss moves too far if any member turns by more than 0.05 radians, about 3°. It still gets its
  figures, but it fails.
- A shallow arch that would snap through fails, as any frame does that isn't steady. The last line
  gives one reason: moving too far comes first, then an overload, and then not being steady. Within
  rounding of the limit on steadiness, either verdict will do.
- Where there's play, the movements shown are those at one end of it. The forces are the same
  throughout. If a member turns too far at any end, the truss fails, and such an end is shown. If no
  tie catches the play by a millionth, the truss can't be solved accurately.
- A margin is printed rounded down, and one above 999 as `>999`. A margin of exactly 1 holds, and
  one that's under 1 by no more than a trillionth is rounding error, and counts as 1.
- Only the first mistake in a file is reported, and statements are checked by kind, in the order of
  README.md's table.
- A line ends with LF, CR LF or a lone CR.
- Names are case-sensitive, and have no spaces or `#`. Bars and ties share one set of names.
- A joint has at most one support, and a file needs at least one member. Two joints may be in the same
  place if no member joins them, and members that cross aren't joined.
- A number can't be beyond ±1e15. A size, a material's figure or a member's length can't be below
  1e-9.
