# Notes

## Open questions
- **Is a frame with a little play a mechanism?** When weight shortens the posts of a cross-braced
  panel, both of its ties go slack, and it can sway a hair before one catches it. Read to the
  letter, the spec refuses it, and with it most cross-braced frames. Here it's solved, since the
  sway can't go on without stretching a tie, and the report names the joints that have play.
- **Do the loads count in deciding what can move?** A weight that hangs from two ties could be
  lifted without stretching either. Here a movement that the loads resist isn't free, so that truss
  is solved. The same truss with no load is refused.

## Rules that must always hold
1. A truss that can move without stretching a member is refused, gets no forces, and I'm told which
   joints move.
2. A truss that stands is never called a mechanism, whichever ties had to drop out on the way.
3. A tie is never reported as pushing.
4. Every member appears exactly once in the results, marked as pulling, pushing or idle.
5. The forces balance my loads at every joint, and agree with how far each member stretches.
6. A member that would yield or buckle is never passed as safe.
7. A mistake in my file is pointed out, and never guessed at.
