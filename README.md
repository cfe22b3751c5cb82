# Plane Truss Checker

`truss` solves a pin-jointed plane truss, and lets slack tie rods drop out. It prints each member's
force and its margin against yielding or buckling, or names the joints that can move freely.

    stet build -o tmp/truss
    tmp/truss examples/footbridge.truss

```
member  kind  state    force kN  margin  against
AB      bar   pulling    21.000    7.87  yielding
AE      bar   pushing    25.239    1.75  buckling
...
BF      tie   pulling     7.211    6.55  yielding
CE      tie   idle        0.000

joint  right mm   up mm
A         0.000   0.000
B         0.426  -2.658
...

Slack ties, which drop out: CE.
HOLDS: the least margin is 1.75, in AE.
```

With no file, it reads standard input. Without the tie that's pulling, the bridge folds:

    grep -v 'tie BF' examples/footbridge.truss | tmp/truss

```
REFUSED: this is a mechanism. It can move without stretching a member.

joint  free to move
B      vertically
C      vertically
E      sideways and vertically
F      sideways and vertically

Ties that go slack as it moves: CE.
```

## The file
Write one statement on each line, in any order. `#` starts a comment. x is to the right, and y is up.

| Statement | Meaning |
|-|-|
| `material NAME MODULUS YIELD` | Young's modulus in GPa, and yield stress in MPa |
| `section NAME MATERIAL SHAPE` | `rod DIAMETER`, `tube DIAMETER WALL` or `rect WIDTH DEPTH` in mm, or `custom AREA INERTIA` in mm² and mm⁴, about the weaker axis |
| `joint NAME X Y` | A joint, in m |
| `support JOINT KIND` | A `pin` holds it both ways, a `roller` vertically (up and down), and a `wall-roller` sideways |
| `load JOINT FX FY` | In kN, so a weight has a negative FY. Loads on one joint add up |
| `bar NAME JOINT JOINT SECTION` | A member that pushes or pulls |
| `tie NAME JOINT JOINT SECTION` | A member that only pulls |

## The results
A margin is the force at which a member fails, divided by the force that it carries, so below 1 it's
overloaded. A pushing bar fails at its yield force or its Euler load, whichever is lower.

This is for sketches. It applies no safety factors, and takes bars to be perfectly straight, so a
real strut buckles sooner. It leaves out the members' own weight, and the buckling or snapping
through of the frame as a whole.

| Exit code | Meaning |
|-|-|
| 0 | It holds |
| 1 | A member is overloaded, or the truss moves too far for the figures to be trusted |
| 2 | The command line or the file has a mistake, or the file can't be read |
| 3 | It's a mechanism, and gets no forces |
| 4 | It can't be solved accurately, and gets no forces |
| 5 | The output couldn't be written |

A cross-tied girder of 25,000 members takes about a second. Wide meshes are slower: a cross-tied wall
of 30 by 30 panels takes 5 s, and 50 by 50 nearly a minute. A truss that folds in 3,000 separate
places takes 40 s.

## How sure it is
**Proved,** of the results that go to be printed:
- Every member appears exactly once, in order, with its own force. It's marked as pulling, pushing
  or idle by that force's sign.
- A truss never holds while a margin is below 1, and only an idle member has no margin.

**Checked on every run,** and proved never to be skipped. If the check fails, the exit code is 4.
- No tie pushes, so none is ever marked as pushing.
- The forces balance the loads at every joint, and agree with each member's stretch, to a millionth
  of the largest force. The arithmetic of this part of the check is only tested.

**Only tested:**
- Telling a mechanism from a truss that stands, which joints are named, and that the ties settle.
  These and the forces are compared with a slow model on thousands of small trusses, and the model
  decides what can move in exact arithmetic.
- The margins' formulas, reading the file, and the printed text.
