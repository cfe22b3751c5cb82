# Plane Truss Checker

`truss` is for a builder who is sketching a roof or a footbridge, and wants to know whether it will
stand. You list its joints, supports, loads and members in a text file. It prints the force in each
member and how near that member is to failing. If the frame would fold up, it names the joints that
can move instead.

The truss has to lie in one plane, with a pin at every joint. A member is either a *bar*, which can
push or pull, or a thin *tie*, which can only pull, and goes slack if it would have to push.

This is for sketches. It applies no safety factors to the members, and takes bars to be perfectly
straight, so a real strut buckles sooner. [How sure it is](#how-sure-it-is) says what is proved and
what is only tested.

## Checking a truss
This file is examples/footbridge.truss:

```
# A 9 m footbridge, with crossed tie rods in its middle panel.
#
#        E-----F
#      / | \ / | \
#     /  | / \ |  \
#    A---B-----C---D

material steel 210 235           # modulus in GPa, yield stress in MPa
section chord steel tube 60 4    # sizes in mm
section rod   steel rod 16

joint A 0 0                      # x and y in m
joint B 3 0
joint C 6 0
joint D 9 0
joint E 3 2
joint F 6 2

support A pin
support D roller

load B 0 -18                     # in kN, so this is 18 kN downward
load C 0 -6

bar AB A B chord
bar BC B C chord
bar CD C D chord
bar AE A E chord
bar EF E F chord
bar FD F D chord
bar BE B E chord
bar CF C F chord
tie BF B F rod
tie CE C E rod
```

From the project's folder, build the command, and run it on that file:

    stet build -o tmp/truss
    tmp/truss examples/footbridge.truss

```
member  kind  state    force kN  margin  against
AB      bar   pulling    21.000    7.87  yielding
BC      bar   pulling    15.000   11.02  yielding
CD      bar   pulling    15.000   11.02  yielding
AE      bar   pushing    25.239    1.75  buckling
EF      bar   pushing    21.000    3.04  buckling
FD      bar   pushing    18.028    2.45  buckling
BE      bar   pulling    14.000   11.81  yielding
CF      bar   pulling     6.000   27.56  yielding
BF      tie   pulling     7.211    6.55  yielding
CE      tie   idle        0.000

joint  right mm   up mm
A         0.000   0.000
B         0.426  -2.658
C         0.731  -1.708
D         1.035   0.000
E         0.906  -2.468
F         0.479  -1.627

Slack ties, which drop out: CE.
HOLDS: the least margin is 1.75, in AE.
```

## Reading the results
The first table has a row for each member. It says whether the member is pulling, pushing or *idle*,
which means that it has no force. The second table shows how far each joint moves under the loads.

### Margins
A *margin* is the force at which a member fails, divided by the force that it carries. AE's margin is
1.75, so it would buckle under 1.75 times its force. A member with a margin below 1 is overloaded, and
its row ends with `OVERLOADED`. Margins are rounded down, and one above 999 is printed as `>999`.

A member that pulls fails by yielding. A bar that pushes fails by yielding or by buckling, whichever
takes less force, and it's taken to buckle at its Euler load.

### The verdict
- **HOLDS** means that the truss stands, and none of the reasons below applies. The line gives the
  least margin of any member.
- **FAILS** means that a member is overloaded, that a member turns by more than 0.05 radians (about
  3°), or that the frame as a whole isn't [steady](#steadiness). The figures are still printed, but in
  the last two cases they can't be trusted.
- **REFUSED** means that the truss is a *mechanism*, which can move without stretching a member. It
  gets no forces.

Without the tie that's pulling, the footbridge is a mechanism. The command reads standard input if
it's given no file, so you can try that like this:

    grep -v 'tie BF' examples/footbridge.truss | tmp/truss

```
REFUSED: this is a mechanism. It can move without stretching a member.

joint  free to move
B      vertically
C      vertically
E      sideways and vertically
F      sideways and vertically

Ties that go slack as it moves: CE.
```

A refusal may also name a part that its loads hold taut, even one that isn't joined to the part that
collapses, and its list of slack ties may be incomplete.

A joint that can only shift until a slack tie catches it has *play*. That doesn't make the truss a
mechanism. The report names such joints, and shows them at one end of their play.

### Exit codes
| Exit code | Meaning |
|-|-|
| 0 | It holds |
| 1 | A member is overloaded, or the truss moves too far or isn't steady, so its figures can't be trusted |
| 2 | The command line or the file has a mistake, or the file can't be read |
| 3 | It's a mechanism, and gets no forces |
| 4 | It can't be solved accurately, and gets no forces |
| 5 | The output couldn't be written |

Exit code 4 is for a truss that rounding leaves in doubt: joints that are all but in line, or
stiffnesses that differ enormously, keep its forces from being found, and nothing in it is plainly
free. Plainly free means that a movement stretches the members, and goes against the loads, by under
a trillionth of its own size. A truss with such a movement is refused, whatever kinks or thin members
it has elsewhere. A joint that's only held by a slight kink may still go unnamed.

## The file
Write one statement on each line, in any order. `#` starts a comment. x is to the right, and y is up.
A line ends with LF, CR LF or a lone CR. A vertical tab, a form feed, U+0085, U+2028 or U+2029 is a
mistake anywhere, even in a comment, since some editors show it as a new line.

| Statement | Meaning |
|-|-|
| `material NAME MODULUS YIELD` | Young's modulus in GPa, and yield stress in MPa |
| `section NAME MATERIAL SHAPE` | `rod DIAMETER`, `tube DIAMETER WALL` or `rect WIDTH DEPTH` in mm, or `custom AREA INERTIA` in mm² and mm⁴, about the weaker axis |
| `joint NAME X Y` | A joint, in m |
| `support JOINT KIND` | A `pin` holds it both ways, a `roller` vertically (up and down), and a `wall-roller` sideways |
| `load JOINT FX FY [CASE]` | In kN, so a weight has a negative FY. Loads on one joint add up |
| `weight MATERIAL DENSITY [CASE]` | In kg/m³. Each bar and tie of that material puts half its weight on each end, with gravity at 9.81 m/s². A material has one weight at most |
| `combination NAME FACTOR CASE [FACTOR CASE]...` | The loads of these cases, each times its factor, which may be zero or negative. It names each case once |
| `bar NAME JOINT JOINT SECTION` | A member that pushes or pulls |
| `tie NAME JOINT JOINT SECTION` | A member that only pulls |

A member only weighs anything if its material has a `weight`. That acts at its ends, so it doesn't bend
the member.

A truss may be drawn anywhere, such as on a map grid. Moving all of it by the same distance changes
nothing in its report, out to the limit on any number, which is ±1e15. Coordinates are read exactly to
22 decimals, and rounded down past that. They're taken as written, so if another program rounds them as
it moves them, that's a slightly different truss.

## Cases and combinations
A roof has to stand under several sets of loads, such as snow in winter and a gale. To check them all
at once, put each load in a named *case*, and add the cases up in *combinations*.

A case exists once a load or a weight names it. Every case has to be used by a combination, and in a
file with combinations, every load and weight needs a case. This is examples/all_weather_roof.truss:

```
# A timber roof under its own weight, snow, and a wind that lifts it.

material pine  11 21
material steel 210 235
section timber pine rect 75 150
section rod    steel rod 24

joint left  0 0
joint right 5 0
joint ridge 2.5 1.8
support left  pin
support right roller

bar left-rafter  left  ridge timber
bar right-rafter ridge right timber
bar beam         left  right rod     # as a tie, it would go slack in the gale

weight pine  420  dead
weight steel 7850 dead
load ridge 0 -1.5 dead
load ridge 0 -8   snow
load ridge 0.4 2.4 wind

combination winter 1.35 dead 1.5 snow
combination gale   0.9  dead 1.5 wind
```

Each combination is solved and judged afresh, since different ties go slack under each:

    tmp/truss examples/all_weather_roof.truss

```
member        kind  state    force kN  margin  against   under   most pull  most push
left-rafter   bar   pushing    12.166    4.95  buckling  winter      2.185     12.166
right-rafter  bar   pushing    12.166    4.95  buckling  winter      1.446     12.166
beam          bar   pushing     1.173    1.15  buckling  gale        9.873      1.173

support  under   right kN   up kN
left     winter     0.000   7.323
left     gale      -0.600  -1.134
right    winter     0.000   7.323
right    gale       0.000  -0.702

Under winter:
  It moves most at ridge, by 0.917 mm.
  HOLDS: the least margin is 4.95, in left-rafter.
Under gale:
  It moves most at ridge, by 0.122 mm.
  HOLDS: the least margin is 1.15, in beam.

HOLDS: the least margin is 1.15, in beam, under gale.
```

A member's row comes from the combination that gives it the least margin, which needn't be its
largest force: the beam pulls hardest in winter, but comes nearest to failing in the gale. The second
table has the force that each support puts on the truss, so the walls have to hold this roof down.

The truss fails if it fails under any combination. If it's a mechanism under any, it gets no forces
at all, and each such combination gets its refusal. Otherwise, if one can't be solved accurately,
nothing is printed, and the error names it.

`--only NAME` solves just that combination, and reports on it in full, as for a file of its own:

    tmp/truss --only gale examples/all_weather_roof.truss

```
member        kind  state    force kN  margin  against
left-rafter   bar   pulling     2.185  108.12  yielding
right-rafter  bar   pulling     1.446  163.41  yielding
beam          bar   pushing     1.173    1.15  buckling

joint  right mm  up mm
left      0.000  0.000
right    -0.062  0.000
ridge    -0.020  0.120

HOLDS: the least margin is 1.15, in beam.
```

Giving `--only` or `--idle-below` more than once is a mistake, even with the same value.

## Members with next to no force
Once members have weight, hardly any carries no force at all. `--idle-below FORCE` counts a member as
idle if it pulls or pushes with less than FORCE, in kN. That's a number above zero, written as in the
file.

    tmp/truss --only gale --idle-below 1.2 examples/all_weather_roof.truss

```
member        kind  state    force kN  margin  against
left-rafter   bar   pulling     2.185  108.12  yielding
right-rafter  bar   pulling     1.446  163.41  yielding
beam          bar   idle        1.173

joint  right mm  up mm
left      0.000  0.000
right    -0.062  0.000
ridge    -0.020  0.120

HOLDS: the least margin is 1.15, in beam.
```

Such a member keeps its force, but shows no margin. Only the members' rows change, so every `HOLDS`
line reads as it does without the option, even if it names a member that's shown as idle, as here.
**An overloaded member never counts as idle,** however small its force. It keeps its full row, and the
truss still fails.

In the report on combinations, a member only counts as idle if it does under every combination. Its
row then shows its largest force in any of them. With `--only`, just that combination's forces count.

The truss is solved and judged just as it is without the option. So a tie that pulls a little still
holds its joint, isn't listed as slack, and steadies the frame with all of its stiffness.

## Steadiness
A frame can also fail as a whole while every member is sound: a shallow arch snaps through, and a
slender mast bows. So it has to be *steady*: with ten times its forces in the members, it must still
spring back from any small nudge. A member that's pushing drives a nudged joint further out of line,
while one that's pulling draws it back, and every member resists a change in its length. Exactly,
this has to add up to more than zero over the members, for every movement that the supports allow:

    E*A/L * stretch² + 10 * force/L * shift²

L is the member's drawn length, and its force is negative if it pushes. `stretch` is how far its ends
move apart along it, and `shift` is how far one end moves across it, relative to the other. A frame
that isn't steady keeps its figures, but fails.

An idle tie resists one way only. It counts with all its E*A in a movement that stretches it, and with
none in one that shortens it. The rule has two limits:
- **A tie that pulls, however little, counts both ways,** though a small lean could slacken it.
- **With more than ten idle ties, a frame that isn't steady can still get HOLDS.** That's ten in the
  whole truss, under one set of loads. Each of them then counts both ways, with half its E*A. That never
  fails a steady frame, but it can miss a collapse that slackens a stout tie.

So if a frame relies on such ties, see that they brace it firmly in both directions.

## How long it takes
A cross-tied girder of 25,000 members usually takes about a second. Wide meshes are slower: a
cross-tied wall of 30 by 30 panels takes 2 to 20 s, and 50 by 50 up to 4 minutes. A truss that folds
or has play in 1,000 separate places takes up to 15 s, and in several thousand, minutes. A fan of
several hundred stays can take over a minute to refuse. Each combination takes about as long as a run
of its own, and adds some 4 MB of memory for that girder.

## How sure it is
Some things are *proved*, which means that the compiler has shown them to be true for every truss.
Others are only *tested*, by trying them on many trusses.

- **The margins are proved.** Given the forces that were found, every member gets one row with the
  right margin, and a truss with an overloaded member never gets HOLDS. It's also proved that a tie is
  never shown as pushing, and that a refused truss gets no forces.
- **Finding the forces isn't proved, so they're checked on every run.** They have to balance your loads
  at every joint, and agree with how far each member stretches. A refusal is checked too, by trying the
  movement that it found. It's proved that an answer which fails these checks isn't printed, and the
  checks themselves are tested.
- **The rest is only tested.** That includes reading your file, adding up its loads, deciding whether
  the frame is steady, finding every joint that can move, and writing out the numbers.

The rest of this section gives the exact promises, with their limits.

### In detail
The proofs start from the truss as it was read and the forces that the solver found, and stop at what
goes in each cell of a table. Reading the input, working out each member's length and direction,
writing out the numbers and lining up the columns are only tested. The forces are checked on every run,
as below. It isn't proved that the tool always reaches a verdict, or that it never crashes.

**Proved,** for one set of loads:
- The report begins with one row for each member, in order, with its own name, kind, force and margin.
  It's marked as pulling, pushing or idle by that force's sign.
- A margin is the member's yield force divided by its force. If it's pushing and its Euler load is
  lower, that's used instead. Only an idle member has no margin.
- A truss holds just when every margin is 1 or more, no member turns by more than 0.05 radians in the
  movements shown, and it passes the check of steadiness. If it fails only that check, it's failed as
  unsteady. The check itself is only tested.
- So a truss never holds while a force that was found is past yielding or buckling by more than a
  trillionth. A force below a billionth of the largest is taken as none, so it isn't judged.
- The last line starts with HOLDS or FAILS, as the verdict says. If any member has a margin, a HOLDS
  line gives the least of them. The rest of that line, including the member's name, is only tested.
- A refusal has one row for each joint that was found to move. That none was missed is only tested.
- The report is all that goes to standard output. The exit code is 0, 1 or 3 as the verdict says, or 5
  if a write fails. With no verdict there's no report, and the code is 2 or 4. This leaves out
  `--help`, a mistake in the command line, and a closed pipe, which ends the tool with 141.

**Proved,** for combinations:
- Each is checked as above, on the same joints and members, and `--only` checks the one that it names.
  Working out a combination's loads is only tested.
- Forces are only shown if every combination is solved. The truss is refused just when some
  combination is, even if another can't be solved accurately.
- The report begins with one row for each member, with its result under the combination that the row
  names. No combination gives it a lower margin, a larger pull or a larger push than the row shows.
  If any overloads it, the row says so.
- The last line starts with HOLDS if the truss holds under every combination, and otherwise with
  FAILS. The exit code agrees. A margin that it gives is the least that any member has under any of
  them. Each combination's own HOLDS or FAILS line is only tested.

**Proved,** for `--idle-below`, which is the one exception to those rules on rows:
- A member is shown as idle, with no margin, if its force is below FORCE and it isn't overloaded. With
  combinations, that has to be so under each one in the report. No other row changes, so no overload
  is hidden.
- Such a member keeps its own force. With combinations, none gives it a larger one than it shows.
- FORCE can't change the verdict, the last line, the exit code or a refusal.

**Checked on every run.** It's proved that no answer is printed unless it has passed these checks.
That they check what's said here is proved for the first, and only tested for the rest. They share
none of the solver's matrices. If an answer fails one, the exit code is 4, unless the truss is then
found to be a mechanism.
- No tie pushes, so none is ever marked as pushing.
- No support moves. The forces balance the loads at every joint, and agree with each member's
  stretch, to a millionth of the largest force.
- A truss that gets forces can't move freely, apart from play that a slack tie catches. To show that,
  the solver has to find forces that pull every idle tie taut with no load, and others that balance a
  fixed, random-looking load on every joint. A mechanism could still pass if that load barely drives
  it, or if a tie's pull is only rounding error. So a truss with a tie that barely pulls, or that's
  almost a mechanism, gets a second search for free movements, which is only tested.
- A refused truss has at least one free movement: it shifts no support, changes no bar's length,
  stretches no tie and isn't resisted by the loads. A bar may be off by a ten-millionth of the whole
  movement's size, and a tie by a millionth more. If there are several, each follows on from those
  before it. So it may take up a tie that they slackened, or go against the loads once a collapse has
  begun. It's proved that the joints named are just those that these movements shift, by over a
  millionth as far as the joint that moves most.

**Only tested:**
- That the ties settle and a verdict is reached, that a refusal leaves out no free joint, which ties
  are called slack, and which joints have play. These, the forces and the movements are compared with
  a slow model on 3,000 trusses and on generated ones, of 3 to 12 joints, on and off a grid. The model
  decides what can move in exact arithmetic.
- That moving a truss changes nothing in its report. Generated bridges, of which some fold, are moved
  by up to 100,000 km either way, and generated spans are compared with whole numbers.
- That a truss which is plainly free is refused, and doesn't get exit code 4. This is compared with
  the model on trusses with kinks of 10 nm to 1 mm, and with absurdly thin members. There, a joint
  has to be named if it can move without disturbing a load or a kink. In kinked roofs, so does one
  that disturbs only kinks, if it moves a ten-thousandth as far as any other joint in one of the basic
  movements that all the rest are mixes of.
- That no member turns too far anywhere else in the play of a truss that holds. The model tries every
  end of the play.
- That the check of steadiness follows the rule above, with up to ten idle ties and with more. It's
  compared with the model a ten-thousandth to either side of the limit, and with hand calculations for
  an arch, a mast, a guyed post and a 5,000 m girder.
- That each combination gets the forces and verdict that its loads would in a file of their own, that
  the supports balance those loads, and that `most pull` and `most push` are forces that do occur.
  These are compared with separate files for 500 bridges, and for generated ones.
- That with `--idle-below`, an idle member's largest force is one that does occur, and every other
  line stays the same, including each combination's `HOLDS` line and its least margin. These are
  compared with a model and a run without the option, for generated hangers under combinations.
- Reading the file, including its units, each shape's area and inertia, and the members' weight. So
  it's only tested that no load is left out: generated cases are compared with sums in whole numbers.
- The rest of the printed text, such as the table of movements, the way that each free joint moves,
  and the refusals under each combination.
