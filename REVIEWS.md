# Reviews

## 2027-01-07, at 0bf3565
One small bug, in which name is printed. No wrong force, margin or verdict was found, apart from the
known gaps that are listed for the owner below.

### What was tried
- 26,500 generated girders, arches, roofs, towers, walls, wheels, guyed masts and cable bridges, with
  and without weight, each also with its lines shuffled. Order changed no force or verdict. Three
  very large fans were stopped after a minute (gap 6).
- 12,000 of them against a separate check of balance and steadiness, and of what can move, in exact
  fractions. Every refusal was right, and none named a fixed joint. 371 left out a joint that can
  move. The nine that were read are cases that NOTES.md allows.
- 5,000 under three combinations, against files of their own, the sum of the loads and `--idle-below`.
- 30,000 with numbers at the limits, which gave no panic, hang or `NaN`.
- Weighted girders of 25,000 members, walls and a tower, which kept to README.md's times.
- A file cut at every byte, given twice, linked or piped, the report piped back in, closed streams,
  other encodings, odd names and spaces, and bad options.

### Bug: of equal margins, a later one is sometimes named
It's minor, since the figures and the verdict are right. NOTES.md says that the last line "names the
first member, and then that member's first combination".

    { sed 's/0 -8/0 -8 snow/' examples/roof.truss
      echo 'load ridge 7 0 wind'
      echo 'combination east 1 snow 1.5 wind'
      echo 'combination west 1 snow -1.5 wind'; } | tmp/main

A load at the ridge puts nothing in the king post, so it pulls exactly 8 kN under both, and the last
line should end `in king-post, under east`. It ends `under west`, and the member's row says `west`
too. With a wind of 6 kN it says `east`.

    { sed 's/^load \(.\) .*/load \1 0 -15 dead/' examples/footbridge.truss
      echo 'weight steel 7850 dead'
      echo 'combination all 1 dead'; } | tmp/main

The bridge and its loads are symmetric, so AE and FD both push with 27.953 kN. AE comes first, and
should be named. The program prints `HOLDS: the least margin is 1.58, in FD, under all.`

### For the owner to decide
Each of these is a gap that's known, or a choice that could be deliberate. The worst comes first.

1. **A post that would fall over gets HOLDS,** since a tie steadies it even in the direction that
   slackens that tie. README.md names this limit and advises bracing both ways, as this post has:

       material steel 210 235
       section post steel tube 100 5
       section rod steel rod 24
       section wire steel rod 2
       joint A 0 0
       joint T 0 3
       joint L -1 0
       joint R 1 0
       support A pin
       support L pin
       support R pin
       bar post A T post
       tie stout L T rod
       tie thin R T wire
       load T 0 -100

   It prints `HOLDS: the least margin is 3.50`. Only the wire resists a lean to the left, with
   20.9 kN/m, so the post falls at about 63 kN. With wire on both sides, it fails as it should.
   A tie that barely pulls has the same gap, which README.md doesn't say: with no wire at all and
   `load T 0.001 0` it holds, and with `load T -0.001 0` it's refused. Should a tie count only in the
   direction that stretches it?
2. **`--idle-below` can leave the weakest member out of the HOLDS line,** as the ticket asks. With
   `--only gale --idle-below 1.2`, examples/all_weather_roof.truss reads 108.12, though its beam is at
   1.15. README.md warns of it, but the report doesn't. Should the report?
3. **An option that's given twice silently keeps its last value.** Make that roof's beam a tie, so
   that it folds in the gale, and `--only gale --only winter` prints HOLDS. Likewise,
   `--idle-below abc --idle-below 1` is accepted. Should a repeat exit with 2?
4. **A force under a billionth of the largest can hide an overload.** A 5 m bar of 1 mm rod that's
   pushed with 0.0005 kN buckles, and fails beside a post that pulls 1e5 kN. Beside one that pulls
   1e6 kN it's idle, and the truss holds. That's far from any roof or footbridge.
5. **There's no limit on stretch.** A pad that's 100 mm tall (`material r 0.01 15`, `rod 200`) is
   squashed by 127 mm under 400 kN, and holds. Should that count as moving too far?
6. **A very large fan of ties is slow to refuse.** With 600 stays from one mast to a deck, and a load
   that lifts every joint, it takes 93 s. README.md gives 15 s for a truss that folds in 1,000 places.
   With 100 stays it takes 0.15 s.

## 2027-01-07, at ea5ba0c
Two bugs, both on unusual input. One passes a mechanism, and the other names sound joints in a
refusal. The code hasn't changed since the review above, so its bug and its six questions still stand.

### What was tried
- 20,000 generated trusses, each also mirrored, moved to site coordinates, with its members' ends
  swapped and, where its supports and loads allow, turned. No force or verdict changed. At map-grid
  coordinates, some idle members got a force of `<0.001`, which led to bug 1.
- 30,000 pairs of unconnected trusses in one file, against each on its own. The forces, the play and
  the verdicts agreed. 26 refusals named other joints, which led to bug 2.
- Play, against a separate search of its ends in exact fractions: 819 trusses as generated, and 1,548
  loaded to just either side of the limit on turning. The verdicts and the joints named were right.
- The joints that refusals leave out, which the last review only sampled. Of 1,496 refusals, 138 left
  out a joint or a direction. In exact fractions, none of those could move while the named ones stayed
  still, or once the loads on the named ones were taken off. So NOTES.md allows them.
- 10,000 trusses, turned or scaled, with their coordinates rounded to 3 to 10 decimals. Twelve got
  exit code 4. Each was a mechanism before the rounding, and not exactly one after it.
- 6,000 towers, sheds and girders over many supports, where a load's effect fades to nothing along
  the frame. All were solved.
- Girders of 25,000 members over up to 1,000 spans, towers of 1,000 storeys, walls and nets of ties,
  which took 18 s at most. A load that moves along a girder, as 3,000 combinations, took 33 s.
- 29 spellings of a number, both in the file and as FORCE, and some odd command lines.

### Bug 1: a mechanism gets HOLDS when it's drawn far from the origin
This is the footbridge on a 1 in 10 slope, with equal loads and only one of its two ties:

    bridge() {
      grep -Ev '^(joint|load|tie CE) ' examples/footbridge.truss
      printf 'load %s 0 -10\n' B C
      printf 'joint %s %s %s\n' "$@"
    }
    bridge A 0 0  B 3 0.3  C 6 0.6  D 9 0.9  E 3 1.1  F 6 1.4 | tmp/main
    bridge A 500000 5000000    B 500003 5000000.3  C 500006 5000000.6 \
           D 500009 5000000.9  E 500003 5000001.1  F 500006 5000001.4 | tmp/main

Both are the same bridge, and both should be refused, naming B, C, E and F. The middle panel has no
shear, and NOTES.md says that "a panel with one diagonal tie and no shear is refused". In exact
fractions, the numbers as written let it fold with no stretch and no work against the loads, so it's
plainly free, and rule 1 applies.

The first is refused. The second prints forces, with `BF  tie  pulling  <0.001`, ends with
`HOLDS: the least margin is 1.40, in AE.` and exits with 0.

It takes coordinates in the millions, as from a map grid. They're allowed, and src/solve.tests uses
such ones. Of 1,344 of these bridges in different sizes and slopes, 140 got forces at this origin, and
42 at (32500124.3, 312.4). All were refused at the origins tried with both coordinates under a million.

### Bug 2: a collapse in one frame gets the sound joints of another named as free
It's minor, since the refusal itself is right, but it sends the builder to brace the wrong part. Here
the footbridge has just the tie that pulls, and its load at B hangs on a link that's in line with that
load. The arm stands 11 m away, joined to nothing:

    bridge() {
      grep -Ev '^(tie CE|load B) ' examples/footbridge.truss
      printf '%s\n' 'joint H 3.5 -1' 'bar BH B H chord' 'load H 9 -18'
    }
    bridge | tmp/main
    { bridge; printf '%s\n' 'joint X 20 0' 'joint Y 22 0' 'support X pin' \
        'bar arm X Y chord' 'load Y 0 -1'; } | tmp/main

The first rightly names only H, which can swing. The second should name H and Y. The load holds BF
taut with 7.2 kN, and NOTES.md says that "a movement that the loads resist isn't free". README.md lets
a movement go against the loads once a collapse has begun, but this arm can't drag the bridge along.

The program also names B, C, E and F, and lists no tie as going slack, though they can't move unless
BF does.

### For the owner to decide
1. **A load can vanish into a comment after an unusual line break.** NOTES.md ends a line only at LF or
   CR, but some editors also show a new line at a vertical tab, a form feed, U+0085 or U+2028. With any
   of them, the rest of the line stays in the comment. This prints HOLDS, and with `\n` for `\v`, AE is
   overloaded. Given rule 12, should such a character be a mistake?

       sed 's/^load C.*/load C 0 -6 # light\vload B 0 -22/' examples/footbridge.truss | tmp/main

2. **A refusal's list of slack ties can be too short.** NOTES.md says that it may hold extra ties, but
   not that it may lack some. In 41 of 2,928 refusals, a joint that was named could only move by
   slackening a tie that wasn't listed. Should the list be complete, or NOTES.md say that it isn't?
