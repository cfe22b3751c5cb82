# Reviews

## 2027-01-07, at 0bf3565
One small bug, in which name is printed. No wrong force, margin or verdict was found, apart from the
known gaps that are listed for the owner below.

### What was tried
- 26,500 generated girders, arches, roofs, towers, walls, wheels, guyed masts and cable bridges, with
  and without weight, each also with its lines shuffled. Order changed no force or verdict. Three
  very large fans were stopped after a minute (gap 6).
- 12,000 of them against a separate check of balance and steadiness, and of what can move, in exact
  fractions. Every refusal was right, and none named a fixed joint. 371 left out a joint that can
  move. The nine that were read are cases that NOTES.md allows.
- 5,000 under three combinations, against files of their own, the sum of the loads and `--idle-below`.
- 30,000 with numbers at the limits, which gave no panic, hang or `NaN`.
- Weighted girders of 25,000 members, walls and a tower, which kept to README.md's times.
- A file cut at every byte, given twice, linked or piped, the report piped back in, closed streams,
  other encodings, odd names and spaces, and bad options.

### Bug: of equal margins, a later one is sometimes named
It's minor, since the figures and the verdict are right. NOTES.md says that the last line "names the
first member, and then that member's first combination".

    { sed 's/0 -8/0 -8 snow/' examples/roof.truss
      echo 'load ridge 7 0 wind'
      echo 'combination east 1 snow 1.5 wind'
      echo 'combination west 1 snow -1.5 wind'; } | tmp/main

A load at the ridge puts nothing in the king post, so it pulls exactly 8 kN under both, and the last
line should end `in king-post, under east`. It ends `under west`, and the member's row says `west`
too. With a wind of 6 kN it says `east`.

    { sed 's/^load \(.\) .*/load \1 0 -15 dead/' examples/footbridge.truss
      echo 'weight steel 7850 dead'
      echo 'combination all 1 dead'; } | tmp/main

The bridge and its loads are symmetric, so AE and FD both push with 27.953 kN. AE comes first, and
should be named. The program prints `HOLDS: the least margin is 1.58, in FD, under all.`

### For the owner to decide
Each of these is a gap that's known, or a choice that could be deliberate. The worst comes first.

1. **A post that would fall over gets HOLDS,** since a tie steadies it even in the direction that
   slackens that tie. README.md names this limit and advises bracing both ways, as this post has:

       material steel 210 235
       section post steel tube 100 5
       section rod steel rod 24
       section wire steel rod 2
       joint A 0 0
       joint T 0 3
       joint L -1 0
       joint R 1 0
       support A pin
       support L pin
       support R pin
       bar post A T post
       tie stout L T rod
       tie thin R T wire
       load T 0 -100

   It prints `HOLDS: the least margin is 3.50`. Only the wire resists a lean to the left, with
   20.9 kN/m, so the post falls at about 63 kN. With wire on both sides, it fails as it should.
   A tie that barely pulls has the same gap, which README.md doesn't say: with no wire at all and
   `load T 0.001 0` it holds, and with `load T -0.001 0` it's refused. Should a tie count only in the
   direction that stretches it?
2. **`--idle-below` can leave the weakest member out of the HOLDS line,** as the ticket asks. With
   `--only gale --idle-below 1.2`, examples/all_weather_roof.truss reads 108.12, though its beam is at
   1.15. README.md warns of it, but the report doesn't. Should the report?
3. **An option that's given twice silently keeps its last value.** Make that roof's beam a tie, so
   that it folds in the gale, and `--only gale --only winter` prints HOLDS. Likewise,
   `--idle-below abc --idle-below 1` is accepted. Should a repeat exit with 2?
4. **A force under a billionth of the largest can hide an overload.** A 5 m bar of 1 mm rod that's
   pushed with 0.0005 kN buckles, and fails beside a post that pulls 1e5 kN. Beside one that pulls
   1e6 kN it's idle, and the truss holds. That's far from any roof or footbridge.
5. **There's no limit on stretch.** A pad that's 100 mm tall (`material r 0.01 15`, `rod 200`) is
   squashed by 127 mm under 400 kN, and holds. Should that count as moving too far?
6. **A very large fan of ties is slow to refuse.** With 600 stays from one mast to a deck, and a load
   that lifts every joint, it takes 93 s. README.md gives 15 s for a truss that folds in 1,000 places.
   With 100 stays it takes 0.15 s.
