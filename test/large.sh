#!/bin/sh
# Runs a cross-tied girder of 25,001 members through the built program, $PROGRAM.
set -eu

# All the bottom joints come before the top ones, so the solver has to reorder them to be quick.
awk -v n=5000 'BEGIN {
  print "material steel 210 235\nsection s steel tube 200 10\nsection r steel rod 30"
  print "support b0 pin\nsupport b" n " roller"
  for (i = 0; i <= n; i++) print "joint b" i, i, 0 "\nload b" i " 0 -0.001"
  for (i = 0; i <= n; i++) print "joint t" i, i, 20 "\nbar post" i " b" i " t" i " s"
  for (i = 0; i < n; i++) {
    print "bar bottom" i " b" i " b" i + 1 " s\nbar top" i " t" i " t" i + 1 " s"
    print "tie up" i " b" i " t" i + 1 " r\ntie down" i " t" i " b" i + 1 " r"
  }
}' > girder

"$PROGRAM" girder > out

test "$(grep -Ec ' (bar|tie) +(pulling|pushing|idle) ' out)" = 25001
test "$(grep -Ec ' tie +pushing ' out)" = 0

# The bending moment at midspan is 0.001 * 5000² / 8, over a depth of 20 m.
grep -Eq '^top2500 +bar +pushing +156\.250 ' out

# Under twenty combinations, each member still has one row. The last has twice those loads.
{
  sed '/^load /s/$/ crowd/' girder
  awk 'BEGIN { for (i = 1; i <= 20; i++) print "combination c" i, i / 10, "crowd" }'
} > combined
timeout 60 "$PROGRAM" combined > out
test "$(grep -Ec ' (bar|tie) +(pulling|pushing|idle) ' out)" = 25001
grep -Eq '^top2500 +bar +pushing +312\.500 .* c20 +0\.000 +312\.500$' out
test "$(grep -Ec '^b(0|5000) +c20 +0\.000 +5\.001$' out)" = 2

# The chord's first bar stays below 1 kN under them all, and the one at midspan counts in full.
timeout 60 "$PROGRAM" --idle-below 1 combined > out
test "$(grep -Ec ' (bar|tie) +(pulling|pushing|idle) ' out)" = 25001
grep -Eq '^top0 +bar +idle +0\.250$' out
grep -Eq '^top2500 +bar +pushing +312\.500 .* c20 +0\.000 +312\.500$' out

# With both ties gone from one panel, the girder folds there, and only its two supports stay put.
grep -Ev '^tie (up|down)1234 ' girder > folding
code=0
"$PROGRAM" folding > out || code=$?
test "$code" = 3
test "$(grep -Ec '^[bt][0-9]+ +(sideways|vertically)' out)" = 10000

# With no load, every tie is idle. That should take about a second too, and not minutes.
grep -v '^load ' girder > unloaded
timeout 30 "$PROGRAM" unloaded > out
test "$(grep -Ec ' (bar|tie) +idle ' out)" = 25001

# The same goes for a load that leaves all, most or none of the panels idle, on a span or overhang.
for roller in b5000 b100; do
  for load in 't0 0 -1' 't50 0 -0.01' 'b5000 1 0'; do
    { sed "s/^support b5000/support $roller/" unloaded; echo "load $load"; } > loaded
    timeout 30 "$PROGRAM" loaded > out || { echo "$roller, load $load: exit code $?"; exit 1; }
  done
done

# With bars for diagonals, its only idle ties are ten stout guys on a post beside it. The post falls
# the way that slackens them all, unless the wire on its other side is a rod.
for size in 2 10; do
  {
    sed '/^tie down/d; s/^tie up\(.*\) r$/bar up\1 s/' girder
    printf '%s\n' "section wire steel rod $size" 'joint A -9 0' 'joint T -9 3' 'joint L -10 0' \
      'joint R -8 0' 'support A pin' 'support L pin' 'support R pin' 'bar post A T s' \
      'tie wire R T wire' 'load T -0.1 -100'
    awk 'BEGIN { for (i = 0; i < 10; i++) print "tie guy" i " L T r" }'
  } > guyed
  timeout 30 "$PROGRAM" guyed > "out$size" || test $? = 1
  test "$(grep -Ec ' tie +idle ' "out$size")" = 10
done
grep -q '^FAILS: the frame as a whole ' out2
grep -q '^HOLDS: ' out10

# A kinked roof beside the girder is still refused, and only joints of the roof are named.
roof=$(dirname "$0")/kinked_roof.truss
{ cat unloaded; grep -E '^(joint|support|bar|tie) ' "$roof" | sed -E 's/ (big|w|t)$/ s/'; } > kinked
code=0
timeout 30 "$PROGRAM" kinked > out || code=$?
test "$code" = 3
grep -Eq '^j2_0 +vertically' out
test "$(grep -Ec '^[bt][0-9]+ ' out)" = 0
