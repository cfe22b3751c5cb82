#!/bin/sh
# Tests the output and exit codes of the built program, $PROGRAM. It runs in an empty folder.
set -eu

# Runs a command, saves what it prints in the files out and err, and checks its exit code.
expect_exit() {
  expected_code=$1
  shift
  code=0
  "$@" > out 2> err || code=$?
  if [ "$code" != "$expected_code" ]; then
    echo "$*: expected exit code $expected_code, but got $code: $(cat err)"
    exit 1
  fi
}

expect_text() {
  grep -qF -- "$2" "$1" || { echo "expected '$2' in $1, but got: $(cat "$1")"; exit 1; }
}

# Checks that README.md shows the whole of this file, as a block of its own.
expect_in_readme() {
  block=$(echo '```'; cat "$1"; echo '```')
  case $(cat "$(dirname "$0")/../README.md") in
    *"$block"*) ;;
    *) echo "README.md doesn't show: $block"; exit 1 ;;
  esac
}

examples=$(dirname "$0")/../examples

expect_exit 0 "$PROGRAM" "$examples/roof.truss"
expect_text out 'king-post    tie   pulling     8.000    3.32  yielding'

expect_exit 0 "$PROGRAM" "$examples/footbridge.truss"
expect_text out 'BF      tie   pulling     7.211    6.55  yielding'
expect_text out 'Slack ties, which drop out: CE.'
expect_in_readme "$examples/footbridge.truss"
expect_in_readme out

grep -v 'tie BF' "$examples/footbridge.truss" > in
expect_exit 3 "$PROGRAM" in
expect_text out 'Ties that go slack as it moves: CE.'
expect_in_readme out

expect_exit 0 "$PROGRAM" "$examples/all_weather_roof.truss"
expect_text out 'HOLDS: the least margin is 1.15, in beam, under gale.'
expect_in_readme "$examples/all_weather_roof.truss"
expect_in_readme out

expect_exit 0 "$PROGRAM" --only gale "$examples/all_weather_roof.truss"
expect_in_readme out

expect_exit 0 "$PROGRAM" --only winter "$examples/all_weather_roof.truss"
expect_text out 'beam          bar   pulling     9.873   10.76  yielding'

expect_exit 0 "$PROGRAM" --only gale --idle-below 1.2 "$examples/all_weather_roof.truss"
expect_text out 'beam          bar   idle        1.173'
expect_text out 'HOLDS: the least margin is 1.15, in beam.'
expect_in_readme out

sed 's/^bar beam/tie beam/' "$examples/all_weather_roof.truss" > in
expect_exit 3 "$PROGRAM" in
expect_text out 'Under gale:'

if [ -w /dev/full ]; then
  expect_exit 5 sh -c '"$0" "$1" > /dev/full' "$PROGRAM" "$examples/all_weather_roof.truss"
  expect_exit 5 sh -c '"$0" "$1" > /dev/full' "$PROGRAM" "$examples/roof.truss"
fi

echo 'joint A 0' > in
expect_exit 2 "$PROGRAM" in
expect_text err 'line 1: expected'

expect_exit 2 "$PROGRAM" missing
expect_text err 'no such file or folder'

expect_exit 0 "$PROGRAM" --help
expect_text out usage
