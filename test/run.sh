#!/bin/sh
# Follows a search through the built program, $PROGRAM, with real files.
set -eu

expect_line() {
  grep -qxF -- "$2" "$1" || { echo "expected the line '$2' in $1, but got: $(cat "$1")"; exit 1; }
}

expect_exit() {
  expected_code=$1
  shift
  code=0
  "$@" > out 2> err || code=$?
  if [ "$code" != "$expected_code" ]; then
    echo "$*: expected exit code $expected_code, but got $code: $(cat err)"
    exit 1
  fi
}

printf 'dives 30\ndetection\n1 1/2 1/2\naccount 1 The log\n2 1 1\nclosed C1\n' > start
cp start bay
expect_exit 0 "$PROGRAM" show bay
expect_line out '1  1/2  1/4  1/4'
expect_line out 'Dive next at A1.'

expect_exit 0 "$PROGRAM" empty bay A1
expect_exit 0 "$PROGRAM" empty bay B1
expect_line out '1  0  1/3  2/3'
expect_line out 'Dive next at B1.'

# The other order gives the same report.
mv out first
cp start other
expect_exit 0 "$PROGRAM" empty other B1 A1
cmp first out

# A refused dive leaves the file as it was.
cp bay before
expect_exit 1 "$PROGRAM" empty bay B1 B2
cmp before bay
expect_exit 2 "$PROGRAM" show missing

# Dives that are entered at the same moment are all kept.
for _ in 1 2 3 4 5 6 7 8 9 10; do "$PROGRAM" empty bay B1 > /dev/null & done
wait
expect_exit 0 "$PROGRAM" show bay
expect_line out 'Dives left: 18 of 30'
expect_line out '1  0  1/2049  2048/2049'
