#!/bin/sh
# Runs a plan far larger than any real part's. Two of its 100 surfaces are cut from each other
# 100,000 times, and the rest hang from the last of those cuts or from the blank.
set -eu

awk 'BEGIN {
  printf "surfaces"; for (i = 0; i < 100; i++) printf " s%d", i; print ""
  print "stock s2 from s0 2 +-0.001"
  for (i = 0; i < 100000; i++) printf "cut %d s%d from s%d 1 +-0.001\n", i, 1 - i % 2, i % 2
  for (i = 3; i < 100; i++) printf "cut last s%d from s0 %d +-0.001\n", i, i
  for (i = 4; i < 100; i++) printf "need s3 to s%d %d +-0.002\n", i, i - 3
  print "need s0 to s2 2 +-100"
}' > large.plan

code=0
"$PROGRAM" check large.plan > report || code=$?
test "$code" = 1
grep -qF '97 requirements: 96 passing, 1 exceeding, 0 with no chain.' report
grep -qF '100000 shared steps cancel.' report
grep -qF 'It could be 0.001 short or 0.001 long.' report

# The picture is over 100 MB, so only the lines that matter are kept.
{ "$PROGRAM" draw large.plan || echo "exit $?"; } | grep -e '>PASS<' -e '^</svg>' -e '^exit' > marks
test "$(grep -c '>PASS<' marks)" = 96
test "$(tail -n 2 marks | tr '\n' ' ')" = '</svg> exit 1 '
