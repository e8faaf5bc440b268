#!/bin/sh
# Runs plans far larger than any real part's.
set -eu

# Two of 100 surfaces are cut from each other 100,000 times, and the rest hang from the last of those
# cuts or from the blank. s1 is cut at 1 from s0, and s0 at the size that's given from s1.
leapfrog() {
  awk -v size="$1" 'BEGIN {
    printf "surfaces"; for (i = 0; i < 100; i++) printf " s%d", i; print ""
    print "stock s2 from s0 2 +-0.001"
    for (i = 0; i < 100000; i++)
      printf "cut %d s%d from s%d %s +-0.001\n", i, 1 - i % 2, i % 2, i % 2 ? size : 1
    for (i = 3; i < 100; i++) printf "cut last s%d from s0 %d +-0.001\n", i, i
    for (i = 4; i < 100; i++) printf "need s3 to s%d %d +-0.002\n", i, i - 3
    print "need s0 to s2 102 +-100"
  }'
}

# Checks a plan, saves what's printed in the files report and error, and expects an exit code. The
# time limit is far beyond what's needed, but not enough to trace a long chain for every cut.
check() {
  code=0
  timeout 20 "$PROGRAM" check "$1" > report 2> error || code=$?
  test "$code" = "$2" || { echo "$1: expected exit code $2, but got $code"; exit 1; }
}

leapfrog 1.002 > large.plan
check large.plan 1
grep -qF '97 requirements: 96 passing, 1 exceeding, 0 with no chain.' report
grep -qF '100000 shared steps cancel.' report
grep -qF 'It could be 0.001 short or 0.001 long.' report

# The picture is over 100 MB, so only the lines that matter are kept.
{ "$PROGRAM" draw large.plan || echo "exit $?"; } | grep -e '>PASS<' -e '^</svg>' -e '^exit' > marks
test "$(grep -c '>PASS<' marks)" = 96
test "$(tail -n 2 marks | tr '\n' ' ')" = '</svg> exit 1 '

leapfrog 1 > in-place.plan
check in-place.plan 2
grep -qF 'line 4: op 1 on `s0` may find no metal' error

# Two chains grow from the blank's end, and x is cut from the tip of each in turn. So its shifts add
# up from as many as 66,000 steps. The last one can only just reach zero.
awk 'BEGIN {
  n = 33334
  printf "surfaces a0"; for (i = 1; i <= n; i++) printf " a%d b%d", i, i; print " x"
  for (i = 1; i <= n; i++) {
    printf "cut %d a%d from a%d 1 +0.001/0\n", i, i, i - 1
    printf "cut %d b%d from %s%d 1 +0.001/0\n", i, i, i == 1 ? "a" : "b", i - 1
    printf "cut %d x from %s%d %d +-0\n", i, i % 2 ? "a" : "b", i, 100 * i
  }
  printf "cut last x from a%d 3333433.334 +-0\nneed a%d to x 3333433.334 +-0\n", n, n
}' > forked.plan
check forked.plan 0

sed 's/3333433.334/3333433.333/' forked.plan > crossed.plan
check crossed.plan 2
grep -qF 'is -0.001 to 66.667, which adds up from lines 2, 3, 5, 6, ' error
grep -qF ', 100001, 100002, 100003 and 100004. The cut on line 7 goes right.' error

# The same two chains, with half of their surfaces needed. Each is compared with one on the other chain.
{
  grep -v -e ' x from ' -e '^need' -e ' b33334 from ' forked.plan
  awk 'BEGIN { for (i = 1; i <= 33334; i++) printf "need %s%d to x 1 +-1\n", i % 2 ? "a" : "b", i }'
  echo 'need a33334 to b33334 0 +-99'
  echo 'cut last b33334 from a33333 0.999 +-0'
} > ordered.plan
check ordered.plan 2
grep -qF 'line 100004: `b33334` is listed after `a33334`' error

# Two chains grow toward each other from the ends of a bar, and x is cut from the tip of each in turn,
# with an untied cut between. So every cut is far from an end, and from the version that it's tied to.
awk 'BEGIN {
  n = 25000
  printf "surfaces a0"; for (i = 1; i <= n; i++) printf " a%d", i; printf " loose x"
  for (i = n; i >= 0; i--) printf " b%d", i
  print "\nfaces left a0\nfaces right x b0\nstock b0 from a0 9000000 +-0"
  for (i = 1; i <= n; i++) {
    printf "cut %d a%d from a%d 1 +0.001/0\n", i, i, i - 1
    printf "cut %d b%d from b%d 1 +0.001/0\n", i, i, i - 1
    printf "cut %d x from loose 1 +-0\n", i
    printf "cut %d x from %s%d %d +-0\n", i, i % 2 ? "a" : "b", i, 4500000 + (i % 2 ? -101 : 99) * i
  }
  print "need a0 to b0 9000000 +-0"
}' > inward.plan
check inward.plan 0

# Adds these cuts to that plan, and expects an exit code.
check_with() {
  { cat inward.plan; echo "$1"; } > longer.plan
  check longer.plan "$2"
}

check_with 'cut last x from loose 1 +-0
cut last x from a25000 1974950 +-0' 0
check_with 'cut last x from loose 1 +-0
cut last x from a25000 1974950.001 +-0' 2
grep -qF 'line 100007: op last may find no metal, since `x v50002` could lie 0.001 right' error

check_with 'cut last loose from a25000 8975000 +-0' 0
check_with 'cut last loose from a25000 8975000.001 +-0' 2
grep -qF 'line 100006: op last puts `loose` beyond the right end, `b0`' error

# Every cut asks for a removal. Each chain is short, and shares all the steps before it.
awk 'BEGIN {
  print "surfaces a b\nfaces left a\nfaces right b\nstock b from a 2010 +-0.001"
  for (i = 1; i <= 100000; i++)
    printf "cut %d %s %.3f +-0.001 removing 0.018\n", i, i % 2 ? "a from b" : "b from a", 2010 - i / 50
  print "need a to b 10 +-0.001"
}' > shaved.plan
check shaved.plan 0
grep -qF '100,001 requirements: 100001 passing' report
grep -qF '99999 shared steps cancel.' report

# The same plan, with every size left to be found.
sed -E '/^(stock|cut)/s/ [0-9.]+ \+-/ ? +-/' shaved.plan > unknown.plan
timeout 20 "$PROGRAM" solve unknown.plan > solved.plan
sed '/^stock/s/2010/2010.000/' shaved.plan | cmp - solved.plan

# The same plan again, with every size written as its limits.
awk '/\+-/ {
  at = $1 == "cut" ? 6 : 5
  $at = sprintf("%.3f..%.3f", $at - 0.001, $at + 0.001)
  $(at + 1) = ""
} 1' shaved.plan > limits.plan
mv report shaved.report
check limits.plan 0
cmp report shaved.report

# Every chain has two sizes to be found, and none is fixed until the last need.
awk 'BEGIN {
  n = 100000
  printf "surfaces"; for (i = 0; i <= n; i++) printf " s%d", i; print ""
  for (i = 1; i <= n; i++) printf "cut %d s%d from s%d ? +-0.001\n", i, i, i - 1
  for (i = n; i >= 2; i--) printf "need s%d to s%d 3 +-0.002\n", i - 2, i
  print "need s0 to s1 1 +-0.001"
}' > coupled.plan
timeout 20 "$PROGRAM" solve coupled.plan > solved.plan
test "$(grep -cE '^cut [0-9]*([13579] .* 1|[02468] .* 2)\.000 ' solved.plan)" = 100000
