#!/bin/sh
# Tests the output and exit codes of the built program, $PROGRAM. It runs in an empty folder.
set -eu

# Runs a command, saves what it prints in the files out and err, and checks its exit code.
expect_exit() {
  expected_code=$1
  shift
  code=0
  "$@" > out 2> err || code=$?
  if [ "$code" != "$expected_code" ]; then
    echo "$*: expected exit code $expected_code, but got $code: $(cat err)"
    exit 1
  fi
}

expect_text() {
  grep -qF -- "$2" "$1" || { echo "expected '$2' in $1, but got: $(cat "$1")"; exit 1; }
}

cat > spacer.plan <<'PLAN'
surfaces a b c
cut 10 b from a 5 ±0.01
cut 20 c from b 7 ±0.02
need a to c 12 ±0.03
PLAN
expect_exit 0 "$PROGRAM" check spacer.plan
expect_text out 'PASS: a to c'

echo 'need b to c 7 ±0.019' >> spacer.plan
expect_exit 1 "$PROGRAM" check spacer.plan
expect_text out 'It could be 0.001 short or 0.001 long.'

expect_exit 2 "$PROGRAM" check missing
expect_text err 'no such file or folder'

# The plan survives, whichever way it's read and whichever of its names the picture is given.
cp spacer.plan original
ln -s spacer.plan soft
ln spacer.plan hard
for target in spacer.plan soft hard; do
  for command in \
    '"$PROGRAM" draw spacer.plan -o $1' \
    '"$PROGRAM" draw soft -o $1' \
    '"$PROGRAM" draw - -o $1 < spacer.plan' \
    'cat spacer.plan | "$PROGRAM" draw - -o $1' \
    'cat spacer.plan | "$PROGRAM" draw /dev/stdin -o $1'
  do
    expect_exit 2 sh -c "$command" sh "$target"
    expect_text err 'would overwrite the plan'
    cmp original "$target"
  done
done

# So does any other plan, by each of its names.
sed 's/ 5 / 6 /' spacer.plan > other.plan
for target in spacer.plan soft hard; do
  expect_exit 2 "$PROGRAM" draw other.plan -o "$target"
  expect_text err 'would overwrite'
  cmp original "$target"
done

# A picture is saved through a link, whether that leads to nothing yet or to an earlier picture.
ln -s picture.svg latest
for plan in other.plan spacer.plan; do
  expect_exit 1 "$PROGRAM" draw "$plan" -o latest
  expect_exit 1 "$PROGRAM" draw "$plan"
  cmp out picture.svg
done

# Looking for the plan mustn't read from a pipe or a stream that's meant for the picture.
mkfifo pipe
timeout 20 cat pipe > piped &
expect_exit 1 timeout 20 "$PROGRAM" draw - -o pipe < spacer.plan
wait
expect_exit 1 "$PROGRAM" draw - -o /dev/stdout < spacer.plan
expect_text out '</svg>'
cmp out piped
expect_exit 1 "$PROGRAM" draw spacer.plan -o /dev/null

# A standard stream that goes to a file is added to, whatever that file begins with.
for stream in /dev/stdout /dev/stderr /dev/fd/1 /dev/fd/2 /proc/self/fd/1 /proc/self/fd/2; do
  expect_exit 1 sh -c 'echo "<p>"; "$PROGRAM" draw spacer.plan -o $1 2>&1' sh "$stream"
  { echo '<p>'; cat piped; } | cmp - out
done

# But a plan isn't taken for that stream, just because the stream goes there too.
expect_exit 2 sh -c '"$PROGRAM" draw other.plan -o soft >> spacer.plan'
expect_exit 2 sh -c 'cat spacer.plan | "$PROGRAM" draw - -o /dev/stdout >> spacer.plan'
cmp original spacer.plan

# Nor does the picture go into the pipe that the plan came from.
timeout 20 sh -c 'cat spacer.plan > pipe' &
expect_exit 2 timeout 20 "$PROGRAM" draw pipe -o pipe
wait
expect_text err 'would overwrite the plan'

# A report that was lost mustn't look like a verdict.
expect_exit 3 sh -c '"$PROGRAM" check spacer.plan > /dev/full'

expect_exit 0 "$PROGRAM" --help
expect_text out usage
