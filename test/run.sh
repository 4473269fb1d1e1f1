#!/bin/sh
# Tests the streams and exit codes of the built program, $PROGRAM. It runs in an empty folder.
set -eu

# Runs the program, and checks its exit code and all that it prints, on both streams in order.
expect_run() {
  expected_code=$1
  printf "$2" > expected
  shift 2
  code=0
  "$PROGRAM" "$@" > out 2>&1 || code=$?
  diff expected out
  [ "$code" = "$expected_code" ] || { echo "expected exit $expected_code, but got $code"; exit 1; }
}

printf 'issue c cy\nrevoke ann 1\nrevoke bob 1\nsync c\nshow c' |
  expect_run 0 'grant cy 1\nraised 2\nraised 2\nok\nbob=2\n' --carry 1
printf 'lock d\n\ntap ghost d\nshow d\n' | expect_run 2 'ok\nline 3: unknown\n'
printf 'lock \377\n' | expect_run 2 'line 1: malformed\n'
expect_run 0 '' < /dev/null
expect_run 2 'usage\n' --carry "$(printf '\377')" < /dev/null

# Input that can't be read mustn't pass for empty input.
code=0
"$PROGRAM" < . 2> err || code=$?
[ "$code" = 1 ]
[ -s err ]

# Nor may answers that were lost pass for a whole run.
if [ -w /dev/full ]; then
  code=0
  echo 'lock d' | "$PROGRAM" > /dev/full 2> err || code=$?
  [ "$code" = 101 ]
  [ -s err ]
fi

# Exit 2 says that the earlier answers stand, so a bad event mustn't hide that they were lost.
code=0
printf 'lock d\nbad\n' | "$PROGRAM" >&- 2> err || code=$?
[ "$code" = 101 ] || { echo "lost answers: expected exit 101, but got $code"; exit 1; }
printf 'line 2: malformed\nstandard output: answers were lost\n' | diff - err
