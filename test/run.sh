#!/bin/sh
# Tests the output and exit codes of the built program, $PROGRAM. It runs in an empty folder.
set -eu
examples=$(dirname "$0")/../examples

expect_exit() {
  expected=$1
  shift
  code=0
  "$PROGRAM" "$@" 2> err || code=$?
  [ "$code" = "$expected" ] || { echo "$*: exit code $code, not $expected: $(cat err)" >&2; exit 1; }
}

expect_exit 1 "$examples/pump.fw" > out
diff "$examples/pump.txt" out

# With the suggested size, the same firmware passes, and never overflows in a far longer run.
sed 's/stack 128/stack 156/' "$examples/pump.fw" > mended.fw
expect_exit 0 mended.fw --cycles 1000000000 > out
grep -q '^PASS' out

expect_exit 2 missing.fw
grep -q 'no such file' err

if [ -w /dev/full ]; then expect_exit 4 mended.fw > /dev/full; fi
