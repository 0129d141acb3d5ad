#!/bin/sh
# Runs the built program, $PROGRAM, with --all-paths on short firmware that can have every mask.
set -eu

# Adds $1 small functions and 16 handlers to the firmware on standard input, and checks that its
# task's worst case and bound are both $2. That takes about a tenth of a second at most.
expect_bound() {
  cat > a.fw
  awk -v functions="$1" 'BEGIN {
    for (i = 0; i < functions; i++) print "func f" i "\npush r4\npop r4\nret"
    for (i = 0; i < 16; i++) print "interrupt h" i " priority " i + 1 " every 1000\nret"
  }' >> a.fw
  timeout 5 "$PROGRAM" a.fw --cycles 2000 --all-paths > out
  grep -q "^main  *1024 .* $2  *$2  *$2  $((1024 - $2)) to spare\$" out
}

# The task unmasks each interrupt that a setting turns on, in blocks that come last one first.
awk 'BEGIN {
  print "task main priority 1 stack 1024\nmask all\nmov r1, 0xffff"
  for (i = 0; i < 16; i++) print "and r0, r1, " 2^i "\nbne r0, 0, on" i "\nback" i ":"
  for (i = 0; i < 50; i++) print "call f" i
  print "unmask all\nidle: sleep 100\njump idle"
  for (i = 15; i >= 0; i--) print "on" i ": unmask h" i "\njump back" i
}' | expect_bound 50 328

# Each of 16 functions calls the next, with or without masking an interrupt of its own.
awk 'BEGIN {
  print "task main priority 1 stack 1024\ntop: call c0\nsleep 100\njump top"
  for (i = 0; i < 16; i++) {
    print "func c" i "\nmov r0, 0\nblt r0, 0x80000000, plain"
    print "mask h" i "\ncall c" i + 1 "\nunmask h" i "\nret\nplain: call c" i + 1 "\nret"
  }
  print "func c16"
  for (i = 0; i < 200; i++) print "call f" i
  print "ret"
}' | expect_bound 200 396
