#!/bin/sh
# Runs the built program, $PROGRAM, with the most RAM, the most stacks and the largest bounds.
set -eu

# Each of 16 tasks and 16 handlers has a path, which no run takes, that needs a terabyte.
awk 'BEGIN {
  print "interrupt_stack 0"
  for (n = 0; n < 16; n++) {
    print "task t" n " priority 1 stack 0\nbeq r0, 0, out\ncall f\nout: ret"
    print "interrupt h" n " priority " n + 1 " every 999\nbeq r0, 0, out\ncall f\nout: ret"
  }
  print "func f depth 255"
  for (n = 0; n < 65422; n++) print "reserve 65536"
  print "call f\nhalt"
}' > a.fw
code=0
timeout 60 "$PROGRAM" a.fw --all-paths --ram 1073741824 > out || code=$?
[ "$code" = 1 ]

# The interrupt stack needs as much as all of the tasks, and 320 bytes that are too few to count.
awk 'NR >= 4 && NR <= 20 { print $7 }' out > sizes
awk 'BEGIN { for (n = 0; n < 16; n++) print 33554432; print 536870912 }' | diff - sizes
