#!/bin/sh
# Runs the built program, $PROGRAM, with the most RAM, the most stacks and the largest bounds.
set -eu

# Each of 16 tasks and 16 handlers has a path, which no run takes, to 255 calls that each reserve
# 64 KiB $1 times.
run_with_reserves() {
  awk -v reserves="$1" 'BEGIN {
    print "interrupt_stack 0"
    for (n = 0; n < 16; n++) {
      print "task t" n " priority 1 stack 0\nbeq r0, 0, out\ncall f\nout: ret"
      print "interrupt h" n " priority " n + 1 " every 999\nbeq r0, 0, out\ncall f\nout: ret"
    }
    print "func f depth 255"
    for (n = 0; n < reserves; n++) print "reserve 65536"
    print "call f\nhalt"
  }' > a.fw
  code=0
  timeout 60 "$PROGRAM" a.fw --all-paths --ram 1073741824 > out 2> err || code=$?
}

# Each path needs a terabyte.
run_with_reserves 65422
[ "$code" = 2 ]
[ ! -s out ]
grep -q "need $((32 * 255 * (65422 * 65536 + 4) + 320)) bytes in all" err

# Nearly all of the RAM is needed. The interrupt stack needs as much as all of the tasks, and 320
# bytes for saved registers. Each task's exact share is 33,554,421.96.
run_with_reserves 2
[ "$code" = 1 ]
awk 'NR >= 4 && NR <= 20 { print $7 }' out > sizes
awk 'BEGIN { for (n = 0; n < 16; n++) print n < 8 ? 33554424 : 33554420; print 536871072 }' |
  diff - sizes
