#!/bin/sh
# Runs the built program, $PROGRAM, on firmware at the controller's limits.
set -eu

# 16 tasks, 16 interrupts and 65,536 instructions. Everything sets masks at random, so there are
# hundreds of thousands of peaks to combine.
awk 'BEGIN {
  for (n = 0; n < 16; n++) {
    print "task t" n " priority 1 stack 65536\ntop: call scramble\nsleep 0\njump top"
    print "interrupt h" n " priority " n + 1 " every 300..900\ncall scramble\nret"
  }
  print "func scramble\ninput r0\nsetmask r0\nreserve 100\nrelease 100\nunmask all\nret"
  print "func unused"
  for (n = 16 * 6 + 6; n < 65535; n++) print "push r0"
  print "ret"
}' > full.fw
"$PROGRAM" full.fw --cycles 100000000 > out
grep -q '^t15: 2088 bytes' out  # 104 for the task, and 124 for each handler

echo ret >> full.fw
if "$PROGRAM" full.fw 2> err; then exit 1; fi
grep -q 'room for 65,536 instructions' err

# Recurses one level deeper each time, until the stack is full, so that every descent is a new peak.
cat > deep.fw <<'END'
task main priority 1 stack 65536
again:
  mov r0, r1
  call descend
  add r1, r1, 1
  blt r1, 16384, again
  halt
func descend
  beq r0, 0, done
  sub r0, r0, 1
  call descend
done:
  ret
END
"$PROGRAM" deep.fw --cycles 1000000000 > out
grep -q '65532  descend, line 11 (16383 frames of 4)' out
grep -q '^task main: 65536 bytes' out

# The longest list of skipped code: all 32 tasks and handlers skip a line in each of 32,725 functions.
awk 'BEGIN {
  for (n = 0; n < 16; n++) {
    print "task t" n " priority 1 stack 999\ncall each\nret"
    print "interrupt h" n " priority 1 every 9000000 first 0\ncall each\nret"
  }
  print "func each\nmov r0, f0\nnext: call r0\nadd r0, r0, 2\nblt r0, f32724 + 1, next\nret"
  for (n = 0; n < 32725; n++) print "func f" n "\nret\nret"
}' > skips.fw
"$PROGRAM" skips.fw --cycles 5000000 > out
[ "$(grep -c ' skipped f[0-9]*, line ' out)" = $((32 * 32725)) ]
