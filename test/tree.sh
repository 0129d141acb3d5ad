#!/bin/sh
# Runs the built program, $PROGRAM, on a recursion that goes one level deeper each time, by either of
# two calls, until the stack is full. So each peak has different calls from the last.
set -eu

cat > tree.fw <<'END'
task main priority 1 stack 65536
again: mov r0, r1
  call walk
  add r1, r1, 1
  blt r1, 16384, again
  ret
func walk
  beq r0, 0, done
  sub r0, r0, 1
  input r2
  blt r2, 0x80000000, left
  call walk
  ret
left: call walk
done: ret
END
"$PROGRAM" tree.fw --cycles 1000000000 > out
grep -q '^task main: 65536 bytes' out
[ "$(awk '/ walk, line [0-9]*($| \()/ { bytes += $1 } END { print bytes }' out)" = 65536 ]
