#!/bin/sh
# Runs the built program, $PROGRAM, with --all-paths on large firmware.
set -eu

# Checks the first task's bound, for the functions on standard input. 16 tasks and 16 handlers,
# which can all nest, each have a path that calls f0, and that no run takes.
expect_bound() {
  awk 'BEGIN {
    for (n = 0; n < 16; n++) {
      print "task t" n " priority 1 stack 0\nbeq r0, 0, out\ncall f0\nout: ret"
      print "interrupt h" n " priority " n + 1 " every 999\nbeq r0, 0, out\ncall f0\nout: ret"
    }
  }' > a.fw
  cat >> a.fw
  code=0
  timeout 60 "$PROGRAM" a.fw --all-paths > out || code=$?
  [ "$code" = 1 ]
  grep -q "^t0: $((17 * $1 + 16 * 20)) bytes\$" out
}

# Each function calls the next twice, so there are more than 2^8000 paths.
awk 'BEGIN {
  for (n = 0; n < 8000; n++) {
    print "func f" n "\npush r0\nbeq r0, 0, a\n" (n % 2 ? "mask" : "unmask") " h" 15 - n % 3
    print "a: call f" n + 1 "\nbeq r0, 1, b\ncall f" n + 1 "\nb: pop r0\nret"
  }
  print "func f8000\nret"
}' | expect_bound $((8000 * 8 + 4))

# The longest chain of calls.
awk 'BEGIN {
  for (n = 0; n < 32711; n++) print "func f" n "\ncall f" n + 1 "\nret"
  print "func f32711\nret"
}' | expect_bound $((32712 * 4))

# Thousands of functions that all recurse as deep as can be promised, with a handful of masks.
awk 'BEGIN {
  for (n = 0; n < 2000; n++) {
    print "func f" n " depth 255\nbeq r0, 0, a\n" (n % 2 ? "mask" : "unmask") " h" 15 - n % 3
    print "a: beq r0, 1, b\ncall f" n "\nb: call f" n + 1 "\nret"
  }
  print "func f2000\nret"
}' | expect_bound $((2000 * 255 * 4 + 4))

# A call that lists 20,000 functions, and then branches that can mask any set of lines.
awk 'BEGIN {
  printf "func f0\ncall r0 to"
  for (n = 1; n <= 20000; n++) printf " f" n
  for (n = 0; n < 8000; n++) print "\nbeq r0, 0, skip" n "\nmask h" n % 16 "\nskip" n ":"
  print "ret"
  for (n = 1; n <= 20000; n++) print "func f" n "\nsetmask " n % 8 "\nret"
}' | expect_bound 8

# The most loops inside one another, which unmask the lines one at a time.
awk 'BEGIN {
  print "func f0\nmask all"
  for (n = 0; n < 32000; n++) print "top" n ": unmask h" n % 16
  for (n = 31999; n >= 0; n--) print "beq r0, 0, top" n
  print "ret"
}' | expect_bound 4

# The largest bound.
awk 'BEGIN {
  print "func f0 depth 255"
  for (n = 0; n < 65422; n++) print "reserve 65536"
  print "call f0\nhalt"
}' | expect_bound $((255 * (65422 * 65536 + 4)))
