// The command with `--all-paths`.
import server/scenarios
import ./command { expect_report, run_on, section_lines }
import ./main { with_tool }

test "`--all-paths` adds a column of bounds, and reasons to fail" with scenarios {
  with_tool(() => {
    text = """
      task a priority 1 stack 8 | beq r0, 0, out | reserve 40 | release 40 | out: ret
      task b priority 1 stack 8 | beq r0, 0, out | call r0 | out: ret
      task c priority 1 stack 4 | push 0 | beq r0, 0, out | call r0 | out: pop r0 | ret
      """
    expect run_on(text).exit_code == 0
    result = run_on(text, "--all-paths --margin 10")
    expect result.stdout.lines()[2..6].join("\n") == """
      stack  declared  painted  reached  worst  bound  suggested
      a             8        0        0      0     40         44  may overflow: add 36
      b             8        0        0      0      -          0  no bound
      c             4        4        4      4      -          8  short of the margin: add 4
      """
    expect section_lines(result.stdout, "NO BOUND")
      == ["b, line 8: unknown target", "c, line 13: unknown target"]
    expect result.stdout.ends_with("\nFAIL: too little stack for a, c; no bound for b, c.\n")
    expect result.exit_code == 1
  })
}

test "the report on a path that unmasks while it's deep" with scenarios {
  text = """
    task main priority 1 stack 400
      mask all
      reserve 300
      beq r0, 0, skip
      unmask all
    skip:
      release 300
      unmask all
      sleep 500
      halt
    interrupt h priority 1 every 100
      reserve 300
      release 300
      ret
    """
  report = """
    Ran 507 cycles with seed 1 and fill 0xa5. Sizes are in bytes.

    stack  declared  painted  reached  worst  bound  suggested
    main        400       20      320    320    620        620  may overflow: add 220

    WORST CASES
    main: 320 bytes, which this run reached
          0  task main
        320  interrupt h (priority 1)

    PEAKS
    task main, masking h: 300 bytes
        300  main, line 3
    task main: 0 bytes
          0  main, line 2
    interrupt h (priority 1): 320 bytes
         20  saved registers
        300  h, line 12

    BOUNDS
    main: 620 bytes
        300  task main
        320  interrupt h (priority 1)

    DEEPEST PATHS
    task main: 300 bytes
        300  main, line 5
    interrupt h (priority 1): 320 bytes
         20  saved registers
        300  h, line 12

    WHERE PAINT FALLS SHORT
    main: paint shows 20 bytes
       +300  h, line 12: reserved, but never written
       +280  main, line 3: reserved, but never written

    NOT MEASURED
    task main skipped main, line 5

    FAIL: too little stack for main.
    """
  expect_report(text, "--cycles 1000 --all-paths", 1, report)
}

test "the report on masks that are set in a call, and restored from a register" with scenarios {
  text = """
    task kept priority 2 stack 232
      beq r0, 0, out
      call lock
      call work
      unmask all
    out:
      ret
    task restored priority 1 stack 300
      beq r0, 0, out
      call lock
      getmask r1
      setmask r1
      call work
      unmask all
    out:
      ret
    interrupt big priority 1 every 100
      reserve 60
      release 60
      ret
    interrupt small priority 1 every 130
      ret
    func lock
      mask big
      ret
    func work
      reserve 200
      release 200
      ret
    """
  report = """
    Ran 500 cycles with seed 1 and fill 0xa5. Sizes are in bytes.

    stack     declared  painted  reached  worst  bound  suggested
    kept           232        0        0     80    224        248  short of the margin: add 16
    restored       300       20       80     80    284        316  short of the margin: add 16

    WORST CASES
    kept: 80 bytes, a pileup that this run never produced
          0  task kept
         80  interrupt big (priority 1)
    restored: 80 bytes, which this run reached
          0  task restored
         80  interrupt big (priority 1)

    PEAKS
    task kept: 0 bytes
          0  kept, line 2
    task restored: 0 bytes
          0  restored, line 9
    interrupt big (priority 1): 80 bytes
         20  saved registers
         60  big, line 18
    interrupt small (priority 1): 20 bytes
         20  saved registers
          0  small, line 21

    BOUNDS
    kept: 224 bytes
        204  task kept, masking big
         20  interrupt small (priority 1)
    restored: 284 bytes
        204  task restored
         80  interrupt big (priority 1)

    DEEPEST PATHS
    task kept, masking big: 204 bytes
          0  kept, line 4
        204  work, line 27
    task restored: 204 bytes
          0  restored, line 13
        204  work, line 27
    interrupt big (priority 1): 80 bytes
         20  saved registers
         60  big, line 18
    interrupt small (priority 1): 20 bytes
         20  saved registers
          0  small, line 21

    WHERE PAINT FALLS SHORT
    kept: paint shows 0 bytes
        +80  the worst case, which never happened
    restored: paint shows 20 bytes
        +60  big, line 18: reserved, but never written

    NOT MEASURED
    task kept skipped kept, lines 3-5
    task restored skipped restored, lines 10-14
    func lock was never called
    func work was never called

    FAIL: too little stack for kept, restored.
    """
  expect_report(text, "--all-paths --cycles 500 --margin 10", 1, report)
}

test "the report on a call with a list, and recursion with a depth" with scenarios {
  text = """
    interrupt_stack 44
    task main priority 1 stack 48
      mov r1, brief
      call r1 to brief long
      mov r0, 1
      call walk
      ret
    interrupt h priority 1 every 50 first 7
      mov r0, 1
      call walk
      ret
    func brief
      ret
    func long
      reserve 40
      release 40
      ret
    func walk depth 2
      reserve 8
      beq r0, 0, out
      sub r0, r0, 1
      call walk
    out:
      release 8
      ret
    """
  report = """
    Ran 100 cycles with seed 1 and fill 0xa5. Sizes are in bytes.

    stack            declared  painted  reached  worst  bound  suggested
    main                   48       16       24     24     44         44  4 to spare
    interrupt_stack        44       36       44     44     44         44  0 to spare

    WORST CASES
    main: 24 bytes, which this run reached
         24  task main
    interrupt_stack: 44 bytes, which this run reached
         44  interrupt h (priority 1)

    PEAKS
    task main: 24 bytes
          0  main, line 6
         12  walk, line 22
         12  walk, line 19
    interrupt h (priority 1): 44 bytes
         20  saved registers
          0  h, line 10
         12  walk, line 22
         12  walk, line 19

    BOUNDS
    main: 44 bytes
         44  task main

    DEEPEST PATHS
    task main: 44 bytes
          0  main, line 4
         44  long, line 15

    WHERE PAINT FALLS SHORT
    main: paint shows 16 bytes
         +8  walk, line 19: reserved, but never written
    interrupt_stack: paint shows 36 bytes
         +8  walk, line 19: reserved, but never written

    NOT MEASURED
    func long was never called

    PASS: every stack has its suggested size.
    """
  expect_report(text, "--all-paths --cycles 100", 0, report)
}

test "the report on every kind of obstacle" with scenarios {
  text = """
    task main priority 2 stack 64
      beq r0, 0, out
      call r1
      call scratch
      call ping
      call gather
    out:
      ret
    task plain priority 1 stack 8
      push 1
      pop r0
      ret
      call r2
      ret
    func scratch
      reserve r0 + 8
      release r0 + 8
      ret
    func ping depth 3
      call pong
      ret
    func pong
      beq r0, 0, out
      call ping
    out:
      ret
    func gather
    again:
      push r0
      bne r0, 0, again
      pop r0
      ret
    func unused
      call unused
      ret
    """
  report = """
    Ran 100 cycles with seed 1 and fill 0xa5. Sizes are in bytes.

    stack  declared  painted  reached  worst  bound  suggested
    main         64        0        0      0      -          0  no bound
    plain         8        4        4      4      4          4  4 to spare

    WORST CASES
    main: 0 bytes, which this run reached
          0  task main
    plain: 4 bytes, which this run reached
          4  task plain

    PEAKS
    task main: 0 bytes
          0  main, line 2
    task plain: 4 bytes
          4  plain, line 10

    NO BOUND
    main, line 3: unknown target
    scratch, line 16: size in a register
    scratch, line 17: size in a register
    ping, line 19: recursion
    pong, line 22: recursion
    gather, line 27: unbalanced stack

    NOT MEASURED
    task main skipped main, lines 3-6
    task plain skipped plain, lines 13-14
    func scratch was never called
    func ping was never called
    func pong was never called
    func gather was never called
    func unused was never called

    FAIL: no bound for main.
    """
  expect_report(text, "--all-paths --cycles 100", 1, report)
}

test "the report on an obstacle in a handler that never ran" with scenarios {
  text = """
    task a priority 2 stack 16
      ret
    task b priority 1 stack 64
      ret
    interrupt h priority 1 every 50
      ret
    interrupt spare priority 1
      call walk
      ret
    func walk
      beq r0, 0, out
      call walk
    out:
      ret
    """
  report = """
    Ran 100 cycles with seed 1 and fill 0xa5. Sizes are in bytes.

    stack  declared  painted  reached  worst  bound  suggested
    a            16        0        0     20      -         20  can overflow: add 4
    b            64       20       20     20      -         20  no bound

    WORST CASES
    a: 20 bytes, a pileup that this run never produced
          0  task a
         20  interrupt h (priority 1)
    b: 20 bytes, which this run reached
          0  task b
         20  interrupt h (priority 1)

    PEAKS
    task a: 0 bytes
          0  a, line 2
    task b: 0 bytes
          0  b, line 4
    interrupt h (priority 1): 20 bytes
         20  saved registers
          0  h, line 5
    interrupt spare (priority 1): 20 bytes
         20  saved registers
          0  spare, line 7

    NO BOUND
    walk, line 10: recursion

    WHERE PAINT FALLS SHORT
    a: paint shows 0 bytes
        +20  the worst case, which never happened

    NOT MEASURED
    interrupt spare (priority 1) never ran
    func walk was never called

    FAIL: too little stack for a; not every task and handler ran; no bound for a, b.
    """
  expect_report(text, "--all-paths --cycles 100", 1, report)
}

test "the report on a task and a handler that are in the same recursion" with scenarios {
  text = """
    task main priority 1 stack 100
    top: mov r0, 1
      call walk
      add r2, r2, 1
      blt r2, 2, top
      halt
    interrupt h priority 1
      mov r0, 1
      mov r1, 1
      call walk
      ret
    func walk depth 2
      bne r0, 0, more
      bne r1, 0, out
      raise h
    out: ret
    more: sub r0, r0, 1
      push r0
      call walk
      pop r0
      ret
    """
  report = """
    Ran 57 cycles with seed 1 and fill 0xa5. Sizes are in bytes.

    stack  declared  painted  reached  worst  bound  suggested
    main        100       44       44     44     52         68  32 to spare

    WORST CASES
    main: 44 bytes, which this run reached
         12  task main
         32  interrupt h (priority 1)

    PEAKS
    task main: 12 bytes
          0  main, line 3
          8  walk, line 19
          4  walk, line 13
    interrupt h (priority 1): 32 bytes
         20  saved registers
          0  h, line 10
          8  walk, line 19
          4  walk, line 13

    BOUNDS
    main: 52 bytes
         16  task main
         36  interrupt h (priority 1)

    DEEPEST PATHS
    task main: 16 bytes
          0  main, line 3
          8  walk, line 19
          8  walk, line 18
    interrupt h (priority 1): 36 bytes
         20  saved registers
          0  h, line 10
          8  walk, line 19
          8  walk, line 18

    NOT MEASURED
    interrupt h (priority 1) skipped walk, line 15

    PASS: every stack has its suggested size.
    """
  expect_report(text, "--cycles 200 --margin 25 --all-paths", 0, report)
}
