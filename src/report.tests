// The command's report on a run, with no `--all-paths` or `--ram`.
import server/scenarios { CommandResult }
import ./command { expect_report, run_on }
import ./main { with_tool }

test "a report leaves out its empty sections" with scenarios {
  with_tool(() => {
    expect run_on("task a priority 1 stack 8 | push 1 | halt") == CommandResult {
      stdout: """
        Ran 2 cycles with seed 1 and fill 0xa5. Sizes are in bytes.

        stack  declared  painted  reached  worst  suggested
        a             8        4        4      4          4  4 to spare

        WORST CASES
        a: 4 bytes, which this run reached
              4  task a

        PEAKS
        task a: 4 bytes
              4  a, line 2

        PASS: every stack has its suggested size.

        """,
    }
  })
}

test "each way to fail is explained" with scenarios {
  with_tool(() => {
    text = "task a priority 1 stack 8 | push 0 | push 0 | halt"
    for (result, words) in [
      (run_on(text, "--margin 50"), "short of the margin: add 4"),
      (run_on(text.replace("stack 8", "stack 4")), "overflowed: add 4"),
      (run_on("{text} | task b priority 1 stack 0 | ret"), "task b never ran"),
    ] {
      expect result.exit_code == 1 and result.stdout.contains(words)
    }

    expect run_on(text, "--fill 0").stdout
      .contains("+8  a, line 3: holds the same value as the fill")
  })
}

test "a suggested size above 64 KiB can be declared" with scenarios {
  with_tool(() => {
    text = "task a priority 1 stack 65536 | reserve 60000 | halt"
    expect run_on(text, "--margin 20").stdout.contains("72000  short of the margin: add 6464")
    mended = run_on(text.replace("65536", "72000"), "--margin 20")
    expect mended.stderr == "" and mended.exit_code == 0
  })
}

test "the report on values that equal the fill, and a buffer that's partly written" with scenarios {
  text = """
    task a priority 2 stack 16
      push 0x12cc
      push 0xcccccccc
      release 8
      ret
    task b priority 1 stack 64
      reserve 40
      mov r1, 1
      storeb r1, [sp + 30]
      release 40
      ret
    """
  report = """
    Ran 100 cycles with seed 7 and fill 0xcc. Sizes are in bytes.

    stack  declared  painted  reached  worst  suggested
    a            16        3        8      8          8  8 to spare
    b            64       10       40     40         40  24 to spare

    WORST CASES
    a: 8 bytes, which this run reached
          8  task a
    b: 40 bytes, which this run reached
         40  task b

    PEAKS
    task a: 8 bytes
          8  a, line 3
    task b: 40 bytes
         40  b, line 7

    WHERE PAINT FALLS SHORT
    a: paint shows 3 bytes
         +5  a, line 3: holds the same value as the fill
         +1  a, line 2: holds the same value as the fill
    b: paint shows 10 bytes
        +30  b, line 7: reserved, but never written

    PASS: every stack has its suggested size.
    """
  expect_report(text, "--cycles 100 --fill 0xcc --seed 7", 0, report)
}

test "the report on a handler's mask, and on equal priorities, with an interrupt stack"
    with scenarios {
  text = """
    interrupt_stack 128
    task main priority 1 stack 8
      mask upto 1
      raise low
      raise twin
      raise high
      unmask all
      raise mid
      halt
    interrupt low priority 1
      mask high
      reserve 60
      release 60
      ret
    interrupt twin priority 1
      reserve 8
      release 8
      ret
    interrupt mid priority 2
      reserve 12
      release 12
      ret
    interrupt high priority 3
      reserve 28
      release 28
      ret
    """
  report = """
    Ran 24 cycles with seed 1 and fill 0xa5. Sizes are in bytes.

    stack            declared  painted  reached  worst  suggested
    main                    8        0        0      0          0  8 to spare
    interrupt_stack       128       20       80    112        112  16 to spare

    WORST CASES
    main: 0 bytes, which this run reached
          0  task main
    interrupt_stack: 112 bytes, a pileup that this run never produced
         80  interrupt low (priority 1), masking high
         32  interrupt mid (priority 2)

    PEAKS
    task main: 0 bytes
          0  main, line 3
    interrupt low (priority 1), masking high: 80 bytes
         20  saved registers
         60  low, line 12
    interrupt twin (priority 1): 28 bytes
         20  saved registers
          8  twin, line 16
    interrupt mid (priority 2): 32 bytes
         20  saved registers
         12  mid, line 20
    interrupt high (priority 3): 48 bytes
         20  saved registers
         28  high, line 24

    WHERE PAINT FALLS SHORT
    interrupt_stack: paint shows 20 bytes
        +92  the worst case, which never happened
        +60  low, line 12: reserved, but never written
        +28  high, line 24: reserved, but never written
        +12  mid, line 20: reserved, but never written
         +8  twin, line 16: reserved, but never written

    PASS: every stack has its suggested size.
    """
  expect_report(text, "--cycles 100", 0, report)
}

test "the report on a task that's woken in a critical section, and wakes itself" with scenarios {
  text = """
    const words 3
    data size 1
    task slow priority 1 stack 32
      mask all
      wake fast
      mov r1, words
      shl r1, r1, 3
      storeb r1, [size]
      unmask all
      halt
    task fast priority 2 stack 44
      wake fast
      wait
      wait
      loadb r2, [size]
      reserve r2
      release r2
      ret
    interrupt tick priority 1 every 1000 first 1
      ret
    """
  report = """
    Ran 16 cycles with seed 1 and fill 0xa5. Sizes are in bytes.

    stack  declared  painted  reached  worst  suggested
    slow         32        0        0     20         20  12 to spare
    fast         44       20       24     44         44  0 to spare

    WORST CASES
    slow: 20 bytes, a pileup that this run never produced
          0  task slow
         20  interrupt tick (priority 1)
    fast: 44 bytes, a pileup that this run never produced
         24  task fast
         20  interrupt tick (priority 1)

    PEAKS
    task slow: 0 bytes
          0  slow, line 4
    task fast: 24 bytes
         24  fast, line 16
    interrupt tick (priority 1): 20 bytes
         20  saved registers
          0  tick, line 19

    WHERE PAINT FALLS SHORT
    slow: paint shows 0 bytes
        +20  the worst case, which never happened
    fast: paint shows 20 bytes
        +24  the worst case, which never happened
         +4  fast, line 16: reserved, but never written

    PASS: every stack has its suggested size.
    """
  expect_report(text, "--cycles 100", 0, report)
}

test "the report on a peak whose calls are kept while a recursion deepens" with scenarios {
  text = """
    data x 4
    task main priority 1 stack 200
      mask all
      call once
      unmask all
    again: mov r0, r1
      call walk
      add r1, r1, 1
      blt r1, 12, again
      ret
    interrupt tick priority 1 every 400
      ret
    func once
      call buffer
      ret
    func buffer
      reserve 88
      store r0, [sp]
      release 88
      ret
    func walk
      beq r0, 0, done
      sub r0, r0, 1
      load r2, [x]
      mul r2, r2, 1664525
      add r2, r2, 1013904223
      store r2, [x]
      blt r2, 0x80000000, left
      call walk
      ret
    left: push r0
      call walk
      pop r0
    done: ret
    """
  report = """
    Ran 2,000 cycles with seed 1 and fill 0xa5. Sizes are in bytes.

    stack  declared  painted  reached  worst  suggested
    main        200       96       96    104        104  96 to spare

    WORST CASES
    main: 104 bytes, a pileup that this run never produced
         84  task main
         20  interrupt tick (priority 1)

    PEAKS
    task main, masking tick: 96 bytes
          0  main, line 4
          4  once, line 14
         92  buffer, line 17
    task main: 84 bytes
          0  main, line 7
          4  walk, line 29
         40  walk, line 32 (5 frames of 8)
          4  walk, line 29
         32  walk, line 32 (4 frames of 8)
          4  walk, line 22
    interrupt tick (priority 1): 20 bytes
         20  saved registers
          0  tick, line 11

    WHERE PAINT FALLS SHORT
    main: paint shows 96 bytes
         +8  the worst case, which never happened

    PASS: every stack has its suggested size.
    """
  expect_report(text, "--cycles 2000", 0, report)
}
