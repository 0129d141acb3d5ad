// Whole reports, to the byte, for firmware that leaves something unmeasured.
import server/scenarios
import ./command { expect_report }

test "the report on a handler that's cut short in its first turn" with scenarios {
  text = """
    task main priority 1 stack 40
    top:
      jump top
    interrupt h priority 1 every 98
      mov r0, 1
      reserve 400
      release 400
      ret
    """
  report = """
    Ran 100 cycles with seed 1 and fill 0xa5. Sizes are in bytes.

    stack  declared  painted  reached  worst  suggested
    main         40       20       20     20         20  20 to spare

    WORST CASES
    main: 20 bytes, which this run reached
          0  task main
         20  interrupt h (priority 1)

    PEAKS
    task main: 0 bytes
          0  main, line 3
    interrupt h (priority 1): 20 bytes
         20  saved registers
          0  h, line 4

    NOT MEASURED
    interrupt h (priority 1) never finished
    interrupt h (priority 1) skipped h, lines 6-8

    FAIL: not every handler finished.
    """
  expect_report(text, "--cycles 100", 1, report)
}

test "the report on a skipped `unmask`" with scenarios {
  text = """
    task main priority 1 stack 400
      mask all
      reserve 300
      beq r0, 0, skip
      unmask all
    skip:
      release 300
      unmask all
      sleep 500
      halt
    interrupt h priority 1 every 100
      reserve 300
      release 300
      ret
    """
  report = """
    Ran 507 cycles with seed 1 and fill 0xa5. Sizes are in bytes.

    stack  declared  painted  reached  worst  suggested
    main        400       20      320    320        320  80 to spare

    WORST CASES
    main: 320 bytes, which this run reached
          0  task main
        320  interrupt h (priority 1)

    PEAKS
    task main, masking h: 300 bytes
        300  main, line 3
    task main: 0 bytes
          0  main, line 2
    interrupt h (priority 1): 320 bytes
         20  saved registers
        300  h, line 12

    WHERE PAINT FALLS SHORT
    main: paint shows 20 bytes
       +300  h, line 12: reserved, but never written
       +280  main, line 3: reserved, but never written

    NOT MEASURED
    task main skipped main, line 5

    PASS: every stack has its suggested size.
    """
  expect_report(text, "--cycles 1000", 0, report)
}

test "the report on a shared function's branch" with scenarios {
  text = """
    task a priority 2 stack 8
      mov r0, 0
      call f
      ret
    task b priority 1 stack 204
      mov r0, 1
      call f
      ret
    func f
      beq r0, 0, out
      reserve 200
      release 200
    out:
      ret
    """
  report = """
    Ran 100 cycles with seed 1 and fill 0xa5. Sizes are in bytes.

    stack  declared  painted  reached  worst  suggested
    a             8        4        4      4          4  4 to spare
    b           204        4      204    204        204  0 to spare

    WORST CASES
    a: 4 bytes, which this run reached
          4  task a
    b: 204 bytes, which this run reached
        204  task b

    PEAKS
    task a: 4 bytes
          0  a, line 3
          4  f, line 10
    task b: 204 bytes
          0  b, line 7
        204  f, line 11

    WHERE PAINT FALLS SHORT
    b: paint shows 4 bytes
       +200  f, line 11: reserved, but never written

    NOT MEASURED
    task a skipped f, lines 11-12

    PASS: every stack has its suggested size.
    """
  expect_report(text, "--cycles 100", 0, report)
}

test "the report on ranges, a call through a register and uncalled functions" with scenarios {
  text = """
    func unused
      ret
    task main priority 1 stack 64
      mov r1, parse
      call r1
      halt
    func parse
      beq r0, 0, short
      mov r0, 200

      ; A long packet needs a larger buffer.
    again:
      add r0, r0, 56
    short:
      reserve r0 + 8
      release r0 + 8
      beq r0, 0, out
      call complain
    out:
      ret
    func complain
      push r0
      pop r0
      ret
    """
  report = """
    Ran 8 cycles with seed 1 and fill 0xa5. Sizes are in bytes.

    stack  declared  painted  reached  worst  suggested
    main         64        4       12     12         12  52 to spare

    WORST CASES
    main: 12 bytes, which this run reached
         12  task main

    PEAKS
    task main: 12 bytes
          0  main, line 5
         12  parse, line 15

    WHERE PAINT FALLS SHORT
    main: paint shows 4 bytes
         +8  parse, line 15: reserved, but never written

    NOT MEASURED
    task main skipped parse, lines 9-13, 18
    func unused was never called
    func complain was never called

    PASS: every stack has its suggested size.
    """
  expect_report(text, "--cycles 100", 0, report)
}

test "the report on a handler that halts in a function" with scenarios {
  text = """
    task main priority 1 stack 28
    top:
      jump top
    interrupt watchdog priority 1 every 50
      call stop
      ret
    func stop
      push 1
      halt
    """
  report = """
    Ran 54 cycles with seed 1 and fill 0xa5. Sizes are in bytes.

    stack  declared  painted  reached  worst  suggested
    main         28       28       28     28         28  0 to spare

    WORST CASES
    main: 28 bytes, which this run reached
          0  task main
         28  interrupt watchdog (priority 1)

    PEAKS
    task main: 0 bytes
          0  main, line 3
    interrupt watchdog (priority 1): 28 bytes
         20  saved registers
          0  watchdog, line 5
          8  stop, line 8

    NOT MEASURED
    interrupt watchdog (priority 1) skipped watchdog, line 6

    PASS: every stack has its suggested size.
    """
  expect_report(text, "--cycles 100", 0, report)
}

test "the report on all three reasons to fail" with scenarios {
  text = """
    interrupt stuck priority 2 every 10
    poll:
      beq r0, 0, poll
      ret
    interrupt starved priority 1 every 20
      call note
      ret
    task main priority 2 stack 16
    top:
      beq r0, 0, top
      ret
    task low priority 1 stack 64
      ret
    func note
      ret
    """
  report = """
    Ran 100 cycles with seed 1 and fill 0xa5. Sizes are in bytes.

    stack  declared  painted  reached  worst  suggested
    main         16       20       20     40         40  overflowed: add 24
    low          64        0        0     40         40  24 to spare

    WORST CASES
    main: 40 bytes, a pileup that this run never produced
          0  task main
         20  interrupt starved (priority 1)
         20  interrupt stuck (priority 2)
    low: 40 bytes, a pileup that this run never produced
          0  task low
         20  interrupt starved (priority 1)
         20  interrupt stuck (priority 2)

    PEAKS
    task main: 0 bytes
          0  main, line 10
    task low: 0 bytes
          0  low, line 13
    interrupt stuck (priority 2): 20 bytes
         20  saved registers
          0  stuck, line 1
    interrupt starved (priority 1): 20 bytes
         20  saved registers
          0  starved, line 5

    WHERE PAINT FALLS SHORT
    main: paint shows 20 bytes
        +20  the worst case, which never happened
    low: paint shows 0 bytes
        +40  the worst case, which never happened

    NOT MEASURED
    task low never ran
    interrupt stuck (priority 2) never finished
    interrupt starved (priority 1) never ran
    task main skipped main, line 11
    interrupt stuck (priority 2) skipped stuck, line 4
    func note was never called

    FAIL: too little stack for main; not every task and handler ran; not every handler finished.
    """
  expect_report(text, "--cycles 100", 1, report)
}

test "the report on a handler that's cut short in its second turn" with scenarios {
  text = """
    task main priority 1 stack 420
    top:
      jump top
    interrupt h priority 1 every 98
      mov r0, 1
      reserve 400
      release 400
      ret
    """
  report = """
    Ran 198 cycles with seed 1 and fill 0xa5. Sizes are in bytes.

    stack  declared  painted  reached  worst  suggested
    main        420       20      420    420        420  0 to spare

    WORST CASES
    main: 420 bytes, which this run reached
          0  task main
        420  interrupt h (priority 1)

    PEAKS
    task main: 0 bytes
          0  main, line 3
    interrupt h (priority 1): 420 bytes
         20  saved registers
        400  h, line 6

    WHERE PAINT FALLS SHORT
    main: paint shows 20 bytes
       +400  h, line 6: reserved, but never written

    PASS: every stack has its suggested size.
    """
  expect_report(text, "--cycles 198", 0, report)
}
