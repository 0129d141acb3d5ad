// The command with `--ram`.
import server/scenarios { CommandResult }
import ./command { error, expect_report, pump, run_on }
import ./main { with_tool }

// Returns each stack's row of the table, with single spaces.
fn rows(result: CommandResult) -> List<Text> {
  sizes = result.stdout.split_text("\n\n").get(1) else panic("no report: {result.stderr}")
  sizes.lines()[1..].map(line => line.words().list().join(" "))
}

fn refusal(needed: Int) -> CommandResult {
  error(2, "--ram is too small: the stacks need {needed} bytes in all")
}

test "the example's stacks share the RAM" with scenarios {
  with_tool(() => {
    result = run_on(pump, each("--ram 512", "--ram 0x200", "--margin 0 --ram 512"))
    expect rows(result)
      == ["control 128 88 88 156 196 can overflow: add 68", "logger 320 56 132 248 316 4 to spare"]
    expect result.exit_code == 1
  })
}

test "any other amount of RAM is a bad option, and so is a margin with it" with scenarios {
  with_tool(() => {
    for value in [
      "0", "2", "510", "-4", "+4", "0x", "4k", "4.0", "1073741828", "0x10000000000000000",
    ] {
      result = run_on(pump, "--ram {value}")
      expect result.exit_code == 2 and result.stdout == ""
      expect result.stderr.contains("--ram must be a multiple of 4")
    }

    for options in [
      "--ram",
      "--ram 512 --margin 1",
      "--ram 512 --margin 10",
      "--margin 10 --ram 512",
    ] {
      result = run_on(pump, options)
      expect result.exit_code == 2 and result.stdout == "" and result.stderr.contains("--ram")
    }
  })
}

test "less RAM than the stacks need in all is refused, and exactly that much isn't" with scenarios {
  with_tool(() => {
    mended = pump.replace("stack 128", "stack 156")
    for ram in [300, 400, 224, 220, 4] { expect run_on(mended, "--ram {ram}") == refusal(404) }
    for ram in [404, 536] {
      expect run_on(mended, "--all-paths --ram {ram}") == refusal(540)
    }

    exact = run_on(mended, "--ram 404")
    expect rows(exact)
      == ["control 156 88 88 156 156 0 to spare", "logger 320 56 132 248 248 72 to spare"]
    expect exact == run_on(mended, "") and exact.exit_code == 0
    expect run_on(mended, "--all-paths --ram 540") == run_on(mended, "--all-paths")
  })
}

test "a crash is reported, however little RAM there is" with scenarios {
  with_tool(() => {
    expect run_on("task a priority 1 stack 8 | push 0 | push 0 | ret", "--ram 4").exit_code == 3

    text = """
      task main priority 1 stack 64 | raise h | halt
      interrupt h priority 1 | store r0, [sp + 16] | ret
      """
    expect run_on(text, "--cycles 100 --ram 4")
      == error(3, "a.fw:6: h crashed: the return address was overwritten")
  })
}

// This reaches 20 bytes and could reach 28, but has a path that needs 60.
fn with_stack(declared: Int, options: Str) -> CommandResult {
  text = """
    task a priority 1 stack {declared} | reserve 8 | beq r0, 0, out | reserve 32 | release 32
    out: release 8 | ret | interrupt h priority 1 every 99 | ret
    """
  run_on(text, "--cycles 200 {options}")
}

test "the RAM has to cover the need, whatever size is declared" with scenarios {
  with_tool(() => {
    for declared in [20, 24, 28, 32, 40, 60] {
      for ram in [20, 24] { expect with_stack(declared, "--ram {ram}") == refusal(28) }
      for ram in [40, 56] {
        expect with_stack(declared, "--ram {ram} --all-paths") == refusal(60)
      }

      expect with_stack(declared, "--ram 28") == with_stack(declared, "")
      expect with_stack(declared, "--ram 60 --all-paths") == with_stack(declared, "--all-paths")
    }
  })
}

test "the example's whole report with its RAM shared" with scenarios {
  report = """
    Ran 1,000,000 cycles with seed 1 and fill 0xa5. Sizes are in bytes.

    stack    declared  painted  reached  worst  suggested
    control       128       88       88    156        196  can overflow: add 68
    logger        320       56      132    248        316  4 to spare

    WORST CASES
    control: 156 bytes, a pileup that this run never produced
         80  task control, masking sensor
         20  interrupt tick (priority 1)
         56  interrupt serial (priority 2)
    logger: 248 bytes, a pileup that this run never produced
        132  task logger
         20  interrupt tick (priority 1)
         56  interrupt serial (priority 2)
         40  interrupt sensor (priority 3)

    PEAKS
    task control, masking sensor: 80 bytes
          0  control, line 8
         28  regulate, line 36
         52  filter, line 45
    task logger: 132 bytes
          0  logger, line 16
        132  log_number, line 59
    interrupt tick (priority 1): 20 bytes
         20  saved registers
          0  tick, line 19
    interrupt serial (priority 2): 56 bytes
         20  saved registers
          4  serial, line 25
          4  receive, line 74
         24  unescape, line 83 (3 frames of 8)
          4  unescape, line 80
    interrupt sensor (priority 3): 40 bytes
         20  saved registers
          0  sensor, line 30
         20  sample, line 89

    WHERE PAINT FALLS SHORT
    control: paint shows 88 bytes
        +68  the worst case, which never happened
    logger: paint shows 56 bytes
       +192  the worst case, which never happened
        +76  log_number, line 59: reserved, but never written

    NOT MEASURED
    task control skipped regulate, line 39
    func shut_down was never called

    FAIL: too little stack for control.
    """
  expect_report(pump, "--ram 512", 1, report)
}

test "the report on an interrupt stack, and a stack that needs nothing" with scenarios {
  text = """
    interrupt_stack 48
    task idle priority 1 stack 0
      ret
    task work priority 1 stack 80
      reserve 40
      store r0, [sp]
      release 40
      ret
    interrupt tick priority 1 every 50
      push r4
      pop r4
      ret
    """
  report = """
    Ran 200 cycles with seed 1 and fill 0xa5. Sizes are in bytes.

    stack            declared  painted  reached  worst  suggested
    idle                    0        0        0      0          0  0 to spare
    work                   80       40       40     40         80  0 to spare
    interrupt_stack        48       24       24     24         48  0 to spare

    WORST CASES
    idle: 0 bytes, which this run reached
          0  task idle
    work: 40 bytes, which this run reached
         40  task work
    interrupt_stack: 24 bytes, which this run reached
         24  interrupt tick (priority 1)

    PEAKS
    task idle: 0 bytes
          0  idle, line 3
    task work: 40 bytes
         40  work, line 5
    interrupt tick (priority 1): 24 bytes
         20  saved registers
          4  tick, line 10

    PASS: every stack has its suggested size.
    """
  expect_report(text, "--cycles 200 --ram 0x80", 0, report)
}

test "the report on stacks that lose the same by rounding" with scenarios {
  text = """
    task c priority 1 stack 16
      reserve 8
      store r0, [sp]
      release 8
      ret
    task b priority 1 stack 12
      reserve 8
      store r0, [sp]
      release 8
      ret
    task a priority 1 stack 12
      reserve 8
      store r0, [sp]
      release 8
      ret
    """
  report = """
    Ran 200 cycles with seed 1 and fill 0xa5. Sizes are in bytes.

    stack  declared  painted  reached  worst  suggested
    c            16        8        8      8         16  0 to spare
    b            12        8        8      8         16  short of the margin: add 4
    a            12        8        8      8         12  0 to spare

    WORST CASES
    c: 8 bytes, which this run reached
          8  task c
    b: 8 bytes, which this run reached
          8  task b
    a: 8 bytes, which this run reached
          8  task a

    PEAKS
    task c: 8 bytes
          8  c, line 2
    task b: 8 bytes
          8  b, line 7
    task a: 8 bytes
          8  a, line 12

    FAIL: too little stack for b.
    """
  expect_report(text, "--cycles 200 --ram 44", 1, report)
}

test "the report on shares of a bound and of a worst case" with scenarios {
  text = """
    task main priority 1 stack 32
      push r0
      beq r0, 0, done
      call rare
    done:
      pop r0
      ret
    task parse priority 1 stack 64
      mov r1, 16
      reserve r1
      store r0, [sp]
      release r1
      ret
    func rare
      reserve 40
      release 40
      ret
    """
  report = """
    Ran 200 cycles with seed 1 and fill 0xa5. Sizes are in bytes.

    stack  declared  painted  reached  worst  bound  suggested
    main         32        4        4      4     48         76  may overflow: add 44
    parse        64       16       16     16      -         24  no bound

    WORST CASES
    main: 4 bytes, which this run reached
          4  task main
    parse: 16 bytes, which this run reached
         16  task parse

    PEAKS
    task main: 4 bytes
          4  main, line 2
    task parse: 16 bytes
         16  parse, line 10

    BOUNDS
    main: 48 bytes
         48  task main

    DEEPEST PATHS
    task main: 48 bytes
          4  main, line 4
         44  rare, line 15

    NO BOUND
    parse, line 10: size in a register
    parse, line 12: size in a register

    NOT MEASURED
    task main skipped main, line 4
    func rare was never called

    FAIL: too little stack for main; no bound for parse.
    """
  expect_report(text, "--cycles 200 --all-paths --ram 100", 1, report)
}

test "the report on needs that are all 0" with scenarios {
  text = """
    task a priority 1 stack 8
      ret
    task b priority 1 stack 8
      ret
    """
  report = """
    Ran 200 cycles with seed 1 and fill 0xa5. Sizes are in bytes.

    stack  declared  painted  reached  worst  suggested
    a             8        0        0      0          8  0 to spare
    b             8        0        0      0          4  4 to spare

    WORST CASES
    a: 0 bytes, which this run reached
          0  task a
    b: 0 bytes, which this run reached
          0  task b

    PEAKS
    task a: 0 bytes
          0  a, line 2
    task b: 0 bytes
          0  b, line 4

    PASS: every stack has its suggested size.
    """
  expect_report(text, "--cycles 200 --ram 12", 0, report)
}

test "the report on the most RAM that's allowed" with scenarios {
  text = """
    task big priority 1 stack 65536
      reserve 65532
      store r0, [sp]
      release 65532
      ret
    task small priority 1 stack 64
      reserve 8
      store r0, [sp]
      release 8
      ret
    """
  report = """
    Ran 200 cycles with seed 1 and fill 0xa5. Sizes are in bytes.

    stack  declared  painted  reached  worst   suggested
    big       65536    65532    65532  65532  1073610760  short of the margin: add 1073545224
    small        64        8        8      8      131064  short of the margin: add 131000

    WORST CASES
    big: 65532 bytes, which this run reached
      65532  task big
    small: 8 bytes, which this run reached
          8  task small

    PEAKS
    task big: 65532 bytes
      65532  big, line 2
    task small: 8 bytes
          8  small, line 7

    FAIL: too little stack for big, small.
    """
  expect_report(text, "--cycles 200 --ram 1073741824", 1, report)
}
