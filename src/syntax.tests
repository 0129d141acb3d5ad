// What the command accepts and refuses in firmware. assembler.tests and outline.tests try each
// instruction and declaration.
import server/scenarios
import ./command { error, expect_report, run_on }
import ./main { with_tool }

test "a missing or stray comma is an error, and doesn't change a sum" with scenarios {
  with_tool(() => {
    start = "task main priority 1 stack 64 | mov r1, 20"
    expect run_on("{start} | sub r1, r1 - 4 | reserve r1 | release r1 | ret")
      == error(2, "a.fw:3: expected `,`, but found `-`")
    expect run_on("{start} | reserve 8, -4 | halt")
      == error(2, "a.fw:3: expected the end of the line, but found `,`")
  })
}

test "the report on commas between names, and a `to` that lists more than its call's value"
    with scenarios {
  text = """
    task main priority 1 stack 64
    mov r1, 20
    sub r1, r1, 8 - 4
    mask a, b
    call small to small, big
    unmask a b
    top: jump top
    func small
    ret
    func big
    reserve 400
    release 400
    ret
    interrupt a priority 1 every 50
    ret
    interrupt b priority 2 every 70
    ret
    """
  report = """
    Ran 200 cycles with seed 1 and fill 0xa5. Sizes are in bytes.

    stack  declared  painted  reached  worst  bound  suggested
    main         64       20       20     40    404        404  may overflow: add 340

    WORST CASES
    main: 40 bytes, a pileup that this run never produced
          0  task main
         20  interrupt a (priority 1)
         20  interrupt b (priority 2)

    PEAKS
    task main, masking a b: 4 bytes
          0  main, line 5
          4  small, line 9
    task main: 0 bytes
          0  main, line 2
    interrupt a (priority 1): 20 bytes
         20  saved registers
          0  a, line 14
    interrupt b (priority 2): 20 bytes
         20  saved registers
          0  b, line 16

    BOUNDS
    main: 404 bytes
        404  task main, masking a b

    DEEPEST PATHS
    task main, masking a b: 404 bytes
          0  main, line 5
        404  big, line 11

    WHERE PAINT FALLS SHORT
    main: paint shows 20 bytes
        +20  the worst case, which never happened

    NOT MEASURED
    func big was never called

    FAIL: too little stack for main.
    """
  expect_report(text, "--cycles 200 --all-paths", 1, report)
}

test "a call that contradicts its own `to` is an error, though it never runs" with scenarios {
  text = """
    task main priority 1 stack 8
    mov r0, 0
    bne r0, 7, done
    call big to small
    done: call small
    ret
    func small
    ret
    func big
    reserve 400
    release 400
    ret
    """
  message = "a.fw:4: this call's value isn't one of the functions that its `to` lists"
  with_tool(() => {
    expect run_on(text, each("--all-paths", "")) == error(2, message)
  })
}

test "the stack pointer can be stored" with scenarios {
  with_tool(() => {
    result = run_on("""
      data saved 4 | task a priority 1 stack 8
      {each("store", "storeb")} sp, [saved] | halt
      """)
    expect result.stderr == "" and result.exit_code == 0
  })
}

test "a label can be called `data`" with scenarios {
  with_tool(() => {
    result = run_on("task a priority 1 stack 8 | jump data | data: halt")
    expect result.stderr == "" and result.exit_code == 0
  })
}

test "the report on commas in declarations, and on the language's words as names" with scenarios {
  text = """
    const, depth, 8
    task main, priority 1, stack 16
      jump data
    data: call to to to
      halt
    func to, depth 1
      reserve depth
      store sp, [sp]
      release depth
      ret
    """
  report = """
    Ran 7 cycles with seed 1 and fill 0xa5. Sizes are in bytes.

    stack  declared  painted  reached  worst  suggested
    main         16       12       12     12         12  4 to spare

    WORST CASES
    main: 12 bytes, which this run reached
         12  task main

    PEAKS
    task main: 12 bytes
          0  main, line 4
         12  to, line 7

    PASS: every stack has its suggested size.
    """
  expect_report(text, "", 0, report)
}
