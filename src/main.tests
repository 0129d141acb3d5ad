// Runs the real main on a simulated machine: on the examples, and on what ends with an error.
import server/scenarios { CommandResult, run_command, write_file }
import ./command { error, pump, run_on }

const pump_report: [u8] = embed "../examples/pump.txt"
const pump_bounds: [u8] = embed "../examples/pump-all-paths.txt"

pub fn with_tool(scene: fn()) { scenarios.run(main, autostart: false, scene) }

test "the example's whole report" with scenarios {
  with_tool(() => {
    write_file("pump.fw", pump)
    expect run_command("pump.fw")
      == CommandResult { exit_code: 1, stdout: pump_report.utf8_lossy() }
  })
}

test "the size that the example's run suggests is too small for the paths that didn't run"
    with scenarios {
  with_tool(() => {
    write_file("pump.fw", pump.replace("stack 128", "stack 156"))
    expect run_command("pump.fw").exit_code == 0
    expect run_command("pump.fw --all-paths")
      == CommandResult { exit_code: 1, stdout: pump_bounds.utf8_lossy() }
  })
}

test "bad input and crashes print an error and no sizes" with scenarios {
  with_tool(() => {
    expect run_command("x") == error(2, "x: no such file or folder")
    expect run_on("") == error(2, "a.fw: the firmware has no task")
    expect run_on("task a priority 1 stack 8 | fly")
      == error(2, "a.fw:2: there's no instruction `fly`")
    expect run_on("task a priority 1 stack 8 | call f | ret | func f | call f | ret")
      == error(3, "a.fw:5: a crashed: the stack grew past 64 KiB")

    expect run_on(
      "task a priority 1 stack 8 | ret",
      each("--cycles 0", "--fill 256", "--margin -1"),
    ).exit_code == 2
  })
}

test "a call beyond a depth crashes, with or without `--all-paths`" with scenarios {
  text = """
    task main priority 1 stack 64
      mov r0, 2
      call walk
      halt
    func walk depth 2
      beq r0, 0, out
      sub r0, r0, 1
      call walk
    out:
      ret
    """
  message = "a.fw:8: main crashed: this call goes beyond its function's `depth`"
  with_tool(() => {
    expect run_on(text, each("", "--all-paths")) == error(3, message)
  })
}

test "a call of a function that isn't listed crashes, with or without `--all-paths`"
    with scenarios {
  text = """
    task main priority 1 stack 64
      mov r1, other
      call r1 to listed
      halt
    func listed
      ret
    func other
      ret
    """
  message = "a.fw:3: main crashed: this calls a function that its `to` doesn't list"
  with_tool(() => {
    expect run_on(text, each("", "--all-paths")) == error(3, message)
  })
}
