// The command with `--ram`.
import server/scenarios { CommandResult, run_command, write_file }
import ./main { with_tool }

const pump: [u8] = embed "../examples/pump.fw"

fn gauge(text: [u8], options: Str) -> CommandResult {
  write_file("a.fw", text)
  run_command("a.fw {options}")
}

// Returns each stack's row of the table, with single spaces.
fn rows(result: CommandResult) -> List<Text> {
  sizes = result.stdout.split_text("\n\n").get(1) else panic("no report: {result.stderr}")
  sizes.lines()[1..].map(line => line.words().list().join(" "))
}

test "the example's stacks share the RAM" with scenarios {
  with_tool(() => {
    result = gauge(pump, each("--ram 512", "--ram 0x200", "--margin 0 --ram 512"))
    expect rows(result)
      == ["control 128 88 88 156 196 can overflow: add 68", "logger 320 56 132 248 316 4 to spare"]
    expect result.exit_code == 1
  })
}

test "any other amount of RAM is a bad option, and so is a margin with it" with scenarios {
  with_tool(() => {
    for value in [
      "0", "2", "510", "-4", "+4", "0x", "4k", "4.0", "1073741828", "0x10000000000000000",
    ] {
      result = gauge(pump, "--ram {value}")
      expect result.exit_code == 2 and result.stdout == ""
      expect result.stderr.contains("--ram must be a multiple of 4")
    }

    for options in ["--ram", "--ram 512 --margin 1", "--margin 10 --ram 512"] {
      result = gauge(pump, options)
      expect result.exit_code == 2 and result.stdout == "" and result.stderr.contains("--ram")
    }
  })
}

test "a share below a depth that was reached is refused, and one that equals it isn't"
    with scenarios {
  with_tool(() => {
    expect gauge(pump, "--ram 220") == CommandResult {
      exit_code: 2,
      stderr: "headroom: --ram is too small: control would get 84 bytes, but reached 88. The stacks need 404 in all\n",
    }

    expect rows(gauge(pump, "--ram 224"))
      == ["control 128 88 88 156 88 can overflow: add 28", "logger 320 56 132 248 136 184 to spare"]
  })
}

test "a crash is reported, however little RAM there is" with scenarios {
  with_tool(() => {
    expect gauge("task a priority 1 stack 8\npush 0\npush 0\nret", "--ram 4").exit_code == 3
  })
}

// This reaches 20 bytes and could reach 28, but has a path that needs 60.
fn with_stack(declared: Int, options: Str) -> (Text, Int) {
  text = """
    task a priority 1 stack {declared} | reserve 8 | beq r0, 0, out | reserve 32 | release 32
    out: release 8 | ret | interrupt h priority 1 every 99 | ret
    """
  result = gauge(text.replace("|", "\n"), "--cycles 200 {options}")
  (rows(result)[0], result.exit_code)
}

test "a stack that has its share but not its need still fails" with scenarios {
  with_tool(() => {
    expect with_stack(20, "--ram 24") == ("a 20 20 20 28 24 can overflow: add 4", 1)
    expect with_stack(24, "--ram 24") == ("a 24 20 20 28 24 can overflow: add 4", 1)
    expect with_stack(24, "--ram 20") == ("a 24 20 20 28 20 can overflow: add 4", 1)
    expect with_stack(28, "--ram 24") == ("a 28 20 20 28 24 4 to spare", 0)
    expect with_stack(32, "--ram 40 --all-paths") == ("a 32 20 20 28 60 40 may overflow: add 8", 1)
    expect with_stack(40, "--ram 40 --all-paths") == ("a 40 20 20 28 60 40 may overflow: add 20", 1)
    expect with_stack(60, "--ram 40 --all-paths") == ("a 60 20 20 28 60 40 20 to spare", 0)
  })
}
