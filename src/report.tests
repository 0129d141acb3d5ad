// The command's report on a run, with no `--all-paths` or `--ram`.
import server/scenarios { CommandResult }
import ./command { run_on }
import ./main { with_tool }

test "a report leaves out its empty sections" with scenarios {
  with_tool(() => {
    expect run_on("task a priority 1 stack 8 | push 1 | halt") == CommandResult {
      stdout: """
        Ran 2 cycles with seed 1 and fill 0xa5. Sizes are in bytes.

        stack  declared  painted  reached  worst  suggested
        a             8        4        4      4          4  4 to spare

        WORST CASES
        a: 4 bytes, which this run reached
              4  task a

        PEAKS
        task a: 4 bytes
              4  a, line 2

        PASS: every stack has its suggested size.

        """,
    }
  })
}

test "each way to fail is explained" with scenarios {
  with_tool(() => {
    text = "task a priority 1 stack 8 | push 0 | push 0 | halt"
    for (result, words) in [
      (run_on(text, "--margin 50"), "short of the margin: add 4"),
      (run_on(text.replace("stack 8", "stack 4")), "overflowed: add 4"),
      (run_on("{text} | task b priority 1 stack 0 | ret"), "task b never ran"),
    ] {
      expect result.exit_code == 1 and result.stdout.contains(words)
    }

    expect run_on(text, "--fill 0").stdout
      .contains("+8  a, line 3: holds the same value as the fill")
  })
}

test "a suggested size above 64 KiB can be declared" with scenarios {
  with_tool(() => {
    text = "task a priority 1 stack 65536 | reserve 60000 | halt"
    expect run_on(text, "--margin 20").stdout.contains("72000  short of the margin: add 6464")
    mended = run_on(text.replace("65536", "72000"), "--margin 20")
    expect mended.stderr == "" and mended.exit_code == 0
  })
}
