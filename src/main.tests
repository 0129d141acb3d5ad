// These tests run the real main on a simulated machine.
import server/scenarios { CommandResult, run_command, write_file }
import ./branching
import ./command { error, pump, run_on, section_lines }
import ./generated
import ./memory { Fault }
import ./plain { Plain }
import ./plain_report { PeakKey }
import ./winding

const pump_report: [u8] = embed "../examples/pump.txt"
const pump_bounds: [u8] = embed "../examples/pump-all-paths.txt"

pub fn with_tool(scene: fn()) { scenarios.run(main, autostart: false, scene) }

test "the example's whole report" with scenarios {
  with_tool(() => {
    write_file("pump.fw", pump)
    expect run_command("pump.fw")
      == CommandResult { exit_code: 1, stdout: pump_report.utf8_lossy() }
  })
}

test "the size that the example's run suggests is too small for the paths that didn't run"
    with scenarios {
  with_tool(() => {
    write_file("pump.fw", pump.replace("stack 128", "stack 156"))
    expect run_command("pump.fw").exit_code == 0
    expect run_command("pump.fw --all-paths")
      == CommandResult { exit_code: 1, stdout: pump_bounds.utf8_lossy() }
  })
}

test "a report leaves out its empty sections" with scenarios {
  with_tool(() => {
    expect run_on("task a priority 1 stack 8 | push 1 | halt") == CommandResult {
      stdout: """
        Ran 2 cycles with seed 1 and fill 0xa5. Sizes are in bytes.

        stack  declared  painted  reached  worst  suggested
        a             8        4        4      4          4  4 to spare

        WORST CASES
        a: 4 bytes, which this run reached
              4  task a

        PEAKS
        task a: 4 bytes
              4  a, line 2

        PASS: every stack has its suggested size.

        """,
    }
  })
}

test "each way to fail is explained" with scenarios {
  with_tool(() => {
    text = "task a priority 1 stack 8 | push 0 | push 0 | halt"
    for (result, words) in [
      (run_on(text, "--margin 50"), "short of the margin: add 4"),
      (run_on(text.replace("stack 8", "stack 4")), "overflowed: add 4"),
      (run_on("{text} | task b priority 1 stack 0 | ret"), "task b never ran"),
    ] {
      expect result.exit_code == 1 and result.stdout.contains(words)
    }

    expect run_on(text, "--fill 0").stdout
      .contains("+8  a, line 3: holds the same value as the fill")
  })
}

test "`--all-paths` adds a column of bounds, and reasons to fail" with scenarios {
  with_tool(() => {
    text = """
      task a priority 1 stack 8 | beq r0, 0, out | reserve 40 | release 40 | out: ret
      task b priority 1 stack 8 | beq r0, 0, out | call r0 | out: ret
      task c priority 1 stack 4 | push 0 | beq r0, 0, out | call r0 | out: pop r0 | ret
      """
    expect run_on(text).exit_code == 0
    result = run_on(text, "--all-paths --margin 10")
    expect result.stdout.lines()[2..6].join("\n") == """
      stack  declared  painted  reached  worst  bound  suggested
      a             8        0        0      0     40         44  may overflow: add 36
      b             8        0        0      0      -          0  no bound
      c             4        4        4      4      -          8  short of the margin: add 4
      """
    expect section_lines(result.stdout, "NO BOUND")
      == ["b, line 8: unknown target", "c, line 13: unknown target"]
    expect result.stdout.ends_with("\nFAIL: too little stack for a, c; no bound for b, c.\n")
    expect result.exit_code == 1
  })
}

test "bad input and crashes print an error and no sizes" with scenarios {
  with_tool(() => {
    expect run_command("x") == error(2, "x: no such file or folder")
    expect run_on("") == error(2, "a.fw: the firmware has no task")
    expect run_on("task a priority 1 stack 8 | fly")
      == error(2, "a.fw:2: there's no instruction `fly`")
    expect run_on("task a priority 1 stack 8 | call f | ret | func f | call f | ret")
      == error(3, "a.fw:5: a crashed: the stack grew past 64 KiB")

    expect run_on(
      "task a priority 1 stack 8 | ret",
      each("--cycles 0", "--fill 256", "--margin -1"),
    ).exit_code == 2
  })
}

test "a missing or stray comma is an error, and doesn't change a sum" with scenarios {
  with_tool(() => {
    start = "task main priority 1 stack 64 | mov r1, 20"
    expect run_on("{start} | sub r1, r1 - 4 | reserve r1 | release r1 | ret")
      == error(2, "a.fw:3: expected `,`, but found `-`")
    expect run_on("{start} | reserve 8, -4 | halt")
      == error(2, "a.fw:3: expected the end of the line, but found `,`")
  })
}

fn number(word: Str?) -> Int { word?.to_int() else panic("the report has a number there") }

// Returns the number in each heading of a section, and the total of the rows under it.
fn headings_and_totals(printed: Str, section: Str) -> List<(Int, Int)> {
  var found = List<(Int, Int)>()
  for line in section_lines(printed, section) {
    if line.starts_with(" ") {
      found[found.size - 1].1 += number(line.words().first())
    } else {
      found.push((number(line.cut(':').1?.words().first()), 0))
    }
  }

  found
}

test "the printed sizes are the plain controller's, and the printed rows add up" (seed: u64)
    with scenarios {
  set_time_limit(120s)
  text = generated.firmware_text(seed)
  program = assembler.assemble(text)
  model = plain.run(text, 500, seed, 0xa5)
  with_tool(() => {
    printed = run_on(text, "--cycles 500 --seed {seed}").stdout
    for stack in 0..program.stacks.size {
      columns = printed.lines()[3 + stack].words().list()
      expect number(columns[3]) == model.reached[stack]
      expect number(columns[4]) == model.worst(stack) and number(columns[5]) == model.worst(stack)
    }

    worst_cases = headings_and_totals(printed, "WORST CASES")
    peaks = headings_and_totals(printed, "PEAKS")
    expect worst_cases.size == program.stacks.size and peaks.size >= program.contexts().size
    for (heading, total) in worst_cases + peaks { expect heading == total }
  })
}

// Returns the peaks that the report lists under each worst case.
fn printed_nests(printed: Str, model: Plain) -> List<List<PeakKey>> {
  by_title = Map.of(model.peaks.keys(), key => (plain_report.title(model, key), key))
  var nests = List<List<PeakKey>>()
  for line in section_lines(printed, "WORST CASES") {
    if line.starts_with(" ") {
      nests[nests.size - 1].push(by_title[line.words().list()[1..].join(" ")])
    } else {
      nests.push([])
    }
  }

  nests
}

fn expect_plain_report(
  text: Str,
  cycles: Int,
  seed: u64,
  fill: u8,
  margin: Int,
  all_paths: Bool = false,
  ram: Int? = none,
) {
  model = plain.run(text, cycles, seed, fill)
  var options = "--cycles {cycles} --seed {seed} --fill {fill} --margin {margin}"
  if ram is some(bytes) { options.add(" --ram {bytes}") }
  result = run_on(text, if all_paths { "{options} --all-paths" } else { options })
  if model.crash_message() is some(message) {
    expect result == error(3, "a.fw:{message}")
    return
  }

  if ram is some(bytes) and plain_report.shortage(model, bytes, all_paths) is some(message) {
    expect result == error(2, "{message}")
    return
  }

  nests = printed_nests(result.stdout, model)
  for stack, nest in nests {
    expect model.can_nest(stack, nest)
    expect nest.sum(key => plain.total(model.peaks[key])) == model.worst(stack)
  }

  printed: List<Text> = result.stdout.lines().map(line => line.words().list().join(" "))
  expected =
    plain_report.of(model, seed, margin, ram, nests, if all_paths { printed } else { none })
  expect printed == expected.lines
  expect result.stderr == "" and result.exit_code == if expected.passes { 0 } else { 1 }
}

test "the whole report and the exit code are the plain controller's" (
  seed: u64,
  is_zero_fill: Bool,
  margin: Percent,
) with scenarios {
  set_time_limit(120s)
  fill: u8 = if is_zero_fill { 0 } else { 0xa5 }
  with_tool(() => expect_plain_report(generated.firmware_text(seed), 1000, seed, fill, margin))
}

test "wherever a run ends or gets stuck, the report is the plain controller's" (seed: u64)
    with scenarios {
  set_time_limit(120s)
  text = branching.firmware_text(seed)
  with_tool(() => {
    for cycles in 1..=40 { expect_plain_report(text, cycles, seed, 0xa5, 0) }
    expect_plain_report(text, 300, seed, 0xa5, 0)
  })
}

test "the report with `--all-paths` is the plain search's" (seed: u64, margin: Percent)
    with scenarios {
  set_time_limit(120s)
  text = each(winding.firmware_text(seed), branching.firmware_text(seed))
  with_tool(() => expect_plain_report(text, 300, seed, 0xa5, margin, all_paths: true))
}

// The RAM goes from the least that's allowed to the most, by way of about what the stacks need.
test "the report with `--ram` is the plain controller's" (seed: u64, all_paths: Bool, words: u8)
    with scenarios {
  set_time_limit(120s)
  text = if all_paths { winding.firmware_text(seed) } else { generated.firmware_text(seed) }
  needed = plain_report.needs(plain.run(text, 300, seed, 0xa5), all_paths).sum()
  with_tool(() => {
    for ram in [4, needed / 8 * 4, needed - 4, needed, needed + 4 * Int(words), 1 << 30] {
      expect_plain_report(text, 300, seed, 0xa5, 0, all_paths, max(ram, 4))
    }
  })
}

test "the example's report is the plain controller's" with scenarios {
  with_tool(() => expect_plain_report(pump, 25_000, 1, 0xa5, 10))
}

test "firmware crashes just where the plain controller's does, and then gets no sizes" (seed: u64)
    with scenarios {
  set_time_limit(120s)
  text = generated.firmware_text(seed, is_reckless: true)
  with_tool(() => expect_plain_report(text, 500, seed, 0xa5, 0))
}

test "reckless firmware has every kind of crash" {
  set_time_limit(120s)
  var seen = Set<Text>()
  for seed in 0..300 {
    model = plain.run(generated.firmware_text(u64(seed), is_reckless: true), 500, u64(seed), 0xa5)
    if model.crash is some(crash) { seen.add(crash.message) }
  }

  expect Fault.all.filter(fault => not seen.has(fault.message)) == []
}

test "a suggested size above 64 KiB can be declared" with scenarios {
  with_tool(() => {
    text = "task a priority 1 stack 65536 | reserve 60000 | halt"
    expect run_on(text, "--margin 20").stdout.contains("72000  short of the margin: add 6464")
    mended = run_on(text.replace("65536", "72000"), "--margin 20")
    expect mended.stderr == "" and mended.exit_code == 0
  })
}

test "the stack pointer can be stored" with scenarios {
  with_tool(() => {
    result = run_on("""
      data saved 4 | task a priority 1 stack 8
      {each("store", "storeb")} sp, [saved] | halt
      """)
    expect result.stderr == "" and result.exit_code == 0
  })
}

test "a label can be called `data`" with scenarios {
  with_tool(() => {
    result = run_on("task a priority 1 stack 8 | jump data | data: halt")
    expect result.stderr == "" and result.exit_code == 0
  })
}

test "a run that ends in a handler's first turn fails" with scenarios {
  with_tool(() => {
    text = """
      task main priority 1 stack 40 | top: | jump top
      interrupt h priority 1 every 98 | mov r0, 1 | reserve 400 | release 400 | ret
      """
    result = run_on(text, "--cycles 100")
    expect result.exit_code == 1
    expect section_lines(result.stdout, "NOT MEASURED")[0]
      == "interrupt h (priority 1) never finished"
    expect result.stdout.ends_with("\nFAIL: not every handler finished.\n")
  })
}

test "an `unmask` that a task skipped is listed" with scenarios {
  with_tool(() => {
    text = """
      task main priority 1 stack 400 | mask all | reserve 300 | beq r0, 0, skip | unmask all
      skip: | release 300 | unmask all | sleep 500 | halt
      interrupt h priority 1 every 100 | reserve 300 | release 300 | ret
      """
    result = run_on(text, "--cycles 1000")
    expect result.exit_code == 0
    expect result.stdout.contains("\nNOT MEASURED\ntask main skipped main, line 5\n\nPASS")
  })
}

test "a branch that only another task took is listed" with scenarios {
  with_tool(() => {
    text = """
      task a priority 2 stack 8 | mov r0, 0 | call f | ret
      task b priority 1 stack 204 | mov r0, 1 | call f | ret
      func f | beq r0, 0, out | reserve 200 | release 200 | out: | ret
      """
    result = run_on(text, "--cycles 100")
    expect result.exit_code == 0
    expect result.stdout.contains("\nNOT MEASURED\ntask a skipped f, lines 11-12\n\nPASS")
  })
}
