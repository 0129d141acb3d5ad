// Compares what the command prints, and its exit code, with the plain controller's report.
import server/scenarios
import ./assembler
import ./branching
import ./command { error, pump, run_on, section_lines }
import ./generated
import ./main { with_tool }
import ./memory { Fault }
import ./plain { Plain }
import ./plain_report { Options }
import ./policy { Percent }
import ./winding

fn number(word: Str?) -> Int { word?.to_int() else panic("the report has a number there") }

// Returns the number in each heading of a section, and the total of the rows under it.
fn headings_and_totals(printed: Str, section: Str) -> List<(Int, Int)> {
  var found = List<(Int, Int)>()
  for line in section_lines(printed, section) {
    if line.starts_with(" ") {
      found[found.size - 1].1 += number(line.words().first())
    } else {
      found.push((number(line.cut(':').1?.words().first()), 0))
    }
  }

  found
}

test "the printed sizes are the plain controller's, and the printed rows add up" (seed: u64)
    with scenarios {
  set_time_limit(120s)
  text = generated.firmware_text(seed)
  program = assembler.assemble(text)
  model = plain.run(text, 500, seed, 0xa5)
  with_tool(() => {
    printed = run_on(text, "--cycles 500 --seed {seed}").stdout
    for stack in 0..program.stacks.size {
      columns = printed.lines()[3 + stack].words().list()
      expect number(columns[3]) == model.reached[stack]
      expect number(columns[4]) == model.worst(stack) and number(columns[5]) == model.worst(stack)
    }

    worst_cases = headings_and_totals(printed, "WORST CASES")
    peaks = headings_and_totals(printed, "PEAKS")
    expect worst_cases.size == program.stacks.size and peaks.size >= program.contexts().size
    for (heading, total) in worst_cases + peaks { expect heading == total }
  })
}

fn command_line(options: Options) -> Text {
  var line = "--cycles {options.cycles} --seed {options.seed}"
  line.add(" --fill {options.fill} --margin {options.margin}")
  if options.ram is some(bytes) { line.add(" --ram {bytes}") }
  if options.all_paths { line.add(" --all-paths") }
  line
}

fn plain_run(text: Str, options: Options) -> Plain {
  plain.run(text, options.cycles, options.seed, options.fill)
}

fn expect_plain_report(text: Str, options: Options) {
  model = plain_run(text, options)
  result = run_on(text, command_line(options))
  if model.crash_message() is some(message) {
    expect result == error(3, "a.fw:{message}")
  } else if plain_report.shortage(model, options) is some(message) {
    expect result == error(2, message)
  } else {
    printed: List<Text> = result.stdout.lines().map(line => line.words().list().join(" "))
    expected = plain_report.of(model, options, printed)
    expect printed == expected.lines
    expect result.stderr == "" and result.exit_code == if expected.passes { 0 } else { 1 }
  }
}

test "the whole report and the exit code are the plain controller's" (
  seed: u64,
  is_zero_fill: Bool,
  margin: Percent,
) with scenarios {
  set_time_limit(120s)
  fill: u8 = if is_zero_fill { 0 } else { 0xa5 }
  options = Options { cycles: 1000, seed, fill, margin }
  with_tool(() => expect_plain_report(generated.firmware_text(seed), options))
}

test "wherever a run ends or gets stuck, the report is the plain controller's" (seed: u64)
    with scenarios {
  set_time_limit(120s)
  text = branching.firmware_text(seed)
  with_tool(() => {
    for cycles in 1..=40 { expect_plain_report(text, Options { cycles, seed }) }
    expect_plain_report(text, Options { cycles: 300, seed })
  })
}

test "the report with `--all-paths` is the plain search's" (seed: u64, margin: Percent)
    with scenarios {
  set_time_limit(120s)
  text = each(winding.firmware_text(seed), branching.firmware_text(seed))
  options = Options { cycles: 300, seed, margin, all_paths: true }
  with_tool(() => expect_plain_report(text, options))
}

// The RAM goes from the least that's allowed to the most, by way of about what the stacks need.
test "the report with `--ram` is the plain controller's" (seed: u64, all_paths: Bool, words: u8)
    with scenarios {
  set_time_limit(120s)
  text = if all_paths { winding.firmware_text(seed) } else { generated.firmware_text(seed) }
  options = Options { cycles: 300, seed, all_paths }
  needed = plain_report.needs(plain_run(text, options), options).sum()
  with_tool(() => {
    for ram in [4, needed / 8 * 4, needed - 4, needed, needed + 4 * Int(words), 1 << 30] {
      expect_plain_report(text, Options { ..options, ram: max(ram, 4) })
    }
  })
}

test "the example's report is the plain controller's" with scenarios {
  with_tool(() => expect_plain_report(pump, Options { cycles: 25_000, seed: 1, margin: 10 }))
}

test "firmware crashes just where the plain controller's does, and then gets no sizes" (seed: u64)
    with scenarios {
  set_time_limit(120s)
  text = generated.firmware_text(seed, is_reckless: true)
  with_tool(() => expect_plain_report(text, Options { cycles: 500, seed }))
}

test "reckless firmware has every kind of crash" {
  set_time_limit(120s)
  var seen = Set<Text>()
  for seed in 0..300 {
    model = plain.run(generated.firmware_text(u64(seed), is_reckless: true), 500, u64(seed), 0xa5)
    if model.crash is some(crash) { seen.add(crash.message) }
  }

  expect Fault.all.filter(fault => not seen.has(fault.message)) == []
}
