// Writes the report that the plain controller's run calls for. Its lines have single spaces between
// words, since the examples test the layout.
//
// Nests and paths can tie for the deepest, and the command may give any of them. So the functions
// that take its `printed` lines check the one that it gave, and then use that.
import ./firmware { Context }
import ./listing
import ./plain { Plain, PlainFrame, total }
import ./plain_nests { PeakKey, PeakSizes }
import ./plain_obstacles
import ./plain_paths

// The command's options.
pub data Options {
  cycles: Int,
  seed: u64,
  fill: u8 = 0xa5,
  margin: Int = 0,
  ram: Int? = none,
  all_paths: Bool = false,
}

pub data Expected { lines: List<Text>, passes: Bool }

// One stack's row of the table.
data Row {
  name: Text,
  declared: Int,
  painted: Int,
  reached: Int,
  worst: Int,
  bound: Int?,
  lacks_bound: Bool,  // One was asked for, and there's none.
  suggested: Int,
}

pub fn of(model: Plain, options: Options, printed: [Text]) -> Expected {
  rows = rows_of(model, options)
  nests = List.filled_by(rows.size, stack => {
    row = rows[stack]
    printed_nest(model, model.peak_sizes(), stack, row.worst, under(printed, worst_heading(row)))
  })

  run =
    "{model.cycle.with_commas()} cycles with seed {options.seed} and fill 0x{options.fill.hex(2)}"
  var lines: List<Text> = ["Ran {run}. Sizes are in bytes.", ""]
  lines += size_table(rows, options.all_paths)
  lines += section("WORST CASES", worst_cases(model, rows, nests))
  lines += section("PEAKS", peaks(model, nests))
  if options.all_paths { lines += bound_sections(model, rows, printed) }
  lines += section("WHERE PAINT FALLS SHORT", paint_gaps(model, rows))
  lines += section("NOT MEASURED", incomplete(model) + skipped(model) + uncalled(model))

  reasons = reasons_to_fail(model, rows)
  Expected { lines: lines + [verdict(reasons)], passes: reasons.is_empty() }
}

fn rows_of(model: Plain, options: Options) -> List<Row> {
  found = bounds(model, options)
  needed = needs(model, options)
  suggested = if options.ram is some(ram) {
    shares(needed, ram)
  } else {
    needed.map(need => with_margin(need, options.margin))
  }

  List.filled_by(model.program.stacks.size, stack => Row {
    name: model.program.stacks[stack].name,
    declared: model.program.stacks[stack].declared,
    painted: model.painted(stack),
    reached: model.reached[stack],
    worst: model.worst(stack),
    bound: found[stack],
    lacks_bound: options.all_paths and found[stack] is none,
    suggested: suggested[stack],
  })
}

fn bounds(model: Plain, options: Options) -> List<Int?> {
  if options.all_paths { return plain_paths.bounds(model.program) }
  List.filled(model.program.stacks.size, none)
}

pub fn needs(model: Plain, options: Options) -> List<Int> {
  found = bounds(model, options)
  List.filled_by(found.size, stack => found[stack] else model.worst(stack))
}

fn with_margin(need: Int, margin: Int) -> Int {
  var size = need
  while size * 100 < need * (100 + margin) { size += 4 }
  size
}

fn shares(needed: [Int], ram: Int) -> List<Int> {
  parts = needed.map(need => if needed.sum() == 0 { 1 } else { need })
  var words = parts.map(part => ram / 4 * part / parts.sum())
  by_loss = List
    .filled_by(parts.size, stack => stack)
    .sorted_by(stack => (words[stack] * parts.sum() - ram / 4 * parts[stack], stack))
  left_over = ram / 4 - words.sum()
  for stack in by_loss[..left_over] { words[stack] += 1 }
  words.map(count => 4 * count)
}

// Returns the error if there's less RAM than the stacks need in all.
pub fn shortage(model: Plain, options: Options) -> Text? {
  ram = try options.ram
  needed = needs(model, options).sum()
  if ram < needed { "--ram is too small: the stacks need {needed} bytes in all" } else { none }
}

fn section(heading: Text, lines: List<Text>) -> List<Text> {
  if lines.is_empty() { [] } else { [heading] + lines + [""] }
}

fn size_table(rows: [Row], has_bounds: Bool) -> List<Text> {
  column: Text = if has_bounds { " bound" } else { "" }
  section("stack declared painted reached worst{column} suggested", rows.map(row => size_line(row)))
}

fn size_line(row: Row) -> Text {
  var line = "{row.name} {row.declared} {row.painted} {row.reached} {row.worst}"
  if row.bound is some(bytes) { line.add(" {bytes}") }
  if row.lacks_bound { line.add(" -") }
  "{line} {row.suggested} {advice(row)}"
}

fn advice(row: Row) -> Text {
  missing = row.suggested - row.declared
  if missing <= 0 {
    return if row.lacks_bound { "no bound" } else { "{-missing} to spare" }
  }

  if row.declared >= (row.bound else row.worst) { return "short of the margin: add {missing}" }
  if row.declared >= row.worst { return "may overflow: add {missing}" }
  if row.declared >= row.reached { return "can overflow: add {missing}" }
  "overflowed: add {missing}"
}

fn reasons_to_fail(model: Plain, rows: [Row]) -> List<Text> {
  contexts = model.program.contexts()
  small: List<Text> = rows.filter(row => row.declared < row.suggested).map(row => row.name)
  unbounded: List<Text> = rows.filter(row => row.lacks_bound).map(row => row.name)
  var reasons = List<Text>()
  if not small.is_empty() { reasons.push("too little stack for {small.join(", ")}") }
  if contexts.any(context => not model.has_run.has(context)) {
    reasons.push("not every task and handler ran")
  }

  if contexts.any(context => is_unfinished(model, context)) {
    reasons.push("not every handler finished")
  }

  if not unbounded.is_empty() { reasons.push("no bound for {unbounded.join(", ")}") }
  reasons
}

fn verdict(reasons: [Text]) -> Text {
  if reasons.is_empty() { return "PASS: every stack has its suggested size." }
  "FAIL: {reasons.join("; ")}."
}

fn title(model: Plain, key: PeakKey) -> Text {
  (context, masked) = key
  name = if context is :task(_) {
    "task {model.name(context)}"
  } else {
    "interrupt {model.name(context)} (priority {model.program.priority(context)})"
  }

  names: List<Text> = masked.map(line => model.name(:handler(line)))
  if names.is_empty() { name } else { "{name}, masking {names.join(" ")}" }
}

fn place(model: Plain, pc: Int) -> Text {
  "{model.program.code[pc].routine}, line {model.program.code[pc].number}"
}

// Returns all that was printed after a heading.
fn under(printed: [Text], heading: Text) -> [Text] {
  at = printed.find(heading) else panic("the report has no line `{heading}`")
  printed[at + 1..]
}

// Reads the nest that `printed` begins with, and checks that it's possible and has these bytes.
fn printed_nest(
  model: Plain,
  sizes: PeakSizes,
  stack: Int,
  bytes: Int,
  printed: [Text],
) -> List<PeakKey> {
  by_line = Map.of(sizes.keys(), key => (nest_line(model, sizes, key), key))
  var nest = List<PeakKey>()
  while by_line.get(printed[nest.size]) is some(key) { nest.push(key) }

  expect plain_nests.can_nest(model.program, stack, nest) and nest.sum(key => sizes[key]) == bytes
  nest
}

fn nest_line(model: Plain, sizes: PeakSizes, key: PeakKey) -> Text {
  "{sizes[key]} {title(model, key)}"
}

fn worst_heading(row: Row) -> Text {
  if row.worst == row.reached {
    return "{row.name}: {row.worst} bytes, which this run reached"
  }

  "{row.name}: {row.worst} bytes, a pileup that this run never produced"
}

fn worst_cases(model: Plain, rows: [Row], nests: [List<PeakKey>]) -> List<Text> {
  sizes = model.peak_sizes()
  var lines = List<Text>()
  for stack, row in rows {
    lines.push(worst_heading(row))
    for key in nests[stack] { lines.push(nest_line(model, sizes, key)) }
  }

  lines
}

fn peaks(model: Plain, nests: [List<PeakKey>]) -> List<Text> {
  var lines = List<Text>()
  for context in model.program.contexts() {
    own = model.peaks.keys().filter(key => key.0 == context)
    var keys: List<PeakKey> = [
      own.max_by(key => total(model.peaks[key])) else panic("it has a peak"),
    ]
    for nest in nests {
      for key in nest {
        if key.0 == context { keys.push_unique(key) }
      }
    }

    for key in keys { lines += peak_lines(model, key, model.peaks[key]) }
  }

  lines
}

fn peak_lines(model: Plain, key: PeakKey, frames: [PlainFrame]) -> List<Text> {
  var lines: List<Text> = ["{title(model, key)}: {total(frames)} bytes"]
  if key.0 is :handler(_) { lines.push("20 saved registers") }
  lines + frame_lines(model, frames[if key.0 is :handler(_) { 1 } else { 0 }..])
}

fn frame_lines(model: Plain, frames: [PlainFrame]) -> List<Text> {
  var lines = List<Text>(), count = 0
  for at, frame in frames {
    count += 1
    if at + 1 < frames.size and frames[at + 1] == frame { continue }
    repeats = if count == 1 { "" } else { " ({count} frames of {frame.bytes})" }
    lines.push("{count * frame.bytes} {place(model, frame.pc)}{repeats}")
    count = 0
  }

  lines
}

fn bound_sections(model: Plain, rows: [Row], printed: [Text]) -> List<Text> {
  sizes = plain_paths.all_peaks(model.program)
  var nests = List<Text>(), mentioned = List<PeakKey>()
  for stack, row in rows {
    bound = row.bound else continue
    if bound <= row.worst { continue }
    heading = "{row.name}: {bound} bytes"
    nests.push(heading)
    for key in printed_nest(model, sizes, stack, bound, under(printed, heading)) {
      nests.push(nest_line(model, sizes, key))
      mentioned.push_unique(key)
    }
  }

  obstacles: List<Text> = plain_obstacles.listed(model.program)
    .map(obstacle => "{obstacle.routine}, line {obstacle.line}: {obstacle.kind.words}")
  section("BOUNDS", nests)
    + section("DEEPEST PATHS", deepest_paths(model, sizes, mentioned, printed))
    + section("NO BOUND", obstacles)
}

fn deepest_paths(
  model: Plain,
  sizes: PeakSizes,
  mentioned: [PeakKey],
  printed: [Text],
) -> List<Text> {
  var lines = List<Text>()
  for context in model.program.contexts() {
    for key in mentioned.filter(each => each.0 == context) {
      rest = under(printed, "DEEPEST PATHS")[lines.size..]
      choices = plain_paths.frames_at(model.program, context, key.1, sizes[key])
        .map(frames => peak_lines(model, key, frames))

      // If it printed none of them, comparing the reports will show how it differs from the first.
      lines += choices.first_where(choice => rest.first_items(choice.size) == choice)
        else choices[0]
    }
  }

  lines
}

fn paint_gaps(model: Plain, rows: [Row]) -> List<Text> {
  var lines = List<Text>()
  for stack, row in rows {
    gaps = gaps_of(model, stack, row)
    if not gaps.is_empty() {
      lines += ["{row.name}: paint shows {row.painted} bytes"] + gaps
    }
  }

  lines
}

fn gaps_of(model: Plain, stack: Int, row: Row) -> List<Text> {
  var lines = List<Text>()
  if row.worst > row.reached {
    lines.push("+{row.worst - row.painted} the worst case, which never happened")
  }

  for (pc, depth) in model.beyond_paint(stack).sorted_by(spot => (-spot.1, spot.0)) {
    cause = if model.written_depths(stack).any(written => written >= depth) {
      "holds the same value as the fill"
    } else {
      "reserved, but never written"
    }

    lines.push("+{depth - row.painted} {place(model, pc)}: {cause}")
  }

  lines
}

fn is_unfinished(model: Plain, context: Context) -> Bool {
  context is :handler(_) and model.has_run.has(context) and not model.finished_handlers.has(context)
}

fn incomplete(model: Plain) -> List<Text> {
  var lines = List<Text>()
  for context in model.program.contexts() {
    name = title(model, (context, []))
    if not model.has_run.has(context) { lines.push("{name} never ran") }
    if is_unfinished(model, context) { lines.push("{name} never finished") }
  }

  lines
}

fn skipped(model: Plain) -> List<Text> {
  var lines = List<Text>()
  for context in model.program.contexts().filter(each => model.has_run.has(each)) {
    var by_routine = Map<Text, List<Int>>()
    for pc, line in model.program.code {
      is_its_code = line.routine == model.name(context) or model.called.has((context, line.routine))
      if is_its_code and line.words[0] != "interrupt" and not model.executed.has((context, pc)) {
        by_routine.get_or_insert(line.routine, []).push(pc)
      }
    }

    for routine, pcs in by_routine {
      noun = if pcs.size == 1 { "line" } else { "lines" }
      lines.push("{title(model, (context, []))} skipped {routine}, {noun} {ranges(model, pcs)}")
    }
  }

  lines
}

// An instruction is only written if it begins or ends a range.
fn ranges(model: Plain, pcs: [Int]) -> Text {
  var text = ""
  for pc in pcs {
    number = model.program.code[pc].number
    if not pcs.has(pc - 1) {
      text.add(", {number}")
    } else if not pcs.has(pc + 1) {
      text.add("-{number}")
    }
  }

  text.trim_prefix(", ")
}

fn uncalled(model: Plain) -> List<Text> {
  var lines = List<Text>()
  for address in model.program.functions {
    name = model.program.code[address - listing.code_start].routine
    if not model.called.any(call => call.1 == name) { lines.push("func {name} was never called") }
  }

  lines
}
