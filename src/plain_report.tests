// Writes the report that the plain controller's run calls for. Its lines have single spaces between
// words, since the examples test the layout.
import ./firmware { Context }
import ./listing
import ./plain { Plain, PlainFrame, total }
import ./plain_nests { PeakKey }
import ./plain_obstacles
import ./plain_paths

pub data Expected { lines: List<Text>, passes: Bool }

// Several nests can tie for the worst, so the caller says which were printed, and checks them.
// Bounds and paths can tie too, so for `--all-paths` it gives the printed lines to choose by.
pub fn of(
  model: Plain,
  seed: u64,
  margin: Int,
  ram: Int?,
  nests: [List<PeakKey>],
  all_paths: List<Text>?,
) -> Expected {
  bounded = all_paths.map(_ => plain_paths.bounds(model.program))
  column: Text = if all_paths is none { "" } else { " bound" }
  var sizes: List<Text> = ["stack declared painted reached worst{column} suggested"]
  var unbounded = List<Text>()
  var worst_cases = List<Text>(), paint = List<Text>(), small = List<Text>()
  shared_out = ram.map(bytes => shares(needs(model, all_paths is not none), bytes))
  for number, stack in model.program.stacks {
    (reached, worst) = (model.reached[number], model.worst(number))
    bound = if bounded is some(bounds) { bounds[number] } else { none }
    needed = bound else worst
    var suggested = needed
    while suggested * 100 < needed * (100 + margin) { suggested += 4 }
    if shared_out is some(each_share) { suggested = each_share[number] }
    if stack.declared < suggested { small.push(stack.name) }

    var numbers = "{stack.declared} {model.painted(number)} {reached} {worst}"
    var comment = advice(stack.declared, reached, worst, needed, suggested)
    if bound is some(bytes) {
      numbers.add(" {bytes}")
    } else if all_paths is not none {
      numbers.add(" -")
      unbounded.push(stack.name)
      if comment.ends_with("to spare") { comment = "no bound" }
    }

    sizes.push("{stack.name} {numbers} {suggested} {comment}")
    outcome = if worst == reached {
      "which this run reached"
    } else {
      "a pileup that this run never produced"
    }

    worst_cases.push("{stack.name}: {worst} bytes, {outcome}")
    for key in nests[number] {
      worst_cases.push("{total(model.peaks[key])} {title(model, key)}")
    }

    paint.append(paint_gaps(model, number, worst))
  }

  idle = model.program.contexts().filter(context => not model.has_run.has(context))
  var reasons = List<Text>()
  if not small.is_empty() { reasons.push("too little stack for {small.join(", ")}") }
  if not idle.is_empty() { reasons.push("not every task and handler ran") }
  if model.program.contexts().any(context => is_unfinished(model, context)) {
    reasons.push("not every handler finished")
  }

  if not unbounded.is_empty() { reasons.push("no bound for {unbounded.join(", ")}") }
  verdict = if reasons.is_empty() {
    "PASS: every stack has its suggested size."
  } else {
    "FAIL: {reasons.join("; ")}."
  }

  options = "seed {seed} and fill 0x{model.fill.hex(2)}"
  var lines: List<Text> = [
    "Ran {model.cycle.with_commas()} cycles with {options}. Sizes are in bytes.",
    "",
  ]
  lines += sizes + [""]
  lines += section("WORST CASES", worst_cases) + section("PEAKS", peaks(model, nests))
  if bounded is some(bounds) and all_paths is some(printed) {
    lines += bound_sections(model, bounds, printed)
  }

  lines += section("WHERE PAINT FALLS SHORT", paint)
  lines += section("NOT MEASURED", incomplete(model) + skipped(model) + uncalled(model))
  Expected { lines: lines + [verdict], passes: reasons.is_empty() }
}

pub fn needs(model: Plain, seeks_bounds: Bool) -> List<Int> {
  worst = List.filled_by(model.program.stacks.size, stack => Int(model.worst(stack)))
  if not seeks_bounds { return worst }
  bounds = plain_paths.bounds(model.program)
  List.filled_by(worst.size, stack => bounds[stack] else worst[stack])
}

fn shares(needed: [Int], ram: Int) -> List<Int> {
  parts = needed.map(need => if needed.sum() == 0 { 1 } else { need })
  var words = parts.map(part => ram / 4 * part / parts.sum())
  by_loss = List
    .filled_by(parts.size, stack => stack)
    .sorted_by(stack => (words[stack] * parts.sum() - ram / 4 * parts[stack], stack))
  left_over = ram / 4 - words.sum()
  for stack in by_loss[..left_over] { words[stack] += 1 }
  words.map(count => 4 * count)
}

// Returns the error if there's less RAM than the stacks need in all.
pub fn shortage(model: Plain, ram: Int, seeks_bounds: Bool) -> Text? {
  needed = needs(model, seeks_bounds).sum()
  if ram < needed { "--ram is too small: the stacks need {needed} bytes in all" } else { none }
}

fn section(heading: Text, lines: List<Text>) -> List<Text> {
  if lines.is_empty() { [] } else { [heading] + lines + [""] }
}

fn advice(declared: Int, reached: Int, worst: Int, bound: Int, suggested: Int) -> Text {
  if declared >= suggested { return "{declared - suggested} to spare" }
  if declared >= bound { return "short of the margin: add {suggested - declared}" }
  if declared >= worst { return "may overflow: add {suggested - declared}" }
  if declared >= reached { return "can overflow: add {suggested - declared}" }
  "overflowed: add {suggested - declared}"
}

pub fn title(model: Plain, key: PeakKey) -> Text {
  (context, masked) = key
  name = if context is :task(_) {
    "task {model.name(context)}"
  } else {
    "interrupt {model.name(context)} (priority {model.program.priority(context)})"
  }

  names: List<Text> = masked.map(line => model.name(:handler(line)))
  if names.is_empty() { name } else { "{name}, masking {names.join(" ")}" }
}

fn place(model: Plain, pc: Int) -> Text {
  "{model.program.code[pc].routine}, line {model.program.code[pc].number}"
}

fn peaks(model: Plain, nests: [List<PeakKey>]) -> List<Text> {
  var lines = List<Text>()
  for context in model.program.contexts() {
    own = model.peaks.keys().filter(key => key.0 == context)
    var keys: List<PeakKey> = [
      own.max_by(key => total(model.peaks[key])) else panic("it has a peak"),
    ]
    for nest in nests {
      for key in nest {
        if key.0 == context { keys.push_unique(key) }
      }
    }

    for key in keys { lines += peak_rows(model, key, model.peaks[key]) }
  }

  lines
}

fn peak_rows(model: Plain, key: PeakKey, frames: [PlainFrame]) -> List<Text> {
  var lines: List<Text> = ["{title(model, key)}: {total(frames)} bytes"]
  if key.0 is :handler(_) { lines.push("20 saved registers") }
  lines + frame_rows(model, frames[if key.0 is :handler(_) { 1 } else { 0 }..])
}

fn bound_sections(model: Plain, bounds: [Int?], printed: [Text]) -> List<Text> {
  on_paths = plain_paths.all_peaks(model.program)
  rows: List<(Text, PeakKey)> = on_paths.map((key, bytes) => ("{bytes} {title(model, key)}", key))
  by_row = Map.of_pairs(rows)
  var nests = List<Text>(), mentioned = List<PeakKey>()
  for number, stack in model.program.stacks {
    bound = bounds[number] else continue
    if bound <= model.worst(number) { continue }
    nests.push("{stack.name}: {bound} bytes")
    var at =
      printed.find(nests[nests.size - 1]) else panic("the bound of {stack.name} isn't listed")
    var nest = List<PeakKey>()
    while by_row.get(printed[at + 1]) is some(key) {
      nest.push(key)
      mentioned.push_unique(key)
      nests.push(printed[at + 1])
      at += 1
    }

    expect plain_nests.can_nest(model.program, number, nest)
      and nest.sum(key => on_paths[key]) == bound
  }

  var deepest = List<Text>()
  for key in model.program.contexts()
      .flat_map(context => mentioned.filter(each => each.0 == context)) {
    rest = printed[(printed.find("DEEPEST PATHS") else 0) + 1 + deepest.size..]
    choices = plain_paths.frames_at(model.program, key.0, key.1, on_paths[key])
      .map(frames => peak_rows(model, key, frames))
    deepest += choices.first_where(choice => rest.first_items(choice.size) == choice)
      else choices[0]
  }

  obstacles: List<Text> = plain_obstacles.listed(model.program)
    .map(obstacle => "{obstacle.routine}, line {obstacle.line}: {obstacle.kind.words}")
  section("BOUNDS", nests) + section("DEEPEST PATHS", deepest) + section("NO BOUND", obstacles)
}

fn frame_rows(model: Plain, frames: [PlainFrame]) -> List<Text> {
  var rows = List<Text>(), count = 0
  for at, frame in frames {
    count += 1
    if at + 1 < frames.size and frames[at + 1] == frame { continue }
    repeats = if count == 1 { "" } else { " ({count} frames of {frame.bytes})" }
    rows.push("{count * frame.bytes} {place(model, frame.pc)}{repeats}")
    count = 0
  }

  rows
}

fn paint_gaps(model: Plain, stack: Int, worst: Int) -> List<Text> {
  painted = model.painted(stack)
  var rows = List<Text>()
  if worst > model.reached[stack] {
    rows.push("+{worst - painted} the worst case, which never happened")
  }

  for (pc, depth) in model.beyond_paint(stack).sorted_by(spot => (-spot.1, spot.0)) {
    cause = if model.written_depths(stack).any(written => written >= depth) {
      "holds the same value as the fill"
    } else {
      "reserved, but never written"
    }

    rows.push("+{depth - painted} {place(model, pc)}: {cause}")
  }

  if rows.is_empty() { return [] }
  ["{model.program.stacks[stack].name}: paint shows {painted} bytes"] + rows
}

fn is_unfinished(model: Plain, context: Context) -> Bool {
  context is :handler(_) and model.has_run.has(context) and not model.finished_handlers.has(context)
}

fn incomplete(model: Plain) -> List<Text> {
  var lines = List<Text>()
  for context in model.program.contexts() {
    name = title(model, (context, []))
    if not model.has_run.has(context) { lines.push("{name} never ran") }
    if is_unfinished(model, context) { lines.push("{name} never finished") }
  }

  lines
}

fn skipped(model: Plain) -> List<Text> {
  var lines = List<Text>()
  for context in model.program.contexts().filter(each => model.has_run.has(each)) {
    var by_routine = Map<Text, List<Int>>()
    for pc, line in model.program.code {
      is_its_code = line.routine == model.name(context) or model.called.has((context, line.routine))
      if is_its_code and line.words[0] != "interrupt" and not model.executed.has((context, pc)) {
        by_routine.get_or_insert(line.routine, []).push(pc)
      }
    }

    for routine, pcs in by_routine {
      noun = if pcs.size == 1 { "line" } else { "lines" }
      lines.push("{title(model, (context, []))} skipped {routine}, {noun} {ranges(model, pcs)}")
    }
  }

  lines
}

// An instruction is only written if it begins or ends a range.
fn ranges(model: Plain, pcs: [Int]) -> Text {
  var text = ""
  for pc in pcs {
    number = model.program.code[pc].number
    if not pcs.has(pc - 1) {
      text.add(", {number}")
    } else if not pcs.has(pc + 1) {
      text.add("-{number}")
    }
  }

  text.trim_prefix(", ")
}

fn uncalled(model: Plain) -> List<Text> {
  var lines = List<Text>()
  for address in model.program.functions {
    name = model.program.code[address - listing.code_start].routine
    if not model.called.any(call => call.1 == name) { lines.push("func {name} was never called") }
  }

  lines
}
