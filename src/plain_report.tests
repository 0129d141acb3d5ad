// Writes the report that the plain controller's run calls for. Its lines have single spaces between
// words, since the examples test the layout.
import ./firmware { Context }
import ./listing
import ./plain { Plain, PlainFrame, total }

// A peak's task or handler, and the lines that it had masked.
pub type PeakKey = (Context, List<Int>)

pub data Expected { lines: List<Text>, passes: Bool }

// Several nests can tie for the worst, so the caller says which were printed, and checks them.
pub fn of(model: Plain, seed: u64, margin: Int, nests: [List<PeakKey>]) -> Expected {
  var sizes: List<Text> = ["stack declared painted reached worst suggested"]
  var worst_cases = List<Text>(), paint = List<Text>(), small = List<Text>()
  for number, stack in model.program.stacks {
    (reached, worst) = (model.reached[number], model.worst(number))
    var suggested = worst
    while suggested * 100 < worst * (100 + margin) { suggested += 4 }
    if stack.declared < suggested { small.push(stack.name) }

    numbers = "{stack.declared} {model.painted(number)} {reached} {worst} {suggested}"
    sizes.push("{stack.name} {numbers} {advice(stack.declared, reached, worst, suggested)}")
    outcome = if worst == reached {
      "which this run reached"
    } else {
      "a pileup that this run never produced"
    }

    worst_cases.push("{stack.name}: {worst} bytes, {outcome}")
    for key in nests[number] {
      worst_cases.push("{total(model.peaks[key])} {title(model, key)}")
    }

    paint.append(paint_gaps(model, number, worst))
  }

  idle = contexts(model).filter(context => not model.has_run.has(context))
  var reasons = List<Text>()
  if not small.is_empty() { reasons.push("too little stack for {small.join(", ")}") }
  if not idle.is_empty() { reasons.push("not every task and handler ran") }
  if contexts(model).any(context => is_unfinished(model, context)) {
    reasons.push("not every handler finished")
  }

  verdict = if reasons.is_empty() {
    "PASS: every stack has its suggested size."
  } else {
    "FAIL: {reasons.join("; ")}."
  }

  options = "seed {seed} and fill 0x{model.fill.hex(2)}"
  var lines: List<Text> = [
    "Ran {model.cycle.with_commas()} cycles with {options}. Sizes are in bytes.",
    "",
  ]
  lines += sizes + [""]
  lines += section("WORST CASES", worst_cases) + section("PEAKS", peaks(model, nests))
  lines += section("WHERE PAINT FALLS SHORT", paint)
  lines += section("NOT MEASURED", incomplete(model) + skipped(model) + uncalled(model))
  Expected { lines: lines + [verdict], passes: reasons.is_empty() }
}

fn section(heading: Text, lines: List<Text>) -> List<Text> {
  if lines.is_empty() { [] } else { [heading] + lines + [""] }
}

fn advice(declared: Int, reached: Int, worst: Int, suggested: Int) -> Text {
  if declared >= suggested { return "{declared - suggested} to spare" }
  if declared >= worst { return "short of the margin: add {suggested - declared}" }
  if declared >= reached { return "can overflow: add {suggested - declared}" }
  "overflowed: add {suggested - declared}"
}

fn contexts(model: Plain) -> List<Context> {
  model.peaks.keys().filter(key => key.1.is_empty()).map(key => key.0)
}

pub fn title(model: Plain, key: PeakKey) -> Text {
  (context, masked) = key
  name = if context is :task(_) {
    "task {model.name(context)}"
  } else {
    "interrupt {model.name(context)} (priority {model.priority(context)})"
  }

  names: List<Text> = masked.map(line => model.name(:handler(line)))
  if names.is_empty() { name } else { "{name}, masking {names.join(" ")}" }
}

fn place(model: Plain, pc: Int) -> Text {
  "{model.program.code[pc].routine}, line {model.program.code[pc].number}"
}

fn peaks(model: Plain, nests: [List<PeakKey>]) -> List<Text> {
  var lines = List<Text>()
  for context in contexts(model) {
    own = model.peaks.keys().filter(key => key.0 == context)
    var keys: List<PeakKey> = [
      own.max_by(key => total(model.peaks[key])) else panic("it has a peak"),
    ]
    for nest in nests {
      for key in nest {
        if key.0 == context { keys.push_unique(key) }
      }
    }

    for key in keys {
      frames = model.peaks[key]
      lines.push("{title(model, key)}: {total(frames)} bytes")
      if context is :handler(_) { lines.push("20 saved registers") }
      lines += frame_rows(model, frames[if context is :handler(_) { 1 } else { 0 }..])
    }
  }

  lines
}

fn frame_rows(model: Plain, frames: [PlainFrame]) -> List<Text> {
  var rows = List<Text>(), count = 0
  for at, frame in frames {
    count += 1
    if at + 1 < frames.size and frames[at + 1] == frame { continue }
    repeats = if count == 1 { "" } else { " ({count} frames of {frame.bytes})" }
    rows.push("{count * frame.bytes} {place(model, frame.pc)}{repeats}")
    count = 0
  }

  rows
}

fn paint_gaps(model: Plain, stack: Int, worst: Int) -> List<Text> {
  painted = model.painted(stack)
  var rows = List<Text>()
  if worst > model.reached[stack] {
    rows.push("+{worst - painted} the worst case, which never happened")
  }

  for (pc, depth) in model.beyond_paint(stack).sorted_by(spot => (-spot.1, spot.0)) {
    cause = if model.written_depths(stack).any(written => written >= depth) {
      "holds the same value as the fill"
    } else {
      "reserved, but never written"
    }

    rows.push("+{depth - painted} {place(model, pc)}: {cause}")
  }

  if rows.is_empty() { return [] }
  ["{model.program.stacks[stack].name}: paint shows {painted} bytes"] + rows
}

fn is_unfinished(model: Plain, context: Context) -> Bool {
  context is :handler(_) and model.has_run.has(context) and not model.finished_handlers.has(context)
}

fn incomplete(model: Plain) -> List<Text> {
  var lines = List<Text>()
  for context in contexts(model) {
    name = title(model, (context, []))
    if not model.has_run.has(context) { lines.push("{name} never ran") }
    if is_unfinished(model, context) { lines.push("{name} never finished") }
  }

  lines
}

fn skipped(model: Plain) -> List<Text> {
  var lines = List<Text>()
  for context in contexts(model).filter(each => model.has_run.has(each)) {
    var by_routine = Map<Text, List<Int>>()
    for pc, line in model.program.code {
      is_its_code = line.routine == model.name(context) or model.called.has((context, line.routine))
      if is_its_code and line.words[0] != "interrupt" and not model.executed.has((context, pc)) {
        by_routine.get_or_insert(line.routine, []).push(pc)
      }
    }

    for routine, pcs in by_routine {
      noun = if pcs.size == 1 { "line" } else { "lines" }
      lines.push("{title(model, (context, []))} skipped {routine}, {noun} {ranges(model, pcs)}")
    }
  }

  lines
}

// An instruction is only written if it begins or ends a range.
fn ranges(model: Plain, pcs: [Int]) -> Text {
  var text = ""
  for pc in pcs {
    number = model.program.code[pc].number
    if not pcs.has(pc - 1) {
      text.add(", {number}")
    } else if not pcs.has(pc + 1) {
      text.add("-{number}")
    }
  }

  text.trim_prefix(", ")
}

fn uncalled(model: Plain) -> List<Text> {
  var lines = List<Text>()
  for address in model.program.functions {
    name = model.program.code[address - listing.code_start].routine
    if not model.called.any(call => call.1 == name) { lines.push("func {name} was never called") }
  }

  lines
}
