// Writes a survey out as text.
import unicode { Align }
import ./bounds { Bound }
import ./firmware { Context, Firmware, Pc }
import ./lines
import ./machine { Settings }
import ./obstacles { Obstacle }
import ./paths { Paths }
import ./peak { Frame, Peak }
import ./survey { Skipped, StackSurvey, Survey }

pub fn text(program: Firmware, settings: Settings, found: Survey) -> Text {
  proved require found.has_peaks_of_its_nests()

  heading = "Ran {found.cycles.with_commas()} cycles with seed {settings.seed} and fill 0x{settings.fill.hex(2)}. Sizes are in bytes.\n"
  sections: List<Text> = [
    heading,
    sizes(found),
    section("WORST CASES", found.stacks.map(stack => worst_case(program, stack))),
    section(
      "PEAKS",
      listed_peaks(program, found)
        .map(peak => peak_frames(program, peak, found.measured.frames(peak))),
    ),
    bound_sections(program, found),
    section(
      "WHERE PAINT FALLS SHORT",
      found.stacks.filter_map(stack => paint_gaps(program, stack)),
    ),
    section("NOT MEASURED", unmeasured(program, found)),
    verdict(found),
  ]
  joined(sections)
}

fn joined(sections: [Text]) -> Text { sections.filter(part => not part.is_empty()).join("\n") }

fn section(title: Str, entries: [Text]) -> Text {
  if entries.is_empty() { "" } else { "{title}\n{entries.join("")}" }
}

// Lines up rows that begin with a number of bytes.
fn byte_rows(rows: [List<Text>]) -> Text {
  unicode.format_table(rows.map(row => [row[0].pad_start(7)] + row[1..]), [:right])
}

fn sizes(found: Survey) -> Text {
  var headings: List<Text> = ["stack", "declared", "painted", "reached", "worst"]
  if found.all_paths is not none { headings.push("bound") }
  headings.push("suggested")

  var rows: List<List<Text>> = [headings]
  for stack in found.stacks {
    estimate = stack.estimate
    measured: List<Text> = [
      stack.name,
      "{stack.declared}",
      "{stack.paint.painted}",
      "{estimate.reached}",
      "{estimate.worst}",
    ]
    rows.push(measured + bound_cells(estimate.bound) + ["{estimate.suggested}", advice(stack)])
  }

  unicode.format_table(rows, List.filled_by(headings.size, at => if at == 0 {
    Align.left
  } else {
    Align.right
  }))
}

fn bound_cells(bound: Bound) -> List<Text> {
  match bound {
    :not_sought => []
    :obstructed => ["-"]
    :known(_, bytes) => ["{bytes}"]
  }
}

fn advice(stack: StackSurvey) -> Text {
  estimate = stack.estimate
  missing = estimate.suggested - stack.declared
  match stack.fit() {
    :overflowed => "overflowed: add {missing}"
    :can_overflow => "can overflow: add {missing}"
    :may_overflow => "may overflow: add {missing}"
    :short_of_margin => "short of the margin: add {missing}"
    :fits if estimate.bound is :obstructed => "no bound"
    :fits => "{-missing} to spare"
  }
}

fn title(program: Firmware, context: Context) -> Text {
  match context {
    :task(_) => "task {program.name(context)}"
    :handler(line) =>
      "interrupt {program.name(context)} (priority {program.handlers[line].priority})"
  }
}

fn peak_title(program: Firmware, peak: Peak) -> Text {
  var masked = List<Str>()
  for line, handler in program.handlers {
    if lines.has(peak.mask, line) { masked.push(handler.name) }
  }

  name = title(program, peak.context)
  if masked.is_empty() { name } else { "{name}, masking {masked.join(" ")}" }
}

fn worst_case(program: Firmware, stack: StackSurvey) -> Text {
  estimate = stack.estimate
  outcome = if estimate.worst > estimate.reached {
    "a pileup that this run never produced"
  } else {
    "which this run reached"
  }

  "{stack.name}: {estimate.worst} bytes, {outcome}\n{nest_rows(program, estimate.nest)}"
}

fn nest_rows(program: Firmware, nest: [Peak]) -> Text {
  rows: List<List<Text>> = nest.map(peak => ["{peak.bytes}", peak_title(program, peak)])
  byte_rows(rows)
}

// Each task's and handler's highest peak, and any other of its peaks that's in a worst case.
fn listed_peaks(program: Firmware, found: Survey) -> List<Peak> {
  proved require found.has_peaks_of_its_nests()

  claim every peak in result { found.measured.peaks.has(peak) }

  var listed = List<Peak>()
  for context in program.contexts() {
    own = found.measured.peaks.filter(peak => peak.context == context)
    listed.push(own.max_by(peak => peak.bytes) else panic("everything has a peak"))
    for stack in found.stacks {
      if stack.estimate.nest.first_where(peak => peak.context == context) is some(peak) {
        listed.push_unique(peak)
      }
    }
  }

  listed
}

// Equal frames in a row, as from recursion, share a line.
fn peak_frames(program: Firmware, peak: Peak, frames: [Frame]) -> Text {
  var rows = List<List<Text>>()
  for repeats in frames.chunks_by(frame => frame) {
    frame = repeats[0]
    place = if frame.pc is some(pc) { place_of(program, pc) } else { "saved registers" }
    count = if repeats.size > 1 { " ({repeats.size} frames of {frame.bytes})" } else { "" }
    rows.push(["{repeats.size * frame.bytes}", place + count])
  }

  "{peak_title(program, peak)}: {peak.bytes} bytes\n{byte_rows(rows)}"
}

fn place_of(program: Firmware, pc: Pc) -> Text {
  origin = program.origins[pc]
  "{origin.routine}, line {origin.line}"
}

fn bound_sections(program: Firmware, found: Survey) -> Text {
  proved require found.has_peaks_of_its_nests()

  all_paths = found.all_paths else return ""
  var nests = List<Text>(), mentioned = List<Peak>()
  for stack in found.stacks {
    invariant every peak in mentioned { all_paths.peaks.has(peak) }

    if stack.estimate.bound is :known(nest, bytes) and bytes > stack.estimate.worst {
      nests.push("{stack.name}: {bytes} bytes\n{nest_rows(program, nest)}")
      for peak in nest { mentioned.push_unique(peak) }
    }
  }

  listed = program.contexts().flat_map(context => mentioned.filter(peak => peak.context == context))
  joined([
    section("BOUNDS", nests),
    section(
      "DEEPEST PATHS",
      listed.map(peak => peak_frames(program, peak, all_paths.frames(peak))),
    ),
    section("NO BOUND", all_paths.obstacles.found.map(obstacle => obstacle_row(program, obstacle))),
  ])
}

fn obstacle_row(program: Firmware, obstacle: Obstacle) -> Text {
  "{program.origins[obstacle.routine].routine}, line {obstacle.line}: {obstacle.kind.description}\n"
}

fn paint_gaps(program: Firmware, stack: StackSurvey) -> Text? {
  painted = stack.paint.painted
  estimate = stack.estimate
  if painted == estimate.worst { return none }

  var rows: List<List<Text>> = stack.paint.blind_spots.map(spot => {
    ["+{spot.depth - painted}", "{place_of(program, spot.pc)}: {spot.cause.explanation}"]
  })

  if estimate.worst > estimate.reached {
    rows.insert(0, ["+{estimate.worst - painted}", "the worst case, which never happened"])
  }

  "{stack.name}: paint shows {painted} bytes\n{byte_rows(rows)}"
}

fn unmeasured(program: Firmware, found: Survey) -> List<Text> {
  var entries = List<Text>()
  for context in program.contexts() {
    name = title(program, context)
    if found.never_ran.has(context) { entries.push("{name} never ran\n") }
    if found.never_finished.has(context) { entries.push("{name} never finished\n") }
  }

  for skipped in found.skipped { entries.append(skipped_routines(program, skipped)) }
  for start in found.never_called {
    entries.push("func {program.origins[start].routine} was never called\n")
  }

  entries
}

fn skipped_routines(program: Firmware, skipped: Skipped) -> List<Text> {
  name = title(program, skipped.context)
  skipped.instructions.chunks_by(pc => program.origins[pc].routine_start).map(group => {
    noun = if group.size == 1 { "line" } else { "lines" }
    "{name} skipped {program.origins[group[0]].routine}, {noun} {line_ranges(program, group)}\n"
  })
}

// Instructions in a row make a range, whatever is between their lines in the file.
fn line_ranges(program: Firmware, instructions: [Pc]) -> Text {
  var ranges = List<Text>(), start = 0
  for at, pc in instructions {
    if instructions.get(at + 1) is some(next) and next == pc + 1 { continue }
    (first, last) = (program.origins[instructions[start]].line, program.origins[pc].line)
    ranges.push(if start == at { "{first}" } else { "{first}-{last}" })
    start = at + 1
  }

  ranges.join(", ")
}

fn verdict(found: Survey) -> Text {
  if found.passes() { return "PASS: every stack has its suggested size.\n" }

  var reasons = List<Text>()
  small: List<Text> =
    found.stacks.filter(stack => stack.fit() is not :fits).map(stack => stack.name)
  if not small.is_empty() { reasons.push("too little stack for {small.join(", ")}") }
  if not found.never_ran.is_empty() { reasons.push("not every task and handler ran") }
  if not found.never_finished.is_empty() { reasons.push("not every handler finished") }
  unbounded: List<Text> =
    found.stacks.filter(stack => stack.estimate.bound is :obstructed).map(stack => stack.name)
  if not unbounded.is_empty() { reasons.push("no bound for {unbounded.join(", ")}") }
  "FAIL: {reasons.join("; ")}.\n"
}
