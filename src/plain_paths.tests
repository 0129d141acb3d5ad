// A slow, obvious search of every path, to test the real one against. It follows each task and
// handler by itself, with all of its frames, and summarizes nothing.
import ./firmware { Context }
import ./listing { Listing }
import ./plain { PlainFrame, total }
import ./plain_nests { PeakKey, PeakSizes }
import ./plain_obstacles { callees, constant, entry, growth, is_obstructed, next }

// `pc` is the instruction that comes next.
data State { pc: Int, masked: List<Int>, frames: List<PlainFrame> }

// Returns the peaks on all paths. What can reach an obstacle has none.
pub fn all_peaks(program: Listing) -> PeakSizes {
  var found = Map<PeakKey, Int>()
  for context in program.contexts().filter(each => not is_obstructed(program, each)) {
    for masked, bytes in peaks(program, context) { found[(context, masked)] = bytes }
  }

  found
}

// Returns each stack's bound, or none if something that uses it can reach an obstacle.
pub fn bounds(program: Listing) -> List<Int?> {
  obstructed = program.contexts().filter(context => is_obstructed(program, context))
  found = all_peaks(program)
  List.filled_by(program.stacks.size, stack => {
    if obstructed.any(context => plain_nests.uses(program, context, stack)) { return none }
    plain_nests.worst(program, found, stack)
  })
}

// Returns the most bytes that any path has with each set of masked lines.
pub fn peaks(program: Listing, context: Context) -> Map<List<Int>, Int> {
  var most = Map<List<Int>, Int>()
  for state in states(program, context, _ => false) {
    most[state.masked] = max(most.get(state.masked) else 0, total(state.frames))
  }

  most
}

// Returns the frames that a run would give for this peak, on each path that reaches it.
pub fn frames_at(
  program: Listing,
  context: Context,
  masked: List<Int>,
  bytes: Int,
) -> List<List<PlainFrame>> {
  states(program, context, state => is_at(state, masked, bytes))
    .filter(state => is_at(state, masked, bytes))
    .map(state => state.frames)
}

fn is_at(state: State, masked: List<Int>, bytes: Int) -> Bool {
  state.masked == masked and total(state.frames) == bytes
}

fn states(program: Listing, context: Context, is_end: fn(State) -> Bool) -> List<State> {
  pc = entry(program, context)
  var frames: List<PlainFrame> = [PlainFrame { pc, bytes: 0 }]
  if context is :handler(_) { frames.insert(0, PlainFrame { pc, bytes: 20 }) }
  var found = Set.of([State { pc, masked: [], frames }]), done = 0
  while done < found.size {
    state = copy found.key_at(done)
    if not is_end(state) { found.extend(successors(program, context, state)) }
    done += 1
  }

  found.keys()
}

fn successors(program: Listing, context: Context, state: State) -> List<State> {
  line = program.code[state.pc]
  var frames = copy state.frames
  frames[frames.size - 1].pc = state.pc
  frames[frames.size - 1].bytes += growth(program, state.pc) else panic("there's no obstacle")
  if line.words[0] == "call" {
    return callees(program, state.pc).filter_map(start => {
      name = program.code[start].routine
      in_progress = frames.count(frame => program.code[frame.pc].routine == name)
      if program.depths.get(name) == in_progress { return none }
      State { ..state, pc: start, frames: frames + [PlainFrame { pc: start, bytes: 4 }] }
    })
  }

  if line.words[0] == "ret" and line.routine != program.code[frames[0].pc].routine {
    _ = frames.pop()
    return [State { ..state, pc: frames[frames.size - 1].pc + 1, frames }]
  }

  masked = program.all_lines().filter(each => {
    outranks = context is not :handler(own)
      or program.handlers[each].priority > program.handlers[own].priority
    outranks and is_masked_after(program, line.words, each, state.masked.has(each))
  })

  next(program, state.pc).map(pc => State { pc, masked, frames })
}

fn is_masked_after(program: Listing, words: [Text], line: Int, was_masked: Bool) -> Bool {
  handler = program.handlers[line]
  is_named = match words {
    [_, "all"] => true
    [_, "upto", priority] => handler.priority <= listing.number(priority)
    else => words[1..].has(handler.name)
  }

  match words[0] {
    "mask" => was_masked or is_named
    "unmask" => was_masked and not is_named
    "setmask" => constant(program, words[1..]) is some(bits) and ((bits >> line) & 1) == 1
    else => was_masked
  }
}
