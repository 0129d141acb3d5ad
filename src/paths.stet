// Finds the peaks of each task and handler on all paths through its code.
//
// There can be far too many paths to follow one at a time. But with no obstacles, what a routine
// can do depends only on how it's entered. So each way to enter it is walked once, and its callers
// use the summary. Tasks and handlers share the summaries, so a mask has a bit for every line until
// it's made into a peak.
//
// A path is dropped where another has already been with only some of its mask. That one can go
// everywhere that it could, just as deep, and lets in every handler that it would.
import graph { Graph }
import ./firmware { Context, Firmware, Instruction, Pc, word_bytes }
import ./flow
import ./lines { Lines }
import ./obstacles { Obstacles }
import ./ordering
import ./peak { Frame, Peak, bytes_on_entry }

// What's worked out about each instruction beforehand. `changeable` has the lines that can be
// masked or unmasked from there until its routine returns.
data Layout { ranks: List<Size>, changeable: List<Lines> }

// A way to enter a routine. `mask` leaves out the lines that neither it nor its callees can change,
// and the caller puts those back. `calls` is how many calls of it are then in progress. Only direct
// recursion adds to that, since any other is an obstacle.
data Entry { start: Pc, mask: Lines, calls: u8 = 1 }

// A point on a path through one routine. `bytes` counts from just before that was entered. `pc` may
// be in a function that it calls, and then `call` leads there.
data Point { mask: Lines, bytes: Size, pc: Pc, call: Call? = none }

// `inner` is the position in `Paths.points` of the same point, as the callee has it.
data Call { site: Pc, inner: Size }

// The points from `first` up to `end` are the deepest for each mask, in the order that they were
// reached. `exits` has the masks that the routine can return with.
data Summary { first: Size, end: Size, exits: List<Lines> }

pub type Paths {
  pub readonly obstacles: Obstacles,
  // Each point on a path has a peak that's as deep, and masks nothing that it doesn't. What's
  // obstructed has none. `frames` gives their calls.
  pub readonly peaks: List<Peak> = [],
  peak_points: Map<(Context, Lines), Size> = Map(),
  points: List<Point> = [],
}

pub fn of(program: Firmware) -> Paths {
  var paths = Paths { obstacles: obstacles.of(program) }, summaries = Map<Entry, Summary>()
  layout = Layout { ranks: ordering.ranks(program.code), changeable: changeable_lines(program) }
  for context in program.contexts() {
    if paths.obstacles.obstructed.has(context) { continue }
    entry = Entry { start: program.entry(context), mask: 0 }
    paths.summarize(program, layout, Walk(entry, bytes_on_entry(context)), edit summaries)
    paths.choose_peaks(context, program.maskable(context), summaries[entry])
  }

  paths.peaks = paths.peak_points.map(((context, mask), at) => {
    Peak { context, mask, bytes: paths.points[at].bytes, pc: paths.points[at].pc }
  })

  paths
}

// Calls can nest deeper than this program's own stack allows, so the walks have a list instead.
fn Paths.summarize(
  edit self,
  program: Firmware,
  layout: Layout,
  take outermost: Walk,
  edit summaries: Map<Entry, Summary>,
) {
  var walks: List<Walk> = [outermost]
  while edit walks.last() is some(walk) {
    if summaries.has(walk.entry) {
      _ = walks.pop()
      continue
    }

    needed = walk.resume(program, layout, summaries, @points)
    if needed.is_empty() { summaries[walk.entry] = walk.summary(edit @points) }
    for entry in needed { walks.push(Walk(entry, word_bytes)) }
  }
}

// Several masks can be the same to a handler. Of their deepest points, a run would record the
// first.
fn Paths.choose_peaks(edit self, context: Context, maskable: Lines, summary: Summary) {
  for at in summary.first..summary.end {
    edit chosen = @peak_points.get_or_insert((context, @points[at].mask & maskable), at)
    if @points[at].bytes > @points[chosen].bytes { chosen = at }
  }
}

// Returns the frames behind one of these peaks, as a run of its path would give them.
pub fn Paths.frames(self, peak: Peak) -> List<Frame> {
  proved require @peaks.has(peak)

  claim result.sum(frame => frame.bytes) == peak.bytes

  saved = bytes_on_entry(peak.context)
  var frames = List<Frame>(), bytes_left = peak.bytes - saved
  if saved > 0 { frames.push(Frame { pc: none, bytes: saved }) }

  var at = @peak_points[(peak.context, peak.mask)]
  while @points[at].call is some(call) {
    invariant frames.sum(frame => frame.bytes) + bytes_left == peak.bytes

    inner_bytes = @points[call.inner].bytes
    frames.push(Frame { pc: call.site, bytes: bytes_left - inner_bytes })
    (at, bytes_left) = (call.inner, inner_bytes)
  }

  frames.push(Frame { pc: peak.pc, bytes: bytes_left })
  frames
}

// The work in progress on one way to enter a routine.
type Walk {
  entry: Entry,
  pending: Heap<Arrival>,
  // The masks that each instruction has been followed with.
  followed: Map<Pc, List<Lines>> = Map(),
  // Each point that was deeper than all before it with its mask, and the most bytes for each mask.
  records: List<Point>,
  deepest: Map<Lines, Size>,
  exits: Set<Lines> = Set(),
}

// A path that has come to an instruction, and hasn't run it yet.
data Arrival { pc: Pc, rank: Size, mask: Lines, bytes: Size }

// In this order, branches meet before any of them goes on, and a mask comes before those that
// include it. So as many as possible are dropped.
fn comes_first(a: Arrival, b: Arrival) -> Bool { (a.rank, a.mask) < (b.rank, b.mask) }

fn Walk.new(entry: Entry, bytes: Size) -> Walk {
  Walk {
    entry,
    pending: Heap.of([Arrival { pc: entry.start, rank: 0, mask: entry.mask, bytes }], comes_first),
    records: [Point { mask: entry.mask, bytes, pc: entry.start }],
    deepest: Map.of_pairs([(entry.mask, bytes)]),
  }
}

// Stops at the first call that needs more summaries, and returns their entries. The list is empty
// once the walk is over.
fn Walk.resume(
  edit self,
  program: Firmware,
  layout: Layout,
  summaries: Map<Entry, Summary>,
  points: [Point],
) -> List<Entry> {
  while @pending.pop(comes_first) is some(arrival) {
    Arrival { pc, mask, bytes, .. } = arrival
    if @followed.get(pc) is some(masks) and masks.any(earlier => (earlier & ~mask) == 0) {
      continue
    }

    instruction = program.code[pc]
    if instruction.op is :call {
      entries = @entries_from(program, layout, pc, mask)
      needed = entries.filter(entry => not summaries.has(entry))
      if not needed.is_empty() {
        @pending.push(arrival, comes_first)
        return needed
      }

      for entry in entries {
        @follow_call(layout, arrival, entry, summaries[entry], points)
      }
    } else {
      @follow(layout, instruction, pc, mask, bytes)
    }

    @followed.get_or_insert(pc, []).push(mask)
  }

  []
}

// A path ends before a call that would break a function's `depth`.
fn Walk.entries_from(
  self,
  program: Firmware,
  layout: Layout,
  site: Pc,
  mask: Lines,
) -> List<Entry> {
  flow.callees(program, site).filter_map(start => {
    entry = Entry { start, mask: mask & layout.changeable[start] }
    if start != @entry.start { return entry }
    if @entry.calls < program.code[start].depth {
      Entry { ..entry, calls: @entry.calls + 1 }
    } else {
      none
    }
  })
}

fn Walk.follow_call(
  edit self,
  layout: Layout,
  caller: Arrival,
  entry: Entry,
  callee: Summary,
  points: [Point],
) {
  left_out = caller.mask & ~entry.mask
  for at in callee.first..callee.end {
    @note(Point {
      mask: points[at].mask | left_out,
      bytes: caller.bytes + points[at].bytes,
      pc: points[at].pc,
      call: Call { site: caller.pc, inner: at },
    })
  }

  for mask in callee.exits {
    @arrive(layout, caller.pc + 1, mask | left_out, caller.bytes)
  }
}

fn Walk.follow(
  edit self,
  layout: Layout,
  instruction: Instruction,
  pc: Pc,
  mask: Lines,
  bytes: Size,
) {
  after = Point { mask: mask_after(instruction, mask), bytes: bytes + flow.growth(instruction), pc }
  if after.mask != mask or after.bytes > bytes { @note(after) }
  if instruction.op is :ret { @exits.add(mask) }
  flow.for_each_next(instruction, pc, next => @arrive(layout, next, after.mask, after.bytes))
}

fn Walk.arrive(edit self, layout: Layout, pc: Pc, mask: Lines, bytes: Size) {
  @pending.push(Arrival { pc, rank: layout.ranks[pc], mask, bytes }, comes_first)
}

// A point is noted after all those on the path that led to it. So keeping the first of equals gives
// the place that a run of that path would name.
fn Walk.note(edit self, point: Point) {
  if @deepest.get(point.mask) is some(bytes) and bytes >= point.bytes { return }
  @deepest[point.mask] = point.bytes
  @records.push(point)
}

fn Walk.summary(self, edit points: List<Point>) -> Summary {
  first = points.size
  for point in @records {
    if point.bytes == @deepest[point.mask] { points.push(point) }
  }

  Summary { first, end: points.size, exits: @exits.keys() }
}

// A register could hold any mask, and the empty one lets in the most.
fn mask_after(instruction: Instruction, mask: Lines) -> Lines {
  match instruction.op {
    :system(:mask) => mask | u16(instruction.value)
    :system(:unmask) => mask & ~u16(instruction.value)
    :system(:setmask) => if flow.uses_register(instruction) {
      0
    } else {
      u16.wrap(instruction.value)
    }
    else => mask
  }
}

fn changeable_lines(program: Firmware) -> List<Lines> {
  leads_to = Graph.filled_by(program.code.size, (edges, pc) => {
    flow.for_each_next(program.code[pc], pc, next => edges.add(next))
    if program.code[pc].op is :call {
      for start in flow.callees(program, pc) { edges.add(start) }
    }
  })

  changed = program.code.map(instruction => {
    u64(mask_after(instruction, 0) | ~mask_after(instruction, Lines.max_value()))
  })

  leads_to.gather_bits(leads_to.strongly_connected_components(), changed).map(bits => u16(bits))
}
