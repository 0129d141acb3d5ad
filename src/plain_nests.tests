// A slow, obvious search for the deepest nest, to test the real one against. Its peaks can be those
// of the plain controller's run, or those that the plain search finds on paths.
import ./firmware { Context }
import ./listing { Listing }

// A peak's task or handler, and the lines that it had masked.
pub type PeakKey = (Context, List<Int>)

// The bytes of each peak.
pub type PeakSizes = Map<PeakKey, Int>

// Whether this task or handler ever runs on this stack.
pub fn uses(program: Listing, context: Context, stack: Int) -> Bool {
  if context is :task(number) { number == stack } else { has_handlers(program, stack) }
}

fn has_handlers(program: Listing, stack: Int) -> Bool {
  program.stacks.size == program.tasks.size or stack == program.tasks.size
}

// Whether these peaks, lowest first, can all be on this stack at once.
pub fn can_nest(program: Listing, stack: Int, nest: [PeakKey]) -> Bool {
  var open = program.all_lines()
  for at, (context, masked) in nest {
    is_allowed = if at == 0 and stack < program.tasks.size {
      context == :task(stack)
    } else {
      context is :handler(line) and open.has(line) and has_handlers(program, stack)
    }

    if not is_allowed { return false }
    open = open_above(program, open, context, masked)
  }

  true
}

// Returns the bytes of the deepest nest of these peaks on this stack.
pub fn worst(program: Listing, peaks: PeakSizes, stack: Int) -> Int {
  var most = 0, known = Map<List<Int>, Int>()
  open: List<Int> = if has_handlers(program, stack) { program.all_lines() } else { [] }

  // Every task starts with nothing masked, so any handler can be first on the interrupt stack.
  if stack == program.tasks.size { return most_of(program, peaks, open, edit known) }

  for (context, masked), bytes in peaks {
    if context == :task(stack) {
      above = open_above(program, open, context, masked)
      most = max(most, bytes + most_of(program, peaks, above, edit known))
    }
  }

  most
}

// The lines among `open` that can still come in on top of a peak.
fn open_above(program: Listing, open: [Int], context: Context, masked: [Int]) -> List<Int> {
  open.filter(line => {
    program.priority(:handler(line)) > program.priority(context) and not masked.has(line)
  })
}

// Tries every nest of the open lines' peaks, and returns the most bytes that any of them has.
fn most_of(
  program: Listing,
  peaks: PeakSizes,
  open: [Int],
  edit known: Map<List<Int>, Int>,
) -> Int {
  if known.get(open) is some(bytes) { return bytes }
  var most = 0
  for (context, masked), bytes in peaks {
    if context is :handler(line) and open.has(line) {
      above = open_above(program, open, context, masked)
      most = max(most, bytes + most_of(program, peaks, above, edit known))
    }
  }

  known[open] = most
  most
}
