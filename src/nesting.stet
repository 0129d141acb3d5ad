// Combines peaks that were observed separately into the deepest nest that could happen.
import ./lines { Level, Line, Lines, Priorities }

// A handler's deepest use of the stack while it had one set of lines masked.
pub data Layer { line: Line, mask: Lines, bytes: u32 }

// A layer, with every line that can't interrupt it, whether by mask or by priority.
data Step { line: Line, blocks: Lines, bytes: u32 }

// The deepest pile of handlers that fits on top of code, for each set of lines that it may mask.
pub type Nesting { steps: List<Step>, best: List<Best> }

// `step` is the position of the pile's lowest layer, or none if nothing can interrupt.
data Best { bytes: Int, step: Size? }

pub fn Nesting.new(priorities: Priorities, layers: [Layer]) -> Nesting {
  steps = layers.map(layer => Step {
    line: layer.line,
    blocks: layer.mask | lines.up_to(priorities, priorities[layer.line]),
    bytes: layer.bytes,
  })

  // A step blocks its own line, so it leads to a larger set, whose answer is already known.
  var best = List.filled(Int(lines.first(priorities.size)) + 1, Best { bytes: 0, step: none })
  for blocked in reverse 0..best.size { best[blocked] = best_step(steps, best, u16(blocked)) }

  Nesting { steps, best }
}

fn best_step(steps: [Step], best: [Best], blocked: Lines) -> Best {
  var found = Best { bytes: 0, step: none }
  for at, step in steps {
    if lines.has(blocked, step.line) { continue }
    bytes = step.bytes + best[blocked | step.blocks].bytes
    if bytes > found.bytes { found = Best { bytes, step: at } }
  }

  found
}

// Returns the positions of the layers in the deepest pile on a task with this mask, lowest first.
pub fn Nesting.deepest_pile(self, mask: Lines) -> List<Size> {
  var pile = List<Size>(), blocked = mask
  while @best[blocked].step is some(at) {
    pile.push(at)
    blocked |= @steps[at].blocks
  }

  pile
}
