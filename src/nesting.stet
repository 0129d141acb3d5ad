// Combines peaks that were observed separately into the deepest nest that could happen.
import ./lines { Line, Lines, Priorities }

// A handler's deepest use of the stack while it had one set of lines masked.
pub data Layer { line: Line, mask: Lines, bytes: Size }

// Whether these layers, lowest first, can all be on the stack above a task with this mask. Each has
// to outrank all that are below it, and none of those may have masked it.
pub spec fn is_possible(priorities: [u8], mask: Lines, pile: [Layer]) -> Bool {
  (every layer in pile {
    layer.line < priorities.size and not lines.has(mask, layer.line)
  })
    and every upper in 0..pile.size {
      every lower in 0..upper {
        priorities[pile[upper].line] > priorities[pile[lower].line]
          and not lines.has(pile[lower].mask, pile[upper].line)
      }
    }
}

// A layer, with every line that can't interrupt it, whether by mask or by priority.
data Step { line: Line, blocks: Lines, bytes: Size }

// The deepest pile under one set of blocked lines. `step` is the position of its lowest layer.
data Best { bytes: Int, step: Size? }

// The deepest pile of handlers that fits on top of a task, for each set of lines that it may mask.
pub type Nesting {
  pub readonly priorities: Priorities,
  pub readonly layers: List<Layer>,
  steps: List<Step>,
  best: List<Best>,
}
  claim @best.size == lines.first(@priorities.size) + 1
  claim @steps.size == @layers.size
  claim every at in 0..@steps.size { is_step_of(@priorities, @layers[at], @steps[at]) }
  claim every blocked in 0..@best.size { is_best(@steps, @best, u16(blocked), @best[blocked]) }

spec fn is_step_of(priorities: [u8], layer: Layer, step: Step) -> Bool {
  step.line == layer.line
    and step.bytes == layer.bytes
    and layer.line < priorities.size
    and priorities.size <= lines.max_lines
    and step.blocks <= lines.first(priorities.size)
    and every line in 0..priorities.size {
      lines.has(step.blocks, line)
        == (lines.has(layer.mask, line) or priorities[line] <= priorities[layer.line])
    }
}

spec fn bytes_with(best: [Best], blocked: Lines, step: Step) -> Int {
  if (blocked | step.blocks) < best.size {
    step.bytes + best[blocked | step.blocks].bytes
  } else {
    0
  }
}

spec fn is_best(steps: [Step], best: [Best], blocked: Lines, found: Best) -> Bool {
  found.bytes >= 0
    and (every step in steps {
      lines.has(blocked, step.line) or bytes_with(best, blocked, step) <= found.bytes
    })
    and if found.step is some(at) {
      at < steps.size
        and not lines.has(blocked, steps[at].line)
        and found.bytes == bytes_with(best, blocked, steps[at])
    } else {
      found.bytes == 0
    }
}

pub fn Nesting.new(priorities: Priorities, layers: [Layer]) -> Nesting {
  require layers.all(layer => {
    layer.line < priorities.size and layer.mask <= lines.first(priorities.size)
  })

  claim result.priorities == priorities and result.layers == layers

  steps = layers.map(layer => step_of(priorities, layer))
  Nesting { priorities, layers, steps, best: best_piles(steps, lines.first(priorities.size)) }
}

fn step_of(priorities: Priorities, layer: Layer) -> Step {
  require layer.line < priorities.size, layer.mask <= lines.first(priorities.size)

  claim is_step_of(priorities, layer, result)

  outranked = lines.up_to(priorities, priorities[layer.line])
  Step { line: layer.line, blocks: layer.mask | outranked, bytes: layer.bytes }
}

// A step blocks its own line, so it leads to a larger set, whose answer is already known.
fn best_piles(steps: [Step], all: Lines) -> List<Best> {
  proved require every step in steps { lines.has(step.blocks, step.line) }

  claim result.size == all + 1
  claim every blocked in 0..result.size { is_best(steps, result, u16(blocked), result[blocked]) }

  var best = List.filled(Int(all) + 1, Best { bytes: 0, step: none })
  for blocked in reverse 0..Int(all) + 1 {
    // The larger sets already have their answers.
    invariant every done in blocked..best.size { is_best(steps, best, u16(done), best[done]) }

    spec before = best
    found = best_step(steps, best, u16(blocked))
    best[blocked] = found
    prove every done in blocked..best.size { is_best(steps, best, u16(done), best[done]) } by {
      stays_best(steps, before, best, u16(blocked), u16(done), best[done])
    }
  }

  best
}

// Whether an answer is the best depends only on the answers for larger sets.
proof fn stays_best(
  steps: [Step],
  before: [Best],
  after: [Best],
  changed: Lines,
  blocked: Lines,
  found: Best,
) {
  require every step in steps { lines.has(step.blocks, step.line) }
  require before.size == after.size, changed <= blocked
  require every set in changed + 1..after.size { after[set] == before[set] }
  require is_best(steps, before, blocked, found)

  claim is_best(steps, after, blocked, found)

  prove every step in steps {
    lines.has(blocked, step.line)
      or bytes_with(after, blocked, step) == bytes_with(before, blocked, step)
  }
}

fn best_step(steps: [Step], best: [Best], blocked: Lines) -> Best {
  claim is_best(steps, best, blocked, result)

  var found = Best { bytes: 0, step: none }
  for at, step in steps {
    if lines.has(blocked, step.line) { continue }
    bytes = step.bytes + best[blocked | step.blocks].bytes
    if bytes > found.bytes { found = Best { bytes, step: at } }
  }

  found
}

// Returns the layers of the deepest pile on a task with this mask, lowest first.
pub fn Nesting.deepest_pile(self, mask: Lines) -> List<Layer> {
  require mask <= lines.first(@priorities.size)

  claim is_possible(@priorities, mask, result)
  claim every layer in result { @layers.has(layer) }
  claim result.sum(layer => layer.bytes) == @best[mask].bytes

  var pile = List<Layer>(), blocked = mask
  while @best[blocked].step is some(at) {
    invariant is_possible(@priorities, mask, pile)
    invariant pile.sum(layer => layer.bytes) + @best[blocked].bytes == @best[mask].bytes
    invariant every line in 0..@priorities.size {
      lines.has(blocked, line)
        or (not lines.has(mask, line) and every layer in pile {
          @priorities[line] > @priorities[layer.line] and not lines.has(layer.mask, line)
        })
    }

    proof lines.union_stays_within(blocked, @steps[at].blocks, @priorities.size)
    pile.push(@layers[at])
    blocked |= @steps[at].blocks
  }

  pile
}

// No possible pile of the observed layers is deeper than the one that's found.
pub proof fn none_is_deeper(nesting: Nesting, mask: Lines, pile: [Layer]) {
  require mask <= lines.first(nesting.priorities.size)
  require is_possible(nesting.priorities, mask, pile)
  require every layer in pile { nesting.layers.has(layer) }

  claim pile.sum(layer => layer.bytes) <= nesting.deepest_pile(mask).sum(layer => layer.bytes)

  within_best(nesting, mask, pile)
}

proof fn within_best(nesting: Nesting, blocked: Lines, pile: [Layer]) {
  require blocked <= lines.first(nesting.priorities.size)
  require is_possible(nesting.priorities, blocked, pile)
  require every layer in pile { nesting.layers.has(layer) }

  claim pile.sum(layer => layer.bytes) <= nesting.best[blocked].bytes

  if pile.size > 0 {
    at = nesting.layers.find(pile[0]) else 0
    step = nesting.steps[at]
    within_best(nesting, blocked | step.blocks, pile[1..])
  }
}
