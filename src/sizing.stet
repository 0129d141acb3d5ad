// Works out each stack's worst case from the observed peaks, and suggests a size for it.
import ./firmware { Firmware, word_bytes }
import ./gauge { Peak }
import ./lines { Lines }
import ./nesting { Layer, Nesting }
import ./pileup
import ./processor { Board }

pub type Percent = Int where 0 <= it <= 1000

// `nest` has the peaks that make up the worst case, lowest first.
pub type Estimate {
  pub readonly nest: List<Peak>,
  pub readonly reached: u32,
  pub readonly worst: u32,
  pub readonly suggested: Int,
}
  claim @worst == @nest.sum(peak => peak.bytes)
  claim @reached <= @worst <= @suggested

// Returns an estimate for each stack.
pub fn estimates(program: Firmware, board: Board, margin: Percent) -> List<Estimate> {
  proved require board.is_explained(program)

  claim result.size == program.stacks.size
  claim every stack, estimate in result {
    pileup.is_worst(program, board.gauge.peaks, stack, estimate.nest)
      and estimate.reached == board.memory.high_water(stack)
      and has_margin(estimate.worst, margin, estimate.suggested)
  }

  piles = Nesting(program.priorities(), board.gauge.peaks.filter_map(peak => layer_of(peak)))
  List.filled_by(program.stacks.size, stack => {
    nest = worst_nest(program, board.gauge.peaks, piles, stack)
    reached = board.memory.reached(stack)
    proof pileup.worst_is_enough(program, board.gauge.peaks, stack, nest, reached)
    Estimate(nest, reached, margin)
  })
}

fn Estimate.new(nest: [Peak], reached: u32, margin: Percent) -> Estimate {
  proved require reached <= nest.sum(peak => peak.bytes)

  claim result.nest == nest and result.reached == reached
  claim has_margin(result.worst, margin, result.suggested)

  worst = u32(nest.sum(peak => Int(peak.bytes)))
  Estimate { nest, reached, worst, suggested: with_margin(worst, margin) }
}

// Whether `size` is the smallest whole number of words that has the margin.
pub spec fn has_margin(bytes: Int, margin: Int, size: Int) -> Bool {
  size % 4 == 0 and (size - 4) * 100 < bytes * (100 + margin) <= size * 100
}

fn with_margin(bytes: u32, margin: Percent) -> Int {
  claim has_margin(bytes, margin, result)

  (Int(bytes) * (100 + margin)).ceil_div(100).round_up(word_bytes)
}

fn layer_of(peak: Peak) -> Layer? {
  :handler(line) = peak.context else return none
  Layer { line, mask: peak.mask, bytes: peak.bytes }
}

// Whether `piles` was built for this firmware, from just the handlers' peaks.
spec fn is_built_from(piles: Nesting, program: Firmware, peaks: [Peak]) -> Bool {
  piles.priorities.size == program.handlers.size
    and (every line, handler in program.handlers { piles.priorities[line] == handler.priority })
    and every peak in peaks {
      if layer_of(peak) is some(layer) { piles.layers.has(layer) }
    }
}

spec fn are_layers_of(pile: [Layer], nest: [Peak]) -> Bool {
  pile.size == nest.size and every at, peak in nest {
    peak.context is :handler(line)
      and line == pile[at].line
      and peak.mask == pile[at].mask
      and peak.bytes == pile[at].bytes
  }
}

// Handlers that can nest above a mask are no deeper than the pile that's found for it.
proof fn pile_is_deepest(
  program: Firmware,
  peaks: [Peak],
  piles: Nesting,
  mask: Lines,
  nest: [Peak],
) {
  require is_built_from(piles, program, peaks), mask <= lines.first(piles.priorities.size)
  require pileup.can_nest(program, nest)
  require every peak in nest {
    peaks.has(peak)
      and peak.context is :handler(line)
      and line < program.handlers.size
      and not lines.has(mask, line)
  }

  claim nest.sum(peak => peak.bytes) <= piles.deepest_pile(mask).sum(layer => layer.bytes)

  pile = nest.map(peak => Layer {
    line: if peak.context is :handler(line) { line } else { 0 },
    mask: peak.mask,
    bytes: peak.bytes,
  })

  nesting.none_is_deeper(piles, mask, pile)
}

fn worst_nest(program: Firmware, peaks: [Peak], piles: Nesting, stack: Size) -> List<Peak> {
  proved require is_built_from(piles, program, peaks)

  claim pileup.is_worst(program, peaks, stack, result)

  if stack >= program.tasks.size { return worst_of_handlers(program, peaks, piles, stack) }
  own = peaks.filter(peak => peak.context == :task(stack))
  if program.interrupt_stack() is not none {
    return [own.max_by(peak => peak.bytes) else panic("every task has a peak")]
  }

  lowest = most_exposed(own, piles)
  above = peaks_of(piles.deepest_pile(lowest.mask), peaks)
  nest = [lowest] + above
  prove pileup.is_possible(program, peaks, stack, nest)
  prove every other: List<Peak> {
    if pileup.is_possible(program, peaks, stack, other) {
      other.sum(peak => peak.bytes) <= nest.sum(peak => peak.bytes)
    }
  } by {
    prove own.has(other[0])
    pile_is_deepest(program, peaks, piles, other[0].mask, other[1..])
  }

  nest
}

// Every task starts with nothing masked, so no task's mask can spare a shared stack.
fn worst_of_handlers(program: Firmware, peaks: [Peak], piles: Nesting, stack: Size) -> List<Peak> {
  proved require is_built_from(piles, program, peaks), stack >= program.tasks.size

  claim pileup.is_worst(program, peaks, stack, result)

  nest = peaks_of(piles.deepest_pile(0), peaks)
  prove every other: List<Peak> {
    if pileup.is_possible(program, peaks, stack, other) {
      other.sum(peak => peak.bytes) <= nest.sum(peak => peak.bytes)
    }
  } by {
    pile_is_deepest(program, peaks, piles, 0, other)
  }

  nest
}

// Returns the task's peak that's deepest once handlers have piled onto it.
fn most_exposed(own: [Peak], piles: Nesting) -> Peak {
  claim own.has(result)
  claim every peak in own { exposure(peak, piles) <= exposure(result, piles) }

  own.max_by(peak => exposure(peak, piles)) else panic("every task has a peak")
}

fn exposure(peak: Peak, piles: Nesting) -> Int {
  peak.bytes + piles.deepest_pile(peak.mask).sum(layer => Int(layer.bytes))
}

fn peaks_of(pile: [Layer], peaks: [Peak]) -> List<Peak> {
  claim are_layers_of(pile, result)
  claim every peak in result { peaks.has(peak) }
  claim result.sum(peak => peak.bytes) == pile.sum(layer => layer.bytes)

  pile.map(layer => {
    peaks.first_where(peak => layer_of(peak) == layer) else panic("each layer came from a peak")
  })
}
