// Works out each stack's worst case from the observed peaks, and its bound from the peaks on all
// paths, and suggests a size for it.
import ./firmware { Context, Firmware }
import ./lines { Lines }
import ./nesting { Layer, Nesting }
import ./paths { Paths }
import ./peak { Peak }
import ./pileup
import ./policy { Policy }
import ./processor { Board }

// A bound is the deepest nest of the peaks on all paths, lowest first.
pub type Bound = not_sought | obstructed | known(nest: List<Peak>, bytes: Size)

// `nest` has the peaks that make up the worst case, lowest first.
pub type Estimate {
  pub readonly nest: List<Peak>,
  pub readonly reached: u32,
  pub readonly worst: u32,
  pub readonly bound: Bound,
  pub readonly suggested: Int,
}
  claim @worst == @nest.sum(peak => peak.bytes)
  claim @reached <= @worst <= @suggested
  claim if @bound is :known(_, bytes) { @worst <= bytes <= @suggested }

// Returns an estimate for each stack. Bounds are only sought if the paths are given.
pub fn estimates(
  program: Firmware,
  board: Board,
  policy: Policy,
  all_paths: Paths? = none,
) -> List<Estimate> {
  proved require board.is_explained(program)

  claim if policy is :margin(_) { succeeds }
  claim if fails { Policy.sizes failed }
  claim if succeeds {
    result.size == program.stacks.size and are_sized_by(result, policy)
  }

  claim if succeeds {
    every stack, estimate in result {
      pileup.is_worst(program, board.gauge.peaks, stack, estimate.nest)
        and estimate.reached == board.memory.high_water(stack)
        and is_bound(estimate.bound, program, all_paths, stack)
    }
  }

  piles = piles_of(program, board.gauge.peaks)
  nests = List.filled_by(
    program.stacks.size,
    stack => worst_nest(program, board.gauge.peaks, piles, stack),
  )
  worst = nests.map(nest => u32(nest.sum(peak => Int(peak.bytes))))
  stack_bounds = bounds(program, all_paths)
  sizes = policy.sizes(List.filled_by(nests.size, stack => need(worst[stack], stack_bounds[stack])))
  List.filled_by(nests.size, stack => {
    reached = board.memory.reached(stack)
    proof pileup.worst_is_enough(program, board.gauge.peaks, stack, nests[stack], reached)
    Estimate {
      nest: nests[stack],
      reached,
      worst: worst[stack],
      bound: stack_bounds[stack],
      suggested: sizes[stack],
    }
  })
}

fn need(worst: u32, bound: Bound) -> Size {
  claim result == need_of(worst, bound) and result >= worst

  :known(_, bytes) = bound else return worst
  if bytes < worst {
    panic("a run takes one of the paths, so its worst case is within the bound")
  }

  bytes
}

// Whether the suggested sizes are those that the policy gives for the stacks' needs.
pub spec fn are_sized_by(found: [Estimate], policy: Policy) -> Bool {
  policy.suggests(
    found.map(estimate => estimate.suggested),
    found.map(estimate => need_of(estimate.worst, estimate.bound)),
  )
}

// A stack needs its bound, or with no bound, its worst case.
spec fn need_of(worst: u32, bound: Bound) -> Size {
  if bound is :known(_, bytes) { bytes } else { worst }
}

// Whether a stack has the bound that these paths give it. It has none just when something that's
// obstructed can be on it.
pub spec fn is_bound(bound: Bound, program: Firmware, all_paths: Paths?, stack: Int) -> Bool {
  found = all_paths else return bound is :not_sought
  is_obstructed = any context in found.obstacles.obstructed {
    match context {
      :task(number) => number == stack
      :handler(_) => program.stacks.size <= program.tasks.size or stack == program.tasks.size
    }
  }

  if is_obstructed { return bound is :obstructed }
  bound is :known(nest, bytes)
    and pileup.is_worst(program, found.peaks, stack, nest)
    and bytes == nest.sum(peak => peak.bytes)
}

fn bounds(program: Firmware, all_paths: Paths?) -> List<Bound> {
  claim result.size == program.stacks.size
  claim every stack, bound in result { is_bound(bound, program, all_paths, stack) }

  found = all_paths else return List.filled(program.stacks.size, Bound.not_sought)
  piles = piles_of(program, found.peaks)
  List.filled_by(program.stacks.size, stack => {
    if found.obstacles.obstructed.any(context => can_use(program, context, stack)) {
      return Bound.obstructed
    }

    nest = worst_nest(program, found.peaks, piles, stack)
    Bound.known(nest, nest.sum(peak => Int(peak.bytes)))
  })
}

fn can_use(program: Firmware, context: Context, stack: Size) -> Bool {
  match context {
    :task(number) => number == stack
    :handler(_) => (program.interrupt_stack() else stack) == stack
  }
}

fn piles_of(program: Firmware, peaks: [Peak]) -> Nesting {
  claim is_built_from(result, program, peaks)

  Nesting(program.priorities(), peaks.filter_map(peak => layer_of(peak)))
}

fn layer_of(peak: Peak) -> Layer? {
  :handler(line) = peak.context else return none
  Layer { line, mask: peak.mask, bytes: peak.bytes }
}

// Whether `piles` was built for this firmware, from just the handlers' peaks.
spec fn is_built_from(piles: Nesting, program: Firmware, peaks: [Peak]) -> Bool {
  piles.priorities.size == program.handlers.size
    and (every line, handler in program.handlers { piles.priorities[line] == handler.priority })
    and every peak in peaks {
      if layer_of(peak) is some(layer) { piles.layers.has(layer) }
    }
}

spec fn are_layers_of(pile: [Layer], nest: [Peak]) -> Bool {
  pile.size == nest.size and every at, peak in nest {
    peak.context is :handler(line)
      and line == pile[at].line
      and peak.mask == pile[at].mask
      and peak.bytes == pile[at].bytes
  }
}

// Handlers that can nest above a mask are no deeper than the pile that's found for it.
proof fn pile_is_deepest(
  program: Firmware,
  peaks: [Peak],
  piles: Nesting,
  mask: Lines,
  nest: [Peak],
) {
  require is_built_from(piles, program, peaks), mask <= lines.first(piles.priorities.size)
  require pileup.can_nest(program, nest)
  require every peak in nest {
    peaks.has(peak)
      and peak.context is :handler(line)
      and line < program.handlers.size
      and not lines.has(mask, line)
  }

  claim nest.sum(peak => peak.bytes) <= piles.deepest_pile(mask).sum(layer => layer.bytes)

  pile = nest.map(peak => Layer {
    line: if peak.context is :handler(line) { line } else { 0 },
    mask: peak.mask,
    bytes: peak.bytes,
  })

  nesting.none_is_deeper(piles, mask, pile)
}

fn worst_nest(program: Firmware, peaks: [Peak], piles: Nesting, stack: Size) -> List<Peak> {
  proved require is_built_from(piles, program, peaks)

  claim pileup.is_worst(program, peaks, stack, result)

  if stack >= program.tasks.size { return worst_of_handlers(program, peaks, piles, stack) }
  own = peaks.filter(peak => peak.context == :task(stack))
  if program.interrupt_stack() is not none {
    return [own.max_by(peak => peak.bytes) else panic("every task has a peak")]
  }

  lowest = most_exposed(own, piles)
  above = peaks_of(piles.deepest_pile(lowest.mask), peaks)
  nest = [lowest] + above
  prove pileup.is_possible(program, peaks, stack, nest)
  prove every other: List<Peak> {
    if pileup.is_possible(program, peaks, stack, other) {
      other.sum(peak => peak.bytes) <= nest.sum(peak => peak.bytes)
    }
  } by {
    prove own.has(other[0])
    pile_is_deepest(program, peaks, piles, other[0].mask, other[1..])
  }

  nest
}

// Every task starts with nothing masked, so no task's mask can spare a shared stack.
fn worst_of_handlers(program: Firmware, peaks: [Peak], piles: Nesting, stack: Size) -> List<Peak> {
  proved require is_built_from(piles, program, peaks), stack >= program.tasks.size

  claim pileup.is_worst(program, peaks, stack, result)

  nest = peaks_of(piles.deepest_pile(0), peaks)
  prove every other: List<Peak> {
    if pileup.is_possible(program, peaks, stack, other) {
      other.sum(peak => peak.bytes) <= nest.sum(peak => peak.bytes)
    }
  } by {
    pile_is_deepest(program, peaks, piles, 0, other)
  }

  nest
}

// Returns the task's peak that's deepest once handlers have piled onto it.
fn most_exposed(own: [Peak], piles: Nesting) -> Peak {
  claim own.has(result)
  claim every peak in own { exposure(peak, piles) <= exposure(result, piles) }

  own.max_by(peak => exposure(peak, piles)) else panic("every task has a peak")
}

fn exposure(peak: Peak, piles: Nesting) -> Int {
  peak.bytes + piles.deepest_pile(peak.mask).sum(layer => Int(layer.bytes))
}

fn peaks_of(pile: [Layer], peaks: [Peak]) -> List<Peak> {
  claim are_layers_of(pile, result)
  claim every peak in result { peaks.has(peak) }
  claim result.sum(peak => peak.bytes) == pile.sum(layer => layer.bytes)

  pile.map(layer => {
    peaks.first_where(peak => layer_of(peak) == layer) else panic("each layer came from a peak")
  })
}
