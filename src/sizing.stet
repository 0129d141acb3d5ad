// Works out each stack's worst case from the observed peaks, and its bound from the peaks on all
// paths, and suggests a size for it.
import ./firmware { Context, Firmware }
import ./lines { Lines }
import ./nesting { Nesting }
import ./paths { Paths }
import ./peak { Peak }
import ./pileup
import ./policy { Policy }
import ./processor { Board }

// A bound is the deepest nest of the peaks on all paths, lowest first.
pub type Bound = not_sought | obstructed | known(nest: List<Peak>, bytes: Size)

// `nest` has the peaks that make up the worst case, lowest first.
pub type Estimate {
  pub readonly nest: List<Peak>,
  pub readonly reached: u32,
  pub readonly worst: u32,
  pub readonly bound: Bound,
  pub readonly suggested: Int,
}
  claim @worst == @nest.sum(peak => peak.bytes)
  claim @reached <= @worst <= @suggested
  claim if @bound is :known(_, bytes) { @worst <= bytes <= @suggested }

// Returns an estimate for each stack. Bounds are only sought if the paths are given.
pub fn estimates(
  program: Firmware,
  board: Board,
  policy: Policy,
  all_paths: Paths? = none,
) -> List<Estimate> {
  proved require board.is_explained(program)

  claim if policy is :margin(_) { succeeds }
  claim if fails { Policy.sizes failed }
  claim if succeeds {
    result.size == program.stacks.size and are_sized_by(result, policy)
  }

  claim if succeeds {
    every stack, estimate in result {
      pileup.is_worst(program, board.gauge.peaks, stack, estimate.nest)
        and estimate.reached == board.memory.high_water(stack)
        and is_bound(estimate.bound, program, all_paths, stack)
    }
  }

  search = Nesting(program, board.gauge.peaks)
  nests = List.filled_by(program.stacks.size, stack => search.worst_nest(stack))
  worst = nests.map(nest => u32(nest.sum(peak => Int(peak.bytes))))
  stack_bounds = bounds(program, all_paths)
  sizes = policy.sizes(List.filled_by(nests.size, stack => need(worst[stack], stack_bounds[stack])))
  List.filled_by(nests.size, stack => {
    reached = board.memory.reached(stack)
    proof pileup.worst_is_enough(program, board.gauge.peaks, stack, nests[stack], reached)
    Estimate {
      nest: nests[stack],
      reached,
      worst: worst[stack],
      bound: stack_bounds[stack],
      suggested: sizes[stack],
    }
  })
}

fn need(worst: u32, bound: Bound) -> Size {
  claim result == need_of(worst, bound) and result >= worst

  :known(_, bytes) = bound else return worst
  if bytes < worst {
    panic("a run takes one of the paths, so its worst case is within the bound")
  }

  bytes
}

// Whether the suggested sizes are those that the policy gives for the stacks' needs.
pub spec fn are_sized_by(found: [Estimate], policy: Policy) -> Bool {
  policy.suggests(
    found.map(estimate => estimate.suggested),
    found.map(estimate => need_of(estimate.worst, estimate.bound)),
  )
}

// A stack needs its bound, or with no bound, its worst case.
spec fn need_of(worst: u32, bound: Bound) -> Size {
  if bound is :known(_, bytes) { bytes } else { worst }
}

// Whether a stack has the bound that these paths give it. It has none just when something that's
// obstructed can be on it.
pub spec fn is_bound(bound: Bound, program: Firmware, all_paths: Paths?, stack: Int) -> Bool {
  found = all_paths else return bound is :not_sought
  is_obstructed = any context in found.obstacles.obstructed {
    match context {
      :task(number) => number == stack
      :handler(_) => program.stacks.size <= program.tasks.size or stack == program.tasks.size
    }
  }

  if is_obstructed { return bound is :obstructed }
  bound is :known(nest, bytes)
    and pileup.is_worst(program, found.peaks, stack, nest)
    and bytes == nest.sum(peak => peak.bytes)
}

fn bounds(program: Firmware, all_paths: Paths?) -> List<Bound> {
  claim result.size == program.stacks.size
  claim every stack, bound in result { is_bound(bound, program, all_paths, stack) }

  found = all_paths else return List.filled(program.stacks.size, Bound.not_sought)
  search = Nesting(program, found.peaks)
  List.filled_by(program.stacks.size, stack => {
    if found.obstacles.obstructed.any(context => can_use(program, context, stack)) {
      return Bound.obstructed
    }

    nest = search.worst_nest(stack)
    Bound.known(nest, nest.sum(peak => Int(peak.bytes)))
  })
}

fn can_use(program: Firmware, context: Context, stack: Size) -> Bool {
  match context {
    :task(number) => number == stack
    :handler(_) => (program.interrupt_stack() else stack) == stack
  }
}
