// Puts each stack's worst case, its bound and the policy together, to suggest a size for it.
import ./bounds { Bound }
import ./firmware { Firmware }
import ./nesting { Nesting }
import ./paths { Paths }
import ./peak { Peak }
import ./pileup
import ./policy { Policy }
import ./processor { Board }

// `nest` has the peaks that make up the worst case, lowest first.
pub type Estimate {
  pub readonly nest: List<Peak>,
  pub readonly reached: u32,
  pub readonly worst: u32,
  pub readonly bound: Bound,
  pub readonly suggested: Int,
}
  claim @worst == @nest.sum(peak => peak.bytes)
  claim @reached <= @worst <= @suggested
  claim if @bound is :known(_, bytes) { @worst <= bytes <= @suggested }

// Returns an estimate for each stack. Bounds are only sought if the paths are given.
pub fn estimates(
  program: Firmware,
  board: Board,
  policy: Policy,
  all_paths: Paths? = none,
) -> List<Estimate> {
  proved require board.is_explained(program)

  // It only fails if the policy refuses the stacks' true needs.
  claim if fails { Policy.sizes failed }
  claim before Policy.sizes(asked, needs) {
    last bounds.of returned found
      and asked == policy
      and needs.size == program.stacks.size
      and every stack, bytes in needs {
        any nest: List<Peak> {
          pileup.is_worst(program, board.gauge.peaks, stack, nest)
            and bytes == need_of(nest.sum(peak => peak.bytes), found[stack])
        }
      }
  }

  claim if policy is :margin(_) { succeeds }
  claim if succeeds {
    result.size == program.stacks.size and are_sized_by(result, policy)
  }

  claim if succeeds {
    every stack, estimate in result {
      pileup.is_worst(program, board.gauge.peaks, stack, estimate.nest)
        and estimate.reached == board.memory.high_water(stack)
        and bounds.is_bound(estimate.bound, program, all_paths, stack)
    }
  }

  search = Nesting(program, board.gauge.peaks)
  nests = List.filled_by(program.stacks.size, stack => search.worst_nest(stack))
  worst = nests.map(nest => u32(nest.sum(peak => Int(peak.bytes))))
  stack_bounds = bounds.of(program, all_paths)
  sizes = policy.sizes(List.filled_by(nests.size, stack => need(worst[stack], stack_bounds[stack])))
  List.filled_by(nests.size, stack => {
    reached = board.memory.reached(stack)
    proof pileup.worst_is_enough(program, board.gauge.peaks, stack, nests[stack], reached)
    Estimate {
      nest: nests[stack],
      reached,
      worst: worst[stack],
      bound: stack_bounds[stack],
      suggested: sizes[stack],
    }
  })
}

fn need(worst: u32, bound: Bound) -> Size {
  claim result == need_of(worst, bound) and result >= worst

  :known(_, bytes) = bound else return worst
  if bytes < worst {
    panic("a run takes one of the paths, so its worst case is within the bound")
  }

  bytes
}

// Whether the suggested sizes are those that the policy gives for the stacks' needs.
pub spec fn are_sized_by(found: [Estimate], policy: Policy) -> Bool {
  policy.suggests(
    found.map(estimate => estimate.suggested),
    found.map(estimate => need_of(estimate.worst, estimate.bound)),
  )
}

// A stack needs its bound, or with no bound, its worst case.
spec fn need_of(worst: Int, bound: Bound) -> Int {
  if bound is :known(_, bytes) { bytes } else { worst }
}
