// Works out each stack's bound from the peaks on all paths.
import ./firmware { Context, Firmware }
import ./nesting { Nesting }
import ./paths { Paths }
import ./peak { Peak }
import ./pileup

// A bound is the deepest nest of the peaks on all paths, lowest first.
pub type Bound = not_sought | obstructed | known(nest: List<Peak>, bytes: Size)

// Returns a bound for each stack. They're only sought if the paths are given.
pub fn of(program: Firmware, all_paths: Paths?) -> List<Bound> {
  claim result.size == program.stacks.size
  claim every stack, bound in result { is_bound(bound, program, all_paths, stack) }

  found = all_paths else return List.filled(program.stacks.size, Bound.not_sought)
  search = Nesting(program, found.peaks)
  List.filled_by(program.stacks.size, stack => {
    if found.obstacles.obstructed.any(context => can_use(program, context, stack)) {
      return Bound.obstructed
    }

    nest = search.worst_nest(stack)
    Bound.known(nest, nest.sum(peak => Int(peak.bytes)))
  })
}

fn can_use(program: Firmware, context: Context, stack: Size) -> Bool {
  match context {
    :task(number) => number == stack
    :handler(_) => (program.interrupt_stack() else stack) == stack
  }
}

// Whether a stack has the bound that these paths give it. It has none just when something that's
// obstructed can be on it.
pub spec fn is_bound(bound: Bound, program: Firmware, all_paths: Paths?, stack: Int) -> Bool {
  found = all_paths else return bound is :not_sought
  is_obstructed = any context in found.obstacles.obstructed {
    match context {
      :task(number) => number == stack
      :handler(_) => program.stacks.size <= program.tasks.size or stack == program.tasks.size
    }
  }

  if is_obstructed { return bound is :obstructed }
  bound is :known(nest, bytes)
    and pileup.is_worst(program, found.peaks, stack, nest)
    and bytes == nest.sum(peak => peak.bytes)
}
