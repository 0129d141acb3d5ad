// Says which peaks can be on a stack together. Only claims use this.
import ./firmware { Firmware }
import ./gauge { Peak }
import ./lines

// `upper` has to be a handler's peak, that outranks `lower` and isn't masked by it.
pub spec fn can_interrupt(program: Firmware, upper: Peak, lower: Peak) -> Bool {
  upper.context is :handler(line)
    and line < program.handlers.size
    and not lines.has(lower.mask, line)
    and if lower.context is :handler(other) {
      other < program.handlers.size
        and program.handlers[line].priority > program.handlers[other].priority
    } else {
      true
    }
}

// Whether each peak can interrupt all those that come before it.
pub spec fn can_nest(program: Firmware, nest: [Peak]) -> Bool {
  every upper in 0..nest.size {
    every lower in 0..upper { can_interrupt(program, nest[upper], nest[lower]) }
  }
}

// A task's stack begins with that task, and has handlers too unless they have a stack of their own.
pub spec fn belongs_on(program: Firmware, stack: Int, nest: [Peak]) -> Bool {
  if stack < program.tasks.size {
    nest.size >= 1
      and (nest[0].context is :task(number) and number == stack)
      and (nest.size == 1 or program.stacks.size <= program.tasks.size)
  } else {
    every peak in nest {
      peak.context is :handler(line) and line < program.handlers.size
    }
  }
}

// Whether `nest`, lowest first, is made of observed peaks that can all be on this stack at once.
pub spec fn is_possible(program: Firmware, observed: [Peak], stack: Int, nest: [Peak]) -> Bool {
  (every peak in nest { observed.has(peak) })
    and can_nest(program, nest)
    and belongs_on(program, stack, nest)
}

// Whether `nest` is possible, and nothing that's possible is deeper.
pub spec fn is_worst(program: Firmware, observed: [Peak], stack: Int, nest: [Peak]) -> Bool {
  is_possible(program, observed, stack, nest) and every other: List<Peak> {
    if is_possible(program, observed, stack, other) {
      other.sum(peak => peak.bytes) <= nest.sum(peak => peak.bytes)
    }
  }
}
