// Says which peaks can be on a stack together. Only claims use this.
//
// A *nest* is a list of peaks, lowest first, in which each can interrupt all that are beneath it.
// The deepest nest of a run's peaks is a stack's worst case, and that of the peaks on all paths is
// its bound. The report calls a worst case a pileup if the run never went that deep.
import ./firmware { Firmware }
import ./gauge { Gauge }
import ./lines { Line }
import ./peak { Peak }

// A handler can interrupt a peak if it outranks it, and isn't masked by it.
pub spec fn lets_in(program: Firmware, peak: Peak, line: Line) -> Bool {
  line < program.handlers.size
    and not lines.has(peak.mask, line)
    and if peak.context is :handler(own) {
      own < program.handlers.size
        and program.handlers[line].priority > program.handlers[own].priority
    } else {
      true
    }
}

// Whether each peak can interrupt all those that come before it.
pub spec fn can_nest(program: Firmware, nest: [Peak]) -> Bool {
  every upper in 0..nest.size {
    every lower in 0..upper {
      nest[upper].context is :handler(line) and lets_in(program, nest[lower], line)
    }
  }
}

// A task's stack begins with that task, and has handlers too unless they have a stack of their own.
pub spec fn belongs_on(program: Firmware, stack: Int, nest: [Peak]) -> Bool {
  if stack < program.tasks.size {
    nest.size >= 1
      and (nest[0].context is :task(number) and number == stack)
      and (nest.size == 1 or program.stacks.size <= program.tasks.size)
  } else {
    every peak in nest {
      peak.context is :handler(line) and line < program.handlers.size
    }
  }
}

// Whether `nest`, lowest first, is made of observed peaks that can all be on this stack at once.
pub spec fn is_possible(program: Firmware, observed: [Peak], stack: Int, nest: [Peak]) -> Bool {
  (every peak in nest { observed.has(peak) })
    and can_nest(program, nest)
    and belongs_on(program, stack, nest)
}

// Whether `nest` is possible, and nothing that's possible is deeper.
pub spec fn is_worst(program: Firmware, observed: [Peak], stack: Int, nest: [Peak]) -> Bool {
  is_possible(program, observed, stack, nest) and every other: List<Peak> {
    if is_possible(program, observed, stack, other) {
      other.sum(peak => peak.bytes) <= nest.sum(peak => peak.bytes)
    }
  }
}

// Whether some possible nest is at least this deep.
pub spec fn can_reach(program: Firmware, observed: [Peak], stack: Int, depth: Int) -> Bool {
  opaque

  any nest: List<Peak> {
    is_possible(program, observed, stack, nest) and depth <= nest.sum(peak => peak.bytes)
  }
}

pub proof fn nest_reaches(
  program: Firmware,
  observed: [Peak],
  stack: Int,
  nest: List<Peak>,
  depth: Int,
) {
  require nest.size <= 1 << 48,
    is_possible(program, observed, stack, nest),
    depth <= nest.sum(peak => peak.bytes)

  claim can_reach(program, observed, stack, depth)
}

pub proof fn worst_is_enough(
  program: Firmware,
  observed: [Peak],
  stack: Int,
  worst: [Peak],
  depth: Int,
) {
  require is_worst(program, observed, stack, worst), can_reach(program, observed, stack, depth)

  claim depth <= worst.sum(peak => peak.bytes)
}

// What a gauge's peaks can reach, they can still reach later, since they only get higher.
pub proof fn still_reaches(
  program: Firmware,
  earlier: Gauge,
  later: Gauge,
  stack: Int,
  depth: Int,
) {
  require later.follows(earlier), can_reach(program, earlier.peaks, stack, depth)

  claim can_reach(program, later.peaks, stack, depth)

  prove every nest: List<Peak> {
    if is_possible(program, earlier.peaks, stack, nest) and depth <= nest.sum(peak => peak.bytes) {
      can_reach(program, later.peaks, stack, depth)
    }
  } by {
    raised = nest.map(peak => later.peaks.get(earlier.peaks.find(peak) else 0) else peak)
    prove every at, peak in nest {
      raised[at].context == peak.context
        and raised[at].mask == peak.mask
        and raised[at].bytes >= peak.bytes
        and later.peaks.has(raised[at])
    }

    higher_peaks_add_up(nest, raised)
    nest_reaches(program, later.peaks, stack, raised, depth)
  }
}

proof fn higher_peaks_add_up(nest: [Peak], raised: [Peak]) {
  require nest.size == raised.size, every at, peak in nest { peak.bytes <= raised[at].bytes }

  claim nest.sum(peak => peak.bytes) <= raised.sum(peak => peak.bytes)

  if nest.size > 0 { higher_peaks_add_up(nest[1..], raised[1..]) }
}
