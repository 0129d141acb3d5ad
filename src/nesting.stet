// Finds the deepest nest of some peaks on each stack. pileup.stet says what a nest is.
//
// Which handlers can still come in depends only on the set of lines that are blocked beneath them.
// So the deepest nest of handlers is worked out once for each such set, and all stacks share those.
import ./firmware { Firmware }
import ./lines { Line, Lines, Priorities }
import ./peak { Peak }
import ./pileup

part proofs/nesting

pub type Nesting {
  pub readonly program: read Firmware,
  pub readonly peaks: [Peak],
  handler_peaks: List<Peak>,
  candidates: List<Candidate>,  // One for each of `handler_peaks`.
  best: List<Best>,             // One for each set of blocked lines.
}
  claim @program.handlers.size <= lines.max_lines
  claim every peak in @handler_peaks { @peaks.has(peak) }
  claim every peak in @peaks { peak.context is :task(_) or @handler_peaks.has(peak) }
  claim @candidates.size == @handler_peaks.size
  claim every at, peak in @handler_peaks { is_candidate_of(@program, peak, @candidates[at]) }
  claim @best.size == lines.first(@program.handlers.size) + 1
  claim every blocked in 0..@best.size { is_best(@candidates, @best, u16(blocked), @best[blocked]) }

// What the search needs of a handler's peak. `blocks` has each line that can't interrupt it,
// whether by mask or by priority. It's worked out beforehand for speed, as it's read for up to
// 65,536 sets.
data Candidate { line: Line, blocks: Lines, bytes: Size }

// The deepest nest of handlers while one set of lines is blocked. `lowest` is the position of the
// candidate that it begins with.
data Best { bytes: Int, lowest: Size? }

pub fn Nesting.new(program: Firmware, peaks: [Peak]) -> Nesting {
  claim identical(result.program, program) and result.peaks == peaks

  priorities = program.priorities()
  handler_peaks = peaks.filter(peak => peak.context is :handler(_))
  candidates = handler_peaks.map(peak => candidate_of(priorities, peak))
  best = best_nests(candidates, lines.first(priorities.size))
  Nesting { program, peaks, handler_peaks, candidates, best }
}

// Returns the peaks of the deepest nest on a stack, lowest first.
pub fn Nesting.worst_nest(self, stack: Size) -> List<Peak> {
  claim pileup.is_worst(@program, @peaks, stack, result)

  if stack >= @program.tasks.size { return @worst_of_handlers(stack) }
  own = @peaks.filter(peak => peak.context == :task(stack))
  if @program.interrupt_stack() is not none {
    return [own.max_by(peak => peak.bytes) else panic("every task has a peak")]
  }

  lowest = @most_exposed(own)
  nest = [lowest] + @deepest_above(lowest.mask)
  prove every other: List<Peak> {
    if pileup.is_possible(@program, @peaks, stack, other) {
      other.sum(peak => peak.bytes) <= nest.sum(peak => peak.bytes)
    }
  } by {
    none_is_deeper(self, other[0].mask, other[1..])
  }

  nest
}

// Every task starts with nothing masked, so no task's mask can spare a shared stack.
fn Nesting.worst_of_handlers(self, stack: Size) -> List<Peak> {
  proved require stack >= @program.tasks.size

  claim pileup.is_worst(@program, @peaks, stack, result)

  nest = @deepest_above(0)
  prove every other: List<Peak> {
    if pileup.is_possible(@program, @peaks, stack, other) {
      other.sum(peak => peak.bytes) <= nest.sum(peak => peak.bytes)
    }
  } by {
    none_is_deeper(self, 0, other)
  }

  nest
}

// Returns the task's peak that's deepest once handlers have nested on it.
fn Nesting.most_exposed(self, own: [Peak]) -> Peak {
  claim own.has(result)
  claim every peak in own {
    peak.mask < @best.size and @exposure(peak) <= @exposure(result)
  }

  own.max_by(peak => @exposure(peak)) else panic("every task has a peak")
}

fn Nesting.exposure(self, peak: Peak) -> Int { peak.bytes + @best[peak.mask].bytes }

// Returns the deepest nest of handlers on top of a task with this mask, lowest first.
fn Nesting.deepest_above(self, mask: Lines) -> List<Peak> {
  require mask < @best.size

  claim @fits_above(mask, result)
  claim result.sum(peak => peak.bytes) == @best[mask].bytes

  var nest = List<Peak>(), blocked = mask
  while @best[blocked].lowest is some(at) {
    invariant @fits_above(mask, nest)
    invariant nest.sum(peak => peak.bytes) + @best[blocked].bytes == @best[mask].bytes
    invariant every line in 0..@program.handlers.size {
      lines.has(blocked, line)
        or (not lines.has(mask, line)
          and every peak in nest { pileup.lets_in(@program, peak, line) })
    }

    proof lines.union_stays_within(blocked, @candidates[at].blocks, @program.handlers.size)
    nest.push(@handler_peaks[at])
    blocked |= @candidates[at].blocks
  }

  nest
}

fn candidate_of(priorities: Priorities, peak: Peak) -> Candidate {
  require peak.mask <= lines.first(priorities.size)

  claim peak.context is :handler(own)
    and own < priorities.size
    and result.line == own
    and result.bytes == peak.bytes
    and result.blocks <= lines.first(priorities.size)
    and every line in 0..priorities.size {
      lines.has(result.blocks, line)
        == (lines.has(peak.mask, line) or priorities[line] <= priorities[own])
    }

  :handler(line) = peak.context else panic("only a handler's peak is a candidate")
  outranked = lines.up_to(priorities, priorities[line])
  Candidate { line, blocks: peak.mask | outranked, bytes: peak.bytes }
}

// A candidate blocks its own line, so it leads to a larger set, whose answer is already known.
fn best_nests(candidates: [Candidate], all: Lines) -> List<Best> {
  proved require every candidate in candidates { lines.has(candidate.blocks, candidate.line) }

  claim result.size == all + 1
  claim every blocked in 0..result.size {
    is_best(candidates, result, u16(blocked), result[blocked])
  }

  var best = List.filled(Int(all) + 1, Best { bytes: 0, lowest: none })
  for blocked in reverse 0..Int(all) + 1 {
    // The larger sets already have their answers.
    invariant every done in blocked..best.size { is_best(candidates, best, u16(done), best[done]) }

    spec before = best
    found = best_candidate(candidates, best, u16(blocked))
    best[blocked] = found
    prove every done in blocked..best.size { is_best(candidates, best, u16(done), best[done]) } by {
      stays_best(candidates, before, best, u16(blocked), u16(done), best[done])
    }
  }

  best
}

fn best_candidate(candidates: [Candidate], best: [Best], blocked: Lines) -> Best {
  claim is_best(candidates, best, blocked, result)

  var found = Best { bytes: 0, lowest: none }
  for at, candidate in candidates {
    if lines.has(blocked, candidate.line) { continue }
    bytes = candidate.bytes + best[blocked | candidate.blocks].bytes
    if bytes > found.bytes { found = Best { bytes, lowest: at } }
  }

  found
}
