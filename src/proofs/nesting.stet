// The terms and lemmas that prove that the search finds the deepest nest.
part of nesting

spec fn is_candidate_of(program: Firmware, peak: Peak, candidate: Candidate) -> Bool {
  peak.context is :handler(own)
    and candidate.line == own
    and candidate.bytes == peak.bytes
    and own < program.handlers.size
    and program.handlers.size <= lines.max_lines
    and candidate.blocks <= lines.first(program.handlers.size)
    and every line in 0..program.handlers.size {
      lines.has(candidate.blocks, line) == not pileup.lets_in(program, peak, line)
    }
}

// Whether these peaks are a nest of handlers that can come in while these lines are blocked.
spec fn Nesting.fits_above(self, blocked: Lines, nest: [Peak]) -> Bool {
  pileup.can_nest(@program, nest) and every peak in nest {
    @peaks.has(peak)
      and peak.context is :handler(line)
      and line < @program.handlers.size
      and not lines.has(blocked, line)
  }
}

spec fn bytes_with(best: [Best], blocked: Lines, candidate: Candidate) -> Int {
  if (blocked | candidate.blocks) < best.size {
    candidate.bytes + best[blocked | candidate.blocks].bytes
  } else {
    0
  }
}

spec fn is_best(candidates: [Candidate], best: [Best], blocked: Lines, found: Best) -> Bool {
  found.bytes >= 0
    and (every candidate in candidates {
      lines.has(blocked, candidate.line) or bytes_with(best, blocked, candidate) <= found.bytes
    })
    and if found.lowest is some(at) {
      at < candidates.size
        and not lines.has(blocked, candidates[at].line)
        and found.bytes == bytes_with(best, blocked, candidates[at])
    } else {
      found.bytes == 0
    }
}

// Whether an answer is the best depends only on the answers for larger sets.
proof fn stays_best(
  candidates: [Candidate],
  before: [Best],
  after: [Best],
  changed: Lines,
  blocked: Lines,
  found: Best,
) {
  require every candidate in candidates { lines.has(candidate.blocks, candidate.line) }
  require before.size == after.size, changed <= blocked
  require every set in changed + 1..after.size { after[set] == before[set] }
  require is_best(candidates, before, blocked, found)

  claim is_best(candidates, after, blocked, found)

  prove every candidate in candidates {
    lines.has(blocked, candidate.line)
      or bytes_with(after, blocked, candidate) == bytes_with(before, blocked, candidate)
  }
}

// No nest of handlers that can come in is deeper than the one that's found.
proof fn none_is_deeper(nesting: Nesting, blocked: Lines, nest: [Peak]) {
  require blocked < nesting.best.size, nesting.fits_above(blocked, nest)

  claim nest.sum(peak => peak.bytes) <= nesting.best[blocked].bytes

  if nest.size > 0 {
    at = nesting.handler_peaks.find(nest[0]) else 0
    none_is_deeper(nesting, blocked | nesting.candidates[at].blocks, nest[1..])
  }
}
