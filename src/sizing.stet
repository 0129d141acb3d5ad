// Works out each stack's worst case from the observed peaks, and suggests a size for it.
import ./firmware { Firmware, word_bytes }
import ./gauge { Gauge, Peak }
import ./nesting { Layer, Nesting }

pub type Percent = Int where 0 <= it <= 1000

// `nest` has the peaks that make up the worst case, lowest first.
pub type Estimate {
  pub readonly nest: List<Peak>,
  pub readonly reached: u32,
  pub readonly worst: u32,
  pub readonly suggested: Int,
}
  claim @worst == @nest.sum(peak => peak.bytes)
  claim @reached <= @worst <= @suggested

// Returns an estimate for each stack.
pub fn estimates(program: Firmware, measured: Gauge, margin: Percent) -> List<Estimate> {
  piles = Nesting(program.priorities(), measured.peaks.filter_map(peak => layer_of(peak)))
  List.filled_by(program.stacks.size, stack => {
    Estimate(worst_nest(program, measured.peaks, piles, stack), measured.reached(stack), margin)
  })
}

fn Estimate.new(nest: [Peak], reached: u32, margin: Percent) -> Estimate {
  worst = u32(nest.sum(peak => Int(peak.bytes)))

  // The two are measured separately, and what really happened is one of the possible nests.
  if worst < reached { panic("the worst case is below a depth that was reached") }
  Estimate { nest, reached, worst, suggested: with_margin(worst, margin) }
}

fn with_margin(bytes: u32, margin: Percent) -> Int {
  // It's the smallest whole number of words that has the margin.
  claim result % 4 == 0
  claim (result - 4) * 100 < bytes * (100 + margin) <= result * 100

  (Int(bytes) * (100 + margin)).ceil_div(100).round_up(word_bytes)
}

fn layer_of(peak: Peak) -> Layer? {
  :handler(line) = peak.context else return none
  Layer { line, mask: peak.mask, bytes: peak.bytes }
}

fn worst_nest(program: Firmware, peaks: [Peak], piles: Nesting, stack: Size) -> List<Peak> {
  // Every task starts with nothing masked, so no task's mask can spare a shared stack.
  if program.interrupt_stack() == stack { return peaks_of(piles.deepest_pile(0), peaks) }

  own = peaks.filter(peak => peak.context == :task(stack))
  if program.interrupt_stack() is not none {
    return [own.max_by(peak => peak.bytes) else panic("every task has a peak")]
  }

  lowest = most_exposed(own, piles)
  [lowest] + peaks_of(piles.deepest_pile(lowest.mask), peaks)
}

// Returns the task's peak that's deepest once handlers have piled onto it.
fn most_exposed(own: [Peak], piles: Nesting) -> Peak {
  claim own.has(result)
  claim every peak in own { exposure(peak, piles) <= exposure(result, piles) }

  own.max_by(peak => exposure(peak, piles)) else panic("every task has a peak")
}

fn exposure(peak: Peak, piles: Nesting) -> Int {
  peak.bytes + piles.deepest_pile(peak.mask).sum(layer => Int(layer.bytes))
}

fn peaks_of(pile: [Layer], peaks: [Peak]) -> List<Peak> {
  pile.map(layer => {
    peaks.first_where(peak => layer_of(peak) == layer) else panic("each layer came from a peak")
  })
}
