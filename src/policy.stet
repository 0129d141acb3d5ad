// Turns the stacks' needs into suggested sizes.
import ./firmware { word_bytes }
import ./sharing { Ram }

pub type Percent = Int where 0 <= it <= 1000

// Either each need gets a margin, or they share a fixed amount of RAM.
pub type Policy = margin(Percent) | ram(Ram)

// There's less RAM than the stacks need in all, which is `needed`.
pub data Shortage { needed: Int }

pub fn Policy.sizes(self, needs: [Size]) -> List<Int> {
  claim if succeeds { result.size == needs.size and @suggests(result, needs) }
  claim if succeeds {
    every stack, need in needs { need <= result[stack] }
  }

  // Too little RAM is refused, and nothing else is.
  claim fails == (self is :ram(ram) and ram < needs.sum())
  claim if fails Shortage(shortage) { shortage.needed == needs.sum() }

  match self {
    :margin(margin) => needs.map(need => with_margin(need, margin))
    :ram(ram) if ram < needs.sum() => fail Shortage { needed: needs.sum() }
    :ram(ram) => sharing.shares(ram, needs)
  }
}

// Whether these sizes are the needs plus the margin, or their shares of the RAM.
pub spec fn Policy.suggests(self, sizes: [Int], needs: [Size]) -> Bool {
  match self {
    :margin(margin) => sizes.size == needs.size
      and every stack, size in sizes { has_margin(needs[stack], margin, size) }
    :ram(ram) => sharing.are_shares(sizes, ram, needs)
  }
}

// Whether `size` is the smallest whole number of words that has the margin.
spec fn has_margin(bytes: Int, margin: Int, size: Int) -> Bool {
  size % 4 == 0 and (size - 4) * 100 < bytes * (100 + margin) <= size * 100
}

fn with_margin(bytes: Size, margin: Percent) -> Int {
  claim has_margin(bytes, margin, result)

  (bytes * (100 + margin)).ceil_div(100).round_up(word_bytes)
}
