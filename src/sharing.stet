// Shares a fixed amount of RAM among the stacks, in proportion to their needs.
import ./firmware { word_bytes }

pub type Ram = Int where 4 <= it <= 1 << 30 and it % 4 == 0

// Whether `sizes` divides `ram` by `needs`, which count as equal if they're all 0.
pub spec fn are_shares(sizes: [Int], ram: Int, needs: [Size]) -> Bool {
  is_split(sizes, ram, if needs.all(need => need == 0) { needs.map(_ => 1) } else { needs })
}

spec fn is_split(sizes: [Int], ram: Int, weights: [Int]) -> Bool {
  total = weights.sum()

  // Each size is whole words, less than a word from its exact share.
  sizes.size == weights.size
    and sizes.sum() == ram
    and (every at, size in sizes {
      size % 4 == 0 and -4 * total < ram * weights[at] - size * total < 4 * total
    })
    // One that was rounded up would have lost more than one that wasn't, or as much and is earlier.
    and every up, raised in sizes {
      every down, kept in sizes {
        if raised * total > ram * weights[up] and kept * total <= ram * weights[down] {
          averted = ram * weights[up] - (raised - 4) * total
          lost = ram * weights[down] - kept * total
          averted > lost or (averted == lost and up < down)
        }
      }
    }
}

pub fn shares(ram: Ram, needs: [Size]) -> List<Int> {
  require not needs.is_empty(), needs.all(need => need % word_bytes == 0)

  claim are_shares(result, ram, needs)
  claim if needs.sum() <= ram {
    every at, need in needs { need <= result[at] }
  }

  if needs.all(need => need == 0) { return split(ram, List.filled(needs.size, 1)) }
  split(ram, needs)
}

// A bound times the RAM can be too large for an Int.
fn split(ram: Ram, weights: [Size]) -> List<Int> {
  proved require weights.sum() > 0

  claim is_split(result, ram, weights)

  total = weights.sum(weight => i128(weight))
  word = word_bytes * total

  // What each size lacks of its exact share is kept times `total`, so that it's a whole number.
  var sizes = List<Int>(), losses = List<i128>()
  for at, weight in weights {
    invariant sizes.size == at and losses.size == at
    invariant losses.sum() == ram * weights[..at].sum() - sizes.sum() * total
    invariant every done, size in sizes {
      size % 4 == 0
        and losses[done] == ram * weights[done] - size * total
        and 0 <= losses[done] < word
    }

    invariant sizes.sum() % 4 == 0

    exact = i128(ram) * weight
    sizes.push(Int(exact / word) * word_bytes)
    losses.push(exact % word)
  }

  while sizes.sum() < ram {
    invariant sizes.size == weights.size and losses.size == weights.size
    invariant sizes.sum() <= ram and sizes.sum() % 4 == 0
    invariant losses.sum() == (ram - sizes.sum()) * total
    invariant every at, size in sizes {
      size % 4 == 0 and losses[at] == ram * weights[at] - size * total and -word < losses[at] < word
    }

    invariant every up, gain in losses {
      every down, loss in losses {
        if gain < 0 and loss >= 0 { gain + word > loss or (gain + word == loss and up < down) }
      }
    }

    most = losses.find_max_by(loss => loss) else panic("there's a stack")
    prove losses[most] > 0
    sizes[most] += word_bytes
    losses[most] -= word
  }

  sizes
}
