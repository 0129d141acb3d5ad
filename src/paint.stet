// Reads a stack the way that firmware usually does, by looking for where its fill pattern ends,
// and finds the places that went deeper than that shows.
import ./firmware { Firmware, Pc }
import ./processor { Board }

pub table Cause | explanation: Str {
  never_written | "reserved, but never written"
  equals_fill   | "holds the same value as the fill"
}

// An instruction that took the stack to `depth`, which is beyond the painted reading.
pub data BlindSpot { pc: Pc, depth: u32, cause: Cause }

// `blind_spots` has the deepest first.
pub data Reading { painted: Size, blind_spots: List<BlindSpot> }

pub fn read(program: Firmware, board: Board, stack: Size, fill: u8) -> Reading {
  claim is_reading_of(board.memory.written(stack), fill, result.painted)

  // Each instruction that the gauge saw go beyond the paint is named, and no other.
  claim every pc in 0..program.code.size {
    if board.gauge.depths.deepest_at(stack, pc) is some(depth) and depth > result.painted {
      any spot in result.blind_spots { spot.pc == pc and spot.depth == depth }
    }
  }

  claim every spot in result.blind_spots {
    spot.depth > result.painted and board.gauge.depths.deepest_at(stack, spot.pc) == spot.depth
  }

  written = board.memory.written(stack)
  painted = painted_depth(written, fill)
  var blind_spots = List<BlindSpot>()
  for pc in 0..program.code.size {
    if board.gauge.depths.deepest_at(stack, pc) is some(depth) and depth > painted {
      cause: Cause = if depth > written.size { :never_written } else { :equals_fill }
      blind_spots.push(BlindSpot { pc, depth, cause })
    }
  }

  blind_spots.sort_by(spot => -Int(spot.depth))
  Reading { painted, blind_spots }
}

// Whether the deepest byte that differs from the fill is `depth` from the top.
spec fn is_reading_of(stack: [u8], fill: u8, depth: Int) -> Bool {
  0 <= depth <= stack.size
    and (every at in 0..stack.size - depth { stack[at] == fill })
    and (depth == 0 or stack[stack.size - depth] != fill)
}

// Stacks grow downward, so the scan starts at the lowest address.
fn painted_depth(stack: [u8], fill: u8) -> Size {
  stack.size - (stack.find_where(byte => byte != fill) else stack.size)
}
