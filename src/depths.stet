// Records how deep each instruction took each stack, for finding the places that paint misses.
//
// A depth is counted in bytes from the top of a stack, so it includes whatever was interrupted.
import ./firmware { Firmware, Pc }

pub type Depths {
  code_size: Size,
  // A row for each stack, which has each instruction's deepest depth, or `not_run`.
  deepest: List<i32>,
}

const not_run: i32 = -1

pub fn Depths.new(program: Firmware) -> Depths {
  code_size = program.code.size
  Depths { code_size, deepest: List.filled(program.stacks.size * code_size, not_run) }
}

// Notes that this instruction grew this stack.
pub inline fn Depths.note(edit self, stack: Size, pc: Pc, depth: u32) {
  edit deepest = @deepest[stack * @code_size + pc]
  if i32(depth) > deepest { deepest = i32(depth) }
}

// Returns the greatest depth to which this instruction grew this stack, or none if it never did.
pub fn Depths.deepest_at(self, stack: Size, pc: Pc) -> u32? {
  u32.of(@deepest[stack * @code_size + pc])
}
