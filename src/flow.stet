// Says what an instruction can do to the stack and where it can lead, whatever the registers hold.
import ./firmware { Firmware, Instruction, Op, Pc, word_bytes }

pub fn uses_register(instruction: Instruction) -> Bool { instruction.base != firmware.zero }

pub fn is_return(op: Op) -> Bool { op is :ret | :system(:leave | :finish) }

// The bytes that it adds to its routine's frame, which are negative if it takes some off. The
// answer means nothing for a size that's in a register.
pub fn growth(instruction: Instruction) -> Int {
  match instruction.op {
    :push => word_bytes
    :pop => -word_bytes
    :reserve => Int(instruction.value)
    :release => -Int(instruction.value)
    else => 0
  }
}

// Visits each instruction of the same routine that can follow this one, supposing that a call
// returns.
pub fn for_each_next(instruction: Instruction, pc: Pc, visit: fn(Pc)) {
  op = instruction.op
  if not is_return(op) and op is not :jump | :system(:halt) { visit(pc + 1) }
  if op is :jump | :beq | :bne | :blt | :bge { visit(instruction.target) }
}

// Returns the start of each function that a `call` can go to, or an empty list if that's unknown.
pub fn callees(program: Firmware, site: Pc) -> List<Pc> {
  instruction = program.code[site]
  if instruction.has_callees { return program.callees[site].keys() }
  if uses_register(instruction) { return [] }
  if firmware.function_at(program.code, instruction.value) is some(start) { [start] } else { [] }
}
