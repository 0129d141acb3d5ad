// Runs the ordinary instructions of one task or handler. This is the hot loop.
import random { Rng }
import ./coverage { Coverage }
import ./firmware { Firmware, Instruction, Pc, address_of, stack_pointer }
import ./gauge { Gauge, Trail }
import ./memory { Fault, Memory }
import ./pileup

pub type Registers = [u32; 10]

// A task or a handler. At the start of each function that promises a depth, `in_progress` counts
// its calls that haven't returned.
pub data Thread { trail: Trail, coverage: Coverage, in_progress: List<u8>, pc: Pc }

pub fn Thread.new(program: Firmware, take trail: Trail, pc: Pc) -> Thread {
  Thread { trail, coverage: Coverage(program), in_progress: List.filled(program.code.size, 0), pc }
}

// What all the threads share.
pub data Board { memory: Memory, gauge: Gauge, inputs: Rng }

pub fn Board.new(program: Firmware, fill: u8, seed: u64) -> Board {
  Board { memory: Memory(program, fill), gauge: Gauge(program), inputs: random.stream(seed, 0) }
}

// Whether no stack has been deeper than a possible nest of the gauge's peaks.
pub spec fn Board.is_explained(self, program: Firmware) -> Bool {
  every stack: Size {
    pileup.can_reach(program, @gauge.peaks, stack, @memory.high_water(stack))
  }
}

// Whether the gauge missed nothing that one thread did since `before`. Its stack has been no deeper
// than its peak shows, and no other stack has moved.
pub spec fn Board.has_noted(self, trail: Trail, before: Board, trail_before: Trail) -> Bool {
  ceiling = @gauge.ceiling(trail)
  @gauge.follows(before.gauge)
    and trail.context == trail_before.context
    and trail.stack == trail_before.stack
    and trail.base == trail_before.base
    and @memory.in_use(trail.stack) <= ceiling
    and @memory.high_water(trail.stack) <= max(before.memory.high_water(trail.stack), ceiling)
    and every other: Size {
      other == trail.stack
        or (@memory.in_use(other) == before.memory.in_use(other)
          and @memory.high_water(other) == before.memory.high_water(other))
    }
}

// Runs until the budget of cycles is spent or a system instruction is next, and returns the cycles
// that it took. After a fault, the thread is at the instruction that caused it.
pub fn run(
  program: Firmware,
  edit thread: Thread,
  edit registers: Registers,
  edit board: Board,
  budget: Int,
) -> Int {
  proved require board.gauge.tracks(thread.trail)
  proved require board.memory.in_use(thread.trail.stack) <= board.gauge.ceiling(thread.trail)

  claim board.gauge.tracks(thread.trail) and board.gauge.follows(old board.gauge)
  claim if succeeds { board.has_noted(thread.trail, old board, old thread.trail) }

  code = program.code[..]
  edit trail = thread.trail
  edit ram = board.memory
  edit ran = thread.coverage.ran[..code.size]
  stack = trail.stack
  registers[stack_pointer] = ram.stack_pointer(stack)
  var pc = thread.pc, spent = 0
  while spent < budget {
    invariant board.gauge.tracks(trail) and board.has_noted(trail, old board, old thread.trail)

    thread.pc = pc
    site = pc
    instruction = code[site]
    left = registers[instruction.left]
    value = registers[instruction.base] +% instruction.value
    pc += 1
    match instruction.op {
      :mov => registers[instruction.register] = value
      :add => registers[instruction.register] = left +% value
      :sub => registers[instruction.register] = left -% value
      :mul => registers[instruction.register] = left *% value
      :div => registers[instruction.register] = left / divisor(value)
      :rem => registers[instruction.register] = left % divisor(value)
      :bit_and => registers[instruction.register] = left & value
      :bit_or => registers[instruction.register] = left | value
      :bit_xor => registers[instruction.register] = left ^ value
      :shl => registers[instruction.register] = if value < 32 { left <<% value } else { 0 }
      :shr => registers[instruction.register] = if value < 32 { left >> value } else { 0 }
      :load => registers[instruction.register] = ram.load(value)
      :loadb => registers[instruction.register] = ram.load_byte(value)
      :store => ram.store(value, registers[instruction.register])
      :storeb => ram.store_byte(value, u8.wrap(registers[instruction.register]))
      :input => registers[instruction.register] = u32.wrap(board.inputs.next())
      :jump => pc = instruction.target
      :beq => if left == value { pc = instruction.target }
      :bne => if left != value { pc = instruction.target }
      :blt => if left < value { pc = instruction.target }
      :bge => if left >= value { pc = instruction.target }
      :push => {
        board.gauge.note_growth(edit trail, site, site, ram.push(stack, value))
        registers[stack_pointer] = ram.stack_pointer(stack)
      }
      :pop => {
        registers[instruction.register] = ram.pop(stack, trail.frame_start())
        registers[stack_pointer] = ram.stack_pointer(stack)
      }
      :reserve => {
        board.gauge.note_growth(edit trail, site, site, ram.reserve(stack, value))
        registers[stack_pointer] = ram.stack_pointer(stack)
      }
      :release => {
        ram.release(stack, value, trail.frame_start())
        registers[stack_pointer] = ram.stack_pointer(stack)
      }
      :call => {
        pc = firmware.function_at(code, value) else fail Fault.not_a_function
        if instruction.has_callees and not program.callees[site].has(pc) {
          fail Fault.unlisted_callee
        }

        if code[pc].depth > 0 { count_call(edit thread.in_progress[pc], code[pc].depth) }
        thread.coverage.called[pc] = true
        trail.push_call(site, ram.depth(stack))
        board.gauge.note_growth(edit trail, site, pc, ram.push(stack, address_of(site + 1)))
        registers[stack_pointer] = ram.stack_pointer(stack)
      }
      :ret => {
        check_balanced(trail, ram)
        if instruction.depth > 0 { thread.in_progress[instruction.returns_from] -= 1 }
        call = trail.pop_call()
        pc = call.site + 1
        check_return_address(ram.pop(stack, call.depth_before), pc)
        registers[stack_pointer] = ram.stack_pointer(stack)
      }
      :system(_) => return spent
    }

    ran[site] = true
    spent += 1
  }

  thread.pc = pc
  spent
}

inline fn divisor(value: u32) -> u32 {
  if value == 0 { fail Fault.division_by_zero }
  value
}

inline fn count_call(edit in_progress: u8, depth: u8) {
  if in_progress >= depth { fail Fault.too_many_calls }
  in_progress += 1
}

pub inline fn check_balanced(trail: Trail, ram: Memory) {
  if ram.depth(trail.stack) != trail.frame_start() { fail Fault.unbalanced_return }
}

pub inline fn check_return_address(popped: u32, expected: Pc) {
  if popped != address_of(expected) { fail Fault.return_address_overwritten }
}
