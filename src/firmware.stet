// Assembled firmware, and the controller's fixed dimensions.
import ./lines { Level, Line, Lines, Priorities }

pub const word_bytes = 4

// RAM is made of regions of this size: the first has the data, and each stack has one to itself.
pub const region_bytes = 1 << 16

pub const max_tasks = 16
pub const max_instructions = 1 << 16

// Code isn't in RAM. The address of an instruction is this plus its position.
const code_base: u32 = 0x0800_0000

// Entering a handler pushes the return address and r0 to r3.
pub const saved_registers = 4
pub const entry_bytes = word_bytes * (1 + saved_registers)

// r0 to r7, and then two that can only be read.
pub type Register = u8 where it <= zero
pub const stack_pointer = 8
pub const zero = 9

// The position of an instruction.
pub type Pc = Int where 0 <= it <= max_instructions

pub type Op =
  | mov
  | add
  | sub
  | mul
  | div
  | rem
  | bit_and
  | bit_or
  | bit_xor
  | shl
  | shr
  | load
  | loadb
  | store
  | storeb
  | input
  | jump
  | beq
  | bne
  | blt
  | bge
  | push
  | pop
  | reserve
  | release
  | call
  | ret
  | system(SystemOp)

// These can change what runs next. `enter` begins each handler. In a handler `ret` becomes `leave`,
// and in a task it becomes `finish`.
pub type SystemOp =
  | enter
  | leave
  | finish
  | mask
  | unmask
  | getmask
  | setmask
  | raise
  | sleep
  | wait
  | wake
  | halt

// In `add r1, r2, r3 + 4`, `register` is r1, `left` is r2, `base` is r3 and `value` is 4. The
// fields go from small to large, so that it fits in 16 bytes.
pub data Instruction {
  op: Op,
  // The register that it assigns, or that a store writes to memory.
  register: Register = zero,
  // The register that arithmetic starts from, or that a branch compares.
  left: Register = zero,
  // A VALUE is this register plus `value`, so a register, a number and an address are all read in
  // the same way.
  base: Register = zero,
  is_function_start: Bool = false,
  // Whether this is a `call` that's in `Firmware.callees`. It's here for speed, so that a run only
  // searches that map at the calls that have a `to`.
  has_callees: Bool = false,
  // On a function's first instruction, the `depth` that it promises, or 0 if it promises none.
  // For speed, each of its `ret`s has that too, with the function's start in `returns_from`. So a
  // run can count the call as over without looking up which function it's in.
  depth: u8 = 0,
  returns_from: u16 = 0,
  // Where a jump or a branch goes.
  target: u16 = 0,
  // For `mask` and `unmask` this has the lines, for `raise` the line, and for `wake` the task.
  value: u32 = 0,
}

pub fn address_of(pc: Pc) -> u32 { code_base + u32(pc) }

// Returns the start of the function that has this address, if one has.
pub inline fn function_at(code: [Instruction], address: u32) -> Pc? {
  pc = Int(address) - Int(code_base)
  if 0 <= pc < code.size and code[pc].is_function_start { pc } else { none }
}

// Where an instruction came from. `routine_line` is where its routine is declared.
pub data Origin { routine: Text, routine_start: Pc, routine_line: Int, line: Int }

pub data Stack { name: Text, declared: Size }

// Task n runs on stack n.
pub data Task { name: Text, priority: u8, entry: Pc }

// Raises a line at cycle `first`, and then after gaps from `shortest` to `longest`.
pub data Timer { first: u32, shortest: u32, longest: u32 } where 1 <= shortest <= longest

pub data Handler { name: Text, priority: Level, entry: Pc, timer: Timer? }

// What the controller can be running.
pub type Context = task(Size) | handler(Line)

pub data Firmware {
  code: List<Instruction> = [],
  origins: List<Origin> = [],
  // For each `call` that `has_callees`, the start of each function that its `to` lists.
  callees: Map<Pc, Set<Pc>> = Map(),
  tasks: List<Task> = [],
  handlers: List<Handler> = [],
  stacks: List<Stack> = [],
  data_bytes: Size = 0,
}

// The stack that all handlers share, which comes after the tasks' stacks. If there's none, a
// handler runs on the stack of the task that it interrupts.
pub fn Firmware.interrupt_stack(self) -> Size? {
  if @stacks.size > @tasks.size { @tasks.size } else { none }
}

pub fn Firmware.priorities(self) -> Priorities { @handlers.map(handler => handler.priority) }

// Returns the lines that outrank a task or handler. Only those have a bit in its mask.
pub fn Firmware.maskable(self, context: Context) -> Lines {
  level = if context is :handler(line) { @handlers[line].priority } else { lines.task_level }
  lines.first(@handlers.size) & ~lines.up_to(@priorities(), level)
}

pub fn Firmware.name(self, context: Context) -> Str {
  match context {
    :task(number) => @tasks[number].name
    :handler(line) => @handlers[line].name
  }
}

pub fn Firmware.entry(self, context: Context) -> Pc {
  match context {
    :task(number) => @tasks[number].entry
    :handler(line) => @handlers[line].entry
  }
}

// The tasks, and then the handlers.
pub fn Firmware.contexts(self) -> List<Context> {
  List.filled_by(@tasks.size, number => Context.task(number))
    + List.filled_by(@handlers.size, line => Context.handler(line))
}
