// The controller's RAM. Each stack can grow through a whole region, whatever size was declared for
// it, so that one that's too small is measured to its full depth.
import ./firmware { Firmware, region_bytes, word_bytes }

pub table Fault              | message: Str {
  unreserved_memory          | "this address is neither data nor a reserved part of a stack"
  misaligned_word            | "a word's address has to be a multiple of 4"
  misaligned_stack           | "the stack has to move by a multiple of 4"
  stack_exhausted            | "the stack grew past 64 KiB"
  frame_underflow            | "this takes more off the stack than its routine put there"
  unbalanced_return          | "this returns with bytes still on the stack"
  return_address_overwritten | "the return address was overwritten"
  not_a_function             | "this calls an address that isn't a function's"
  unlisted_callee            | "this calls a function that its `to` doesn't list"
  too_many_calls             | "this call goes beyond its function's `depth`"
  division_by_zero           | "this divides by zero"
  stopped_while_masked       | "a task can't sleep, wait or end with interrupts masked"
  handler_blocked            | "a handler can't sleep or wait"
}

pub type Memory {
  bytes: List<u8>,
  // The lowest address in use in each region. For a stack, that's its stack pointer.
  floors: List<u32>,
  // The lowest that each floor has ever been. The gauge has no part in this, so it checks the
  // gauge.
  lowest_floors: List<u32>,
  // The lowest address that was ever written in each region.
  lowest_writes: List<u32>,
}
  claim @lowest_floors.size == @floors.size
  claim every region, floor in @floors { @lowest_floors[region] <= floor }

  // Whatever moves a stack pointer, what the stack has reached is the deepest that it has been.
  claim every method {
    every stack: Size {
      @high_water(stack) == max((old self).high_water(stack), @in_use(stack))
    }
  }

// These are `depth` and `reached` for claims. A stack that doesn't exist is empty.
pub spec fn Memory.in_use(self, stack: Int) -> Int { depth_in(@floors, stack) }

pub spec fn Memory.high_water(self, stack: Int) -> Int { depth_in(@lowest_floors, stack) }

spec fn depth_in(floors: [u32], stack: Int) -> Int {
  if 0 <= stack < floors.size - 1 { (stack + 2) * region_bytes - floors[stack + 1] } else { 0 }
}

// The address just above a stack, which is its stack pointer when it's empty.
pub fn top(stack: Size) -> u32 { u32((stack + 2) * region_bytes) }

// Data starts as zeros, and the stacks are painted with `fill`.
pub fn Memory.new(program: Firmware, fill: u8) -> Memory {
  claim every stack: Size { result.in_use(stack) == 0 and result.high_water(stack) == 0 }

  var bytes = List.filled(region_bytes, u8(0))
  bytes.grow_by(program.stacks.size * region_bytes, fill)
  var floors: List<u32> = [u32(region_bytes - program.data_bytes)]
  for stack in 0..program.stacks.size { floors.push(top(stack)) }

  Memory { bytes, lowest_floors: floors, lowest_writes: floors, floors }
}

pub fn Memory.stack_pointer(self, stack: Size) -> u32 { @floors[stack + 1] }

pub fn Memory.depth(self, stack: Size) -> u32 { top(stack) - @stack_pointer(stack) }

// Returns the greatest depth that the stack has had, with whatever handlers were on it.
pub fn Memory.reached(self, stack: Size) -> u32 {
  claim result == @high_water(stack)

  top(stack) - @lowest_floors[stack + 1]
}

// Returns the new depth.
pub inline fn Memory.reserve(edit self, stack: Size, bytes: u32) -> u32 {
  if bytes % word_bytes != 0 { fail Fault.misaligned_stack }
  if bytes > region_bytes - @depth(stack) { fail Fault.stack_exhausted }
  floor = @floors[stack + 1] - bytes
  @floors[stack + 1] = floor
  if floor < @lowest_floors[stack + 1] { @lowest_floors[stack + 1] = floor }
  @depth(stack)
}

// The stack may not get shallower than `frame_start`.
pub inline fn Memory.release(edit self, stack: Size, bytes: u32, frame_start: u32) {
  if bytes % word_bytes != 0 { fail Fault.misaligned_stack }
  if bytes > @depth(stack) - frame_start { fail Fault.frame_underflow }
  @floors[stack + 1] += bytes
}

// Returns the new depth.
pub inline fn Memory.push(edit self, stack: Size, word: u32) -> u32 {
  depth = @reserve(stack, word_bytes)
  address = @stack_pointer(stack)
  @note_write(stack + 1, address)
  @bytes.store_le32(address, word)
  depth
}

pub inline fn Memory.pop(edit self, stack: Size, frame_start: u32) -> u32 {
  address = @stack_pointer(stack)
  @release(stack, word_bytes, frame_start)
  @bytes.load_le32(address)
}

// Memory beyond a stack pointer is refused, since it would be stack use that no peak includes.
inline fn Memory.region_of(self, address: u32) -> Size {
  region = Int(address) / region_bytes
  if region >= @floors.size or address < @floors[region] { fail Fault.unreserved_memory }
  region
}

inline fn Memory.region_of_word(self, address: u32) -> Size {
  if address % word_bytes != 0 { fail Fault.misaligned_word }
  @region_of(address)
}

inline fn Memory.note_write(edit self, region: Size, address: u32) {
  if address < @lowest_writes[region] { @lowest_writes[region] = address }
}

pub inline fn Memory.load(self, address: u32) -> u32 {
  _ = @region_of_word(address)
  @bytes.load_le32(address)
}

pub inline fn Memory.load_byte(self, address: u32) -> u8 {
  _ = @region_of(address)
  @bytes[address]
}

pub inline fn Memory.store(edit self, address: u32, word: u32) {
  @note_write(@region_of_word(address), address)
  @bytes.store_le32(address, word)
}

pub inline fn Memory.store_byte(edit self, address: u32, byte: u8) {
  @note_write(@region_of(address), address)
  @bytes[address] = byte
}

// Returns the part of a stack from its deepest written byte to its top.
pub fn Memory.written(self, stack: Size) -> [u8] { @bytes[@lowest_writes[stack + 1]..top(stack)] }
