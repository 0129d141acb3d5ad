import ./firmware { Stack }

fn new_memory() -> Memory {
  stack = Stack { name: "main", declared: 8 }
  Memory(Firmware { stacks: [stack, stack], data_bytes: 8 }, 0xa5)
}

test "words are little-endian, data starts as zeros and stacks as the fill" {
  var ram = new_memory()
  ram.store(0xfff8, 0x0403_0201)
  ram.store_byte(0xfffb, 9)
  expect ram.load_byte(0xfff8) == 1 and ram.load(0xfff8) == 0x0903_0201 and ram.load(0xfffc) == 0
  expect ram.reserve(1, 8) == 8 and ram.load(top(1) - 8) == 0xa5a5_a5a5
}

test "only data and the reserved part of a stack can be used" {
  var ram = new_memory()
  expect ram.push(0, 7) == 4 and ram.load(top(0) - 4) == 7
  for address in [0, 0xfff4, top(0) - 8, top(1) - 4, top(1), 0xffff_fffc] {
    expect ram.store(address, 0) fails :unreserved_memory
    expect ram.load_byte(address + 3) fails :unreserved_memory
  }

  expect ram.load(0xfff9) fails :misaligned_word
}

test "a stack can fill its region, and can't shrink past its frame" {
  var ram = new_memory()
  expect ram.reserve(0, 65532) == 65532 and ram.push(0, 7) == 65536
  expect ram.push(0, 8) fails :stack_exhausted
  expect ram.reserve(1, 0xffff_fffc) fails :stack_exhausted
  expect ram.reserve(1, 2) fails :misaligned_stack
  expect ram.pop(0, 65532) == 7
  expect ram.pop(0, 65532) fails :frame_underflow
  expect ram.written(0).size == 65536 and ram.written(1).size == 0
}

test "a stack has reached the deepest that it has been" {
  var ram = new_memory()
  _ = ram.reserve(1, 40)
  ram.release(1, 32, 0)
  expect ram.push(1, 7) == 12 and ram.reached(1) == 40 and ram.reached(0) == 0
}
