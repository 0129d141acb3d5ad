import ./firmware { Handler }

// Each handler's peak is given as (line, mask, bytes). Returns the positions of those in the
// deepest nest on a task with this mask.
fn nested(priorities: Priorities, mask: Lines, rows: [(Line, Lines, Size)]) -> List<Size> {
  program = Firmware {
    handlers: priorities.map(priority => Handler { name: "h", priority, entry: 0, timer: none }),
  }

  peaks = rows.map(((line, masked, bytes)) => Peak {
    context: :handler(line),
    mask: masked,
    bytes,
    pc: 0,
  })

  Nesting(program, peaks)
    .deepest_above(mask)
    .map(peak => peaks.find(peak) else panic("it's a peak"))
}

test "handlers nest in order of priority" {
  expect nested([3, 1, 2], 0, [(0, 0, 20), (1, 0, 20), (2, 0, 20)]) == [1, 2, 0]
  expect nested([], 0, []) == []
}

test "only the deeper of two handlers with the same priority counts" {
  expect nested([1, 1, 2], 0, [(0, 0, 20), (1, 0, 40), (2, 0, 20)]) == [1, 2]
}

test "a task's mask keeps a handler off the whole nest" {
  expect nested([1, 2, 3], 0b100, [(0, 0, 20), (1, 0, 20), (2, 0, 90)]) == [0, 1]
}

test "a handler's mask also holds while another handler is on top of it" {
  expect nested([1, 2, 3], 0, [(0, 0b100, 50), (1, 0, 20), (2, 0, 30)]) == [0, 1]
}

test "a shallower peak wins if it lets a deep handler in" {
  expect nested([1, 2], 0, [(0, 0b10, 60), (0, 0, 30), (1, 0, 40)]) == [1, 2]
  expect nested([1, 2], 0, [(0, 0b10, 80), (0, 0, 30), (1, 0, 40)]) == [0]
}

test "all sixteen lines can nest" {
  rows: List<(Line, Lines, Size)> = List.filled_by(16, line => (line, 0, 20))
  expect nested(List.filled_by(16, line => u8(line + 1)), 0, rows) == List.filled_by(16, at => at)
}

test "a peak can be far larger than a stack can grow" {
  expect nested([1, 2], 0, [(0, 0, 1 << 40), (1, 0, 1 << 32)]) == [0, 1]
}
