// Each layer is given as (line, mask, bytes). Returns the positions of those in the deepest pile.
fn pile(priorities: Priorities, mask: Lines, rows: [(Line, Lines, u32)]) -> List<Size> {
  layers = rows.map(((line, masked, bytes)) => Layer { line, mask: masked, bytes })
  Nesting(priorities, layers).deepest_pile(mask).filter_map(layer => layers.find(layer))
}

test "handlers pile up in order of priority" {
  expect pile([3, 1, 2], 0, [(0, 0, 20), (1, 0, 20), (2, 0, 20)]) == [1, 2, 0]
  expect pile([], 0, []) == []
}

test "only the deeper of two handlers with the same priority counts" {
  expect pile([1, 1, 2], 0, [(0, 0, 20), (1, 0, 40), (2, 0, 20)]) == [1, 2]
}

test "a task's mask keeps a handler off the whole pile" {
  expect pile([1, 2, 3], 0b100, [(0, 0, 20), (1, 0, 20), (2, 0, 90)]) == [0, 1]
}

test "a handler's mask also holds while another handler is on top of it" {
  expect pile([1, 2, 3], 0, [(0, 0b100, 50), (1, 0, 20), (2, 0, 30)]) == [0, 1]
}

test "a shallower peak wins if it lets a deep handler in" {
  expect pile([1, 2], 0, [(0, 0b10, 60), (0, 0, 30), (1, 0, 40)]) == [1, 2]
  expect pile([1, 2], 0, [(0, 0b10, 80), (0, 0, 30), (1, 0, 40)]) == [0]
}

test "all sixteen lines can pile up" {
  rows: List<(Line, Lines, u32)> = List.filled_by(16, line => (line, 0, 20))
  expect pile(List.filled_by(16, line => u8(line + 1)), 0, rows) == List.filled_by(16, at => at)
}

test "a layer can be far larger than a stack can grow" {
  layers = [Layer { line: 0, mask: 0, bytes: 1 << 40 }, Layer { line: 1, mask: 0, bytes: 1 << 32 }]
  expect Nesting([1, 2], layers).deepest_pile(0) == layers
}
