// Interrupt lines, sets of them, and their priorities. Each handler has a line of its own.

pub const max_lines = 16

pub type Line = Int where 0 <= it < max_lines

// A set of lines, with one bit for each.
pub type Lines = u16

// A handler can only interrupt code of a lower level. Its level is its priority, from 1 up.
pub type Level = u8

pub const task_level: Level = 0

// The priority of each line's handler.
pub type Priorities = List<Level> where it.size <= max_lines

pub fn only(line: Line) -> Lines { u16(1) << line }

pub fn has(set: Lines, line: Line) -> Bool {
  // The claims about masks all rest on this function, so it has a claim of its own.
  claim result == (((set >> line) & 1) == 1)

  (set & only(line)) != 0
}

// Returns the lines below `count`.
pub fn first(count: Int) -> Lines {
  require 0 <= count <= max_lines

  u16((u32(1) << count) - 1)
}

// Returns the lines whose priority is too low to interrupt code at this level.
pub fn up_to(priorities: Priorities, level: Level) -> Lines {
  claim every line in 0..max_lines {
    has(result, line) == (line < priorities.size and priorities[line] <= level)
  }

  claim result <= first(priorities.size)

  var set: Lines = 0
  for line, priority in priorities {
    if priority <= level { set |= only(line) }
  }

  set
}

pub proof fn union_stays_within(a: Lines, b: Lines, count: Int) {
  require 0 <= count <= max_lines, a <= first(count), b <= first(count)

  claim (a | b) <= first(count) by bits
}

expect first(0) == 0 and first(3) == 0b111 and first(16) == 0xffff
expect up_to([2, 1, 3, 2], 2) == 0b1011
expect up_to([2, 1, 3, 2], task_level) == 0
