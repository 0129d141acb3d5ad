// The assembler's first pass. It reads the declarations, and gives every name and label its place.
import ./firmware { Firmware, Handler, Origin, Pc, Stack, Task, Timer }
import ./lines { Line }
import ./source { SourceError, Statement }

pub type Symbol = task(Size) | handler(Line) | function(Pc) | address(u32) | constant(u32)

pub type Kind = task | handler | function

// The instructions that follow a `task`, `interrupt` or `func` line.
pub data Routine {
  name: Text,
  kind: Kind,
  line: Int,
  start: Pc,
  depth: u8 = 0,  // The most calls of a function that it promises to have in progress, or 0.
  body: List<Statement> = [],
  labels: Map<Text, Pc> = Map(),
}

// `firmware` has everything but its code.
pub data Outline {
  firmware: Firmware = Firmware {},
  routines: List<Routine> = [],
  symbols: Map<Text, Symbol> = Map(),
  interrupt_stack: Size? = none,
}

const max_word = Int(u32.max_value())

pub const register_names: List<Text> = ["r0", "r1", "r2", "r3", "r4", "r5", "r6", "r7", "sp"]

pub fn of(text: Str) -> Outline {
  var outline = Outline {}
  for statement in take source.statements(text) { outline.add(statement) }

  if outline.firmware.tasks.is_empty() {
    fail SourceError { line: none, message: "the firmware has no task" }
  }

  if outline.interrupt_stack is some(declared) {
    outline.firmware.stacks.push(Stack { name: "interrupt_stack", declared })
  }

  outline
}

fn Outline.add(edit self, take written: Statement) {
  if written.has_comma_in_label() { fail written.error("a label can't have a comma") }

  // A label can have any name, even one that would begin a declaration.
  if written.is_at_label() { return @add_instruction(written) }

  // In a declaration, a comma is as good as a space.
  var statement = written.without_commas()
  if statement.eat("task") {
    @add_task(edit statement)
  } else if statement.eat("interrupt") {
    @add_handler(edit statement)
  } else if statement.eat("func") {
    @add_function(edit statement)
  } else if statement.eat("data") {
    @add_data(edit statement)
  } else if statement.eat("const") {
    name = @new_name(edit statement)
    @symbols[name] = :constant(u32(statement.number("a number", 0, max_word)))
  } else if statement.eat("interrupt_stack") {
    if @interrupt_stack is not none { fail statement.error("there's already an interrupt stack") }
    @interrupt_stack = stack_size(edit statement)
  } else {
    return @add_instruction(written)
  }

  statement.end()
}

fn Outline.next_pc(self) -> Pc { @firmware.origins.size }

fn Outline.new_name(self, edit statement: Statement) -> Text {
  name = statement.name("a name")
  if register_names.has(name) or name is "all" | "upto" | "interrupt_stack" {
    fail statement.error("`{name}` is a reserved word")
  }

  if @symbols.has(name) { fail statement.error("`{name}` is already defined") }
  name
}

fn Outline.begin(edit self, header: Statement, name: Str, kind: Kind, symbol: Symbol) {
  @symbols[name] = symbol
  @routines.push(Routine { name, kind, line: header.line, start: @next_pc() })
}

// This isn't limited to a region, since a worst case or its margin can be larger than one.
fn stack_size(edit statement: Statement) -> Size { statement.number("a stack size", 0, max_word) }

// task NAME priority N stack BYTES
fn Outline.add_task(edit self, edit statement: Statement) {
  if @firmware.tasks.size == firmware.max_tasks {
    fail statement.error("the controller has room for {firmware.max_tasks} tasks")
  }

  name = @new_name(edit statement)
  priority = read_priority(edit statement)
  statement.keyword("stack")
  @firmware.stacks.push(Stack { name, declared: stack_size(edit statement) })
  @begin(statement, name, :task, :task(@firmware.tasks.size))
  @firmware.tasks.push(Task { name, priority, entry: @next_pc() })
}

// interrupt NAME priority N [every N[..N] [first N]]
fn Outline.add_handler(edit self, edit statement: Statement) {
  line = Line.of(@firmware.handlers.size)
    else fail statement.error("the controller has {lines.max_lines} interrupt lines")
  name = @new_name(edit statement)
  priority = read_priority(edit statement)
  timer = read_timer(edit statement)
  @begin(statement, name, :handler, :handler(line))
  @firmware.handlers.push(Handler { name, priority, entry: @next_pc(), timer })
  @place(statement)  // This is for the `enter` that the assembler adds.
}

// func NAME [depth N]
fn Outline.add_function(edit self, edit statement: Statement) {
  name = @new_name(edit statement)
  @begin(statement, name, :function, :function(@next_pc()))
  if statement.eat("depth") {
    @routines[@routines.size - 1].depth = u8(statement.number("a depth", 1, 255))
  }
}

fn read_priority(edit statement: Statement) -> u8 {
  statement.keyword("priority")
  u8(statement.number("a priority", 1, 255))
}

fn read_timer(edit statement: Statement) -> Timer? {
  if not statement.eat("every") { return none }
  shortest = statement.number("a period", 1, max_word)
  longest = if statement.eat("..") {
    statement.number("a period", shortest, max_word)
  } else {
    shortest
  }

  first = if statement.eat("first") { statement.number("a cycle", 0, max_word) } else { shortest }
  Timer { first: u32(first), shortest: u32(shortest), longest: u32(longest) }
}

// data NAME BYTES. Data is laid out downward from the top of its region, as a stack is.
fn Outline.add_data(edit self, edit statement: Statement) {
  name = @new_name(edit statement)
  bytes = statement.number("a size", 1, firmware.region_bytes).round_up(firmware.word_bytes)
  if @firmware.data_bytes + bytes > firmware.region_bytes {
    fail statement.error("the controller has room for 64 KiB of data")
  }

  @firmware.data_bytes += bytes
  @symbols[name] = :address(u32(firmware.region_bytes - @firmware.data_bytes))
}

fn Outline.add_instruction(edit self, take statement: Statement) {
  if @routines.is_empty() { fail statement.expected("a declaration, such as `task`") }
  last = @routines.size - 1
  if statement.label() is some(label) {
    if @routines[last].labels.has(label) { fail statement.error("`{label}` is already defined") }
    @routines[last].labels[label] = @next_pc()
    if statement.peek() is none { return }
  }

  @place(statement)
  @routines[last].body.push(statement)
}

// Gives the statement the next position in the code, as part of the latest routine.
fn Outline.place(edit self, statement: Statement) {
  if @next_pc() == firmware.max_instructions {
    fail statement.error(
      "the controller has room for {firmware.max_instructions.with_commas()} instructions"
    )
  }

  routine = @routines[@routines.size - 1]
  @firmware.origins.push(Origin {
    routine: routine.name,
    routine_start: routine.start,
    routine_line: routine.line,
    line: statement.line,
  })
}
