// The assembler's second pass, which turns each statement into an instruction.
import ./firmware { Firmware, Instruction, Op, Pc, Register }
import ./flow
import ./lines { Lines }
import ./outline { Outline, Routine }
import ./source { SourceError, Statement }

// The operands that an instruction takes. A value is a sum of numbers, names and one register.
type Form =
  | nothing
  | register
  | value
  | register_value
  | two_registers_value
  | register_address
  | label
  | register_value_label
  | line_set
  | handler
  | task

table mnemonic(word: Str) -> (Op, Form)? {
  "mov"     => (:mov, :register_value)
  "add"     => (:add, :two_registers_value)
  "sub"     => (:sub, :two_registers_value)
  "mul"     => (:mul, :two_registers_value)
  "div"     => (:div, :two_registers_value)
  "rem"     => (:rem, :two_registers_value)
  "and"     => (:bit_and, :two_registers_value)
  "or"      => (:bit_or, :two_registers_value)
  "xor"     => (:bit_xor, :two_registers_value)
  "shl"     => (:shl, :two_registers_value)
  "shr"     => (:shr, :two_registers_value)
  "load"    => (:load, :register_address)
  "loadb"   => (:loadb, :register_address)
  "store"   => (:store, :register_address)
  "storeb"  => (:storeb, :register_address)
  "input"   => (:input, :register)
  "jump"    => (:jump, :label)
  "beq"     => (:beq, :register_value_label)
  "bne"     => (:bne, :register_value_label)
  "blt"     => (:blt, :register_value_label)
  "bge"     => (:bge, :register_value_label)
  "push"    => (:push, :value)
  "pop"     => (:pop, :register)
  "reserve" => (:reserve, :value)
  "release" => (:release, :value)
  "call"    => (:call, :value)
  "ret"     => (:ret, :nothing)
  "mask"    => (:system(:mask), :line_set)
  "unmask"  => (:system(:unmask), :line_set)
  "getmask" => (:system(:getmask), :register)
  "setmask" => (:system(:setmask), :value)
  "raise"   => (:system(:raise), :handler)
  "sleep"   => (:system(:sleep), :value)
  "wait"    => (:system(:wait), :nothing)
  "wake"    => (:system(:wake), :task)
  "halt"    => (:system(:halt), :nothing)
  else      => none
}

pub fn assemble(text: Str) -> Firmware {
  plan = outline.of(text)
  var program = copy plan.firmware
  for routine in plan.routines { add_routine(edit program, plan, routine) }

  program
}

// Control can't leave a routine except by a call or a return, so every byte on a stack belongs to
// one routine's frame.
fn add_routine(edit program: Firmware, plan: Outline, routine: Routine) {
  edit code = program.code
  start = code.size
  if routine.kind is :handler { code.push(Instruction { op: :system(:enter) }) }
  for line in routine.body {
    var statement = copy line, made = instruction(plan, routine, edit statement)
    made.has_callees = made.op is :call and statement.eat("to")
    if made.has_callees {
      program.callees[code.size] = listed_callees(plan, made, edit statement)
    }

    statement.end()
    code.push(made)
  }

  has_ending = code[start..].last() is some(last)
    and last.op is :jump | :ret | :system(:leave | :finish | :halt)
  if not has_ending or routine.labels.any((_, pc) => pc == code.size) {
    message = "`{routine.name}` has to end with `ret`, `jump` or `halt`"
    fail SourceError { line: routine.line, message }
  }

  code[start].is_function_start = routine.kind is :function
  code[start].depth = routine.depth
}

fn instruction(plan: Outline, routine: Routine, edit statement: Statement) -> Instruction {
  word = statement.name("an instruction")
  (op, form) = mnemonic(word) else fail statement.error("there's no instruction `{word}`")
  if op is :ret { return return_from(routine) }
  var made = Instruction { op }
  match form {
    :nothing => {}
    :register => made.register = register(edit statement)
    :value => (made.base, made.value) = value(plan, edit statement)
    :register_value => {
      made.register = register(edit statement)
      statement.keyword(",")
      (made.base, made.value) = value(plan, edit statement)
    }
    :two_registers_value => {
      made.register = register(edit statement)
      statement.keyword(",")
      made.left = source_register(edit statement)
      statement.keyword(",")
      (made.base, made.value) = value(plan, edit statement)
    }
    :register_address => {
      is_store = op is :store | :storeb
      made.register = if is_store {
        source_register(edit statement)
      } else {
        register(edit statement)
      }

      statement.keyword(",")
      statement.keyword("[")
      (made.base, made.value) = value(plan, edit statement)
      statement.keyword("]")
    }
    :label => made.target = label(routine, edit statement)
    :register_value_label => {
      made.left = source_register(edit statement)
      statement.keyword(",")
      (made.base, made.value) = value(plan, edit statement)
      statement.keyword(",")
      made.target = label(routine, edit statement)
    }
    :line_set => made.value = line_set(plan, edit statement)
    :handler => made.value = handler_line(plan, edit statement)
    :task => made.value = task_number(plan, edit statement)
  }

  made
}

fn return_from(routine: Routine) -> Instruction {
  match routine.kind {
    :function => Instruction { op: :ret, depth: routine.depth, returns_from: u16(routine.start) }
    :handler => Instruction { op: :system(:leave) }
    :task => Instruction { op: :system(:finish) }
  }
}

fn eat_register(edit statement: Statement) -> Register? {
  for number, name in outline.register_names {
    if statement.eat(name) { return u8(number) }
  }

  none
}

fn source_register(edit statement: Statement) -> Register {
  eat_register(edit statement) else fail statement.expected("a register")
}

// Only the stack instructions move the stack pointer, so the gauge sees every change.
fn register(edit statement: Statement) -> Register {
  if statement.peek() == "sp" { fail statement.expected("one of r0 to r7") }
  source_register(edit statement)
}

// Returns the sum's register and the total of its other terms, which wraps as the controller does.
fn value(plan: Outline, edit statement: Statement) -> (Register, u32) {
  var base: Register = firmware.zero, total: u32 = 0, is_negative = statement.eat("-")
  loop {
    if eat_register(edit statement) is some(named) {
      if is_negative {
        fail statement.error("a register can't be subtracted in a value")
      }

      if base != firmware.zero { fail statement.error("a value can have only one register") }
      base = named
    } else {
      term = constant(plan, edit statement)
      total = if is_negative { total -% term } else { total +% term }
    }

    is_negative = statement.eat("-")
    if not is_negative and not statement.eat("+") { return (base, total) }
  }
}

fn constant(plan: Outline, edit statement: Statement) -> u32 {
  if not statement.is_at_name() { return u32(statement.number("a value", 0, u32.max_value())) }
  name = statement.name("a value")
  match plan.symbols.get(name) else fail statement.error("`{name}` isn't defined") {
    :constant(number) | :address(number) => number
    :function(pc) => firmware.address_of(pc)
    :task(_) | :handler(_) => fail statement.error("`{name}` can only be started by the controller")
  }
}

fn label(routine: Routine, edit statement: Statement) -> u16 {
  name = statement.name("a label")
  pc = routine.labels.get(name) else fail statement.error("`{routine.name}` has no label `{name}`")
  u16.of(pc) else fail statement.error("no instruction follows `{name}`")
}

// all | upto PRIORITY | HANDLER...
fn line_set(plan: Outline, edit statement: Statement) -> Lines {
  if statement.eat("all") { return lines.first(plan.firmware.handlers.size) }
  if statement.eat("upto") {
    return lines.up_to(plan.firmware.priorities(), u8(statement.number("a priority", 1, 255)))
  }

  var set: Lines = 0
  statement.each_item(rest => { set |= lines.only(handler_line(plan, edit rest)) })
  set
}

// A run only checks the promise of a call that it makes, and paths take it on trust. So one that
// its own line contradicts is refused here.
fn listed_callees(plan: Outline, call: Instruction, edit statement: Statement) -> Set<Pc> {
  var starts = Set<Pc>()
  statement.each_item(rest => starts.add(function_start(plan, edit rest)))
  is_listed = starts.any(start => firmware.address_of(start) == call.value)
  if not is_listed and not flow.uses_register(call) {
    fail statement.error("this call's value isn't one of the functions that its `to` lists")
  }

  starts
}

fn function_start(plan: Outline, edit statement: Statement) -> Pc {
  name = statement.name("a function's name")
  some(:function(start)) =
    plan.symbols.get(name) else fail statement.error("`{name}` isn't a function")
  start
}

fn handler_line(plan: Outline, edit statement: Statement) -> u32 {
  name = statement.name("an interrupt's name")
  some(:handler(line)) =
    plan.symbols.get(name) else fail statement.error("`{name}` isn't an interrupt")
  u32(line)
}

fn task_number(plan: Outline, edit statement: Statement) -> u32 {
  name = statement.name("a task's name")
  some(:task(number)) = plan.symbols.get(name) else fail statement.error("`{name}` isn't a task")
  u32(number)
}
