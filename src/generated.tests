// Writes random firmware. It has busy timers, many changes of mask, loops, recursion, and every
// instruction and declaration.
import random { Rng }
import ./writer { Writer, pick_word }

type Generator {
  rng: Rng,
  tasks: Int,
  handlers: Int,
  top_priority: Int,
  is_reckless: Bool,
  out: Writer = Writer(),
}

const functions = 3

// Only reckless firmware can crash, and about half of it does.
pub fn firmware_text(seed: u64, is_reckless: Bool = false) -> Text {
  var rng = random.new(seed)
  is_large = rng.chance(0.2)
  var generator = Generator {
    tasks: rng.between(1, if is_large { 16 } else { 3 }),
    handlers: if is_large { min(rng.between(6, 20), 16) } else { rng.between(0, 5) },
    top_priority: if is_large { rng.between(3, 255) } else { 3 },
    is_reckless,
    rng,
  }

  generator.firmware()
  generator.out.text
}

fn Generator.firmware(edit self) {
  @out.say("data flag 1 | data cells 32 | const stride 4")
  if @rng.chance(0.3) { @out.say("interrupt_stack {@rng.below(400)}") }
  for number in 0..@tasks { @task(number) }
  for line in 0..@handlers { @handler(line) }
  for number in 0..functions {
    @out.say("func f{number}{@depth()}")
    @block(number + 1, 2)
    @out.say("ret")
  }

  // This recurses r0 times, which leaves equal frames in a row.
  @out.say("func descend{@depth()} | beq r0, 0, done | push r0")
  @block(functions, 1)
  @out.say("load r0, [sp] | sub r0, r0, 1 | call descend | pop r0 | done: ret")
}

// Only reckless firmware promises a depth that it's likely to break.
fn Generator.depth(edit self) -> Text {
  if @rng.chance(0.6) { return "" }
  " depth {if @is_reckless and @rng.chance(0.5) { @rng.between(1, 3) } else { 255 }}"
}

fn Generator.task(edit self, number: Int) {
  @out.say("task t{number} priority {@rng.between(1, 2)} stack {@rng.below(600)} | top:")
  @block(0, if @tasks > 3 { 1 } else { 3 })
  @out.say("unmask all")
  @out.say(match @rng.below(8) {
    0 => "ret"
    1 => "wait | jump top"
    2 => "sleep 200 | halt"
    3 => "sleep 0 | jump top"
    else => "sleep {@rng.below(90)} | jump top"
  })
}

fn Generator.handler(edit self, line: Int) {
  // The more handlers there are, the less often each comes, so that most of them get a turn.
  period = @rng.between(10, 60) * (@handlers + 2)
  longest = if @rng.chance(0.7) { "..{period + @rng.below(40)}" } else { "" }
  first = if @rng.chance(0.7) { " first {@rng.below(period)}" } else { "" }
  timer = if @rng.chance(0.9) { " every {period}{longest}{first}" } else { "" }
  @out.say("interrupt h{line} priority {@rng.between(1, @top_priority)}{timer}  ; line {line}")
  @block(if @handlers > 5 { functions - 1 } else { 1 }, 2)
  @out.say("ret")
}

fn Generator.some_lines(edit self) -> Text {
  if @handlers == 0 or @rng.chance(0.2) { return "all" }
  if @rng.chance(0.25) { return "upto {@rng.between(1, @top_priority)}" }
  var names = "h{@rng.below(@handlers)}"
  while @rng.chance(0.3) { names.add(", h{@rng.below(@handlers)}") }
  names
}

fn Generator.some_value(edit self) -> Text {
  match @rng.below(4) {
    0 => "r{@rng.below(8)}"
    1 => "{@rng.below(40)}"
    2 => "r{@rng.below(8)} - stride + 0x{@rng.below(256).hex(2)}"
    else => pick_word(edit @rng, "sp -1 0xa5a5a5a5 0x12a5 flag f0")
  }
}

// A block leaves the stack as it found it. It calls the functions from `first_callee` on freely,
// and the others only now and then, so that its recursion tends to end.
fn Generator.block(edit self, first_callee: Int, depth: Int) {
  if depth == 0 { return }
  for _ in 0..@rng.between(1, 3) {
    (before, after) = match @rng.below(10) {
      0..=2 => @stack_use()
      3..=4 => @masking()
      5..=6 => (@call(first_callee), "")
      7 => @branch()
      8 => (@signal(), "")
      else => (@computation(), "")
    }

    @out.say(before)
    if @is_reckless and @rng.chance(0.06) { @out.say(@risk()) }
    if after != "" { @block(first_callee, depth - 1) }
    @out.say(after)
  }
}

// This and the next two return what goes before and after an inner block.
fn Generator.stack_use(edit self) -> (Text, Text) {
  bytes = 4 * @rng.between(1, 12)
  match @rng.below(6) {
    0 => ("reserve {bytes}", "release {bytes}")
    1 => (
      "reserve {bytes} | storeb r{@rng.below(4)}, [sp + {@rng.below(bytes)}]",
      "release {bytes}",
    )
    2 => (
      "reserve {bytes} | store {pick_word(edit @rng, "r1 r1 sp")}, [sp]",
      "load r2, [sp + {bytes - 4}] | release {bytes}",
    )
    3 => ("input r2 | and r2, r2, 0x1c | reserve r2 | push r2", "pop r2 | release r2")
    4 => {
      again = @out.label()
      ("mov r1, 3 | {again}: push r1 | sub r1, r1, 1 | bne r1, 0, {again}", "release 12")
    }
    else => ("push {@some_value()}", "pop r{@rng.below(8)}")
  }
}

fn Generator.masking(edit self) -> (Text, Text) {
  match @rng.below(5) {
    0 | 1 => ("getmask r0 | push r0 | mask {@some_lines()}", "pop r0 | setmask r0")
    2 => ("input r0 | setmask r0", "unmask {@some_lines()}")
    else => ("{pick_word(edit @rng, "mask unmask")} {@some_lines()}", "")
  }
}

fn Generator.branch(edit self) -> (Text, Text) {
  label = @out.label()
  if @rng.chance(0.5) {
    condition = "{pick_word(edit @rng, "beq bne blt bge")} r1, {@rng.below(3)}"
    ("input r1 | rem r1, r1, 3 | {condition}, {label}", "{label}:")
  } else {
    ("push 2 | {label}:", "pop r1 | sub r1, r1, 1 | push r1 | bne r1, 0, {label} | release 4")
  }
}

fn Generator.call(edit self, first_callee: Int) -> Text {
  if @rng.chance(0.2) { return "input r0 | and r0, r0, 3 | call descend" }
  if first_callee == functions or @rng.chance(0.2) {
    skip = @out.label()
    return "input r1 | bge r1, 0x30000000, {skip} | call f{@rng.below(functions)} | {skip}:"
  }

  callee = "f{@rng.between(first_callee, functions - 1)}"
  listed: Text = if @rng.chance(0.3) { " to descend {callee}" } else { "" }
  if @rng.chance(0.3) {
    "mov r3, {callee} + 1 | call r3 - 1{listed}"
  } else {
    "call {callee}{listed}"
  }
}

fn Generator.signal(edit self) -> Text {
  if @handlers > 0 and @rng.chance(0.3) {
    "raise h{@rng.below(@handlers)}"
  } else {
    "wake t{@rng.below(@tasks)}"
  }
}

// The result goes to data, where a test can see it.
fn Generator.computation(edit self) -> Text {
  (result, source) = ("r{@rng.below(8)}", "r{@rng.below(8)}")
  operation = match @rng.below(5) {
    0 => "{pick_word(edit @rng, "div rem")} {result}, {source}, {@rng.between(1, 9)}"
    1 => "{pick_word(edit @rng, "load loadb")} {result}, [cells + {4 * @rng.below(8)}]"
    else => {
      name = pick_word(edit @rng, "add sub mul and or xor shl shr")
      "{name} {result}, {source}, {@some_value()}"
    }
  }

  store = pick_word(edit @rng, "store storeb")
  "input {source} | {operation} | {store} {result}, [cells + {4 * @rng.below(8)}]"
}

// Returns statements that crash, or that just get away with it, depending on where they run.
fn Generator.risk(edit self) -> Text {
  match @rng.below(10) {
    0 | 8 => {
      address = pick_word(edit @rng, "sp cells flag 0x20000 0x30000 0")
        + pick_word(edit @rng, "-4 -1 +0 +1 +2 +4")
      "{pick_word(edit @rng, "load loadb store storeb")} r0, [{address}]"
    }
    1 => "store r1, [sp + {4 * @rng.below(7)}]"
    2 => "{pick_word(edit @rng, "reserve release")} {pick_word(edit @rng, "0 2 4 4 -4")}"
    3 => pick_word(edit @rng, "push pop") + " r0"
    4 => {
      bytes = 65536 - 4 * @rng.below(30)
      "reserve {bytes} | {@call(0)} | release {bytes}"
    }
    5 => match @rng.below(6) {
      0..=3 => "call {pick_word(edit @rng, "r1 f0+1 f1-1 descend+0x10000")}"
      else => "mov r3, {pick_word(edit @rng, "f1 f2")} | call r3 to f0, f2"
    }
    6 => "input r2 | and r2, r2, 1 | {pick_word(edit @rng, "div rem")} r0, r0, r2"
    7 => {
      masking = "{pick_word(edit @rng, "mask unmask")} {@some_lines()}"
      "{masking} | {if @rng.below(2) == 0 { "wait" } else { "sleep 3" }}"
    }
    else => "ret"
  }
}
