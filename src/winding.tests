// Writes small random firmware with many paths, which differ in their masks and calls. Most of it
// has no obstacle, and runs without a crash.
import random { Rng }
import ./shorthand

type Writer { rng: Rng, handlers: Int, is_flawed: Bool, text: Text = "", labels: Int = 0 }

const functions = 3

pub fn firmware_text(seed: u64) -> Text {
  var rng = random.new(seed)
  var writer = Writer { handlers: rng.between(0, 3), is_flawed: rng.chance(0.3), rng }
  if writer.rng.chance(0.3) { writer.say("interrupt_stack {writer.rng.below(400)}") }
  for line in 0..writer.handlers {
    timer = "every {writer.rng.between(60, 200)} first {writer.rng.below(60)}"
    writer.say("interrupt h{line} priority {writer.rng.between(1, 3)} {timer}")
    writer.block(-1, 2)
    writer.say("ret")
  }

  for number in 0..writer.rng.between(1, 2) {
    writer.say("task t{number} priority 1 stack {writer.rng.below(600)} | top:")
    writer.block(-1, 3)
    writer.say(writer.pick(["unmask all | ret", "unmask all | sleep 9 | jump top", "jump top"]))
  }

  for number in 0..functions { writer.function(number) }
  writer.text
}

fn Writer.say(edit self, statements: Str) { @text.add("{shorthand.expand(statements)}\n") }

fn Writer.pick(edit self, choices: [Text]) -> Text { choices[@rng.below(choices.size)] }

fn Writer.label(edit self) -> Text {
  @labels += 1
  "label{@labels}"
}

// r5 counts the recursive calls, so that a run stays within each depth.
fn Writer.function(edit self, number: Int) {
  depth = @rng.between(1, 3)
  is_recursive = @rng.chance(0.4)
  @say("func f{number}{if is_recursive or @rng.chance(0.2) { " depth {depth}" } else { "" }}")
  @block(number, 2)
  if is_recursive {
    (before, after) = @stack_use()
    @say("bge r5, {depth - 1}, out | add r5, r5, 1 | {before} | call f{number}")
    @block(functions, 1)
    @say("{after} | sub r5, r5, 1 | out:")
  }

  @say(if @rng.chance(0.1) { @pick(["halt", "stuck: jump stuck"]) } else { "ret" })
}

// A block only calls the functions after `caller`, unless it has a flaw.
fn Writer.block(edit self, caller: Int, depth: Int) {
  if depth == 0 { return }
  for _ in 0..@rng.between(1, 2) {
    (before, after) = match @rng.below(8) {
      0 | 1 => @stack_use()
      2 | 3 => @branch()
      4 | 5 => (@masking(), "")
      else => (@call(caller), "")
    }

    @say(before)
    if @is_flawed and @rng.chance(0.15) { @say(@flaw()) }
    if after != "" { @block(caller, depth - 1) }
    @say(after)
  }
}

// This and the next return what goes before and after an inner block. Sizes are few, to make ties.
fn Writer.stack_use(edit self) -> (Text, Text) {
  bytes = @pick(["0", "4", "8", "40"])
  if @rng.chance(0.3) { ("push r0", "pop r0") } else { ("reserve {bytes}", "release {bytes}") }
}

fn Writer.branch(edit self) -> (Text, Text) {
  label = @label()
  match @rng.below(6) {
    0 => ("{label}:", "input r0 | blt r0, 0x40000000, {label}")
    1 => ("jump {label}", "{label}:")
    2 => ("beq r7, 0, {label}", "{label}:")
    else => ("input r0 | {@pick(["blt", "bge"])} r0, 0x80000000, {label}", "{label}:")
  }
}

fn Writer.masking(edit self) -> Text {
  one: Text = if @handlers == 0 { "all" } else { "h{@rng.below(@handlers)}" }
  match @rng.below(8) {
    0 => "setmask {@rng.below(16)}"
    1 => "{@pick(["getmask", "input"])} r1 | setmask r1"
    else => "{@pick(["mask", "mask", "unmask"])} {@pick([one, one, "all", "upto 2"])}"
  }
}

fn Writer.call(edit self, caller: Int) -> Text {
  if caller + 1 >= functions { return @masking() }
  (one, other) = (@rng.between(caller + 1, functions - 1), @rng.between(caller + 1, functions - 1))
  if @rng.chance(0.3) { "mov r2, f{one} | call r2 to f{other} f{one}" } else { "call f{one}" }
}

// A run skips the flaw, since r7 is always 0.
fn Writer.flaw(edit self) -> Text {
  (label, callee) = (@label(), "f{@rng.below(functions)}")
  flaw = @pick([
    "reserve r0",
    "release sp",
    "call r0",
    "call 4",
    "call {callee}",
    "call r0 to {callee}",
    "push 0",
    "pop r0 | push r0",
    "push 0 | halt",
    "ret",
    "reserve 2 | release 2",
    "reserve 65540 | halt",
    "reserve 65536 | halt",
  ])
  "beq r7, 0, {label} | {flaw} | {label}:"
}
