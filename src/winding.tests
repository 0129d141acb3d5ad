// Writes small random firmware with many paths, which differ in their masks and calls. Most of it
// has no obstacle, and runs without a crash.
import random { Rng }
import ./writer { Writer, pick }

type Generator { rng: Rng, handlers: Int, is_flawed: Bool, out: Writer = Writer() }

const functions = 3

pub fn firmware_text(seed: u64) -> Text {
  var rng = random.new(seed)
  var generator = Generator { handlers: rng.between(0, 3), is_flawed: rng.chance(0.3), rng }
  generator.firmware()
  generator.out.text
}

fn Generator.firmware(edit self) {
  if @rng.chance(0.3) { @out.say("interrupt_stack {@rng.below(400)}") }
  for line in 0..@handlers {
    timer = "every {@rng.between(60, 200)} first {@rng.below(60)}"
    @out.say("interrupt h{line} priority {@rng.between(1, 3)} {timer}")
    @block(-1, 2)
    @out.say("ret")
  }

  for number in 0..@rng.between(1, 2) {
    @out.say("task t{number} priority 1 stack {@rng.below(600)} | top:")
    @block(-1, 3)
    @out.say(pick(edit @rng, ["unmask all | ret", "unmask all | sleep 9 | jump top", "jump top"]))
  }

  for number in 0..functions { @function(number) }
}

// r5 counts the recursive calls, so that a run stays within each depth.
fn Generator.function(edit self, number: Int) {
  depth = @rng.between(1, 3)
  is_recursive = @rng.chance(0.4)
  @out.say("func f{number}{if is_recursive or @rng.chance(0.2) { " depth {depth}" } else { "" }}")
  @block(number, 2)
  if is_recursive {
    (before, after) = @stack_use()
    @out.say("bge r5, {depth - 1}, out | add r5, r5, 1 | {before} | call f{number}")
    @block(functions, 1)
    @out.say("{after} | sub r5, r5, 1 | out:")
  }

  @out.say(if @rng.chance(0.1) { pick(edit @rng, ["halt", "stuck: jump stuck"]) } else { "ret" })
}

// A block only calls the functions after `caller`, unless it has a flaw.
fn Generator.block(edit self, caller: Int, depth: Int) {
  if depth == 0 { return }
  for _ in 0..@rng.between(1, 2) {
    (before, after) = match @rng.below(8) {
      0 | 1 => @stack_use()
      2 | 3 => @branch()
      4 | 5 => (@masking(), "")
      else => (@call(caller), "")
    }

    @out.say(before)
    if @is_flawed and @rng.chance(0.15) { @out.say(@flaw()) }
    if after != "" { @block(caller, depth - 1) }
    @out.say(after)
  }
}

// This and the next return what goes before and after an inner block. Sizes are few, to make ties.
fn Generator.stack_use(edit self) -> (Text, Text) {
  bytes = pick(edit @rng, ["0", "4", "8", "40"])
  if @rng.chance(0.3) { ("push r0", "pop r0") } else { ("reserve {bytes}", "release {bytes}") }
}

fn Generator.branch(edit self) -> (Text, Text) {
  label = @out.label()
  match @rng.below(6) {
    0 => ("{label}:", "input r0 | blt r0, 0x40000000, {label}")
    1 => ("jump {label}", "{label}:")
    2 => ("beq r7, 0, {label}", "{label}:")
    else => ("input r0 | {pick(edit @rng, ["blt", "bge"])} r0, 0x80000000, {label}", "{label}:")
  }
}

fn Generator.masking(edit self) -> Text {
  one: Text = if @handlers == 0 { "all" } else { "h{@rng.below(@handlers)}" }
  match @rng.below(8) {
    0 => "setmask {@rng.below(16)}"
    1 => "{pick(edit @rng, ["getmask", "input"])} r1 | setmask r1"
    else =>
      "{pick(edit @rng, ["mask", "mask", "unmask"])} {pick(edit @rng, [one, one, "all", "upto 2"])}"
  }
}

fn Generator.call(edit self, caller: Int) -> Text {
  if caller + 1 >= functions { return @masking() }
  (one, other) = (@rng.between(caller + 1, functions - 1), @rng.between(caller + 1, functions - 1))
  if @rng.chance(0.3) { "mov r2, f{one} | call r2 to f{other} f{one}" } else { "call f{one}" }
}

// A run skips the flaw, since r7 is always 0.
fn Generator.flaw(edit self) -> Text {
  (label, callee) = (@out.label(), "f{@rng.below(functions)}")
  flaw = pick(edit @rng, [
    "reserve r0",
    "release sp",
    "call r0",
    "call 4",
    "call {callee}",
    "call r0 to {callee}",
    "push 0",
    "pop r0 | push r0",
    "push 0 | halt",
    "ret",
    "reserve 2 | release 2",
    "reserve 65540 | halt",
    "reserve 65536 | halt",
  ])
  "beq r7, 0, {label} | {flaw} | {label}:"
}
