// Writes random firmware that doesn't crash, with busy timers and many changes of mask.
import random { Rng }

type Writer { rng: Rng, tasks: Int, handlers: Int, text: Text = "", labels: Int = 0 }

const functions = 3

pub fn firmware_text(seed: u64) -> Text {
  var rng = random.new(seed)
  var writer = Writer { tasks: rng.between(1, 3), handlers: rng.between(0, 5), rng }
  if writer.rng.chance(0.3) { writer.say("interrupt_stack 128") }
  for number in 0..writer.tasks { writer.task(number) }
  for line in 0..writer.handlers { writer.handler(line) }
  for number in 0..functions {
    writer.say("func f{number}")
    writer.block(number + 1, 2)
    writer.say("ret")
  }

  writer.text
}

fn Writer.say(edit self, statements: Str) { @text.add("{statements.replace(" | ", "\n")}\n") }

fn Writer.task(edit self, number: Int) {
  @say("task t{number} priority {@rng.between(1, 2)} stack {@rng.below(200)} | top:")
  @block(0, 3)
  @say("unmask all")
  @say(match @rng.below(8) {
    0 => "ret"
    1 => "wait | jump top"
    2 => "sleep 200 | halt"
    else => "sleep {@rng.below(90)} | jump top"
  })
}

fn Writer.handler(edit self, line: Int) {
  period = @rng.between(30, 200)
  timer = if @rng.chance(0.8) {
    " every {period}..{period + @rng.below(40)} first {@rng.below(99)}"
  } else {
    ""
  }

  @say("interrupt h{line} priority {@rng.between(1, 3)}{timer}")
  @block(1, 2)
  @say("ret")
}

fn Writer.some_lines(edit self) -> Text {
  if @handlers == 0 or @rng.chance(0.2) { return "all" }
  if @rng.chance(0.2) { "upto {@rng.between(1, 3)}" } else { "h{@rng.below(@handlers)}" }
}

// A block leaves the stack as it found it, and only calls functions from `first_callee` on.
fn Writer.block(edit self, first_callee: Int, depth: Int) {
  if depth == 0 { return }
  for _ in 0..@rng.between(1, 3) {
    (before, after) = @construct(first_callee)
    @say(before)
    if after != "" { @block(first_callee, depth - 1) }
    @say(after)
  }
}

// Returns what goes before and after an inner block.
fn Writer.construct(edit self, first_callee: Int) -> (Text, Text) {
  bytes = 4 * @rng.between(1, 12)
  match @rng.below(11) {
    0 => ("reserve {bytes}", "release {bytes}")
    1 => (
      "reserve {bytes} | storeb r{@rng.below(4)}, [sp + {@rng.below(bytes)}]",
      "release {bytes}",
    )
    2 => ("reserve {bytes} | store r1, [sp]", "load r2, [sp + {bytes - 4}] | release {bytes}")
    3 => ("push r{@rng.below(8)}", "pop r{@rng.below(8)}")
    4 => ("getmask r0 | push r0 | mask {@some_lines()}", "pop r0 | setmask r0")
    5 => ("{if @rng.chance(0.5) { "mask" } else { "unmask" }} {@some_lines()}", "")
    6 if @handlers > 0 and @rng.chance(0.3) => ("raise h{@rng.below(@handlers)}", "")
    7 => ("wake t{@rng.below(@tasks)}", "")
    8 => {
      @labels += 1
      ("input r1 | blt r1, 0x80000000, skip{@labels}", "skip{@labels}:")
    }
    else => if first_callee < functions {
      ("call f{@rng.between(first_callee, functions - 1)}", "")
    } else {
      ("xor r3, r3, sp", "")
    }
  }
}
