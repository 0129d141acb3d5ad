// Writes small random firmware that's mostly control flow. Its routines come in any order, and any
// of them can skip code, get stuck or halt. It never crashes.
import random { Rng }

const functions = 3

pub fn firmware_text(seed: u64) -> Text {
  var rng = random.new(seed), headers = List<Text>()
  for number in 0..rng.between(1, 2) { headers.push("task t{number} priority 1 stack 999") }
  for line in 0..rng.between(1, 3) {
    timer = "every {rng.between(8, 40)} first {rng.below(25)}"
    headers.push("interrupt h{line} priority {rng.between(1, 3)} {timer}")
  }

  for number in 0..functions { headers.push("func f{number}") }
  rng.shuffle(edit headers)

  var text: Text = if rng.chance(0.3) { "interrupt_stack 999\n" } else { "" }
  for header in headers { text.add("{header}\n{body(edit rng)}") }

  text
}

fn body(edit rng: Rng) -> Text {
  steps = rng.between(0, 5)
  var text = ""
  for step in 0..steps {
    later = "step{rng.between(step + 1, steps)}"
    callee = "f{rng.below(functions)}"
    statements: Text = match rng.below(8) {
      0 | 1 => "input r0\nblt r0, 0x80000000, {later}"
      2 => "jump {later}"
      3 => "call {callee}"
      4 => "mov r1, {callee}\ncall r1"
      5 => "reserve 8\nrelease 8"
      6 => "mask all\nunmask all"
      else => "\n; a comment\nadd r2, r2, 1"
    }

    text.add("step{step}:\n{statements}\n")
  }

  ending: Text = match rng.below(10) {
    0 => "halt"
    1 => "jump step{steps}"
    else => "ret"
  }

  "{text}step{steps}: {ending}\n"
}
