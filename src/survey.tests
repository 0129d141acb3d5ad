import random
import ./assembler
import ./plain
import ./policy { Percent }
import ./shorthand

fn surveyed(text: Str) -> Survey {
  of(shorthand.assemble(text), Settings { cycles: 200 }, :margin(10))
}

// This reaches 40 bytes, and could reach 60. With its margin, it needs 68.
fn with_stack(declared: Int) -> Survey {
  surveyed(
    "task a priority 1 stack {declared} | reserve 40 | release 40 | ret | interrupt h priority 1 every 99 | ret"
  )
}

test "a stack fits once it has the suggested size" {
  fits = [39, 40, 59, 60, 67, 68].map(declared => with_stack(declared).stacks[0].fit())
  expect fits
    == [:overflowed, :can_overflow, :can_overflow, :short_of_margin, :short_of_margin, :fits]
  expect with_stack(68).passes() and not with_stack(67).passes()
}

// This reaches 20 bytes and could reach 28, but has a path that needs 60, or 68 with its margin.
fn with_bound(declared: Int, skipped: Str) -> Survey {
  text = """
    task a priority 1 stack {declared} | reserve 8 | beq r0, 0, out | {skipped} | out: release 8 | ret
    interrupt h priority 1 every 99 | ret
    """
  of(shorthand.assemble(text), Settings { cycles: 200 }, :margin(10), seeks_bounds: true)
}

test "a stack with a bound fits once it has that and the margin" {
  found = [19, 20, 27, 28, 59, 60, 67, 68].map(
    declared => with_bound(declared, "reserve 32 | release 32")
  )
  expect found.map(survey => survey.stacks[0].fit()) == [
    :overflowed,
    :can_overflow,
    :can_overflow,
    :may_overflow,
    :may_overflow,
    :short_of_margin,
    :short_of_margin,
    :fits,
  ]
  expect found.find_where(survey => survey.passes()) == 7
}

test "a stack with no bound never passes" { expect not with_bound(0xffff_ffff, "call r0").passes() }

test "a task or handler that never ran fails the survey" {
  found = surveyed("""
    task busy priority 2 stack 99 | spin: jump spin
    task starved priority 1 stack 99 | ret
    interrupt silent priority 1 | ret
    """)
  expect found.never_ran == [:task(1), :handler(0)] and not found.passes()
}

test "skipped code is listed, and doesn't fail the survey" {
  found = surveyed(
    "task a priority 1 stack 99 | reserve 0 | halt | call f | ret | func f | push 1 | pop r0 | ret"
  )
  expect found.skipped == [Skipped { context: :task(0), instructions: [2, 3] }]
  expect found.never_called == [4] and found.passes()
}

test "a function is called once its `call` has run, even if the run ends there" {
  program = assembler.assemble("task a priority 1 stack 4\ncall f\nret\nfunc f\nmov r0, 1\nret")
  found = of(program, Settings { cycles: 1 }, :margin(0))
  expect found.skipped == [Skipped { context: :task(0), instructions: [1, 2, 3] }]
  expect found.never_called == []
}

test "what a handler ran doesn't count for the task whose stack it's on" {
  found = surveyed("""
    task a priority 1 stack 99 | call f | raise h | ret
    interrupt h priority 1 | mov r0, 1 | call f | ret
    func f | beq r0, 0, out | mov r0, 2 | out: ret
    """)
  expect found.skipped == [
    Skipped { context: :task(0), instructions: [8] },
    Skipped { context: :handler(0), instructions: [] },
  ]
}

test "a `halt` only finishes the handler that ran it, and a function's `ret` finishes none" {
  found = surveyed("""
    task a priority 1 stack 99 | raise low | ret
    interrupt low priority 1 | call f | raise high | ret
    interrupt high priority 2 | halt
    func f | ret
    """)
  expect found.never_finished == [:handler(0)] and not found.passes()
}

// Returns a survey of firmware whose handler needs 420 bytes, from cycle 50 on.
fn cut_short(more: Str, cycles: Int) -> Survey {
  text = """
    task a priority 1 stack 40 | spin: jump spin
    interrupt deep priority 1 every 50 | reserve 400 | release 400 | ret
    {more}
    """
  of(shorthand.assemble(text), Settings { cycles }, :margin(0))
}

test "a handler that was entered but got no further never ran" {
  found =
    each(cut_short("", 51), cut_short("interrupt storm priority 2 every 2 first 51 | ret", 1000))
  expect found.never_ran == [:handler(0)] and not found.passes()
}

// Each task and handler begins with its only `reserve`, so it has run just if that was measured.
test "whenever a run ends, what never ran is what had nothing measured" (seed: u64) {
  var rng = random.new(seed), text = ""
  body = "reserve 8\nrelease 8\nret\n"
  for number in 0..rng.between(1, 2) {
    text.add("task t{number} priority {rng.between(1, 2)} stack 999\n{body}")
  }

  for line in 0..rng.between(1, 3) {
    timer = "every {rng.between(1, 20)} first {rng.below(12)}"
    text.add("interrupt h{line} priority {rng.between(1, 3)} {timer}\n{body}")
  }

  program = assembler.assemble(text)
  for cycles in 1..=20 {
    found = of(program, Settings { cycles }, :margin(0))
    unmeasured = program.contexts().filter(context => {
      reserve = program.entry(context) + if context is :handler(_) { 1 } else { 0 }
      depths = List.filled_by(
        program.stacks.size,
        stack => found.measured.depths.deepest_at(stack, reserve),
      )
      depths.all(depth => depth is none)
    })

    expect found.never_ran == unmeasured
    finished = plain.run(text, cycles, 1, 0xa5).finished_handlers
    expect found.passes() == (unmeasured.is_empty() and finished.size == program.handlers.size)
  }
}

// Each handler has only one path, and they can all nest, so the stack that they need is known.
test "wherever a run ends, a stack that's too small for its handlers never passes" (seed: u64) {
  var rng = random.new(seed), handlers = "", needed = 0
  for line in 0..rng.between(1, 3) {
    bytes = 4 * rng.between(1, 100)
    timer = "every {rng.between(5, 40)} first {rng.below(20)}"
    delay = "mov r0, 1\n".repeat(rng.below(4))
    handlers.add("interrupt h{line} priority {line + 1} {timer}\n{delay}call f{line}\nret\n")
    handlers.add("func f{line}\nreserve {bytes}\nrelease {bytes}\nret\n")
    needed += 24 + bytes
  }

  program = assembler.assemble("task a priority 1 stack {needed - 1}\nret\n{handlers}")
  for cycles in 1..=50 {
    expect not of(program, Settings { cycles }, :margin(0)).passes()
  }
}

// The peaks never meet in the run, so together they can be far more than one stack can grow to.
test "firmware passes once it declares the sizes that were suggested" (seed: u64, margin: Percent) {
  var rng = random.new(seed), rest = some_stack_use(edit rng)
  for line in 0..rng.between(0, 8) {
    rest.add("interrupt h{line} priority {line + 1} every 999 first {10 + 10 * line}\n")
    rest.add(some_stack_use(edit rng))
  }

  first = with_sizes(List.filled(each(1, 2), 0), rest, margin)
  expect with_sizes(first.stacks.map(stack => stack.estimate.suggested), rest, margin).passes()
}

fn some_stack_use(edit rng: random.Rng) -> Text {
  bytes = 4 * rng.between(0, 16_000)
  "reserve {bytes}\nrelease {bytes}\nret\n"
}

// `sizes` has the task's, and then the interrupt stack's if there's one. `rest` is the task's code
// and the handlers.
fn with_sizes(sizes: List<Int>, rest: Str, margin: Percent) -> Survey {
  shared_stack = if sizes.get(1) is some(size) { "interrupt_stack {size}\n" } else { "" }
  text = "{shared_stack}task a priority 1 stack {sizes[0]}\n{rest}"
  of(assembler.assemble(text), Settings { cycles: 200 }, :margin(margin))
}
