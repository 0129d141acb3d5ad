import ./assembler
import ./machine { Settings }

// Returns (reached, worst, the names in the nest) for each stack. Statements are separated by `|`.
fn sized(text: Str) -> List<(u32, u32, Text)> {
  program = assembler.assemble(text.replace("|", "\n"))
  board = machine.run(program, Settings { cycles: 300 }).board
  estimates(program, board, 0).map(estimate => {
    names: List<Text> = estimate.nest.map(peak => program.name(peak.context))
    (estimate.reached, estimate.worst, names.join(" "))
  })
}

// These use 28 and 36 bytes, long after the tasks have finished.
const handlers = """
  interrupt low priority 1 every 100 | reserve 8 | release 8 | ret
  interrupt high priority 2 every 130 | reserve 16 | release 16 | ret
  """

test "peaks that never met are stacked" {
  expect sized("task a priority 1 stack 0 | reserve 40 | release 40 | ret | {handlers}")
    == [(40, 104, "a low high")]
}

test "each task's masks decide what can land on its stack" {
  expect sized("""
    task a priority 1 stack 0 | mask high | reserve 40 | release 40 | unmask all | ret
    task b priority 1 stack 0 | mask all | reserve 40 | release 40 | unmask all | ret
    task c priority 1 stack 0 | mask all | reserve 40 | unmask all | release 40 | ret
    {handlers}
    """)
    == [(40, 68, "a low"), (40, 64, "b low high"), (40, 104, "c low high")]
}

test "an interrupt stack takes the handlers off the tasks' stacks" {
  expect sized(
    "interrupt_stack 0 | task a priority 1 stack 0 | reserve 40 | release 40 | ret | {handlers}"
  ) == [(40, 40, "a"), (36, 64, "low high")]
}

test "a handler can be interrupted before its first instruction masks anything" {
  expect sized("""
    task a priority 1 stack 0 | ret
    interrupt low priority 1 every 100 | mask all | reserve 8 | release 8 | ret
    interrupt high priority 2 every 130 | ret
    """)
    == [(28, 40, "a low high")]
}

test "a handler that never ran still has its registers saved" {
  expect sized("task a priority 1 stack 0 | ret | interrupt idle priority 1 | reserve 80 | halt")
    == [(0, 20, "a idle")]
}

test with_margin {
  100, 0  => 100
  100, 1  => 104
  100, 20 => 120
  0, 1000 => 0
}
