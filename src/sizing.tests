import ./assembler
import ./machine { Settings }
import ./paths
import ./shorthand
import ./winding

// Returns (reached, worst, the names in the nest) for each stack.
fn sized(text: Str) -> List<(u32, u32, Text)> {
  program = shorthand.assemble(text)
  board = machine.run(program, Settings { cycles: 300 }).board
  estimates(program, board, :margin(0)).map(estimate => {
    names: List<Text> = estimate.nest.map(peak => program.name(peak.context))
    (estimate.reached, estimate.worst, names.join(" "))
  })
}

// These use 28 and 36 bytes, long after the tasks have finished.
const handlers = """
  interrupt low priority 1 every 100 | reserve 8 | release 8 | ret
  interrupt high priority 2 every 130 | reserve 16 | release 16 | ret
  """

test "peaks that never met are stacked" {
  expect sized("task a priority 1 stack 0 | reserve 40 | release 40 | ret | {handlers}")
    == [(40, 104, "a low high")]
}

test "each task's masks decide what can land on its stack" {
  expect sized("""
    task a priority 1 stack 0 | mask high | reserve 40 | release 40 | unmask all | ret
    task b priority 1 stack 0 | mask all | reserve 40 | release 40 | unmask all | ret
    task c priority 1 stack 0 | mask all | reserve 40 | unmask all | release 40 | ret
    {handlers}
    """)
    == [(40, 68, "a low"), (40, 64, "b low high"), (40, 104, "c low high")]
}

test "an interrupt stack takes the handlers off the tasks' stacks" {
  expect sized(
    "interrupt_stack 0 | task a priority 1 stack 0 | reserve 40 | release 40 | ret | {handlers}"
  ) == [(40, 40, "a"), (36, 64, "low high")]
}

test "a handler can be interrupted before its first instruction masks anything" {
  expect sized("""
    task a priority 1 stack 0 | ret
    interrupt low priority 1 every 100 | mask all | reserve 8 | release 8 | ret
    interrupt high priority 2 every 130 | ret
    """)
    == [(28, 40, "a low high")]
}

test "a handler that never ran still has its registers saved" {
  expect sized("task a priority 1 stack 0 | ret | interrupt idle priority 1 | reserve 80 | halt")
    == [(0, 20, "a idle")]
}

// Returns each stack's bound and its suggested size, with a margin of 50%.
fn bounded(text: Str) -> List<(Size?, Int)> {
  program = shorthand.assemble(text)
  board = machine.run(program, Settings { cycles: 300 }).board
  estimates(program, board, :margin(50), paths.of(program)).map(estimate => {
    (if estimate.bound is :known(_, bytes) { bytes } else { none }, estimate.suggested)
  })
}

const skips_40 = "beq r0, 0, out | reserve 40 | release 40 | out: ret"
const skips_obstacle = "beq r0, 0, out | call r0 | out: ret"

test "a bound stacks the peaks of paths that didn't run, and sets the suggested size" {
  text = "task a priority 1 stack 0 | {skips_40} | interrupt h priority 1 | {skips_40}"
  expect bounded(text) == [(100, 152)]
  expect bounded("interrupt_stack 0 | {text}") == [(40, 60), (60, 92)]
  expect bounded("interrupt_stack 0 | task a priority 1 stack 0 | ret") == [(0, 0), (0, 0)]
}

test "a task's obstacle only takes away its own stack's bound" {
  text = """
    task a priority 1 stack 0 | {skips_obstacle} | task b priority 1 stack 0 | {skips_40}
    interrupt h priority 1 | ret
    """
  expect bounded(text) == [(none, 32), (60, 92)]
  expect bounded("interrupt_stack 0 | {text}") == [(none, 0), (40, 60), (20, 32)]
}

test "a handler's obstacle takes away the bound of every stack that handlers use" {
  text = """
    task a priority 1 stack 0 | ret | task b priority 1 stack 0 | {skips_40}
    interrupt h priority 1 | {skips_obstacle}
    """
  expect bounded(text) == [(none, 32), (none, 32)]
  expect bounded("interrupt_stack 0 | {text}") == [(0, 0), (40, 60), (none, 32)]
}

test "no run has a worst case above the bound" (firmware_seed: u64, seed: u64) {
  set_time_limit(120s)
  program = assembler.assemble(winding.firmware_text(firmware_seed))
  board = machine.run(program, Settings { cycles: each(7, 100, 20_000), seed }).board
  all_bounds = bounds.of(program, paths.of(program))
  for stack, estimate in estimates(program, board, :margin(0)) {
    if all_bounds[stack] is :known(_, bytes) { expect estimate.worst <= bytes }
  }
}
