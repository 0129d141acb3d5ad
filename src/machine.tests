import ./shorthand

// `call note` appends the digit in r0 to the number at `log`.
fn run_text(text: Str) -> Run {
  note = "func note | load r1, [log] | mul r1, r1, 10 | add r1, r1, r0 | store r1, [log] | ret"
  run(shorthand.assemble("data log 4 | {text} | {note}"), Settings { cycles: 1000 })
}

fn log_of(text: Str) -> u32 { run_text(text).board.memory.load(0xfffc) }

fn says(digit: Int) -> Text { "mov r0, {digit} | call note" }

test "only a higher priority interrupts a handler" {
  expect log_of("""
    task main priority 1 stack 0 | raise mid | {says(6)} | ret
    interrupt mid priority 2 | {says(1)} | raise low | raise peer | raise high | {says(3)} | ret
    interrupt low priority 1 | {says(5)} | ret
    interrupt peer priority 2 | {says(4)} | ret
    interrupt high priority 3 | {says(2)} | ret
    """)
    == 123456
}

test "a mask holds until whoever set it lifts it" {
  expect log_of("""
    task main priority 1 stack 0 | mask high | raise high | raise low | {says(2)}
      getmask r4 | mask all | setmask r4 | {says(3)} | unmask high | {says(5)} | ret
    interrupt low priority 1 | unmask all | {says(1)} | ret
    interrupt high priority 2 | {says(4)} | ret
    """)
    == 12345
}

test "a handler's own mask ends when it returns" {
  expect log_of("""
    task main priority 1 stack 0 | raise low | {says(3)} | ret
    interrupt low priority 1 | mask all | raise high | {says(1)} | ret
    interrupt high priority 2 | {says(2)} | ret
    """)
    == 123
}

test "a woken task takes over, but not in a critical section" {
  expect log_of("""
    task slow priority 1 stack 0 | mask all | wake fast | {says(2)} | unmask all | {says(4)} | ret
    task fast priority 2 stack 0 | {says(1)} | wait | {says(3)} | ret
    interrupt unused priority 1 | ret
    """)
    == 1234
}

test "r0 to r3 survive an interrupt, and the others are the handler's to save" {
  expect log_of("""
    task main priority 1 stack 0 | mov r3, 1 | mov r4, 2 | raise h
      mov r0, r3 | call note | mov r0, r4 | call note | ret
    interrupt h priority 1 | mov r3, 8 | mov r4, 9 | ret
    """)
    == 19
}

test "handlers use the interrupted task's stack, unless they have their own" {
  text = "task main priority 1 stack 0 | reserve 40 | wait | halt | interrupt h priority 1 every 90 | reserve 8 | release 8 | ret"
  expect run_text(text).board.memory.reached(0) == 68
  ram = run_text("interrupt_stack 0 | {text}").board.memory
  expect ram.reached(0) == 40 and ram.reached(1) == 28
}

test "a run ends at `halt` or at its limit" {
  expect run_text("task main priority 1 stack 0 | sleep 50 | halt").cycles == 52
  expect run_text("task main priority 1 stack 0 | spin: jump spin").cycles == 1000
  expect run_text("task main priority 1 stack 0 | ret").cycles == 1000
}

fn crash_of(task: Str, handler: Str) -> (Fault, Context, Int)? {
  _ = run_text(
    "task main priority 1 stack 0 | {task} | ret | interrupt h priority 1 | {handler} | ret"
  ) catch Crash(crash) {
    return (crash.fault, crash.context, crash.pc)
  }

  none
}

test "a crash says what was running, and where" {
  expect crash_of("raise h", "") is none
  expect crash_of("mask h | sleep 1", "") == (:stopped_while_masked, :task(0), 1)
  expect crash_of("mask h", "") == (:stopped_while_masked, :task(0), 1)
  expect crash_of("push 0", "") == (:unbalanced_return, :task(0), 1)
  expect crash_of("raise h", "wait") == (:handler_blocked, :handler(0), 3)
  expect crash_of("raise h", "pop r0") == (:frame_underflow, :handler(0), 3)
  expect crash_of("raise h", "push 0") == (:unbalanced_return, :handler(0), 4)
  expect crash_of("raise h", "store r0, [sp + 16]") == (:return_address_overwritten, :handler(0), 4)
  expect crash_of("reserve 65520 | raise h", "") == (:stack_exhausted, :handler(0), 3)
}

test "each task and handler has its own count of a function's calls" {
  expect log_of("""
    task a priority 1 stack 0 | call f | {says(2)} | ret
    task b priority 1 stack 0 | call f | {says(3)} | ret
    interrupt h priority 1 | mov r1, 1 | call f | {says(1)} | ret
    func f depth 1 | beq r1, 1, out | raise h | sleep 50 | out: ret
    """)
    == 1123
}
