import ./shorthand
import ./source { SourceError }

// Runs a task as far as its `halt`, and returns r0.
fn r0_after(body: Str) -> u32 {
  program = shorthand.assemble("data cell 8 | task main priority 1 stack 0 | {body}")
  var board = Board(program, 0xa5, 1), registers = [u32(0); 10]
  var thread = Thread(program, board.gauge.track(:task(0), 0), 0)
  _ = run(program, edit thread, edit registers, edit board, 100_000)
  expect program.code[thread.pc].op is :system(:halt)
  registers[0]
}

test "arithmetic is unsigned, and wraps" {
  expect r0_after("mov r1, -1 | add r0, r1, 3 | halt") == 2
  expect r0_after("sub r0, r0, 1 | halt") == 0xffff_ffff
  expect r0_after("mov r1, 0x10001 | mul r0, r1, r1 | halt") == 0x2_0001
  expect r0_after("mov r1, -2 | div r0, r1, 2 | halt") == 0x7fff_ffff
  expect r0_after("mov r1, 17 | rem r0, r1, 5 | halt") == 2
  expect r0_after("mov r1, 12 | and r0, r1, 10 | or r0, r0, 9 | xor r0, r0, 3 | halt") == 10
  expect r0_after("mov r1, -1 | shl r0, r1, 28 | shr r0, r0, 4 | halt") == 0x0f00_0000
  expect r0_after("mov r1, -1 | shl r0, r1, 32 | shr r1, r1, 32 | or r0, r0, r1 | halt") == 0
}

test "branches compare without a sign" (left: u32, right: u32) {
  for (name, is_taken) in [
    ("beq", left == right),
    ("bne", left != right),
    ("blt", left < right),
    ("bge", left >= right),
  ] {
    expect r0_after("mov r1, {left} | {name} r1, {right}, yes | halt | yes: mov r0, 1 | halt")
      == u32(Int(is_taken))
  }
}

test "loads and stores reach data and locals" {
  expect r0_after("mov r1, 0x1234 | store r1, [cell + 4] | loadb r0, [cell + 5] | halt") == 0x12
  expect r0_after("reserve 8 | mov r1, 0x177 | storeb r1, [sp + 4] | load r0, [sp + 4] | halt")
    == 0xa5a5_a577
  expect r0_after("push 1 | push 2 | push 3 | release 4 | pop r0 | halt") == 2
}

test "a function can recurse, and be called through a pointer" {
  expect r0_after("""
    mov r0, 5 | mov r1, factorial | call r1 | halt
    func factorial
    beq r0, 1, done | push r0 | sub r0, r0, 1 | call factorial | pop r1 | mul r0, r0, r1
    done: ret
    """)
    == 120
}

// Twice has this many calls of `f` in progress, which may recurse through `g`.
fn recursion(calls: Int, depth: Int, callee: Str) -> Text {
  """
    mov r0, {calls} | call f | mov r0, {calls} | call f | halt
    func f depth {depth} | sub r0, r0, 1 | bne r0, 0, more | ret | more: call {callee} | ret
    func g | call f | ret
    """
}

test "a function can have as many calls in progress as its depth, and no more" {
  (depth, callee) = (each(1, 2, 255), each("f", "g"))
  expect r0_after(recursion(depth, depth, callee)) == 0
  expect r0_after(recursion(depth + 1, depth, callee)) fails Fault.too_many_calls
}

test "a call can go to any function that it lists, and to no other" {
  functions = "func f | mov r0, 1 | ret | func g | mov r0, 2 | ret | func h | ret"
  expect r0_after("mov r1, f | call r1 to f g | halt | {functions}") == 1
  expect r0_after("mov r1, g | call r1 to f, g, f | halt | {functions}") == 2
  expect r0_after("mov r1, h | call r1 to f g | halt | {functions}") fails Fault.unlisted_callee
  expect r0_after("call h to f g | halt | {functions}") fails SourceError { line: 3, .. }
  expect r0_after("call r1 to f g | halt | {functions}") fails Fault.not_a_function
}

test "each mistake is a fault" {
  expect r0_after("div r0, r0, 0 | halt") fails Fault.division_by_zero
  expect r0_after("rem r0, r0, 0 | halt") fails Fault.division_by_zero
  expect r0_after("store r0, [sp - 4] | halt") fails Fault.unreserved_memory
  expect r0_after("call 0 | halt") fails Fault.not_a_function
  expect r0_after("call f + 1 | halt | func f | ret | ret") fails Fault.not_a_function
  expect r0_after("call f | halt | func f | call f | ret") fails Fault.stack_exhausted
  expect r0_after("push 0 | call f | halt | func f | pop r0 | ret") fails Fault.frame_underflow
  expect r0_after("call f | halt | func f | push 0 | ret") fails Fault.unbalanced_return
  expect r0_after(
    "call f | halt | func f | store r0, [sp] | ret"
  ) fails Fault.return_address_overwritten
}
