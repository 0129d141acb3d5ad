import ./assembler

const handlers = "interrupt low priority 1 | ret | interrupt high priority 2 | ret"

// Gives each peak of a task or handler as its mask, and the line and bytes of each frame.
// Statements are separated by `|`.
fn peaks_of(text: Str, context: Context) -> Text {
  program = assembler.assemble(text.replace("|", "\n"))
  found = of(program)
  own = found.peaks.filter(peak => peak.context == context).sorted_by(peak => peak.mask)
  own
    .map(peak => {
      frames =
        found.frames(peak).filter_map(frame => "{program.origins[try frame.pc].line}:{frame.bytes}")
      "[{peak.mask}] {frames.join(" ")}"
    })
    .join(", ")
}

// The first statement is on line 2.
fn task_peaks(body: Str) -> Text {
  peaks_of("task main priority 1 stack 0 | {body} | {handlers}", :task(0))
}

test "a path goes either way at a branch, and only one way at a jump" {
  expect task_peaks("beq r0, r0, out | push 0 | pop r0 | out: ret") == "[0] 3:4"
  expect task_peaks("bne r0, r0, deep | ret | deep: reserve 8 | halt") == "[0] 4:8"
  expect task_peaks("jump out | push 0 | out: halt | push 0 | halt") == "[0] 2:0"
}

test "a mask follows a path into calls, out of them and around loops" {
  expect task_peaks("mask low | call f | reserve 40 | halt | func f | mask high | unmask low | ret")
    == "[0] 2:0, [1] 3:0 7:4, [2] 4:40, [3] 3:0 7:4"
  expect task_peaks("mask low | top: push 0 | pop r0 | unmask low | jump top") == "[0] 3:4, [1] 3:4"
}

test "a path is only dropped for one that masks no more than it does" {
  expect task_peaks("top: push 0 | pop r0 | mask low | jump top") == "[0] 2:4, [1] 4:0"
  expect task_peaks("mask high | beq r0, 0, out | setmask 1 | out: push 0 | halt")
    == "[0] 2:0, [1] 5:4, [2] 5:4"
}

test "a `setmask` is exact, unless it uses a register" {
  expect task_peaks("setmask 0x10006 | push 0 | halt") == "[0] 2:0, [2] 3:4"
  expect task_peaks("mask all | push 0 | setmask r0 + 1 | halt") == "[0] 4:4, [3] 3:4"
}

test "a path enters each function that a call lists, and only goes on if one returns" {
  functions = "func f | ret | func g | push 0 | halt"
  expect task_peaks("call f to f g | halt | {functions}") == "[0] 2:0 7:8"
  expect task_peaks("call r0 to g | reserve 40 | halt | {functions}") == "[0] 2:0 8:8"
  expect task_peaks("call r0 to g f | reserve 40 | halt | {functions}") == "[0] 3:40"
}

test "a path ends before a call that would break a depth" {
  expect task_peaks("call f | reserve 40 | halt | func f depth 3 | call f | reserve 80 | halt")
    == "[0] 2:0 6:4 6:4 6:4"
  text = "call f | halt | func f depth N | beq r0, 0, out | call f | reserve 80 | halt | out: ret"
  expect task_peaks(text.replace("N", "1")) == "[0] 2:0 5:4"
  expect task_peaks(text.replace("N", "3")) == "[0] 2:0 6:4 7:84"
}

test "of equal points on a path, the peak is the first" {
  expect task_peaks("call f | call f | push 0 | halt | func f | ret") == "[0] 2:0 7:4"
  expect task_peaks("push 0 | mask low | unmask low | halt") == "[0] 2:4, [1] 3:4"
}

test "a handler's mask only has the lines that outrank it" {
  text = """
    task main priority 1 stack 0 | call f | halt | interrupt own priority 1 | call f | ret
    func f | mask low | push 0 | unmask low | mask all | pop r0 | ret | {handlers}
    """
  expect peaks_of(text, :handler(0)) == "[0] 5:0 9:8, [4] 5:0 11:8"
}

test "what's obstructed has no peaks" { expect task_peaks("top: push 0 | jump top") == "" }

test "a peak can be larger than a word can count" {
  frame = "reserve 65536 | ".repeat(300)
  program = assembler.assemble(
    "task main priority 1 stack 0 | call f | ret | func f depth 255 | {frame}call f | halt".replace(
      "|",
      "\n",
    )
  )
  expect of(program).peaks.map(peak => peak.bytes) == [255 * (4 + 300 * 65536)]
}
