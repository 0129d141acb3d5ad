import random
import ./shorthand

const handlers = "interrupt low priority 1 | ret | interrupt high priority 2 | ret"

// Gives each peak of a task or handler as its mask, and the line and bytes of each frame.
fn peaks_of(text: Str, context: Context) -> Text {
  program = shorthand.assemble(text)
  found = of(program)
  own = found.peaks.filter(peak => peak.context == context).sorted_by(peak => peak.mask)
  own
    .map(peak => {
      frames =
        found.frames(peak).filter_map(frame => "{program.origins[try frame.pc].line}:{frame.bytes}")
      "[{peak.mask}] {frames.join(" ")}"
    })
    .join(", ")
}

// The first statement is on line 2.
fn task_peaks(body: Str) -> Text {
  peaks_of("task main priority 1 stack 0 | {body} | {handlers}", :task(0))
}

test "a path goes either way at a branch, and only one way at a jump" {
  expect task_peaks("beq r0, r0, out | push 0 | pop r0 | out: ret") == "[0] 3:4"
  expect task_peaks("bne r0, r0, deep | ret | deep: reserve 8 | halt") == "[0] 4:8"
  expect task_peaks("jump out | push 0 | out: halt | push 0 | halt") == "[0] 2:0"
}

test "a mask follows a path into calls, out of them and around loops" {
  expect task_peaks("mask low | call f | reserve 40 | halt | func f | mask high | unmask low | ret")
    == "[0] 2:0, [1] 3:0 7:4, [2] 4:40, [3] 3:0 7:4"
  expect task_peaks("mask low | top: push 0 | pop r0 | unmask low | jump top") == "[0] 3:4, [1] 3:4"
}

test "a path is only dropped for one that masks no more than it does" {
  expect task_peaks("top: push 0 | pop r0 | mask low | jump top") == "[0] 2:4, [1] 4:0"
  expect task_peaks("mask high | beq r0, 0, out | setmask 1 | out: push 0 | halt")
    == "[0] 2:0, [1] 5:4, [2] 5:4"
}

test "a `setmask` is exact, unless it uses a register" {
  expect task_peaks("setmask 0x10006 | push 0 | halt") == "[0] 2:0, [2] 3:4"
  expect task_peaks("mask all | push 0 | setmask r0 + 1 | halt") == "[0] 4:4, [3] 3:4"
}

test "a path enters each function that a call lists, and only goes on if one returns" {
  functions = "func f | ret | func g | push 0 | halt"
  expect task_peaks("call f to f g | halt | {functions}") == "[0] 2:0 7:8"
  expect task_peaks("call r0 to g | reserve 40 | halt | {functions}") == "[0] 2:0 8:8"
  expect task_peaks("call r0 to g f | reserve 40 | halt | {functions}") == "[0] 3:40"
}

test "a path ends before a call that would break a depth" {
  expect task_peaks("call f | reserve 40 | halt | func f depth 3 | call f | reserve 80 | halt")
    == "[0] 2:0 6:4 6:4 6:4"
  text = "call f | halt | func f depth N | beq r0, 0, out | call f | reserve 80 | halt | out: ret"
  expect task_peaks(text.replace("N", "1")) == "[0] 2:0 5:4"
  expect task_peaks(text.replace("N", "3")) == "[0] 2:0 6:4 7:84"
}

test "of equal points on a path, the peak is the first" {
  expect task_peaks("call f | call f | push 0 | halt | func f | ret") == "[0] 2:0 7:4"
  expect task_peaks("push 0 | mask low | unmask low | halt") == "[0] 2:4, [1] 3:4"
}

test "a handler's mask only has the lines that outrank it" {
  text = """
    task main priority 1 stack 0 | call f | halt | interrupt own priority 1 | call f | ret
    func f | mask low | push 0 | unmask low | mask all | pop r0 | ret | {handlers}
    """
  expect peaks_of(text, :handler(0)) == "[0] 5:0 9:8, [4] 5:0 11:8"
}

test "what's obstructed has no peaks" { expect task_peaks("top: push 0 | jump top") == "" }

test "a peak can be larger than a word can count" {
  frame = "reserve 65536 | ".repeat(300)
  program = shorthand.assemble(
    "task main priority 1 stack 0 | call f | ret | func f depth 255 | {frame}call f | halt"
  )
  expect of(program).peaks.map(peak => peak.bytes) == [255 * (4 + 300 * 65536)]
}

const lines_used = 8

// Returns the paths of these routines, in a random order, and of a handler for each line.
fn shuffled_paths(edit rng: random.Rng, take routines: List<Text>) -> Paths {
  for line in 0..lines_used { routines.push("interrupt h{line} priority {line + 1} | ret") }
  rng.shuffle(edit routines)
  of(shorthand.assemble(routines.join("|")))
}

// Each block ends with a jump, so that they can go in any order.
fn shuffled_blocks(edit rng: random.Rng, take blocks: List<Text>) -> Text {
  rng.shuffle(edit blocks)
  blocks.join("|")
}

fn either_way(edit rng: random.Rng, one: Str, other: Str) -> Text {
  if rng.chance(0.5) {
    "beq r0, 0, {one} | jump {other}"
  } else {
    "bne r0, 0, {other} | jump {one}"
  }
}

// A line is unmasked on a branch or in a loop, and all of it may be in another loop. Every mask
// that is followed leaves a peak, so there should be one for each `unmask`, and one for the `mask`.
test "a mask that includes another goes no further, wherever the blocks are" (seed: u64) {
  var rng = random.new(seed), blocks: List<Text> = ["top: mask all | jump test0"]
  for line in 0..lines_used {
    blocks.push("test{line}: {either_way(edit rng, "on{line}", "test{line + 1}")}")
    blocks.push("on{line}: unmask h{line} | jump test{line + rng.below(2)}")
  }

  blocks.push("test{lines_used}: {if rng.chance(0.5) { "jump top" } else { "halt" }}")
  task = "task main priority 1 stack 0 | jump top | {shuffled_blocks(edit rng, blocks)}"
  found = shuffled_paths(edit rng, [task])
  expect found.peaks.count(peak => peak.context is :task(_)) == lines_used + 1
}

// Returns how many points are kept for a chain of functions that each may mask a line while they
// call the next. The last calls `leaves` functions that mask nothing.
fn points_for_chain(seed: u64, leaves: Int) -> Size {
  var rng = random.new(seed)
  var routines: List<Text> = ["task main priority 1 stack 0 | call c0 | ret"]
  for line in 0..lines_used {
    blocks: List<Text> = [
      "masked: mask h{line} | call c{line + 1} | unmask h{line} | ret",
      "plain: call c{line + 1} | ret",
    ]
    branch = either_way(edit rng, "masked", "plain")
    routines.push("func c{line} | {branch} | {shuffled_blocks(edit rng, blocks)}")
  }

  calls: List<Text> = List.filled_by(leaves, leaf => "call f{leaf} |")
  routines.push("func c{lines_used} | {calls.join("")} ret")
  for leaf in 0..leaves { routines.push("func f{leaf} | push r4 | pop r4 | ret") }
  shuffled_paths(edit rng, routines).points.size
}

test "a function that leaves masks alone is searched once, whatever its callers mask" (
  seed: u64,
  other_seed: u64,
) {
  expect points_for_chain(seed, 6) == points_for_chain(other_seed, 1) + 5
}
