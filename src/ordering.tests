import ./assembler
import ./shorthand

// Lists the instructions of a task by their positions, in order of rank.
fn in_order(body: Str) -> Text {
  found = ranks(shorthand.assemble("task main priority 1 stack 0 | {body}").code)
  names: List<Text> = List.filled_by(found.size, rank => "{found.find(rank) else -1}")
  names.join(" ")
}

test "code that only goes forward keeps the file's order" {
  expect in_order("beq r0, 0, a | beq r0, 1, b | ret | a: ret | b: ret | halt") == "0 1 2 3 4 5"
}

test "a block comes before the code that it jumps back to" {
  expect in_order("beq r0, 0, on | back: wait | ret | on: wait | jump back") == "0 3 4 1 2"
}

test "a whole loop comes before what follows it, even inside another" {
  expect in_order("top: beq r0, 0, on | wait | ret | on: wait | jump top") == "0 3 4 1 2"
  expect in_order("a: wait | b: beq r0, 0, on | beq r0, 1, a | ret | on: jump b") == "0 1 4 2 3"
}

test "however tangled the branches are, each instruction has a rank of its own" (
  targets: List<u8>,
) {
  var text = "task main priority 1 stack 0\n"
  for at, target in targets {
    jump = if target % 3 == 0 { "jump" } else { "beq r0, 0," }
    text.add("at{at}: {jump} at{Int(target) % targets.size}\n")
  }

  found = ranks(assembler.assemble("{text}ret").code)
  expect found.sorted() == List.filled_by(targets.size + 1, rank => rank)
}
