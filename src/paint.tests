import ./machine { Settings }
import ./shorthand

// Returns the painted reading, and each blind spot's position, depth and cause.
fn painted(body: Str, fill: u8 = 0xa5) -> (Int, List<(Int, Int, Cause)>) {
  program = shorthand.assemble("task main priority 1 stack 0 | {body}")
  reading = read(program, machine.run(program, Settings { cycles: 99, fill }).board, 0, fill)
  (reading.painted, reading.blind_spots.map(spot => (Int(spot.pc), Int(spot.depth), spot.cause)))
}

test "paint is right when the deepest byte is written" {
  expect painted("halt") == (0, [])
  expect painted("reserve 64 | storeb r0, [sp] | halt") == (64, [])
}

test "paint misses the unused end of each buffer" {
  expect painted("reserve 32 | release 32 | reserve 64 | storeb r0, [sp + 54] | halt")
    == (10, [(2, 64, :never_written), (0, 32, :never_written)])
}

test "paint misses values that equal the fill" {
  expect painted("push 1 | push 0xa5a5a5a5 | halt") == (4, [(1, 8, :equals_fill)])
  expect painted("push 0x12a5 | halt") == (3, [(0, 4, :equals_fill)])
  expect painted("reserve 8 | store r0, [sp] | halt", 0) == (0, [(0, 8, :equals_fill)])
}

test "paint of zeros misses saved registers that are zero" {
  expect painted("raise h | halt | interrupt h priority 1 | ret", 0) == (4, [(2, 20, :equals_fill)])
}
