import ./assembler
import ./generated
import ./listing
import ./plain_obstacles
import ./shorthand
import ./winding

// The first statement is on line 2.
fn obstacles_in(body: Str) -> Text {
  program = shorthand.assemble("task main priority 1 stack 0 | {body}")
  of(program).found.map(obstacle => "{obstacle.line} {obstacle.kind.name}").join(", ")
}

test obstacles_in {
  "reserve r0 | release sp | ret"                        => "2 size_in_register, 3 size_in_register"
  "reserve r0 | pop r0 | reserve 3 | ret"                => "2 size_in_register"
  "push r0 | setmask r0 | pop r0 | ret"                  => ""
  "call r0 + f | ret | func f | ret"                     => "2 unknown_target"
  "call 0 | call f + 1 | ret | func f | ret | ret"       => "2 unknown_target, 3 unknown_target"
  "call f + 1 | ret | func f | ret | func g | push 0 | ret" => "6 unbalanced_stack"
  "call r0 to f | call f to f | ret | func f | ret"      => ""
  "call r0 + f to g | ret | func f | pop r0 | ret | func g | ret" => ""
  "call f | ret | func f | call f | ret"                 => "4 recursion"
  "call f | ret | func f | call r0 to f | push 0 | ret"  => "4 recursion, 4 unbalanced_stack"
  "call f | ret | func f depth 1 | call f | ret"         => ""
  "call f | ret | func f depth 2 | call g | ret | func g depth 2 | call f | ret" => "4 recursion, 7 recursion"
  "call f | ret | func f | call g | ret | func g | ret | call f | ret" => ""
  "beq r0, 0, out | push 0 | out: halt"                  => "1 unbalanced_stack"
  "top: push 0 | jump top"                               => "1 unbalanced_stack"
  "reserve 4 | release 8 | reserve 4 | ret"              => "1 unbalanced_stack"
  "push 0 | call f | halt | func f | pop r0 | halt"      => "5 unbalanced_stack"
  "push 0 | ret"                                         => "1 unbalanced_stack"
  "push 0 | halt"                                        => ""
  "reserve 2 | reserve 2 | halt"                         => "1 unbalanced_stack"
  "reserve 65536 | reserve 65536 | release 65536 | halt" => ""
  "reserve 65540 | halt"                                 => "1 unbalanced_stack"
  "reserve 65536 | push 0 | release 65540 | ret"         => "1 unbalanced_stack"
  "ret | interrupt h priority 1 | push 0 | ret"          => "3 unbalanced_stack"
  "jump out | call r0 | out: halt | reserve r0 | ret | func f | call f | ret" => ""
  "call f | call r0 | ret | func f | halt"               => "3 unknown_target"
  "pop r0 | call r0 | ret"                               => "1 unbalanced_stack, 3 unknown_target"
}

test "an obstacle is listed once, and obstructs just those that can reach it" {
  found = of(shorthand.assemble("""
    task a priority 1 stack 0 | call f | call g | ret
    task b priority 1 stack 0 | ret
    interrupt clear priority 1 | ret
    interrupt h priority 1 | call f | ret
    func f | call g | ret
    func g | call r0 | ret
    """))
  expect found.found.map(obstacle => obstacle.line) == [16]
  expect found.obstructed == [:task(0), :handler(1)]
}

test "the obstacles are those that a plain search finds" (seed: u64) {
  text = each(winding.firmware_text(seed), generated.firmware_text(seed, is_reckless: true))
  (program, plain) = (assembler.assemble(text), listing.read(text))
  found = of(program)
  expect found.obstructed
    == program.contexts().filter(context => plain_obstacles.is_obstructed(plain, context))

  expected = plain_obstacles.listed(plain)
  expect found.found.map(obstacle => {
    (obstacle.line, obstacle.kind.name, program.origins[obstacle.routine].routine)
  }) == expected.map(obstacle => (obstacle.line, obstacle.kind.name, obstacle.routine))
}

test "winding firmware has every kind of obstacle, but mostly none" {
  found =
    List.filled_by(200, seed => of(assembler.assemble(winding.firmware_text(u64(seed)))).found)
  expect found.count(some_found => some_found.is_empty()) > 120
  for kind in Kind.all {
    expect found.any(listed => listed.any(obstacle => obstacle.kind == kind))
  }
}
