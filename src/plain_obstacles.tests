// A slow, obvious search for obstacles, to test the real one against. It reads the source's words.
import ./firmware { Context }
import ./listing { Listing, code_start }

// Obstacles on one line are listed in this order.
pub table PlainKind | words: Str {
  size_in_register  | "size in a register"
  unknown_target    | "unknown target"
  recursion         | "recursion"
  unbalanced_stack  | "unbalanced stack"
}

pub data PlainObstacle { line: Int, kind: PlainKind, routine: Text }

pub fn entry(program: Listing, context: Context) -> Int {
  match context {
    :task(number) => program.tasks[number].entry
    :handler(line) => program.handlers[line].entry
  }
}

// Adds up a value, unless it has a register.
pub fn constant(program: Listing, words: [Text]) -> Int? {
  var sum = 0
  for at, word in words {
    if word is "+" | "-" { continue }
    if word is "r0" | "r1" | "r2" | "r3" | "r4" | "r5" | "r6" | "r7" | "sp" { return none }
    term = program.values.get(word) else listing.number(word)
    sum += if at > 0 and words[at - 1] == "-" { -term } else { term }
  }

  sum.floor_mod(1 << 32)
}

// The bytes that an instruction puts on the stack, unless a register has them.
pub fn growth(program: Listing, pc: Int) -> Int? {
  words = program.code[pc].words
  match words[0] {
    "push" => 4
    "pop" => -4
    "reserve" => constant(program, words[1..])
    "release" => -(try constant(program, words[1..]))
    else => 0
  }
}

// Where control can go next in the same routine.
pub fn next(program: Listing, pc: Int) -> List<Int> {
  line = program.code[pc]
  match line.words {
    ["ret" | "halt"] => []
    ["jump", label] => [program.labels[(line.routine, label)]]
    ["beq" | "bne" | "blt" | "bge", ..] => [
      pc + 1,
      program.labels[(line.routine, line.words[line.words.size - 1])],
    ]
    else => [pc + 1]
  }
}

// The start of each function that an instruction is known to call.
pub fn callees(program: Listing, pc: Int) -> List<Int> {
  line = program.code[pc]
  if line.words[0] != "call" { return [] }
  if not line.callees.is_empty() {
    return line.callees.map(name => program.values[name] - code_start)
  }

  address = constant(program, line.words[1..]) else return []
  if program.functions.has(address) { [address - code_start] } else { [] }
}

// All the code that can be reached from these places, if every call returns.
fn reachable(program: Listing, starts: [Int]) -> List<Int> {
  var found = Set.of(starts), done = 0
  while done < found.size {
    pc = copy found.key_at(done)
    found.extend(next(program, pc) + callees(program, pc))
    done += 1
  }

  found.keys()
}

// Returns each obstacle that any task or handler can reach, in the report's order.
pub fn listed(program: Listing) -> List<PlainObstacle> {
  found = Set.of(program.contexts().flat_map(context => of(program, context)))
  found.keys().sorted_by(obstacle => (obstacle.line, Int(obstacle.kind)))
}

pub fn is_obstructed(program: Listing, context: Context) -> Bool {
  not of(program, context).is_empty()
}

// Returns the obstacles that one task or handler can reach.
fn of(program: Listing, context: Context) -> List<PlainObstacle> {
  code = reachable(program, [entry(program, context)])
  var found = List<PlainObstacle>()
  for own in code.group_by(pc => program.code[pc].routine).values() {
    (start, routine) = (own[0], program.code[own[0]].routine)
    for pc in own {
      line = program.code[pc]
      if growth(program, pc) is none {
        found.push(PlainObstacle { line: line.number, kind: :size_in_register, routine })
      }

      if line.words[0] == "call" and callees(program, pc).is_empty() {
        found.push(PlainObstacle { line: line.number, kind: :unknown_target, routine })
      }
    }

    declared_at = program.declared_at[routine]
    called: List<Int> = own.flat_map(pc => callees(program, pc))
    if reachable(program, called.filter(callee => callee != start)).has(start)
        or (called.has(start) and not program.depths.has(routine)) {
      found.push(PlainObstacle { line: declared_at, kind: :recursion, routine })
    }

    var frames = Map<Int, Int>()
    if own.all(pc => growth(program, pc) is not none)
        and is_unbalanced(program, start, 0, edit frames) {
      found.push(PlainObstacle { line: declared_at, kind: :unbalanced_stack, routine })
    }
  }

  found
}

fn is_unbalanced(program: Listing, pc: Int, frame: Int, edit frames: Map<Int, Int>) -> Bool {
  if frames.get(pc) is some(earlier) { return earlier != frame }
  frames[pc] = frame
  bytes = growth(program, pc) else panic("the routine's sizes are known")
  if frame + bytes < 0 or bytes % 4 != 0 or bytes > 65536 or bytes < -65536 { return true }
  if program.code[pc].words[0] == "ret" and frame > 0 { return true }
  next(program, pc).any(later => is_unbalanced(program, later, frame + bytes, edit frames))
}
