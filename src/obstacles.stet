// Finds whatever keeps the code of a task or handler from having a bound.
import graph { Graph }
import ./firmware { Context, Firmware, Instruction, Pc }
import ./flow

// Obstacles on one line are listed in this order.
pub table Kind     | description: Str {
  size_in_register | "size in a register"
  unknown_target   | "unknown target"
  recursion        | "recursion"
  unbalanced_stack | "unbalanced stack"
}

// `routine` is the start of the routine that it's in.
pub data Obstacle { routine: Pc, line: Int, kind: Kind }

pub data Obstacles {
  // Each one that any task or handler can reach, in the order that they're reported.
  found: List<Obstacle>,
  // The tasks and handlers that can reach one.
  obstructed: List<Context>,
}

pub fn of(program: Firmware) -> Obstacles {
  // The graph has a node for each position, but only the start of a routine has edges.
  var found = List<Obstacle>(), calls = Graph.new()
  for pc, origin in program.origins {
    if pc == origin.routine_start { calls.add_all(inspect(program, pc, edit found)) }
    calls.end_node()
  }

  found.append(recursions(program, calls))

  // allow(slow-guard): There are at most 32 starts.
  is_reached = calls.reached(program.contexts().map(context => Int(program.entry(context))))
  found.retain(obstacle => is_reached[obstacle.routine])
  found.sort_by(obstacle => (obstacle.line, Int(obstacle.kind)))

  var has_obstacle = List.filled(program.code.size, false)
  for obstacle in found { has_obstacle[obstacle.routine] = true }
  leads_to_one = calls.ancestors(has_obstacle)
  Obstacles {
    found,
    obstructed: program.contexts().filter(context => leads_to_one[program.entry(context)]),
  }
}

// Adds the obstacles in the code that one routine can reach, and returns the functions that it
// calls.
fn inspect(program: Firmware, routine: Pc, edit found: List<Obstacle>) -> List<Int> {
  // The routine's own bytes before each instruction that has been reached, in that order.
  var frames = Map<Pc, Int>(), done = 0
  var callees = List<Int>(), are_sizes_known = true, is_balanced = true
  frames[routine] = 0
  while done < frames.size {
    (pc, before) = (frames.key_at(done), frames.value_at(done))
    done += 1
    instruction = program.code[pc]
    line = program.origins[pc].line
    if instruction.op is :reserve | :release and flow.uses_register(instruction) {
      found.push(Obstacle { routine, line, kind: :size_in_register })
      are_sizes_known = false
    }

    if instruction.op is :call {
      starts = flow.callees(program, pc)
      if starts.is_empty() {
        found.push(Obstacle { routine, line, kind: :unknown_target })
      }

      for start in starts { callees.push(start) }
    }

    if unbalances(instruction, before) { is_balanced = false }
    after = before + flow.growth(instruction)
    flow.for_each_next(instruction, pc, next => {
      if frames.get_or_insert(next, after) != after { is_balanced = false }
    })
  }

  if are_sizes_known and not is_balanced {
    found.push(whole_routine(program, routine, :unbalanced_stack))
  }

  callees
}

// Whether an instruction misuses the stack when its routine has this many bytes there.
fn unbalances(instruction: Instruction, frame: Int) -> Bool {
  growth = flow.growth(instruction)
  growth % firmware.word_bytes != 0
    or growth.abs() > firmware.region_bytes
    or frame + growth < 0
    or (flow.is_return(instruction.op) and frame != 0)
}

// A `depth` only excuses a function that calls itself directly.
fn recursions(program: Firmware, calls: Graph) -> List<Obstacle> {
  components = calls.strongly_connected_components()
  var found = List<Obstacle>()
  for pc, instruction in program.code {
    is_mutual = components.members(components.labels[pc]).size > 1
    if is_mutual or (calls.is_on_cycle(components, pc) and instruction.depth == 0) {
      found.push(whole_routine(program, pc, :recursion))
    }
  }

  found
}

fn whole_routine(program: Firmware, routine: Pc, kind: Kind) -> Obstacle {
  Obstacle { routine, line: program.origins[routine].routine_line, kind }
}
