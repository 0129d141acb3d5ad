// Records what one task or handler has run, and works out what it skipped.
import ./firmware { Context, Firmware, Pc }

// Both lists have an item for each position in the code.
pub data Coverage {
  // Its own instructions. Entering a handler isn't one.
  ran: List<Bool>,
  // The start of each function that it called, even if it got no further than the `call`.
  called: List<Bool>,
}

pub fn Coverage.new(program: Firmware) -> Coverage {
  nothing = List.filled(program.code.size, false)
  Coverage { ran: nothing, called: nothing }
}

pub fn Coverage.has_run(self) -> Bool {
  claim result == any has_run in @ran { has_run }

  @ran.has(true)
}

// Whether a handler has ended a turn, by its own `ret`, or by a `halt` there or in a function.
pub fn Coverage.has_finished(self, program: Firmware) -> Bool {
  claim result == any pc, instruction in program.code {
    @ran.get(pc) == true and instruction.op is :system(:leave | :halt)
  }

  for pc, instruction in program.code {
    if @ran[pc] and instruction.op is :system(:leave | :halt) { return true }
  }

  false
}

// Returns the instructions that it never ran, in its own code and in the functions that it called.
pub fn Coverage.skipped(self, program: Firmware, context: Context) -> List<Pc> {
  claim every pc: Pc { result.has(pc) == @skips(program, context, pc) }

  own = program.entry(context)
  var skipped = List<Pc>()
  for pc, instruction in program.code {
    start = program.origins[pc].routine_start
    is_its_code = start == own or @called[start]
    if is_its_code and not @ran[pc] and instruction.op is not :system(:enter) { skipped.push(pc) }
  }

  skipped
}

// Whether there's an instruction at `pc` that this task or handler skipped.
pub spec fn Coverage.skips(self, program: Firmware, context: Context, pc: Pc) -> Bool {
  instruction = program.code.get(pc) else return false
  origin = program.origins.get(pc) else return false
  own = match context {
    :task(number) => program.tasks.get(number)?.entry
    :handler(line) => program.handlers.get(line)?.entry
  }

  instruction.op is not :system(:enter)
    and (own == origin.routine_start or @called.get(origin.routine_start) == true)
    and @ran.get(pc) == false
}
