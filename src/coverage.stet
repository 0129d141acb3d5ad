// Records what one task or handler has run, and works out what it skipped.
import ./firmware { Context, Firmware, Pc }

// Both lists have an item for each position in the code.
pub data Coverage {
  // Its own instructions. Entering a handler isn't one.
  ran: List<Bool>,
  // The start of each function that it called, even if it got no further than the `call`.
  called: List<Bool>,
}

pub fn Coverage.new(program: Firmware) -> Coverage {
  nothing = List.filled(program.code.size, false)
  Coverage { ran: nothing, called: nothing }
}

pub fn Coverage.has_run(self) -> Bool { @ran.has(true) }

// Whether a handler has ended a turn, by its own `ret`, or by a `halt` there or in a function.
pub fn Coverage.has_finished(self, program: Firmware) -> Bool {
  for pc, instruction in program.code {
    if @ran[pc] and instruction.op is :system(:leave | :halt) { return true }
  }

  false
}

// Returns the instructions that it never ran, in its own code and in the functions that it called.
pub fn Coverage.skipped(self, program: Firmware, context: Context) -> List<Pc> {
  own = program.entry(context)
  var skipped = List<Pc>()
  for pc, instruction in program.code {
    start = program.origins[pc].routine_start
    is_its_code = start == own or @called[start]
    if is_its_code and not @ran[pc] and instruction.op is not :system(:enter) { skipped.push(pc) }
  }

  skipped
}
