// The whole controller: switches between tasks and handlers, and runs the system instructions.
import ./firmware { Context, Firmware, Instruction, Pc, SystemOp }
import ./gauge { Trail }
import ./lines { Level, Line, Lines }
import ./memory { Fault }
import ./peak { Peak }
import ./pileup
import ./processor { Board, Registers, Thread }
import ./scheduler { Scheduler }

part proofs/machine

// The limit leaves room to add a sleep or a timer's period to any cycle.
pub type Cycles = Int where 1 <= it <= 1_000_000_000_000_000_000

pub data Settings { cycles: Cycles = 1_000_000, seed: u64 = 1, fill: u8 = 0xa5 }

pub data Crash { fault: Fault, context: Context, pc: Pc }

// What a run leaves behind. `threads` are in the order of `Firmware.contexts`.
pub data Run { board: Board, threads: List<Thread>, cycles: Int }

// A handler that has been entered and hasn't returned. `shut_out` has the lines that its priority
// or the masks beneath it hold off. It can't unmask those.
data Nested { thread: Size, shut_out: Lines, return_to: Pc }

type Machine {
  board: Board,
  scheduler: Scheduler,
  threads: List<Thread>,
  // For each thread, the lines of a higher priority. Only those need a bit in its mask.
  maskable: List<Lines>,
  // Each task has its own registers. A handler uses those of the task that it interrupts.
  banks: List<Registers>,
  // While no task is ready, this is still the last one that ran.
  task: Size = 0,
  nest: List<Nested> = [],
  cycle: Int = 0,
  is_halted: Bool = false,
}
  claim every thread in @threads { @board.gauge.tracks(thread.trail) }

pub fn run(program: Firmware, settings: Settings) -> Run {
  // No stack was ever deeper than some possible nest of the peaks that were observed.
  claim if succeeds { result.board.is_explained(program) }

  // Each task and handler has its own thread.
  claim if succeeds {
    result.threads.size == program.tasks.size + program.handlers.size
      and every at, thread in result.threads {
        match thread.trail.context {
          :task(number) => at == number and at < program.tasks.size
          :handler(line) => at == program.tasks.size + line
        }
      }
  }

  // No fault is passed over.
  claim if succeeds { Machine.step never failed }

  var machine = Machine(program, settings)
  while machine.cycle < settings.cycles and not machine.is_halted {
    // Every step keeps this, and proofs/machine.stet says what it means.
    invariant machine.is_accounted_for(program)

    machine.step(program, settings.cycles) catch fault {
      thread = machine.threads[machine.running()]
      fail Crash { fault, context: thread.trail.context, pc: thread.pc }
    }
  }

  Run { board: take machine.board, threads: take machine.threads, cycles: machine.cycle }
}

fn Machine.new(program: Firmware, settings: Settings) -> Machine {
  require not program.tasks.is_empty()

  claim result.is_accounted_for(program)

  var board = Board(program, settings.fill, settings.seed)
  var threads = List<Thread>(), maskable = List<Lines>()
  for done, context in program.contexts() {
    invariant threads.size == done and maskable.size == done
    invariant every number, thread in threads {
      board.gauge.tracks(thread.trail)
        and is_thread_of(program, number, thread.trail, maskable[number])
    }

    pc = program.entry(context)
    var trail = board.gauge.track(context, pc)
    if context is :task(number) { trail.start(number, 0) }
    threads.push(Thread(program, trail, pc))
    maskable.push(program.maskable(context))
  }

  prove every stack: Size { pileup.can_reach(program, board.gauge.peaks, stack, 0) } by {
    if stack < program.tasks.size {
      pileup.nest_reaches(
        program,
        board.gauge.peaks,
        stack,
        [board.gauge.peaks[threads[stack].trail.peak]],
        0,
      )
    }
  }

  Machine {
    board,
    scheduler: Scheduler(program, settings.seed),
    threads,
    maskable,
    banks: List.filled(program.tasks.size, [0; 10]),
  }
}

fn Machine.running(self) -> Size {
  if @nest.last() is some(top) { top.thread } else { @task }
}

fn Machine.blocked(self) -> Lines {
  mask = @threads[@running()].trail.mask
  if @nest.last() is some(top) { mask | top.shut_out } else { mask }
}

// Decides what runs, and runs it until that might change.
fn Machine.step(edit self, program: Firmware, last_cycle: Int) {
  proved require @is_accounted_for(program)

  claim if succeeds { @is_accounted_for(program) }
  claim if succeeds { processor.run never failed and Machine.execute never failed }

  @scheduler.advance(@cycle)

  // A task that masks any line is in a critical section, so no other task can take over.
  can_switch = @nest.is_empty() and @threads[@task].trail.mask == 0
  if can_switch and @scheduler.ready_task is some(task) { @task = task }
  if @scheduler.accept_interrupt(@blocked()) is some(line) { @interrupt(program, line) }

  until = min(@scheduler.next_event, last_cycle)
  if @nest.is_empty() and @scheduler.ready_task is none {
    @cycle = until
    return
  }

  spec before = self
  prove before.is_accounted_for(program)
  edit thread = @threads[@running()]
  spent = processor.run(program, edit thread, edit @banks[@task], edit @board, until - @cycle)
  @cycle += spent
  proof stays_accounted_for(before, self, program)
  instruction = program.code[thread.pc]
  if @cycle < until and instruction.op is :system(op) {
    if op is not :enter { thread.coverage.ran[thread.pc] = true }
    @cycle += 1
    @execute(program, op, instruction)
  }
}

fn Machine.interrupt(edit self, program: Firmware, line: Line) {
  proved require @is_accounted_for(program), not lines.has(@blocked_at(@nest.size), line)

  claim @is_accounted_for(program)

  thread = program.tasks.size + line
  shut_out = @blocked() | ~@maskable[thread]
  return_to = @threads[@running()].pc
  @nest.push(Nested { thread, shut_out, return_to })

  stack = program.interrupt_stack() else @task
  @threads[thread].trail.start(stack, @board.memory.depth(stack))
  @threads[thread].pc = program.handlers[line].entry
}

fn Machine.execute(edit self, program: Firmware, op: SystemOp, instruction: Instruction) {
  proved require @is_accounted_for(program)

  claim if succeeds { @is_accounted_for(program) }

  running = @running()
  value = @banks[@task][instruction.base] +% instruction.value
  mask = @threads[running].trail.mask
  match op {
    :enter => @enter()
    :leave => return @leave(program)
    :finish => return @finish()
    :mask => @set_mask(mask | u16(value))
    :unmask => @set_mask(mask & ~u16(value))
    :setmask => @set_mask(u16.wrap(value))
    :getmask => @banks[@task][instruction.register] = mask
    :raise => @scheduler.raise(value)
    :sleep => @scheduler.sleep(@stopping_task(), @cycle + value)
    :wait => @scheduler.wait(@stopping_task())
    :wake => @scheduler.wake(value, @cycle)
    :halt => @is_halted = true
  }

  @threads[running].pc += 1
  proof stays_accounted_for(old self, self, program)
}

fn Machine.set_mask(edit self, wanted: Lines) {
  proved require @running_is_within_peak()

  claim @only_ran_since(old self)

  running = @running()
  mask = wanted & @maskable[running]
  edit thread = @threads[running]
  if mask == thread.trail.mask { return }
  @board.gauge.change_mask(
    edit thread.trail,
    mask,
    thread.pc,
    @board.memory.depth(thread.trail.stack),
  )
}

// Returns the running task, if it's allowed to give up the processor.
fn Machine.stopping_task(self) -> Size {
  if not @nest.is_empty() { fail Fault.handler_blocked }
  if @threads[@task].trail.mask != 0 { fail Fault.stopped_while_masked }
  @task
}

fn Machine.finish(edit self) {
  processor.check_balanced(@threads[@task].trail, @board.memory)
  @scheduler.end(@stopping_task())
}

fn Machine.enter(edit self) {
  proved require @running_is_within_peak()

  claim if succeeds { @only_ran_since(old self) }

  top = @nest.last() else panic("only an interrupt reaches `enter`")
  edit thread = @threads[top.thread]
  stack = thread.trail.stack
  var depth = @board.memory.push(stack, firmware.address_of(top.return_to))
  for register in reverse 0..firmware.saved_registers {
    depth = @board.memory.push(stack, @banks[@task][register])
  }

  @board.gauge.note_growth(edit thread.trail, thread.pc, thread.pc, depth)
}

fn Machine.leave(edit self, program: Firmware) {
  proved require @is_accounted_for(program)

  claim if succeeds { @is_accounted_for(program) }

  top = @nest.last() else panic("only a handler has `leave`")
  if @threads[top.thread].trail.is_in_function() { panic("a function has no `leave`") }
  processor.check_balanced(@threads[top.thread].trail, @board.memory)
  @set_mask(0)
  proof stays_accounted_for(old self, self, program)
  spec before = self

  stack = @threads[top.thread].trail.stack
  base = @board.memory.depth(stack) - firmware.entry_bytes
  for register in 0..firmware.saved_registers {
    @banks[@task][register] = @board.memory.pop(stack, base)
  }

  processor.check_return_address(@board.memory.pop(stack, base), top.return_to)
  _ = @nest.pop()
  proof leaving_is_accounted_for(before, self, program)
}
