// Proves that a stack is never deeper than some possible nest of the peaks that have been observed.
//
// The idea is that the task and the handlers that are live are always such a nest, and that each of
// them is within its peak. A *level* is a position in it: the task is 0, and the handlers follow.
part of machine

spec fn Machine.is_accounted_for(self, program: Firmware) -> Bool {
  @is_valid(program) and @is_within_peaks(program) and @board.is_explained(program)
}

spec fn Machine.is_valid(self, program: Firmware) -> Bool {
  @has_threads_of(program) and @nest_is_allowed(program)
}

spec fn Machine.has_threads_of(self, program: Firmware) -> Bool {
  tasks = program.tasks.size
  @threads.size == tasks + program.handlers.size
    and @maskable.size == @threads.size
    and program.handlers.size <= lines.max_lines
    and @task < tasks
    and @scheduler.task_count() == tasks
    and (every number, thread in @threads {
      is_thread_of(program, number, thread.trail, @maskable[number])
    })
    and every nested in @nest { tasks <= nested.thread < @threads.size }
}

spec fn is_thread_of(program: Firmware, thread: Int, trail: Trail, maskable: Lines) -> Bool {
  if thread < program.tasks.size {
    trail.context is :task(number)
      and number == thread
      and trail.stack == thread
      and trail.base == 0
  } else {
    trail.context is :handler(line)
      and line == thread - program.tasks.size
      and every other in 0..lines.max_lines {
        if lines.has(maskable, other) {
          other < program.handlers.size
            and priority(program, program.tasks.size + other) > priority(program, thread)
        }
      }
  }
}

spec fn priority(program: Firmware, thread: Int) -> Int {
  if program.handlers.get(thread - program.tasks.size) is some(handler) {
    handler.priority
  } else {
    -1
  }
}

spec fn has_shared_stack(program: Firmware) -> Bool { program.stacks.size > program.tasks.size }

spec fn Machine.handler_stack(self, program: Firmware) -> Size {
  if has_shared_stack(program) { program.tasks.size } else { @task }
}

spec fn Machine.thread_at(self, level: Int) -> Size {
  if @nest.get(level - 1) is some(nested) { nested.thread } else { @task }
}

spec fn Machine.blocked_at(self, level: Int) -> Lines {
  mask: Lines = if @threads.get(@thread_at(level)) is some(thread) { thread.trail.mask } else { 0 }
  if @nest.get(level - 1) is some(nested) { mask | nested.shut_out } else { mask }
}

spec fn Machine.ceiling(self, number: Int) -> Int {
  if @threads.get(number) is some(thread) { @board.gauge.ceiling(thread.trail) } else { 0 }
}

// Each live handler was let in by what's beneath it, and still shuts out all that that did.
spec fn Machine.nest_is_allowed(self, program: Firmware) -> Bool {
  require @has_threads_of(program)

  (every level, nested in @nest {
    not lines.has(@blocked_at(level), nested.thread - program.tasks.size)
      and nested.shut_out == (@blocked_at(level) | ~@maskable[nested.thread])
      and @threads[nested.thread].trail.stack == @handler_stack(program)
  })
    and every upper in 0..@nest.size {
      every lower in 0..upper {
        priority(program, @nest[upper].thread) > priority(program, @nest[lower].thread)
      }
    }
}

// The most that the handlers' stack can have on it, up to and including a level.
spec fn Machine.ceiling_at(self, program: Firmware, level: Int) -> Int {
  if level == 0 and has_shared_stack(program) { 0 } else { @ceiling(@thread_at(level)) }
}

spec fn Machine.is_within_peaks(self, program: Firmware) -> Bool {
  require @has_threads_of(program)

  stack = @handler_stack(program)
  @board.memory.in_use(stack) <= @ceiling_at(program, @nest.size)
    and (every level, nested in @nest {
      @threads[nested.thread].trail.base <= @ceiling_at(program, level)
    })
    and every task in 0..program.tasks.size {
      task == stack or @board.memory.in_use(task) <= @ceiling(task)
    }
}

spec fn Machine.peak_at(self, program: Firmware, level: Int) -> Peak {
  require @has_threads_of(program), 0 <= level <= @nest.size

  @board.gauge.peaks[@threads[@thread_at(level)].trail.peak]
}

// The peaks of whatever is live on the handlers' stack, up to and including a level.
spec fn Machine.live_peaks(self, program: Firmware, level: Int) -> [Peak] {
  require @has_threads_of(program), 0 <= level <= @nest.size

  if level > 0 {
    return @live_peaks(program, level - 1) + [@peak_at(program, level)]
  }

  if has_shared_stack(program) { [] } else { [@peak_at(program, 0)] }
}

proof fn live_peaks_are_possible(machine: Machine, program: Firmware, level: Int) {
  require machine.is_valid(program),
    machine.is_within_peaks(program),
    0 <= level <= machine.nest.size

  spec live = machine.live_peaks(program, level)
  claim pileup.is_possible(program, machine.board.gauge.peaks, machine.handler_stack(program), live)
  claim machine.ceiling_at(program, level) <= live.sum(peak => peak.bytes)
  claim live.size <= level + 1 <= priority(program, machine.thread_at(level)) + 2
  claim every line in 0..program.handlers.size {
    lines.has(machine.blocked_at(level), line)
      or every peak in live { pileup.lets_in(program, peak, line) }
  }

  if level > 0 { live_peaks_are_possible(machine, program, level - 1) }
}

proof fn running_is_explained(machine: Machine, program: Firmware) {
  require machine.is_valid(program), machine.is_within_peaks(program)

  spec trail = machine.threads[machine.thread_at(machine.nest.size)].trail
  claim pileup.can_reach(
    program,
    machine.board.gauge.peaks,
    trail.stack,
    machine.board.gauge.ceiling(trail),
  )

  peaks = machine.board.gauge.peaks
  if machine.nest.size == 0 {
    pileup.nest_reaches(
      program,
      peaks,
      trail.stack,
      [machine.peak_at(program, 0)],
      machine.board.gauge.ceiling(trail),
    )
  } else {
    live_peaks_are_possible(machine, program, machine.nest.size)
  }
}

// All is still accounted for after the running thread has done anything that the gauge noted.
proof fn stays_accounted_for(before: Machine, after: Machine, program: Firmware) {
  require before.is_accounted_for(program), after.only_ran_since(before)

  claim after.is_accounted_for(program)

  prove every level in 0..before.nest.size {
    before.thread_at(level) != before.thread_at(before.nest.size)
  }

  prove after.nest_is_allowed(program)
  prove after.is_within_peaks(program)

  running_is_explained(after, program)
  prove every stack: Size {
    pileup.can_reach(program, after.board.gauge.peaks, stack, after.board.memory.high_water(stack))
  } by {
    pileup.still_reaches(
      program,
      before.board.gauge,
      after.board.gauge,
      stack,
      before.board.memory.high_water(stack),
    )
  }
}

// All is still accounted for after a handler has taken its bytes off the stack and returned.
proof fn leaving_is_accounted_for(before: Machine, after: Machine, program: Firmware) {
  require before.is_accounted_for(program), before.nest.size > 0
  require after.nest == before.nest[..before.nest.size - 1], after.task == before.task
  require identical(after.threads, before.threads), after.maskable == before.maskable
  require identical(after.board.gauge, before.board.gauge)
  require after.scheduler.task_count() == before.scheduler.task_count()

  spec trail = before.threads[before.thread_at(before.nest.size)].trail

  require every stack: Size {
    after.board.memory.high_water(stack) == before.board.memory.high_water(stack)
      and after.board.memory.in_use(stack)
        == if stack == trail.stack { trail.base } else { before.board.memory.in_use(stack) }
  }

  claim after.is_accounted_for(program)
}

spec fn Machine.only_ran_since(self, before: Machine) -> Bool {
  running = before.thread_at(before.nest.size)
  @task == before.task
    and @nest == before.nest
    and @maskable == before.maskable
    and @scheduler.task_count() == before.scheduler.task_count()
    and @threads.size == before.threads.size
    and running < @threads.size
    and @board.has_noted(@threads[running].trail, before.board, before.threads[running].trail)
    and every number, thread in @threads {
      number == running or identical(thread.trail, before.threads[number].trail)
    }
}

spec fn Machine.running_is_within_peak(self) -> Bool {
  @threads.get(@thread_at(@nest.size)) is some(thread)
    and @board.memory.in_use(thread.trail.stack) <= @board.gauge.ceiling(thread.trail)
}
