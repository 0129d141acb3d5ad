// Everything that one run says about the firmware's stacks, and whether they pass.
import ./bounds
import ./firmware { Context, Firmware, Pc }
import ./gauge { Gauge }
import ./machine { Settings }
import ./paint { Reading }
import ./paths { Paths }
import ./pileup
import ./policy { Policy }
import ./processor { Thread }
import ./sizing { Estimate }

pub type Fit = overflowed | can_overflow | may_overflow | short_of_margin | fits

pub data StackSurvey { name: Text, declared: Size, estimate: Estimate, paint: Reading }

// The instructions that one task or handler skipped, in the file's order.
pub data Skipped { context: Context, instructions: List<Pc> }

pub data Survey {
  cycles: Int,
  stacks: List<StackSurvey>,
  measured: Gauge,
  // This is only worked out if it was asked for.
  all_paths: Paths?,
  never_ran: List<Context>,
  // The handlers that ran, but never came to the end of a turn.
  never_finished: List<Context>,
  // This has an item for each task and handler that ran.
  skipped: List<Skipped>,
  // The start of each function that nothing called.
  never_called: List<Pc>,
}

// Whether each of the firmware's stacks has its declared size, its worst nest, the size that the
// policy suggests, and its bound if that was asked for.
pub spec fn Survey.is_of(self, program: Firmware, policy: Policy, seeks_bounds: Bool) -> Bool {
  (@all_paths is not none) == seeks_bounds
    and @stacks.size == program.stacks.size
    and sizing.are_sized_by(@stacks.map(stack => stack.estimate), policy)
    and every number, stack in @stacks {
      stack.name == program.stacks[number].name
        and stack.declared == program.stacks[number].declared
        and pileup.is_worst(program, @measured.peaks, number, stack.estimate.nest)
        and bounds.is_bound(stack.estimate.bound, program, @all_paths, number)
    }
}

// Whether each worst case is made of the run's peaks, and each bound of the paths' peaks.
pub spec fn Survey.has_peaks_of_its_nests(self) -> Bool {
  every stack in @stacks {
    (every peak in stack.estimate.nest { @measured.peaks.has(peak) })
      and if stack.estimate.bound is :known(nest, _) {
        @all_paths is some(found) and every peak in nest { found.peaks.has(peak) }
      }
  }
}

spec fn are_skips_of(listed: [Skipped], program: Firmware, threads: [Thread]) -> Bool {
  listed.size == threads.size and every at, thread in threads {
    listed[at].context == thread.trail.context and every pc: Pc {
      listed[at].instructions.has(pc) == thread.coverage.skips(program, thread.trail.context, pc)
    }
  }
}

pub fn of(
  program: Firmware,
  settings: Settings,
  policy: Policy,
  seeks_bounds: Bool = false,
) -> Survey {
  claim if succeeds { result.is_of(program, policy, seeks_bounds) }

  // The bounds are those of this firmware's paths.
  claim if succeeds and seeks_bounds {
    last paths.of(program: searched) returned found
      and identical(searched, program)
      and identical(result.all_paths, some(found))
  }

  // If bounds are sought, firmware never passes unless every stack has one, and room for it.
  claim if succeeds and seeks_bounds and result.passes() {
    every number, stack in program.stacks {
      result.stacks[number].estimate.bound is :known(_, bytes) and stack.declared >= bytes
    }
  }

  // The peaks, their calls, the depths and the paint are those of the run.
  claim if succeeds {
    last machine.run returned run
      and identical(result.measured, run.board.gauge)
      and every number, stack in result.stacks {
        stack.estimate.reached == run.board.memory.high_water(number)
          and stack.paint == paint.read(program, run.board, number, settings.fill)
      }
  }

  // Each task and handler that ran is listed with just what it skipped, and no other is listed.
  claim if succeeds {
    last machine.run returned run
      and are_skips_of(
        result.skipped,
        program,
        run.threads.filter(thread => thread.coverage.has_run()),
      )
  }

  // Something is listed as never having run or finished just when that's so of some thread.
  claim if succeeds {
    last machine.run returned run
      and (result.never_ran.is_empty() and result.never_finished.is_empty())
        == every thread in run.threads {
          thread.coverage.has_run()
            and (thread.trail.context is :task(_) or thread.coverage.has_finished(program))
        }
  }

  // Firmware never passes unless every handler has finished a turn.
  claim if succeeds and result.passes() {
    last machine.run returned run and every line in 0..program.handlers.size {
      run.threads[program.tasks.size + line].coverage.has_finished(program)
    }
  }

  run = machine.run(program, settings)
  all_paths: Paths? = if seeks_bounds { paths.of(program) } else { none }
  var stacks = List<StackSurvey>()
  for number, estimate in sizing.estimates(program, run.board, policy, all_paths) {
    stack = program.stacks[number]
    reading = paint.read(program, run.board, number, settings.fill)
    stacks.push(StackSurvey {
      name: stack.name,
      declared: stack.declared,
      estimate,
      paint: reading,
    })
  }

  idle = run.threads.filter(thread => not thread.coverage.has_run())
  active = run.threads.filter(thread => thread.coverage.has_run())
  unfinished = active.filter(
    thread => thread.trail.context is :handler(_) and not thread.coverage.has_finished(program)
  )
  Survey {
    cycles: run.cycles,
    stacks,
    never_ran: idle.map(thread => thread.trail.context),
    never_finished: unfinished.map(thread => thread.trail.context),
    skipped: active.map(thread => Skipped {
      context: thread.trail.context,
      instructions: thread.coverage.skipped(program, thread.trail.context),
    }),
    never_called: never_called(program, run.threads),
    measured: take run.board.gauge,
    all_paths,
  }
}

fn never_called(program: Firmware, threads: [Thread]) -> List<Pc> {
  var starts = List<Pc>()
  for pc, instruction in program.code {
    if instruction.is_function_start and not threads.any(thread => thread.coverage.called[pc]) {
      starts.push(pc)
    }
  }

  starts
}

pub fn StackSurvey.fit(self) -> Fit {
  if @declared < @estimate.reached {
    :overflowed
  } else if @declared < @estimate.worst {
    :can_overflow
  } else if @estimate.bound is :known(_, bytes) and @declared < bytes {
    :may_overflow
  } else if @declared < @estimate.suggested {
    :short_of_margin
  } else {
    :fits
  }
}

pub fn Survey.passes(self) -> Bool {
  claim result
    == (@never_ran.is_empty() and @never_finished.is_empty() and every stack in @stacks {
      stack.declared >= stack.estimate.suggested
        and stack.declared >= stack.estimate.worst
        and (if stack.estimate.bound is :known(_, bytes) { stack.declared >= bytes })
        and stack.estimate.bound is not :obstructed
    })

  // Firmware that overflowed a stack never passes.
  claim if result {
    every stack in @stacks { stack.declared >= stack.estimate.reached }
  }

  @never_ran.is_empty()
    and @never_finished.is_empty()
    and @stacks.all(stack => stack.fit() is :fits and stack.estimate.bound is not :obstructed)
}
