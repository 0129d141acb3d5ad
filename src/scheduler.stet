// Keeps the timers and the tasks' states, and says what should run.
import random { Rng }
import ./firmware { Firmware, Timer }
import ./lines { Line, Lines }

// A task that's ready or asleep has the cycle from which it can run.
type State = runs_from(Int) | waiting | ended

data TaskSlot { priority: u8, state: State = :runs_from(0), is_woken: Bool = false }

data Alarm { line: Line, timer: Timer, due: Int, jitter: Rng }

pub type Scheduler {
  tasks: List<TaskSlot>,
  alarms: List<Alarm>,
  by_urgency: List<Line>,
  pending: Lines = 0,
  // The task that should run, as of the last `advance`.
  pub readonly ready_task: Size? = none,
  // Nothing changes before this cycle, unless the firmware changes it.
  pub readonly next_event: Int = 0,
}
  claim if @ready_task is some(task) { task < @tasks.size }
  claim every method { @tasks.size == old @tasks.size }

pub spec fn Scheduler.task_count(self) -> Int { @tasks.size }

pub fn Scheduler.new(program: Firmware, seed: u64) -> Scheduler {
  var alarms = List<Alarm>()
  for line, handler in program.handlers {
    timer = handler.timer else continue
    alarms.push(Alarm { line, timer, due: timer.first, jitter: random.stream(seed, line + 1) })
  }

  var by_urgency: List<Line> = List.filled_by(program.handlers.size, line => line)
  by_urgency.sort_by(line => -Int(program.handlers[line].priority))
  Scheduler {
    tasks: program.tasks.map(task => TaskSlot { priority: task.priority }),
    alarms,
    by_urgency,
  }
}

// Has to be called at every cycle that `next_event` names, or a timer would be late.
pub inline fn Scheduler.advance(edit self, now: Int) {
  if now < @next_event { return }
  @next_event = Int.max_value()
  @ring_alarms(now)
  @choose_task(now)
}

fn Scheduler.ring_alarms(edit self, now: Int) {
  for edit alarm in @alarms {
    if alarm.due <= now {
      @pending |= lines.only(alarm.line)
      alarm.due += alarm.jitter.between(alarm.timer.shortest, alarm.timer.longest)
    }

    @next_event = min(@next_event, alarm.due)
  }
}

// The highest priority goes first, then whichever has been ready longest, then the first declared.
fn Scheduler.choose_task(edit self, now: Int) {
  var best_rank = (0, 0)
  @ready_task = none
  for number, task in @tasks {
    :runs_from(since) = task.state else continue
    rank = (Int(task.priority), -since)
    if since > now {
      @next_event = min(@next_event, since)
    } else if @ready_task is none or rank > best_rank {
      (@ready_task, best_rank) = (number, rank)
    }
  }
}

pub fn Scheduler.raise(edit self, line: Line) { @pending |= lines.only(line) }

// Returns the most urgent pending line that isn't blocked, and clears it.
pub inline fn Scheduler.accept_interrupt(edit self, blocked: Lines) -> Line? {
  open = @pending & ~blocked
  if open == 0 { return none }
  line = try @by_urgency.first_where(each => lines.has(open, each))
  @pending &= ~lines.only(line)
  line
}

fn Scheduler.set_state(edit self, task: Size, state: State) {
  @tasks[task].state = state
  @next_event = 0
}

pub fn Scheduler.sleep(edit self, task: Size, until: Int) { @set_state(task, :runs_from(until)) }

pub fn Scheduler.end(edit self, task: Size) { @set_state(task, :ended) }

// A wake that comes before the wait is remembered.
pub fn Scheduler.wait(edit self, task: Size) {
  if @tasks[task].is_woken { @tasks[task].is_woken = false } else { @set_state(task, :waiting) }
}

pub fn Scheduler.wake(edit self, task: Size, now: Int) {
  if @tasks[task].state is :waiting {
    @set_state(task, :runs_from(now))
  } else {
    @tasks[task].is_woken = true
  }
}
