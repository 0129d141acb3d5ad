import ./assembler

fn new_scheduler() -> Scheduler {
  Scheduler(
    assembler.assemble("""
      task a priority 1 stack 0
        ret
      task b priority 1 stack 0
        ret
      task urgent priority 2 stack 0
        ret
      interrupt slow priority 1 every 100 first 30
        ret
      interrupt fast priority 2 every 40..42
        ret
      interrupt twin priority 2
        ret
      """),
    1,
  )
}

fn Scheduler.task_at(edit self, now: Int) -> Size? {
  @advance(now)
  @ready_task
}

test "tasks run by priority, and equals take turns" {
  var scheduler = new_scheduler()
  expect scheduler.task_at(0) == 2
  scheduler.sleep(2, 10)
  expect scheduler.task_at(1) == 0 and scheduler.next_event == 10
  scheduler.sleep(0, 2)
  expect scheduler.task_at(2) == 1 and scheduler.task_at(10) == 2
  for task in 0..3 { scheduler.end(task) }
  expect scheduler.task_at(11) is none
}

test "a wake is remembered for one wait" {
  var scheduler = new_scheduler()
  scheduler.wake(2, 0)
  scheduler.wake(2, 0)
  scheduler.wait(2)
  expect scheduler.task_at(1) == 2
  scheduler.wait(2)
  expect scheduler.task_at(2) == 0
  scheduler.wake(2, 3)
  expect scheduler.task_at(3) == 2
}

test "a line stays pending until it's accepted, most urgent first" {
  var scheduler = new_scheduler()
  scheduler.advance(0)
  expect scheduler.accept_interrupt(0) is none and scheduler.next_event == 30
  scheduler.advance(30)
  scheduler.advance(40)
  scheduler.raise(2)
  expect 80 <= scheduler.next_event <= 82
  expect scheduler.accept_interrupt(0b111) is none
  for line in [1, 2, 0] { expect scheduler.accept_interrupt(0) == line }
  expect scheduler.accept_interrupt(0) is none
}
