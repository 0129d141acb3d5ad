test "each declaration gets its place" {
  outline = of("""
    interrupt_stack 128
    const limit 0x10
    data flag 1
    data buffer 8
    task main priority 2 stack 64
    top:
      jump top
    interrupt tick priority 3 every 10..20 first 5
    done: ret
    interrupt soft priority 1
      ret
    func helper
      ret
    """)
  expect outline.firmware.tasks == [Task { name: "main", priority: 2, entry: 0 }]
  expect outline.firmware.handlers == [
    Handler {
      name: "tick",
      priority: 3,
      entry: 1,
      timer: Timer { first: 5, shortest: 10, longest: 20 },
    },
    Handler { name: "soft", priority: 1, entry: 3, timer: none },
  ]
  expect outline.firmware.stacks.map(stack => stack.declared) == [64, 128]
  expect outline.firmware.interrupt_stack() == 1
  expect outline.firmware.origins.map(origin => origin.line) == [7, 8, 9, 10, 11, 13]
  expect outline.symbols["limit"] == :constant(16) and outline.symbols["helper"] == :function(5)
  expect outline.symbols["flag"] == :address(0xfffc)
    and outline.symbols["buffer"] == :address(0xfff4)
  expect outline.routines[1].labels["done"] == 2
}

fn problem(text: Str) -> Text {
  _ = of(text) catch e { return "{e.line else 0}: {e.message}" }
  "accepted"
}

test problem {
  ""                                     => "0: the firmware has no task"
  "ret"                                  => "1: expected a declaration, such as `task`, but found `ret`"
  "task a priority 0"                    => "1: expected a priority from 1 to 255, but found `0`"
  "task a priority 1"                    => "1: expected `stack`, but found the end of the line"
  "task a priority 1 stack 0xffffffff"   => "accepted"
  "task a priority 1 stack 0x100000000"  => "1: expected a stack size from 0 to 4,294,967,295, but found `0x100000000`"
  "func a b"                             => "1: expected the end of the line, but found `b`"
  "func a\ndata a 4"                     => "2: `a` is already defined"
  "func a\nx:\nx:"                       => "3: `x` is already defined"
  "func a\nx, :"                         => "2: a label can't have a comma"
  "func a\n, data: ret"                  => "2: a label can't have a comma"
  "func a\n4, :"                         => "0: the firmware has no task"
  "func, a :"                            => "1: expected the end of the line, but found `:`"
  "func a depth"                         => "1: expected a depth from 1 to 255, but found the end of the line"
  "func a depth 0"                       => "1: expected a depth from 1 to 255, but found `0`"
  "func a depth 256"                     => "1: expected a depth from 1 to 255, but found `256`"
  "task a priority 1 stack 0 depth 1"    => "1: expected the end of the line, but found `depth`"
  "func sp"                              => "1: `sp` is a reserved word"
  "data a 65536\ndata b 1"               => "2: the controller has room for 64 KiB of data"
  "interrupt_stack 8\ninterrupt_stack 8" => "2: there's already an interrupt stack"
  "interrupt a priority 1 every 9..8"    => "1: expected a period from 9 to 4,294,967,295, but found `8`"
}

test "the controller's limits" {
  tasks = List.filled_by(17, n => "task t{n} priority 1 stack 0")
  handlers = List.filled_by(17, n => "interrupt h{n} priority 1")
  expect problem((tasks[..16] + handlers[..16]).join("\n")) == "accepted"
  expect problem(tasks.join("\n")) == "17: the controller has room for 16 tasks"
  expect problem(handlers.join("\n")) == "17: the controller has 16 interrupt lines"
}
