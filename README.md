# Stack Headroom Gauge

`headroom` runs firmware on an invented controller, and tracks the stack pointer for every task and
interrupt handler. It then stacks the separately observed peaks as deeply as priorities and masks
allow, to find pileups that the run never produced. It reports a size for each stack, the calls
behind each peak, and the places where a painted fill pattern would show too little.

    stet release -o out/headroom
    out/headroom examples/pump.fw
    out/headroom examples/pump.fw --cycles 50000000 --seed 7 --fill 0xcc --margin 10

The first report includes this. [examples/pump.txt](examples/pump.txt) has all of it.

    stack    declared  painted  reached  worst  suggested
    control       128       88       88    156        156  can overflow: add 28
    logger        320       56      132    248        248  72 to spare

    WORST CASES
    control: 156 bytes, a pileup that this run never produced
         80  task control, masking sensor
         20  interrupt tick (priority 1)
         56  interrupt serial (priority 2)

`painted` is what a scan for the fill pattern would read, `reached` is how deep the stack really
went, and `worst` is the deepest possible nest. `suggested` adds the margin, in whole words.

**It measures only the paths that ran.** A deeper recursion or a branch that wasn't taken can need
more. Under NOT MEASURED, the report lists every instruction that each task and handler skipped, in
its own code and in the functions that it called, and each function that nothing called. Those don't
fail the run, so read them before you shrink a stack.

    NOT MEASURED
    task control skipped regulate, line 39
    func shut_down was never called

**Lines that all ran may still need more stack in another order or with other values.**

[CONTROLLER.md](CONTROLLER.md) says how to write firmware.

| Exit code | Meaning |
|-|-|
| 0 | Every stack has its suggested size, every task ran, and every handler finished a turn |
| 1 | A stack is too small, a task or handler never ran, or a handler never finished |
| 2 | The options or the firmware couldn't be read |
| 3 | The firmware crashed |
| 4 | The report couldn't be written |

Busy firmware runs at 100 to 250 million cycles a second. Combining the peaks is instant, unless
there are tens of thousands of different masks: the most that the controller allows takes about 20 s.

## What's proved
These hold for any firmware, seed and length of run. They start from the assembled firmware, and end
at the numbers that the report is written from.

- **A suggested size is never below a depth that was reached.** RAM keeps the deepest that each
  stack pointer has been, apart from the gauge, and the worst case is at least that. The suggested
  size is the worst case plus the margin that was asked for, rounded up to a word.
- **A worst case is possible.** It's made of recorded peaks that belong on that stack, and they add
  up to its total. Each handler in it outranks all that are beneath it, and none of those masks it.
- **No possible nest of the recorded peaks is deeper.** That each peak has exactly the bytes that
  its task or handler used with that mask is only tested.
- **A peak's frames add up to its byte count, and each has its own share:** the bytes from where it
  was called to where it made the next call. The calls are those that were in progress when the peak
  was recorded. That the processor tells the gauge the right place and depth for a call is only
  tested.
- **The paint's reading names each instruction that the gauge saw go deeper,** and no other. That
  the gauge has each instruction's depth, and RAM the deepest write, is only tested, as is the cause
  given.
- **After a crash, nothing is written to standard output,** and the exit code is 3. Finding the
  crash and its line is only tested.
- **Firmware passes just when every stack has its suggested size, every task and handler ran, and
  every handler finished a turn.** Otherwise the exit code isn't 0.
- **An instruction is listed as skipped by a task or handler that ran just when that one never ran
  it,** and it's in that one's code or in a function that it called. Which routine an instruction is
  in is only tested, as is writing the list as ranges of lines.

Those last two go by each task's and handler's record of the instructions that it ran and the
functions that it called. That the controller keeps those records correctly is only tested, and so
are the names listed as never having run, finished or been called.

The proofs say nothing about a run that panics, which a bug in the command could cause.

## What's checked on every run
The proofs rely on two things that the assembler sees to: there's at least one task, and a handler
only ends once its calls have returned. If either were false, the command would stop with no sizes.

## What's only tested
A plain controller in the tests reads the source for itself, steps one cycle at a time, searches for
the deepest nest in its own way and writes its own report. The command is compared with it on
generated firmware, which has every instruction, loops, recursion, calls through a register, and up
to 16 tasks and 16 handlers. Those runs are short, at most 1,000 cycles. Smaller firmware, in which
anything can halt or get stuck, is also stopped at each of its first 40 cycles. The comparison covers:
- the assembler, the controller, RAM, and every peak and its frames
- every word of the printed report, with different margins and fills, and the exit code
- each kind of crash, with its line and its message

The assembler's errors, the options and the report's spacing are tested by examples. Scripts run the
built command for a billion cycles, and on firmware at the controller's limits.
