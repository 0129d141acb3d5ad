# Stack Headroom Gauge

`headroom` runs firmware on an invented controller, and tracks the stack pointer for every task and
interrupt handler. It then stacks the separately observed peaks as deeply as priorities and masks
allow, to find pileups that the run never produced. It reports a size for each stack, the calls
behind each peak, and the places where a painted fill pattern would show too little.

    stet release -o out/headroom
    out/headroom examples/pump.fw
    out/headroom examples/pump.fw --cycles 50000000 --seed 7 --fill 0xcc --margin 10

The first report includes this. [examples/pump.txt](examples/pump.txt) has all of it.

    stack    declared  painted  reached  worst  suggested
    control       128       88       88    156        156  can overflow: add 28
    logger        320       56      132    248        248  72 to spare

    WORST CASES
    control: 156 bytes, a pileup that this run never produced
         80  task control, masking sensor
         20  interrupt tick (priority 1)
         56  interrupt serial (priority 2)

`painted` is what a scan for the fill pattern would read, `reached` is how deep the stack really
went, and `worst` is the deepest possible nest. `suggested` adds the margin, in whole words.

**It measures only the paths that ran.** A deeper recursion or a branch that wasn't taken can need
more. The report lists each `push`, `reserve` and `call` that never ran, so read that before you
shrink a stack. [CONTROLLER.md](CONTROLLER.md) says how to write firmware.

| Exit code | Meaning |
|-|-|
| 0 | Every stack has its suggested size, and every task and handler ran |
| 1 | A stack is too small, or a task or handler never ran |
| 2 | The options or the firmware couldn't be read |
| 3 | The firmware crashed |
| 4 | The report couldn't be written |

Busy firmware runs at 100 to 250 million cycles a second. Combining the peaks is instant, unless
there are tens of thousands of different masks: the most that the controller allows takes about 20 s.

## What's proved
- In the pile of handlers that's found for a task's mask, each has a higher priority than all that
  are beneath it, and isn't masked by any of them or by the task.
- No such pile of the observed peaks is deeper, and the task's peak that's chosen to go under it
  gives the greatest total. Picking out each stack's peaks for that search is only tested.
- A peak's frames add up to its byte count, and a worst case's peaks add up to its total. That each
  frame has the right share, and that they're printed so, is only tested.
- A suggested size is at least the worst case, and firmware passes only if every stack has that size.

## What's checked on every run
- The worst case is no less than the depth that was reached, which is measured separately. If it
  were less, the command would stop without suggesting anything.

## What's only tested
- The controller, the peaks, the paint and the printed sizes are compared, on generated firmware,
  with a plain controller that steps one cycle at a time and tries every nest.
- The assembler, each kind of crash and the report's wording are tested by examples.
