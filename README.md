# Stack Headroom Gauge

`headroom` helps an embedded engineer to size stacks when there's little RAM to spare. It runs
firmware on an invented controller, and measures how much stack each task and interrupt handler
uses. It then works out how deep each stack could get if the interrupts came at the worst moments,
which a test may never produce, and suggests a size for it. It also shows where the usual method, of
painting a stack with a fill pattern and seeing how much is overwritten, would show too little.

[CONTROLLER.md](CONTROLLER.md) describes the controller, and says how to write firmware for it.

## Sizing the stacks
Build the command, and run it on the example, from the top of this project:

    stet release -o out/headroom
    out/headroom examples/pump.fw

The report begins like this, and [examples/pump.txt](examples/pump.txt) has all of it. The command
exits with 1, since one of the example's stacks is too small.

    Ran 1,000,000 cycles with seed 1 and fill 0xa5. Sizes are in bytes.

    stack    declared  painted  reached  worst  suggested
    control       128       88       88    156        156  can overflow: add 28
    logger        320       56      132    248        248  72 to spare

    WORST CASES
    control: 156 bytes, a pileup that this run never produced
         80  task control, masking sensor
         20  interrupt tick (priority 1)
         56  interrupt serial (priority 2)

A task's or handler's *mask* is the set of interrupts that it's holding off. A *peak* is the most
stack that one task or handler used while it had one mask, so it has a peak for each mask that it
used. A *nest* is peaks stacked on one another, where each handler outranks all that are beneath it,
and none of those masks it. A stack's *worst case* is its deepest nest.

In the table, `declared` is the size that the firmware gives the stack, `painted` is what a scan for
the fill pattern would read, and `reached` is how deep the stack really went. `worst` is its worst
case, and `suggested` is that plus any margin, in whole 4-byte words. So `control` only reached 88
bytes, but it would overflow if `tick` and `serial` both came while it was at its peak of 80.

The rest of the report has these sections, and ends with PASS or FAIL.
- WORST CASES gives the nest behind each worst case.
- PEAKS gives the calls that were in progress at those peaks, and at each task's and handler's
  highest. Each call's bytes are its *frame*.
- WHERE PAINT FALLS SHORT names the places that went deeper than the paint shows.
- NOT MEASURED lists every instruction that each task and handler skipped, in its own code and in
  the functions that it called, and each function that nothing called. Those don't fail the run, so
  read them before you shrink a stack.

| Option | What it does | Default |
|-|-|-|
| `--cycles N` | It sets how long the firmware runs. | 1000000 |
| `--seed N` | It chooses the firmware's inputs and the timers' jitter. | 1 |
| `--fill BYTE` | It sets the byte that the stacks are painted with. | 0xa5 |
| `--margin PERCENT` | It adds that much to each suggested size. | 0 |
| `--all-paths` | It also sizes the stacks for [the paths that didn't run](#paths-that-didnt-run). | off |
| `--ram BYTES` | It shares [a fixed amount of RAM](#a-fixed-amount-of-ram) among the stacks. | off |

| Exit code | Meaning |
|-|-|
| 0 | Every stack has its suggested size (and a bound, with `--all-paths`), every task ran, and every handler finished a turn. |
| 1 | A stack is too small or has no bound, a task or handler never ran, or a handler never finished. |
| 2 | The options or the firmware couldn't be read, or `--ram` is less than the stacks need in all. |
| 3 | The firmware crashed. |
| 4 | The report couldn't be written. |

## Paths that didn't run
A run only measures the code that it ran. `--all-paths` also finds the peaks on every path through
the code. The deepest nest of those is a stack's *bound*, and the command suggests that plus the
margin. With the 156 bytes that were suggested above, the example passes, but not with this option:

    sed 's/stack 128/stack 156/' examples/pump.fw > out/mended.fw
    out/headroom out/mended.fw --all-paths

[examples/pump-all-paths.txt](examples/pump-all-paths.txt) has the whole report. This is its table:

    stack    declared  painted  reached  worst  bound  suggested
    control       156       88       88    156    288        288  may overflow: add 132
    logger        320       56      132    248    252        252  68 to spare

`may overflow` means that the size covers the worst case, but not the bound. BOUNDS gives the nest
behind each bound that exceeds its worst case, and DEEPEST PATHS gives the calls behind those peaks.

A path goes either way at every branch, whatever that compares, and follows calls and returns. It
tracks depth and mask as a run would, except that a `setmask` that uses a register leaves nothing
masked.

A stack has no bound, and fails the run, if a task or handler that uses it can reach one of these
obstacles. NO BOUND lists them. The first two fixes are promises, and a run that breaks one crashes.

| Obstacle | What it is | Fix |
|-|-|-|
| `unknown target` | A `call` whose value uses a register, or isn't a function | `call VALUE to NAME NAME…` |
| `recursion` | A function that can call itself | `func NAME depth N`. Recursion through another function has to be rewritten |
| `size in a register` | A `reserve` or `release` that uses one | Reserve a fixed size |
| `unbalanced stack` | Paths meet with different frame sizes, or one takes off too much, returns with bytes left, or moves the stack by a size that's unaligned or over 64 KiB | Balance the routine |

## A fixed amount of RAM
A stack's *need* is its bound, if `--all-paths` gives it one, and otherwise its worst case.
`--ram BYTES` shares that RAM among all of the stacks in proportion to their needs, in place of a
margin. BYTES is a multiple of 4 from 4 to 1073741824, in decimal or after `0x`.

    out/headroom examples/pump.fw --ram 512

That report has this table:

    stack    declared  painted  reached  worst  suggested
    control       128       88       88    156        196  can overflow: add 68
    logger        320       56      132    248        316  4 to spare

Each share is rounded down to a word. The words left over go one each to the stacks that lost most
by that, and among equals to the earliest. If every need is 0, they count as equal.

If BYTES is less than the stacks need in all, there's no report. The error gives that total, and the
exit code is 2. So no share is below its stack's need.

## Limits
### Firmware that passes can still have a fault
- **Without `--all-paths`, only the paths that ran are measured.** A deeper recursion or a branch
  that wasn't taken can need more. Even lines that all ran may need more stack in another order or
  with other values, and then NOT MEASURED gives no warning.
- **A handler that gets stuck after its first turn can pass.** It has finished a turn, so the report
  doesn't warn of it, though nothing beneath it runs again.
- **Passing with `--ram` doesn't mean that the declared sizes fit in BYTES.** A stack that's larger
  than its share passes.

### A size can be larger than the firmware needs
- **Timing isn't considered.** Any interrupt is assumed to arrive wherever it's allowed in, whatever
  its timer says. So handlers that only a task raises are still stacked together, even if neither
  can be pending while the other runs.
- **A bound can count nests that never really happen,** since it doesn't know which way a branch can
  go or what a register holds. It may exceed 64 KiB.
- **A function that saves and restores the mask can make a bound too high,** if it's called inside a
  critical section. It restores the mask from a register, so the rest of its caller's critical
  section counts as unmasked. Nothing in the report points to that `setmask`.

### Paint and input
- **Paint is read over the whole 64 KiB** that a stack can grow to, whatever size was declared. So a
  scan of the declared size on a board can read less, as when a buffer jumps over the stack's end.
- **The firmware has to be UTF-8, even in comments.** The error for a file that isn't has no line
  number.
- **The firmware has to fit the controller,** which has room for 16 tasks, 16 interrupts, 65,536
  instructions and 64 KiB of data.

### Time and memory
Busy firmware runs at 100 to 250 million cycles a second, or 20 to 70 million if it switches tasks
or masks every few instructions. Combining the peaks is instant, unless there are tens of thousands
of different masks. The most that the controller allows takes about 20 s. A run's memory depends on
the firmware and its peaks, and not on how many calls have come and gone. A recursion that deepens
until it fills 64 KiB takes 7 MB.

With `--all-paths`, thousands of functions and branches, with a handful of masks, take under a
second. A `depth` multiplies its function's share of that, so 3,000 functions that all recurse 255
deep took 3 to 15 s, and up to 700 MB.

That option's time and memory also grow with the number of masks. Where branches meet, in whatever
order they're written, a mask that includes another goes no further, though a loop is followed again
for each mask that's new to it. Anywhere else, such a mask still counts:
- A task or handler has a peak for each mask that it can have.
- A function is searched once for each mask that it's called with, counting only the interrupts that
  it or its callees can mask or unmask.

So 16 nested calls that each may mask an interrupt give the most masks, 65,536. With 200 functions
beneath them, that took 0.1 s and 21 MB in one task, 0.3 s and 145 MB in all 16, and 5 s in a
handler. When those 200 had critical sections too, it took 2 to 3 s and up to 500 MB, and more of
them would take more.

## What's proved
These hold for any firmware, seed and length of run.

This is proved of the sizes:
- **A suggested size is never below its stack's worst case or bound,** with any options. A worst
  case is never below a depth that was reached.
- **Sizes are refused for lack of RAM just when BYTES is less than the stacks need in all.**
- **Without `--ram`, a suggested size is the need plus the margin,** rounded up to a word.
- **The sizes that `--ram` suggests add up to exactly BYTES.** Each is a whole number of words, and
  less than a word from its exact share. Leftover words go to the stacks that lost most by rounding
  down, and then to the earliest.
- **A worst case is the deepest nest of the run's peaks that priorities and masks allow.** Each
  handler in it outranks all that are beneath it, and none of those masks it. Timing isn't
  considered, so the firmware may never produce that nest.
- **A bound is the deepest such nest of the peaks that were found on paths.** A stack has none just
  when a task or handler that uses it was found to reach an obstacle. Finding those peaks and
  obstacles is only tested, so it isn't proved that no run can go past a bound.

This is proved of the verdict:
- **Firmware passes just when every stack has its suggested size and its need, every task and
  handler ran, and every handler finished a turn.** With `--all-paths`, every stack also has to have
  a bound. Otherwise the exit code isn't 0.
- **After a crash, nothing is written to standard output,** and the exit code is 3.

This is proved of the rest of the report:
- **The frames of a peak or a path add up to its bytes.** A peak's frames are the calls that were in
  progress when it was recorded, each with the bytes from its own call to the next. That a path has
  the right frames is only tested.
- **Each instruction that was recorded going deeper than the paint shows is named,** and no other.
  The cause that's given is only tested.
- **An instruction is listed as skipped by a task or handler that ran just when that one never ran
  it,** and it's in that one's code or in a function that it called.

The proofs cover the working out, and not what comes before or after it. These are only tested:
- **Reading** the options and the firmware, including which routine and line an instruction is in.
- **Running and recording:** that the controller does as CONTROLLER.md says and notices each crash,
  and that it records the right masks, calls, depths, writes and instructions run. The peaks are
  proved to be large enough to account for the depth reached, but not to be exact.
- **Writing the report,** including the N in `add N` and `N to spare`, the verdict's words, and the
  names listed as never having run, finished or been called.

The proofs say nothing about a run that panics, which a bug in the command could cause.

## What's checked on every run
The proofs rely on two things that the assembler sees to: there's at least one task, and a handler
only ends once its calls have returned. If either were false, the command would stop with no sizes.

With `--ram`, they also rely on every need being a whole number of words, and it would stop
likewise.

With `--all-paths`, it would also stop if the run's worst case were above a stack's bound. That no
other run's is, with any seed or length, is only tested.

## What's only tested
A plain controller in the tests reads the source for itself, steps one cycle at a time, searches for
the deepest nest in its own way and writes its own report. The command is compared with it on
generated firmware, which has every instruction, loops, recursion, calls through a register, and up
to 16 tasks and 16 handlers. Those runs are short, at most 1,000 cycles. Smaller firmware, in which
anything can halt or get stuck, is also stopped at each of its first 40 cycles. The comparison
covers:
- the assembler, the controller, RAM, and every peak and its frames
- every word of the printed report, with different margins, amounts of RAM and fills, and the exit
  code
- each kind of crash, with its line and its message

A plain search follows every path with all of its frames, and looks for obstacles in its own way. On
small generated firmware, with up to 3 handlers and 3 functions and depths up to 3, it checks each
obstacle, each peak's frames and the whole report with `--all-paths`. Runs of that firmware, of up
to 20,000 cycles, are checked against its bounds.

That memory is bounded by the peaks is tested on random calls and returns, by counting those stored.

The assembler's errors, the options and the report's spacing are tested by examples. Scripts run the
built command for a billion cycles, and on firmware at the controller's limits.

To check the proofs and run all of the tests, run `stet prove --thorough` and then
`stet test --thorough --scripts`.
