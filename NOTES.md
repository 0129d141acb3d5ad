# Notes

## Rules that must always hold
1. A suggested size is never below its stack's need, or a depth that it reached, with any options.
2. Handlers that can't interrupt one another, by priority or by masking, are never stacked together.
3. No pileup of observed peaks that priorities and masks allow is deeper than the reported worst case.
4. The frames listed for a peak add up to its exact byte count.
5. Wherever a stack went deeper than its fill pattern shows, the report names the place.
6. Firmware that crashes gets an error with its line, and never a set of sizes.
7. Firmware never passes unless every handler has finished a turn.
8. An instruction is listed as skipped by a task or handler that ran just when it's in that one's
   code, or in a function that it called, and that one never ran it.
9. No run, with any seed or length, has a worst case above that stack's bound.
10. A bound is exactly the deepest nest that the paths' priorities and masks allow, and each listed
    path's frames add up to its bytes.
11. With `--all-paths`, firmware never passes unless every stack has a bound, and room for it.
12. The sizes that `--ram` suggests add up to exactly BYTES.
13. Each of those is a whole number of words, and less than a word from its exact share.
14. Firmware with a misplaced or missing comma, or a call that contradicts its own `to`, never gets
    sizes.
15. A run's memory depends on the firmware and the peaks that it keeps, and not on how many calls have
    come and gone.

## Other rules
- Handlers use the interrupted task's stack, unless the firmware declares `interrupt_stack`.
- The margin is 0 unless `--margin` asks for one.
- The worst case assumes that any interrupt can arrive wherever it's allowed in, whatever its timer
  says, and even if only `raise` triggers it.
- A task's mask doesn't lower a shared interrupt stack's worst case, since every task starts unmasked.
- A task or handler has a peak for each mask that it used. The report gives the frames of its
  highest, and of any other that's part of a worst case. Equal frames in a row share a line.
- Of equal peaks, the report gives the one whose mask was used first. Of equal worst cases, it may
  give any.
- A task or handler counts as having run once it has run an instruction. Being entered isn't enough.
  One that never ran fails the run, and such a handler is counted with its saved registers alone.
- A handler has finished once any turn of it has ended, by its own `ret`, or by a `halt` that it ran
  itself or in a function. A `halt` doesn't finish the handlers beneath it. Tasks needn't finish.
- A function is called once a `call` of it has run, at any depth or through a register, even if none
  of its own instructions has. An `interrupt` line is never listed as skipped.
- NOT MEASURED lists what never ran or never finished, then what was skipped, and then the functions
  that nothing called, in the file's order. In the first two groups, tasks come before handlers, each
  in the order declared. One that never ran gets no other line.
- Skipped code has a line for each routine, in the file's order. Skipped instructions in a row make a
  range, which blank lines, comments and labels don't break.
- A function's frame includes its return address.
- Paint is read to the byte, over the whole 64 KiB and not just the declared size. Each `+N` in that
  section is how far one place goes beyond the reading, so they don't add up.
- A place "holds the same value as the fill" if anything was ever written that deep or deeper, so
  that another fill could show it. Otherwise it's "reserved, but never written".
- A `mask` that covers no interrupt, such as `mask all` in firmware that has none, masks nothing. So
  it doesn't keep other tasks out.
- The same firmware and options always give the same report.
- In a declaration, a comma counts as a space. One in or after a label, one on a line by itself, and
  two in a row between names are errors.
- A run that breaks a `depth`, or a `to` through a register, crashes at that `call`, with any options.
  `depth` and `to` aren't reserved words, and a `to` may name a function twice.

### With `--all-paths`
- A path goes either way at every branch, whatever it compares, and enters each function that a `to`
  lists, whatever the call's value is. A `setmask` that uses a register leaves nothing masked.
- A path ends at a `halt`, at its task's or handler's `ret`, or before a call that would break a
  `depth`. It goes on past anything else that would crash a run, such as a `sleep` in a handler.
- Obstacles are found in all code that a task or handler can reach if every call returns, even where
  no path goes. Code that can't be reached has none, and its calls don't make a recursion.
- A task's obstacle leaves its own stack with no bound. A handler's does that to the interrupt stack,
  or to every stack if there's none.
- A stack's need is its bound, which may exceed 64 KiB. A size that covers the worst case but not the
  bound gets `may overflow`.
- A stack with no bound keeps the size that its worst case suggests, and fails the run. It says
  `no bound` only in place of `N to spare`. The verdict's last reason names every such stack.
- BOUNDS has the nest behind each bound that exceeds its worst case. DEEPEST PATHS has each of those
  peaks once: tasks before handlers, in the order declared, and then by first mention.
- A path's frames are those of the first point on it that has the peak's mask and bytes, as in a run.
  Of equal nests or paths, the report may give any.
- NO BOUND has each obstacle once, by line. `recursion` and then `unbalanced stack` take the line
  that declares their routine.

### With `--ram`
- Every stack in the table gets a share in proportion to its need, rounded down to a word. The words
  left over go one each to those that lost most, and then to the earliest. Needs that are all 0 count
  as equal.
- BYTES is a multiple of 4 from 4 to 1073741824, in decimal or after `0x`. `--margin 0` may go with it.
- If BYTES is less than the stacks need in all, the exit code is 2 and there's no report. The message
  names `--ram` and that total. A crash comes first.
