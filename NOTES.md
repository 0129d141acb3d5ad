# Notes

## Rules that must always hold
1. A suggested size is never below its stack's need, or a depth that it reached, with any options.
2. A worst case is exactly the deepest nest of the run's peaks, and a bound of the peaks on all
   paths. Handlers that can't interrupt one another, by priority or by masking, are never stacked
   together.
3. No run, with any seed or length, has a worst case above that stack's bound.
4. The frames listed for a peak or a path add up to its exact byte count.
5. Wherever a stack went deeper than its fill pattern shows, the report names the place.
6. Firmware that crashes, has a misplaced or missing comma, or has a call that contradicts its own
   `to` gets an error with its line, and never a set of sizes.
7. Firmware never passes unless every handler has finished a turn, and with `--all-paths`, every
   stack has a bound and room for it.
8. An instruction is listed as skipped by a task or handler that ran just when it's in that one's
   code, or in a function that it called, and that one never ran it.
9. The sizes that `--ram` suggests add up to exactly BYTES. Each is a whole number of words, and
   less than a word from its exact share.
10. A run's memory depends on the firmware and the peaks that it keeps, and not on how many calls
    have come and gone.

## Other rules
These are the ones that SPEC.md, README.md and CONTROLLER.md don't give.

### Firmware and options
- In a declaration, a comma counts as a space. One in or after a label, one on a line by itself, and
  two in a row between names are errors.
- `depth` and `to` aren't reserved words, and a `to` may name a function twice. A run that breaks
  either promise crashes at that `call`, with any options.
- A `mask` that covers no interrupt, such as `mask all` in firmware that has none, masks nothing. So
  it doesn't keep other tasks out.
- `--margin 0` may go with `--ram`. The error for too little RAM names `--ram`, and a crash is
  reported in its place.

### Peaks, worst cases and paint
- The same firmware and options always give the same report. Of equal peaks in a run, it gives the
  one whose mask was used first. Of equal nests or paths, it may give any.
- A task's mask doesn't lower a shared interrupt stack's worst case, since every task starts
  unmasked.
- A function's frame includes its return address. Equal frames in a row share a line.
- Paint is read to the byte. Each `+N` is how far one place goes beyond the reading, so they don't
  add up.
- A place "holds the same value as the fill" if anything was ever written that deep or deeper, so
  that another fill could show it. Otherwise it's "reserved, but never written".

### What wasn't measured
- A task or handler counts as having run once it has run an instruction. Being entered isn't enough.
  A handler that never ran is counted with its saved registers alone.
- A handler has finished once any turn of it has ended, by its own `ret`, or by a `halt` that it ran
  itself or in a function. A `halt` doesn't finish the handlers beneath it. Tasks needn't finish.
- A function is called once a `call` of it has run, at any depth or through a register, even if none
  of its own instructions has.
- NOT MEASURED lists what never ran or never finished, then what was skipped, and then the functions
  that nothing called, in the file's order. In the first two groups, tasks come before handlers,
  each in the order declared. One that never ran gets no other line.
- Skipped code has a line for each routine, in the file's order. Skipped instructions in a row make
  a range, which blank lines, comments and labels don't break. An `interrupt` line is never listed.

### With `--all-paths`
- A path enters each function that a `to` lists, whatever the call's value is.
- A path ends at a `halt`, at its task's or handler's `ret`, or before a call that would break a
  `depth`. It goes on past anything else that would crash a run, such as a `sleep` in a handler.
- Obstacles are found in all code that a task or handler can reach if every call returns, even where
  no path goes. Code that can't be reached has none, and its calls don't make a recursion.
- A stack with no bound keeps the size that its worst case suggests. It says `no bound` only in
  place of `N to spare`. The verdict's last reason names every such stack.
- DEEPEST PATHS has each peak of BOUNDS once: tasks before handlers, in the order declared, and then
  by first mention. Its frames are those of the first point on its path that has its mask and bytes.
- NO BOUND has each obstacle once, by line. `recursion` and then `unbalanced stack` take the line
  that declares their routine.
