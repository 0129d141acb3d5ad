# Notes

## Open questions
- SPEC.md doesn't say whose stack a handler uses. Both usual designs are offered: the interrupted
  task's by default, or one shared stack if the firmware declares `interrupt_stack`.
- SPEC.md gives no safety margin. As RAM is short, none is added unless `--margin` asks for one.
- A handler that never ran has no measured peak. It's counted with its saved registers alone, and
  the run doesn't pass. Code that a task or handler skipped is only listed, and the run can pass.

## Rules that must always hold
1. A suggested size is never below a depth that the stack actually reached.
2. Handlers that can't interrupt one another, by priority or by masking, are never stacked together.
3. No pileup of observed peaks that priorities and masks allow is deeper than the reported worst case.
4. The frames listed for a peak add up to its exact byte count.
5. Wherever a stack went deeper than its fill pattern shows, the report names the place.
6. Firmware that crashes gets an error with its line, and never a set of sizes.
