# Reviews

## 2027-01-07, at 1e29592
I found one bug, in speed, and no wrong size or verdict.

### Bug: `--all-paths` takes minutes on a short task whose branches are at its end
This task masks everything, unmasks each interrupt that a setting turns on, and makes 50 calls. The
16 blocks that unmask come after its main code, last one first. The file has 368 lines.

    awk 'BEGIN {
      print "task main priority 1 stack 1024\nmask all\ninput r1"
      for (i = 0; i < 16; i++) print "and r0, r1, " 2^i "\nbne r0, 0, on" i "\nback" i ":"
      for (i = 0; i < 50; i++) print "call f" i
      print "unmask all\nidle: sleep 100\njump idle"
      for (i = 15; i >= 0; i--) print "on" i ": unmask h" i "\njump back" i
      for (i = 0; i < 50; i++) print "func f" i "\npush r4\npop r4\nret"
      for (i = 0; i < 16; i++) print "interrupt h" i " priority " i + 1 " every 1000\nret"
    }' > slow.fw
    tmp/main slow.fw --all-paths

- **Right answer:** a bound of 328, at once. With the 16 blocks in the other order it's the same
  firmware, and takes 0.02 s and 3 MB. README.md says that masks that include another don't add to
  the time or memory, and just one mask at each instruction here includes no other.
- **What it did:** gave 328 after 132 s, using 440 MB. With 200 calls in place of 50, I stopped it
  after 570 s, at 1.7 GB. With 1,000 small functions called from one function, it used 8 GB.
- **Another input that breaks that sentence of README.md:** a chain of 16 functions, each of which
  calls the next either directly or between `mask` and `unmask` of its own interrupt. The last leads
  to 200 small functions. That took 13 s and 1.7 GB, where a chain of 8 took 0.07 s and 8 MB.

### For the owner to decide
README.md or NOTES.md names the first three, and the ticket's words allow the last.
1. **Too small a `--ram` can pass, and advise an unsafe cut.** Give pump.fw's `control` a stack of
   156, and run it with `--ram 344`. It passes, and says that `logger` has `108 to spare`. That would
   leave 212 bytes for a worst case of 248. Nothing in the report says that 344 is less than the 404
   that the stacks need. Should that be refused, or fail?
2. **An even smaller `--ram` gives no report at all.** pump.fw with `--ram 200` exits with 2, as if
   it were a bad option. The message does say that the stacks need 404.
3. **A run can pass with nothing under NOT MEASURED, and a longer one overflow.** With a 16-byte
   stack and a function that calls itself one time in four, 1,000 cycles gave `8 to spare`, and the
   default length reached 28. Only `--all-paths` warns of the recursion. Should every run?
4. **Passing with `--ram` doesn't mean that the stacks fit in it.** The firmware of item 1 passes with
   `--ram 404`, though it declares 476 bytes. Should the verdict say so?

### What I tried
- The 23 cases in examples.jsonl and ticket.jsonl. Each gave its exit code and its output.
- About 5,900 generated programs with loops, masks, `to`, `depth` and shared or separate stacks,
  against a path search and a sharing rule of my own. Every bound, share and `--ram` exit code
  matched, and every listed nest and set of frames added up.
- The edges and odd spellings of `--ram` and the other options, repeated and in any order.
- Files that were empty, cut short, doubled, linked or piped, or had CR LF, a byte order mark or
  keywords as names. The report as input, and a full or closed output. A Latin-1 `µ`, even in a
  comment, is refused as not UTF-8, with no line number.
- A stack at 64 KiB and a word past it, needs of 0, and 10^18 idle cycles.

## 2027-01-07, at 31bfc95
The review above looked mostly at `--all-paths`, `--ram` and the options, so this one looked at the
run itself, the paint and the assembler. I found one bug, in memory, and no wrong size or verdict.
The code hasn't changed since that review, so its bug and its questions are still open.

### Bug: a run takes gigabytes when a recursion with two calls goes deeper each time
A task walks down a tree that's one level deeper on each pass, going left or right by its input. This
is `deep.fw` of test/largest.sh with a second `call`. The file has 15 lines, and no `--all-paths`.

    awk -v tasks=1 -v levels=16384 'BEGIN {
      for (t = 0; t < tasks; t++) {
        print "task t" t " priority 1 stack " 4 * levels "\nagain: mov r0, r1\ncall walk"
        print "add r1, r1, 1\nblt r1, " levels ", again\nret"
      }
      print "func walk\nbeq r0, 0, done\nsub r0, r0, 1\ninput r2\nblt r2, 0x80000000, left"
      print "call walk\nret\nleft: call walk\ndone: ret"
    }' > tree.fw
    tmp/main tree.fw --cycles 1000000000

- **Right answer:** 65536, in a few megabytes. The stack is within the controller's 64 KiB, and the
  report has one peak of 16,384 calls. With `0` in place of `0x80000000`, so that it always goes the
  same way, it runs as many instructions in 10 s and 13 MB. README.md warns of no such use of memory.
- **What it did:** gave 65536 after 31 s, using **7.3 GB**. Twice the depth takes four times the
  memory, and each task adds its own. 16 tasks with 8 KiB stacks (`levels=2048`) took 1.8 GB, and with
  16 KiB stacks, 7.3 GB. At that rate, four tasks at full depth would need 29 GB. I didn't run that.
- **Who would meet it:** it takes a long run, and thousands of levels that are reached a few at a time,
  as when a recursion runs away. One task with 1,024 levels took 31 MB.

### For the owner to decide
NOTES.md, README.md or CONTROLLER.md allows each of these. In the inputs, `/` ends a line.
1. **A handler that hangs after its first turn passes, with no warning.** This one spins from about
   cycle 200 to the end, so nothing else runs. The report says `Ran 1,000,000 cycles` and PASS, with
   nothing under NOT MEASURED. Should it say that the run was stuck in a handler?

       data n 4 / task main priority 1 stack 20 / top: jump top / interrupt h priority 1 every 100
       load r0, [n] / add r0, r0, 1 / store r0, [n] / spin: beq r0, 2, spin / ret

2. **`--all-paths` believes a `to` that the line itself contradicts.** This passes with a bound of 4
   and `4 to spare`, though `big` needs 404. NOT MEASURED does list the line, and a run that reached it
   would crash. Should a call of a named function that its own `to` leaves out be refused?

       task main priority 1 stack 8 / input r0 / bne r0, 7, done / call big to small
       done: call small / ret / func small / ret / func big / reserve 400 / release 400 / ret

3. **A buffer that jumps over the end of its stack isn't shown as a place where paint falls short.**
   On a board, a scan of these 64 bytes would read 4. The report reads the whole 64 KiB, says
   `painted` 136, and has no WHERE PAINT FALLS SHORT. It does fail, with `overflowed`. Should it also
   say what a scan of the declared size would read?

       task main priority 1 stack 64 / call f / ret
       func f / reserve 128 / push 1 / pop r0 / release 128 / ret

4. **Handlers that only a task raises are stacked together.** Neither of these can be pending while the
   other runs, so 120 bytes is enough, but it fails with `can overflow: add 120`. SPEC.md says that
   handlers that can't interrupt one another are never stacked, and NOTES.md narrows that to "by
   priority or by masking". Is that what was meant?

       task main priority 1 stack 120 / top: raise a / raise b / jump top
       interrupt a priority 1 / reserve 100 / release 100 / ret
       interrupt b priority 2 / reserve 100 / release 100 / ret

5. **With `--all-paths`, a function that saves and restores the mask ends its caller's critical
   section.** That's the usual way to nest one. This needs 120 on any path, but fails with a bound of
   220, and nothing in the report points to the `setmask`. Should a restored mask be followed?

       task main priority 1 stack 128 / top: mask all / call helper / reserve 100 / release 100
       unmask all / jump top / func helper / getmask r0 / mask all / setmask r0 / ret
       interrupt h priority 1 every 500 / reserve 100 / release 100 / ret

### What I tried
- 4,000 generated programs against a controller of my own, for up to 60,000 cycles, where the tests'
  comparison stops at 1,000. They had up to 16 tasks and 9 handlers, ties of priority, sleeps, wakes,
  nested masks, and writes that equal the fill. Every size, highest peak, place that paint misses,
  skipped line, crash line and exit code matched, and every peak's frames added up. With `--all-paths`,
  none went past its bound. They used no `input` or `every N..M`, which I tried by hand.
- 20,000 mangled copies of two programs. None panicked or hung, and each error named the file. Commas
  count as spaces, so the slip `sub r1, r1 - 4` is accepted, and adds 4.
- 300,000 constants with 65,535 labels, a 26 MB report, 20 calls whose `to` lists 3,000 functions, and
  pump.fw for 10^11 cycles. The last took 19 s and 13 MB, and the others under 2 s.
- Firmware that switches tasks or masks every few instructions ran at 20 to 70 million cycles a
  second, where README.md says 100 to 250 million.
