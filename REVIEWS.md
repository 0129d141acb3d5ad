# Reviews

## 2027-01-07, at 1e29592
I found one bug, in speed, and no wrong size or verdict.

### Bug: `--all-paths` takes minutes on a short task whose branches are at its end
This task masks everything, unmasks each interrupt that a setting turns on, and makes 50 calls. The
16 blocks that unmask come after its main code, last one first. The file has 368 lines.

    awk 'BEGIN {
      print "task main priority 1 stack 1024\nmask all\ninput r1"
      for (i = 0; i < 16; i++) print "and r0, r1, " 2^i "\nbne r0, 0, on" i "\nback" i ":"
      for (i = 0; i < 50; i++) print "call f" i
      print "unmask all\nidle: sleep 100\njump idle"
      for (i = 15; i >= 0; i--) print "on" i ": unmask h" i "\njump back" i
      for (i = 0; i < 50; i++) print "func f" i "\npush r4\npop r4\nret"
      for (i = 0; i < 16; i++) print "interrupt h" i " priority " i + 1 " every 1000\nret"
    }' > slow.fw
    tmp/main slow.fw --all-paths

- **Right answer:** a bound of 328, at once. With the 16 blocks in the other order it's the same
  firmware, and takes 0.02 s and 3 MB. README.md says that masks that include another don't add to
  the time or memory, and just one mask at each instruction here includes no other.
- **What it did:** gave 328 after 132 s, using 440 MB. With 200 calls in place of 50, I stopped it
  after 570 s, at 1.7 GB. With 1,000 small functions called from one function, it used 8 GB.
- **Another input that breaks that sentence of README.md:** a chain of 16 functions, each of which
  calls the next either directly or between `mask` and `unmask` of its own interrupt. The last leads
  to 200 small functions. That took 13 s and 1.7 GB, where a chain of 8 took 0.07 s and 8 MB.

### For the owner to decide
README.md or NOTES.md names the first three, and the ticket's words allow the last.
1. **Too small a `--ram` can pass, and advise an unsafe cut.** Give pump.fw's `control` a stack of
   156, and run it with `--ram 344`. It passes, and says that `logger` has `108 to spare`. That would
   leave 212 bytes for a worst case of 248. Nothing in the report says that 344 is less than the 404
   that the stacks need. Should that be refused, or fail?
2. **An even smaller `--ram` gives no report at all.** pump.fw with `--ram 200` exits with 2, as if
   it were a bad option. The message does say that the stacks need 404.
3. **A run can pass with nothing under NOT MEASURED, and a longer one overflow.** With a 16-byte
   stack and a function that calls itself one time in four, 1,000 cycles gave `8 to spare`, and the
   default length reached 28. Only `--all-paths` warns of the recursion. Should every run?
4. **Passing with `--ram` doesn't mean that the stacks fit in it.** The firmware of item 1 passes with
   `--ram 404`, though it declares 476 bytes. Should the verdict say so?

### What I tried
- The 23 cases in examples.jsonl and ticket.jsonl. Each gave its exit code and its output.
- About 5,900 generated programs with loops, masks, `to`, `depth` and shared or separate stacks,
  against a path search and a sharing rule of my own. Every bound, share and `--ram` exit code
  matched, and every listed nest and set of frames added up.
- The edges and odd spellings of `--ram` and the other options, repeated and in any order.
- Files that were empty, cut short, doubled, linked or piped, or had CR LF, a byte order mark or
  keywords as names. The report as input, and a full or closed output. A Latin-1 `µ`, even in a
  comment, is refused as not UTF-8, with no line number.
- A stack at 64 KiB and a word past it, needs of 0, and 10^18 idle cycles.
