# The controller

It has 32-bit little-endian words, registers `r0` to `r7`, and a stack pointer `sp` that can be
read but not assigned. Every instruction takes one cycle. There's room for 16 tasks, 16 interrupts,
65,536 instructions and 64 KiB of data. Each `interrupt` line takes the room of one instruction.

Stacks grow downward. While it's measured, each can grow to 64 KiB whatever size was declared, so
one that's too small is measured to its full depth. A larger size can be declared, since a worst
case or a margin can call for one.

## Declarations
Firmware is a text file with one statement on each line. `;` begins a comment, and numbers are
decimal or begin with `0x`. [examples/pump.fw](examples/pump.fw) is a whole program.

| Declaration | Meaning |
|-|-|
| `task NAME priority P stack BYTES` | Begins a task, which has its own stack and registers |
| `interrupt NAME priority P` | Begins a handler, which `raise` can trigger |
| `interrupt NAME priority P every N` | The same, with a timer. `every N..M` draws each gap from the seed. The first comes at cycle N, or at C if `first C` follows |
| `func NAME` | Begins a function |
| `func NAME depth N` | The same, and promises that no one task or handler has more than N calls of it in progress. N is from 1 to 255 |
| `data NAME BYTES` | Reserves zeroed, word-aligned memory. NAME is its address |
| `const NAME N` | Names a number |
| `interrupt_stack BYTES` | Gives all handlers one stack. Otherwise they use the interrupted task's |

A priority is from 1 to 255, and higher is more urgent. A task, handler or function has to end with
`ret`, `jump` or `halt`. A label, written `NAME:`, belongs to the one that it's in.

## Instructions
A VALUE adds and subtracts numbers, constants, and the addresses of data and functions. It can
also add one register, as in `buffer + r1 - 4`. Arithmetic and comparisons are unsigned, and wrap.

| Instruction | Meaning |
|-|-|
| `mov r, VALUE` | Sets a register |
| `add r, a, VALUE` | Sets r to register a plus VALUE. Likewise `sub`, `mul`, `div`, `rem`, `and`, `or`, `xor`, `shl` and `shr` |
| `load r, [VALUE]`, `store r, [VALUE]` | Reads or writes a word. `loadb` and `storeb` do a byte |
| `input r` | Reads a pseudorandom word, chosen by the seed |
| `jump LABEL` | Jumps |
| `beq a, VALUE, LABEL` | Jumps if equal. Likewise `bne`, `blt` and `bge` |
| `push VALUE`, `pop r` | Moves a word on or off the stack |
| `reserve VALUE`, `release VALUE` | Grows or shrinks the stack by a multiple of 4, and writes nothing |
| `call VALUE`, `ret` | `call` pushes a 4-byte return address. `ret` also ends a handler or a task |
| `call VALUE to NAME NAME…` | The same, and promises that it calls one of these functions |
| `mask LINES`, `unmask LINES` | LINES is `all`, `upto P` for priorities up to P, or some interrupts' names |
| `getmask r`, `setmask VALUE` | Saves or restores the mask. Bit n is the nth interrupt, from 0 |
| `raise INTERRUPT` | Makes an interrupt pending |
| `sleep VALUE` | Stops this task for that many cycles. `sleep 0` lets its equals have a turn |
| `wait`, `wake TASK` | Stops this task until it's woken. One early `wake` is remembered |
| `halt` | Ends the run |

An instruction has one comma wherever this table shows one, and no others, except that there may be
one between two names after `mask`, `unmask` or `to`. If a `call` has a `to` and its VALUE uses no
register, that has to be one of the functions listed. Anything else is an error in the firmware, even
if nothing reaches the line.

## Interrupts
A pending interrupt is taken between instructions, if its priority is above that of every active
handler, and neither they nor the interrupted task have masked it. The highest priority goes first,
and then the first declared. Raising one that's already pending does nothing.

Entering a handler takes a cycle, and pushes 20 bytes: the return address and `r0` to `r3`. The
handler has to save any other register that it changes.

Each task and handler has its own mask, which is empty when it starts. So a handler can be
interrupted before its first instruction, and can't lift a mask that was set beneath it. Its mask
only has bits for the interrupts that outrank it.

## Tasks
Any handler outranks any task. The ready task with the highest priority runs, and among equals, the
one that has been ready longest. A task that has masked anything keeps the processor until it
unmasks. Switching tasks uses no stack. While none is ready, handlers interrupt the last that ran.

## Crashes
The run stops with an error, and no sizes, if the firmware:
- touches memory that's neither data nor a reserved part of a stack, or a word that isn't aligned
- grows a stack past 64 KiB, or moves it by other than a multiple of 4
- takes more off the stack than its routine put there, or returns with bytes left on it
- returns through an overwritten address, calls something that isn't a function, or divides by zero
- makes a call that breaks a `depth` or a `to`
- sleeps or waits in a handler, or sleeps, waits or ends a task with interrupts masked
