// A slow, obvious controller to test the real one against. It decides everything afresh at each
// cycle, and counts each frame's bytes as they're pushed. It only runs firmware that doesn't crash.
import random { Rng }
import ./firmware { Context, Firmware, Instruction, SystemOp }

// `pc` is the frame's latest instruction. A handler's first frame is its saved registers.
pub data PlainFrame { pc: Int, bytes: Int }

data Live { context: Context, pc: Int, masked: Set<Int> = Set(), frames: List<PlainFrame> }

data PlainTask {
  live: Live,
  registers: [u32; 8] = [0; 8],
  ready: Int? = 0,
  is_waiting: Bool = false,
  is_woken: Bool = false,
}

pub data Plain {
  program: Firmware,
  fill: u8,
  tasks: List<PlainTask>,
  current: Int = 0,
  handlers: List<Live> = [],
  pending: Set<Int> = Set(),
  due: List<Int?>,
  streams: List<Rng>,
  ram: Map<Int, u8> = Map(),
  depths: List<Int>,
  cycle: Int = 0,
  is_halted: Bool = false,
  // The frames of each peak, by context and masked lines.
  peaks: Map<(Context, List<Int>), List<PlainFrame>> = Map(),
  reached: List<Int>,
  // The deepest that each instruction grew each stack.
  growth: Map<(Int, Int), Int> = Map(),
}

pub fn run(program: Firmware, cycles: Int, seed: u64, fill: u8) -> Plain {
  var plain = Plain {
    program,
    fill,
    tasks: List.filled_by(program.tasks.size, number => {
      pc = program.tasks[number].entry
      PlainTask { live: Live { context: :task(number), pc, frames: [PlainFrame { pc, bytes: 0 }] } }
    }),
    due: program.handlers.map(handler => handler.timer.map(timer => Int(timer.first))),
    streams: List.filled_by(program.handlers.size + 1, index => random.stream(seed, index)),
    depths: List.filled(program.stacks.size, 0),
    reached: List.filled(program.stacks.size, 0),
  }

  for task in plain.tasks { plain.peaks[(task.live.context, [])] = task.live.frames }
  for line in 0..program.handlers.size {
    plain.peaks[(:handler(line), [])] = plain.entered(line).frames
  }

  while plain.cycle < cycles and not plain.is_halted { plain.tick() }

  plain
}

fn Plain.entered(self, line: Int) -> Live {
  pc = @program.handlers[line].entry
  Live {
    context: :handler(line),
    pc,
    frames: [PlainFrame { pc, bytes: 20 }, PlainFrame { pc, bytes: 0 }],
  }
}

pub fn Plain.priority(self, context: Context) -> Int {
  if context is :handler(line) { @program.handlers[line].priority } else { 0 }
}

fn Plain.live(self) -> edit Live {
  if @handlers.is_empty() { @tasks[@current].live } else { @handlers[@handlers.size - 1] }
}

fn Plain.stack(self) -> Int {
  has_interrupt_stack = @program.stacks.size > @tasks.size
  if has_interrupt_stack and not @handlers.is_empty() { @tasks.size } else { @current }
}

fn Plain.sp(self) -> Int { (@stack() + 2) * 65536 - @depths[@stack()] }

fn Plain.tick(edit self) {
  for line, handler in copy @program.handlers {
    if handler.timer is some(timer) and @due[line] == @cycle {
      @pending.add(line)
      @due[line] = @cycle + @streams[line + 1].between(timer.shortest, timer.longest)
    }
  }

  ready =
    List.filled_by(@tasks.size, n => n).filter(n => @tasks[n].ready is some(at) and at <= @cycle)
  if @handlers.is_empty() and @live().masked.is_empty() {
    @current =
      ready.min_by(n => (-Int(@program.tasks[n].priority), @tasks[n].ready else 0, n)) else @current
  }

  open = @pending.keys().filter(line => {
    ([@tasks[@current].live] + @handlers).all(live => {
      @priority(:handler(line)) > @priority(live.context) and not live.masked.has(line)
    })
  })

  @cycle += 1
  if open.min_by(line => (-@priority(:handler(line)), line)) is some(line) {
    _ = @pending.swap_remove(line)
    return_to = @live().pc
    @handlers.push(@entered(line))
    @push(u32(0x0800_0000 + return_to))
    for register in [3, 2, 1, 0] { @push(@tasks[@current].registers[register]) }
    @live().frames[1].bytes = 0
    @live().pc += 1
    @observe()
  } else if not @handlers.is_empty() or ready.has(@current) {
    @execute(@program.code[@live().pc])
    @observe()
  }
}

pub fn total(frames: [PlainFrame]) -> Int { frames.sum(frame => frame.bytes) }

fn Plain.observe(edit self) {
  live = @live()
  key = (live.context, live.masked.keys().sorted())
  if not @peaks.has(key) or total(live.frames) > total(@peaks[key]) { @peaks[key] = live.frames }
  for stack, depth in @depths { @reached[stack] = max(@reached[stack], depth) }
}

fn Plain.frame(self) -> edit PlainFrame { @live().frames[@live().frames.size - 1] }

fn Plain.grow(edit self, bytes: Int) {
  @depths[@stack()] += bytes
  @frame().bytes += bytes
  key = (@stack(), @frame().pc)
  if bytes >= 0 {
    @growth[key] = max(@growth.get(key) else 0, @depths[@stack()])
  }
}

pub fn Plain.byte(self, address: Int) -> u8 {
  @ram.get(address) else if address < 65536 { 0 } else { @fill }
}

fn Plain.word(self, address: Int) -> u32 {
  u32([0, 1, 2, 3].sum(n => Int(@byte(address + n)) << (8 * n)))
}

fn Plain.write(edit self, address: Int, word: u32) {
  for n, byte in word.le_bytes() { @ram[address + n] = byte }
}

fn Plain.push(edit self, word: u32) {
  @grow(4)
  @write(@sp(), word)
}

fn Plain.pop(edit self) -> u32 {
  @grow(-4)
  @word(@sp() - 4)
}

fn Plain.register(self, number: Int) -> u32 {
  if number == 9 {
    0
  } else if number == 8 {
    u32(@sp())
  } else {
    @tasks[@current].registers[number]
  }
}

fn Plain.set(edit self, register: Int, value: i128) {
  @tasks[@current].registers[register] = u32.wrap(value)
}

fn Plain.execute(edit self, instruction: Instruction) {
  a = instruction.a
  left = i128(@register(instruction.b))
  value = Int(@register(instruction.c) +% instruction.value)
  @frame().pc = @live().pc
  @live().pc += 1
  match instruction.op {
    :mov => @set(a, value)
    :add => @set(a, left + value)
    :sub => @set(a, left - value)
    :mul => @set(a, left * value)
    :div => @set(a, left / value)
    :rem => @set(a, left % value)
    :bit_and => @set(a, left & value)
    :bit_or => @set(a, left | value)
    :bit_xor => @set(a, left ^ value)
    :shl => @set(a, left << min(value, 32))
    :shr => @set(a, left >> min(value, 32))
    :load => @set(a, @word(value))
    :loadb => @set(a, @byte(value))
    :store => @write(value, @register(a))
    :storeb => @ram[value] = u8.wrap(@register(a))
    :input => @set(a, @streams[0].next())
    :jump => @live().pc = instruction.target
    :beq => if left == value { @live().pc = instruction.target }
    :bne => if left != value { @live().pc = instruction.target }
    :blt => if left < value { @live().pc = instruction.target }
    :bge => if left >= value { @live().pc = instruction.target }
    :push => @push(u32(value))
    :pop => @set(a, @pop())
    :reserve => @grow(value)
    :release => if value > 0 { @grow(-value) }
    :call => {
      @push(u32(0x0800_0000 + @live().pc))
      @frame().bytes -= 4  // The return address belongs to the callee.
      @live().pc = value - 0x0800_0000
      @live().frames.push(PlainFrame { pc: @live().pc, bytes: 4 })
    }
    :ret => {
      return_address = Int(@pop())
      @live().pc = return_address - 0x0800_0000
      _ = @live().frames.pop()
    }
    :system(op) => @execute_system(op, a, value)
  }
}

fn Plain.execute_system(edit self, op: SystemOp, a: Int, value: Int) {
  named = Set.of(List.filled_by(@program.handlers.size, line => line).filter(line => {
    ((value >> line) & 1) == 1 and @priority(:handler(line)) > @priority(@live().context)
  }))

  match op {
    :enter => panic("`tick` enters a handler")
    :leave => {
      for register in 0..4 { @set(register, @pop()) }
      _ = @pop()
      _ = @handlers.pop()
    }
    :finish => @tasks[@current].ready = none
    :mask => @live().masked = @live().masked.union(named)
    :unmask => @live().masked = @live().masked.difference(named)
    :setmask => @live().masked = named
    :getmask => @set(a, @live().masked.keys().sum(line => 1 << line))
    :raise => @pending.add(value)
    :sleep => @tasks[@current].ready = @cycle + value
    :wait => {
      edit task = @tasks[@current]
      if task.is_woken {
        task.is_woken = false
      } else {
        (task.ready, task.is_waiting) = (none, true)
      }
    }
    :wake => {
      edit task = @tasks[value]
      if task.is_waiting {
        (task.ready, task.is_waiting) = (@cycle, false)
      } else {
        task.is_woken = true
      }
    }
    :halt => @is_halted = true
  }
}

// Tries every nest of peaks on top of these, and returns the most bytes that any of them adds.
fn Plain.most_above(self, below: [(Context, List<Int>)]) -> Int {
  var most = 0
  for (context, masked), frames in @peaks {
    :handler(line) = context else continue
    if below.all(
      ((other, others_mask)) => @priority(context) > @priority(other) and not others_mask.has(line)
    ) {
      most = max(most, total(frames) + @most_above(below + [(context, masked)]))
    }
  }

  most
}

pub fn Plain.worst(self, stack: Int) -> Int {
  is_shared = @program.stacks.size > @tasks.size
  var most = 0
  for (context, masked), frames in @peaks {
    :task(number) = context else continue
    own = if number == stack { total(frames) } else { 0 }
    has_handlers = if is_shared { stack == @tasks.size } else { number == stack }
    most = max(most, own + if has_handlers { @most_above([(context, masked)]) } else { 0 })
  }

  most
}
