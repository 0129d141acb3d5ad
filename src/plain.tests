// A slow, obvious controller to test the real one against. It decides everything afresh at each
// cycle, and counts each frame's bytes as they're pushed. It reads the source for itself, so it
// shares no code with the real one.
import random { Rng }
import ./firmware { Context }
import ./listing { Listing, code_start, position_of }
import ./plain_nests { PeakKey, PeakSizes }

// `pc` is the frame's latest instruction. A handler's first frame is its saved registers.
pub data PlainFrame { pc: Int, bytes: Int }

data Live { context: Context, pc: Int, masked: Set<Int> = Set(), frames: List<PlainFrame> }

data PlainTask {
  live: Live,
  registers: [u32; 8] = [0; 8],
  ready: Int? = 0,
  is_waiting: Bool = false,
  is_woken: Bool = false,
}

pub data PlainCrash { message: Text }

pub data Plain {
  program: Listing,
  fill: u8,
  tasks: List<PlainTask>,
  current: Int = 0,
  handlers: List<Live> = [],
  pending: Set<Int> = Set(),
  due: List<Int?>,
  streams: List<Rng>,
  ram: Map<Int, u8> = Map(),
  depths: List<Int>,
  cycle: Int = 0,
  is_halted: Bool = false,
  crash: PlainCrash? = none,
  // The frames of each peak, by context and masked lines.
  peaks: Map<PeakKey, List<PlainFrame>> = Map(),
  reached: List<Int>,
  // The deepest that each instruction grew each stack.
  growth: Map<(Int, Int), Int> = Map(),
  has_run: Set<Context> = Set(),
  finished_handlers: Set<Context> = Set(),
  // Who ran each instruction, and who called each function.
  executed: Set<(Context, Int)> = Set(),
  called: Set<(Context, Text)> = Set(),
}

pub fn run(text: Str, cycles: Int, seed: u64, fill: u8) -> Plain {
  program = listing.read(text)
  var plain = Plain {
    program,
    fill,
    tasks: List.filled_by(program.tasks.size, number => {
      pc = program.tasks[number].entry
      PlainTask { live: Live { context: :task(number), pc, frames: [PlainFrame { pc, bytes: 0 }] } }
    }),
    due: program.handlers.map(handler => handler.timer?.first),
    streams: List.filled_by(program.handlers.size + 1, index => random.stream(seed, index)),
    depths: List.filled(program.stacks.size, 0),
    reached: List.filled(program.stacks.size, 0),
  }

  for task in plain.tasks { plain.peaks[(task.live.context, [])] = task.live.frames }
  for line in 0..program.handlers.size {
    plain.peaks[(:handler(line), [])] = plain.entered(line).frames
  }

  while plain.cycle < cycles and not plain.is_halted and plain.crash is none {
    plain.tick() catch crash { plain.crash = crash }
  }

  plain
}

fn crash_if(condition: Bool, message: Str) {
  if condition { fail PlainCrash { message } }
}

pub fn Plain.name(self, context: Context) -> Str {
  match context {
    :task(number) => @program.tasks[number].name
    :handler(line) => @program.handlers[line].name
  }
}

// Says where and why the firmware crashed, if it did.
pub fn Plain.crash_message(self) -> Text? {
  crash = try @crash
  "{@program.code[@frame().pc].number}: {@name(@live().context)} crashed: {crash.message}"
}

fn Plain.entered(self, line: Int) -> Live {
  pc = @program.handlers[line].entry
  Live {
    context: :handler(line),
    pc,
    frames: [PlainFrame { pc, bytes: 20 }, PlainFrame { pc, bytes: 0 }],
  }
}

fn Plain.live(self) -> edit Live {
  if @handlers.is_empty() { @tasks[@current].live } else { @handlers[@handlers.size - 1] }
}

fn Plain.stack(self) -> Int {
  has_interrupt_stack = @program.stacks.size > @tasks.size
  if has_interrupt_stack and not @handlers.is_empty() { @tasks.size } else { @current }
}

fn Plain.sp(self) -> Int { (@stack() + 2) * 65536 - @depths[@stack()] }

fn Plain.tick(edit self) {
  for line, handler in copy @program.handlers {
    if handler.timer is some(timer) and @due[line] == @cycle {
      @pending.add(line)
      @due[line] = @cycle + @streams[line + 1].between(timer.shortest, timer.longest)
    }
  }

  ready =
    List.filled_by(@tasks.size, n => n).filter(n => @tasks[n].ready is some(at) and at <= @cycle)
  if @handlers.is_empty() and @live().masked.is_empty() {
    @current =
      ready.min_by(n => (-Int(@program.tasks[n].priority), @tasks[n].ready else 0, n)) else @current
  }

  open = @pending.keys().filter(line => {
    ([@tasks[@current].live] + @handlers).all(live => {
      @program.priority(:handler(line)) > @program.priority(live.context)
        and not live.masked.has(line)
    })
  })

  @cycle += 1
  if open.min_by(line => (-@program.priority(:handler(line)), line)) is some(line) {
    _ = @pending.swap_remove(line)
    return_to = @live().pc
    @handlers.push(@entered(line))
    @push(u32(code_start + return_to))
    for register in [3, 2, 1, 0] { @push(@tasks[@current].registers[register]) }
    @live().frames[1].bytes = 0
    @live().pc += 1
    @observe()
  } else if not @handlers.is_empty() or ready.has(@current) {
    @execute()
    @observe()
  }
}

pub fn total(frames: [PlainFrame]) -> Int { frames.sum(frame => frame.bytes) }

fn Plain.observe(edit self) {
  live = @live()
  key = (live.context, live.masked.keys().sorted())
  if not @peaks.has(key) or total(live.frames) > total(@peaks[key]) { @peaks[key] = live.frames }
  for stack, depth in @depths { @reached[stack] = max(@reached[stack], depth) }
}

fn Plain.frame(self) -> edit PlainFrame { @live().frames[@live().frames.size - 1] }

fn Plain.is_in_function(self) -> Bool {
  @live().frames.size > if @handlers.is_empty() { 1 } else { 2 }
}

// The bytes that the running routine has put on the stack since it was entered.
fn Plain.local_bytes(self) -> Int {
  @frame().bytes - if @is_in_function() { 4 } else { 0 }
}

fn Plain.move_stack(edit self, bytes: Int) {
  @depths[@stack()] += bytes
  @frame().bytes += bytes
}

fn Plain.grow(edit self, bytes: Int) {
  crash_if(bytes % 4 != 0, "the stack has to move by a multiple of 4")
  crash_if(@depths[@stack()] + bytes > 65536, "the stack grew past 64 KiB")
  @move_stack(bytes)
  key = (@stack(), @frame().pc)
  @growth[key] = max(@growth.get(key) else 0, @depths[@stack()])
}

fn Plain.shrink(edit self, bytes: Int) {
  crash_if(bytes % 4 != 0, "the stack has to move by a multiple of 4")
  crash_if(bytes > @local_bytes(), "this takes more off the stack than its routine put there")
  @move_stack(-bytes)
}

// Returns the address, if the firmware may touch this many bytes there.
fn Plain.address(self, words: [Text], bytes: Int) -> Int {
  address = @value(words)
  crash_if(address % bytes != 0, "a word's address has to be a multiple of 4")
  var is_allowed = @program.data_start <= address < 65536
  for stack, depth in @depths {
    if (stack + 2) * 65536 - depth <= address < (stack + 2) * 65536 { is_allowed = true }
  }

  crash_if(not is_allowed, "this address is neither data nor a reserved part of a stack")
  address
}

pub fn Plain.byte(self, address: Int) -> u8 {
  @ram.get(address) else if address < 65536 { 0 } else { @fill }
}

fn Plain.word(self, address: Int) -> u32 {
  u32([0, 1, 2, 3].sum(n => Int(@byte(address + n)) << (8 * n)))
}

fn Plain.write(edit self, address: Int, word: u32) {
  for n, byte in word.le_bytes() { @ram[address + n] = byte }
}

fn Plain.push(edit self, word: u32) {
  @grow(4)
  @write(@sp(), word)
}

// Takes off a word that a call or an interrupt saved.
fn Plain.restore(edit self) -> u32 {
  @move_stack(-4)
  @word(@sp() - 4)
}

const register_names: List<Text> = ["r0", "r1", "r2", "r3", "r4", "r5", "r6", "r7"]

// Adds up registers, names and numbers, as in `buffer + r1 - 4`.
fn Plain.value(self, words: [Text]) -> Int {
  var sum = 0
  for at, word in words {
    if word is "+" | "-" { continue }
    term = if register_names.find(word) is some(number) {
      Int(@tasks[@current].registers[number])
    } else if word == "sp" {
      @sp()
    } else {
      @program.values.get(word) else listing.number(word)
    }

    sum += if at > 0 and words[at - 1] == "-" { -term } else { term }
  }

  sum.floor_mod(1 << 32)
}

fn Plain.set(edit self, register: Str, value: i128) {
  number = register_names.find(register) else panic("`{register}` isn't a register")
  @tasks[@current].registers[number] = u32.wrap(value)
}

fn Plain.execute(edit self) {
  line = copy @program.code[@live().pc]
  words = line.words
  @has_run.add(@live().context)
  @executed.add((@live().context, @live().pc))
  @frame().pc = @live().pc
  @live().pc += 1
  match words[0] {
    "mov" => @set(words[1], @value(words[2..]))
    "load" => @set(words[1], @word(@address(words[2..], 4)))
    "loadb" => @set(words[1], @byte(@address(words[2..], 1)))
    "store" => @write(@address(words[2..], 4), u32(@value(words[1..2])))
    "storeb" => @ram[@address(words[2..], 1)] = u8.wrap(@value(words[1..2]))
    "input" => @set(words[1], @streams[0].next())
    "jump" | "beq" | "bne" | "blt" | "bge" => if @is_taken(words) {
      @live().pc = @program.labels[(line.routine, words[words.size - 1])]
    }
    "push" => @push(u32(@value(words[1..])))
    "pop" => {
      @shrink(4)
      @set(words[1], @word(@sp() - 4))
    }
    "reserve" => @grow(@value(words[1..]))
    "release" => @shrink(@value(words[1..]))
    "call" => @call(@value(words[1..]), line.callees)
    "ret" => @leave_routine()
    "mask" => @set_masked(@live().masked.keys() + @named_lines(words[1..]))
    "unmask" =>
      @set_masked(@live().masked.keys().filter(each => not @named_lines(words[1..]).has(each)))
    "setmask" =>
      @set_masked(@program.all_lines().filter(each => ((@value(words[1..]) >> each) & 1) == 1))
    "getmask" => @set(words[1], @live().masked.keys().sum(each => 1 << each))
    "raise" => @pending.add(position_of(@program.handlers, words[1]))
    "sleep" => {
      @check_may_stop()
      @tasks[@current].ready = @cycle + @value(words[1..])
    }
    "wait" => @wait()
    "wake" => @wake(position_of(@program.tasks, words[1]))
    "halt" => {
      @is_halted = true
      if not @handlers.is_empty() { @finished_handlers.add(@live().context) }
    }
    else => @set(words[1], arithmetic(words[0], @value(words[2..3]), @value(words[3..])))
  }
}

fn arithmetic(name: Str, left: i128, right: Int) -> i128 {
  crash_if(name is "div" | "rem" and right == 0, "this divides by zero")
  match name {
    "add" => left + right
    "sub" => left - right
    "mul" => left * right
    "div" => left / right
    "rem" => left % right
    "and" => left & right
    "or" => left | right
    "xor" => left ^ right
    "shl" => left << min(right, 32)
    "shr" => left >> min(right, 32)
    else => panic("there's no instruction `{name}`")
  }
}

fn Plain.is_taken(self, words: [Text]) -> Bool {
  if words[0] == "jump" { return true }
  (left, right) = (@value(words[1..2]), @value(words[2..words.size - 1]))
  match words[0] {
    "beq" => left == right
    "bne" => left != right
    "blt" => left < right
    else => left >= right
  }
}

fn Plain.call(edit self, address: Int, listed: [Text]) {
  crash_if(not @program.functions.has(address), "this calls an address that isn't a function's")
  callee = @program.code[address - code_start].routine
  crash_if(
    not listed.is_empty() and not listed.has(callee),
    "this calls a function that its `to` doesn't list",
  )
  in_progress = @live().frames.count(frame => @program.code[frame.pc].routine == callee)
  crash_if(
    @program.depths.get(callee) == in_progress,
    "this call goes beyond its function's `depth`",
  )
  @push(u32(code_start + @live().pc))
  @frame().bytes -= 4  // The return address belongs to the callee.
  @live().pc = address - code_start
  @called.add((@live().context, @program.code[@live().pc].routine))
  @live().frames.push(PlainFrame { pc: @live().pc, bytes: 4 })
}

fn Plain.leave_routine(edit self) {
  crash_if(@local_bytes() != 0, "this returns with bytes still on the stack")
  if @is_in_function() {
    caller = @live().frames[@live().frames.size - 2]
    @check_return_to(caller.pc + 1)
    @live().pc = caller.pc + 1
    _ = @live().frames.pop()
  } else if not @handlers.is_empty() {
    for register in register_names[..4] { @set(register, @restore()) }
    beneath = [@tasks[@current].live] + @handlers
    @check_return_to(beneath[beneath.size - 2].pc)
    @finished_handlers.add(@live().context)
    _ = @handlers.pop()
  } else {
    @check_may_stop()
    @tasks[@current].ready = none
    @live().pc -= 1  // It stays at its `ret`, whose address a handler then saves.
  }
}

fn Plain.check_return_to(edit self, pc: Int) {
  crash_if(@restore() != code_start + pc, "the return address was overwritten")
}

fn Plain.check_may_stop(self) {
  crash_if(not @handlers.is_empty(), "a handler can't sleep or wait")
  crash_if(not @live().masked.is_empty(), "a task can't sleep, wait or end with interrupts masked")
}

fn Plain.named_lines(self, words: [Text]) -> List<Int> {
  @program.all_lines().filter(line => match words {
    ["all"] => true
    ["upto", priority] => @program.handlers[line].priority <= listing.number(priority)
    else => words.has(@program.handlers[line].name)
  })
}

fn Plain.set_masked(edit self, wanted: [Int]) {
  masked = Set.of(
    wanted.filter(line => @program.priority(:handler(line)) > @program.priority(@live().context))
  )
  @live().masked = masked
}

fn Plain.wait(edit self) {
  @check_may_stop()
  edit task = @tasks[@current]
  if task.is_woken { task.is_woken = false } else { (task.ready, task.is_waiting) = (none, true) }
}

fn Plain.wake(edit self, number: Int) {
  edit task = @tasks[number]
  if task.is_waiting {
    (task.ready, task.is_waiting) = (@cycle, false)
  } else {
    task.is_woken = true
  }
}

// How far each byte that was ever written in this stack is from its top.
pub fn Plain.written_depths(self, stack: Int) -> List<Int> {
  @ram.keys().map(address => (stack + 2) * 65536 - address).filter(depth => 1 <= depth <= 65536)
}

pub fn Plain.painted(self, stack: Int) -> Int {
  @written_depths(stack).filter(depth => @byte((stack + 2) * 65536 - depth) != @fill).max() else 0
}

// The position and depth of each instruction that went deeper than the paint shows.
pub fn Plain.beyond_paint(self, stack: Int) -> List<(Int, Int)> {
  painted = @painted(stack)
  @growth.filter_map(((on, pc), depth) => if on == stack and depth > painted {
    (pc, depth)
  } else {
    none
  })
}

pub fn Plain.peak_sizes(self) -> PeakSizes {
  Map.of_pairs(@peaks.map((key, frames) => (key, total(frames))))
}

pub fn Plain.worst(self, stack: Int) -> Int { plain_nests.worst(@program, @peak_sizes(), stack) }
