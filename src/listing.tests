// Reads valid firmware for the plain controller, with no help from the assembler. Instructions stay
// as words, and the plain controller works out what they mean each time that it runs one.
import ./firmware { Context }

// `callees` has the names after a call's `to`, which `words` stops short of.
pub data PlainLine { routine: Text, number: Int, words: List<Text>, callees: List<Text> = [] }

pub data PlainTimer { first: Int, shortest: Int, longest: Int }

// A task or a handler.
pub data Declared { name: Text, priority: Int, entry: Int, timer: PlainTimer? = none }

pub data PlainStack { name: Text, declared: Int }

pub data Listing {
  // A handler's first position is its `interrupt` line, which stands for entering it.
  code: List<PlainLine> = [],
  tasks: List<Declared> = [],
  handlers: List<Declared> = [],
  stacks: List<PlainStack> = [],
  // The constants, and the addresses of data and functions.
  values: Map<Text, Int> = Map(),
  // The position of each label, by its routine and its name.
  labels: Map<(Text, Text), Int> = Map(),
  functions: Set<Int> = Set(),
  // The depth of each function that promises one.
  depths: Map<Text, Int> = Map(),
  // The line that declares each task, handler and function.
  declared_at: Map<Text, Int> = Map(),
  data_start: Int = 65536,
}

pub const code_start = 0x0800_0000

pub fn read(text: Str) -> Listing {
  var listing = Listing {}, routine = "", shared_stacks = List<PlainStack>()
  for index, line in text.lines() {
    var words = words_of(line)
    position = listing.code.size
    if words.size >= 2 and words[1] == ":" {
      listing.labels[(routine, words[0])] = position
      words.remove_range(0, 2)
    }

    if words is ["task" | "interrupt" | "func", name, ..] { listing.declared_at[name] = index + 1 }
    match words {
      [] => {}
      ["task", name, _, priority, _, bytes] => {
        routine = name
        listing.tasks.push(Declared { name, priority: number(priority), entry: position })
        listing.stacks.push(PlainStack { name, declared: number(bytes) })
      }
      ["interrupt", name, _, priority, ..] => {
        routine = name
        timer = timer_of(words[4..])
        listing.handlers.push(Declared { name, priority: number(priority), entry: position, timer })
        listing.code.push(PlainLine { routine, number: index + 1, words })
      }
      ["func", name, ..] => {
        routine = name
        if words is [_, _, "depth", depth] { listing.depths[name] = number(depth) }
        listing.values[name] = code_start + position
        listing.functions.add(code_start + position)
      }
      ["data", name, bytes] => {
        listing.data_start -= (number(bytes) + 3) / 4 * 4
        listing.values[name] = listing.data_start
      }
      ["const", name, value] => listing.values[name] = number(value)
      ["interrupt_stack", bytes] =>
        shared_stacks.push(PlainStack { name: "interrupt_stack", declared: number(bytes) })
      ["call", ..] if words.find("to") is some(at) => listing.code.push(PlainLine {
        routine,
        number: index + 1,
        words: words[..at],
        callees: words[at + 1..],
      })
      else => listing.code.push(PlainLine { routine, number: index + 1, words })
    }
  }

  listing.stacks.append(shared_stacks)
  listing
}

// The tasks, and then the handlers.
pub fn Listing.contexts(self) -> List<Context> {
  List.filled_by(@tasks.size, number => Context.task(number))
    + @all_lines().map(line => Context.handler(line))
}

pub fn Listing.all_lines(self) -> List<Int> { List.filled_by(@handlers.size, line => line) }

pub fn Listing.priority(self, context: Context) -> Int {
  if context is :handler(line) { @handlers[line].priority } else { 0 }
}

fn words_of(line: Str) -> List<Text> {
  var spaced: Text = line.cut(';').0
  for mark in [",", "[", "]", ".."] { spaced = spaced.replace(mark, " ") }
  for mark in ["+", "-", ":"] { spaced = spaced.replace(mark, " {mark} ") }
  spaced.words().map(word => "{word}")
}

fn timer_of(words: [Text]) -> PlainTimer? {
  (first, shortest, longest) = match words {
    ["every", period] => (period, period, period)
    ["every", low, high] => (low, low, high)
    ["every", period, "first", cycle] => (cycle, period, period)
    ["every", low, high, "first", cycle] => (cycle, low, high)
    else => return none
  }

  PlainTimer { first: number(first), shortest: number(shortest), longest: number(longest) }
}

pub fn number(word: Str) -> Int {
  digits = if word.starts_with("0x") { word[2..].parse_digits(16) } else { word.parse_digits(10) }
  Int(digits else panic("`{word}` isn't a number"))
}

pub fn position_of(declared: [Declared], name: Str) -> Int {
  declared.find_where(each => each.name == name) else panic("`{name}` isn't declared")
}
