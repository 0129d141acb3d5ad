// Splits firmware source into statements, and reads their words in order.

pub data SourceError { line: Int?, message: Text }

// The words of one line. `[`, `]`, `+`, `-`, `:`, `,` and `..` are words too.
pub type Statement { pub readonly line: Int, words: List<Text>, at: Size = 0 }

const name_bytes = ascii_set_where(c => c is 'a'..='z' | 'A'..='Z' | '0'..='9' | '_')
const separators = ascii_set(" \t")

// Leaves out comments and blank lines.
pub fn statements(text: Str) -> List<Statement> {
  var found = List<Statement>()
  for index, line in text.trim_prefix("\u{feff}").lines() {
    (code, _) = line.cut(';')
    words = split_words(code, index + 1)
    if not words.is_empty() { found.push(Statement { line: index + 1, words }) }
  }

  found
}

fn split_words(code: Str, line: Int) -> List<Text> {
  var words = List<Text>(), at = code.skip(0, separators)
  while at < code.size {
    end = if name_bytes.has(code[at]) {
      code.skip(at, name_bytes)
    } else if code[at..].starts_with("..") {
      at + 2
    } else if code[at] is '[' | ']' | '+' | '-' | ':' | ',' {
      at + 1
    } else {
      fail SourceError { line, message: "unexpected character in column {at + 1}" }
    }

    words.push(code[at..end])
    at = code.skip(end, separators)
  }

  words
}

pub fn Statement.without_commas(self) -> Statement {
  Statement { line: @line, words: @words[@at..].filter(word => word != ",") }
}

pub fn Statement.error(self, message: Str) -> SourceError { SourceError { line: @line, message } }

pub fn Statement.expected(self, what: Str) -> SourceError {
  found = if @peek() is some(word) { "`{word}`" } else { "the end of the line" }
  @error("expected {what}, but found {found}")
}

pub fn Statement.peek(self) -> Str? { try @words.get(@at) }

// Passes over the next word if it's this one.
pub fn Statement.eat(edit self, word: Str) -> Bool {
  if @peek() != word { return false }
  @at += 1
  true
}

pub fn Statement.keyword(edit self, word: Str) {
  if not @eat(word) { fail @expected("`{word}`") }
}

pub fn Statement.is_at_name(self) -> Bool {
  @peek() is some(word) and (word[0].is_letter() or word[0] == '_')
}

pub fn Statement.name(edit self, what: Str) -> Text {
  if not @is_at_name() { fail @expected(what) }
  @at += 1
  @words[@at - 1]
}

pub fn Statement.is_at_label(self) -> Bool {
  @is_at_name() and @words.get(@at + 1) is some(next) and next == ":"
}

// Whether the line would begin with `NAME:`, but for a comma before its colon.
pub fn Statement.has_comma_in_label(self) -> Bool {
  @words.first_items(2).has(",") and @without_commas().is_at_label()
}

// Reads `NAME:`, if that comes next.
pub fn Statement.label(edit self) -> Text? {
  if not @is_at_label() { return none }
  @at += 2
  @words[@at - 2]
}

// Reads one item or more, up to the end of the line. There may be a comma between two of them.
pub fn Statement.each_item<E>(edit self, read_item: fn(edit Statement) fails E) {
  loop {
    read_item(edit self)
    if @peek() is none { return }
    _ = @eat(",")
  }
}

// Reads a decimal number, or a hexadecimal one that begins with 0x.
pub fn Statement.number(edit self, what: Str, low: Int, high: Int) -> Int {
  claim if succeeds { low <= result <= high }

  if @peek() is some(word) and parse_number(word) is some(number) and low <= number <= high {
    @at += 1
    return number
  }

  fail @expected("{what} from {low.with_commas()} to {high.with_commas()}")
}

pub fn parse_number(word: Str) -> Int? {
  Int.of(
    try if word.strip_prefix("0x") is some(hex) {
      hex.parse_digits(16)
    } else {
      word.parse_digits(10)
    }
  )
}

pub fn Statement.end(self) {
  if @peek() is not none { fail @expected("the end of the line") }
}

test "a line is split into words, without its comment" {
  found = statements("\n; note\r\ntop: load r0, [sp+0x10] ; why\nevery 5..9")
  expect found.map(statement => statement.line) == [3, 4]
  expect found[0].words == ["top", ":", "load", "r0", ",", "[", "sp", "+", "0x10", "]"]
  expect found[1].words == ["every", "5", "..", "9"]
  expect statements("ok ; é\nmov é") fails SourceError { line: 2, .. }
}

test parse_number {
  "42"                   => 42
  "0xfF"                 => 255
  "0x"                   => none
  "4k"                   => none
  "99999999999999999999" => none
}
