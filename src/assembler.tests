import ./machine { Settings }
import ./shorthand

const declarations = """
  const eight 8
  data buffer 16
  interrupt low priority 1
    ret
  interrupt high priority 2
    ret
  func helper
    ret
  task main priority 1 stack 64
  """

// Assembles one statement of `main`, which is on line 10 and at position 5.
fn one(statement: Str) -> Instruction { assemble("{declarations}\ntop: {statement}\nret").code[5] }

test "each form of operand" {
  expect one("mov r1, -1") == Instruction { op: :mov, register: 1, value: 0xffff_ffff }
  expect one("add r1, sp, r7") == Instruction { op: :add, register: 1, left: 8, base: 7 }
  expect one("load r0, [buffer + r2 - eight]")
    == Instruction { op: :load, register: 0, base: 2, value: 0xffe8 }
  expect one("blt r3, 0x10, top") == Instruction { op: :blt, left: 3, value: 16, target: 5 }
  expect one("call helper") == Instruction { op: :call, value: 0x0800_0004 }
  expect one("raise high") == Instruction { op: :system(:raise), value: 1 }
  expect one("wake main") == Instruction { op: :system(:wake), value: 0 }
  expect one("mask all").value == 0b11 and one("mask upto 1").value == 0b01
  expect one("unmask high").value == 0b10 and one("unmask high, low").value == 0b11
}

test "each kind of routine starts and returns in its own way" {
  code = assemble("{declarations}\nret").code
  expect code[2..].map(made => made.op)
    == [:system(:enter), :system(:leave), :ret, :system(:finish)]
  expect code.map(made => made.is_function_start) == [false, false, false, false, true, false]
}

fn problem(body: Str) -> Text {
  _ = assemble("{declarations}\n{body}") catch e { return "{e.line else 0}: {e.message}" }
  "accepted"
}

test problem {
  ""                           => "9: `main` has to end with `ret`, `jump` or `halt`"
  "push 1"                     => "9: `main` has to end with `ret`, `jump` or `halt`"
  "jump end\nend:"             => "9: `main` has to end with `ret`, `jump` or `halt`"
  "fly"                        => "10: there's no instruction `fly`"
  "mov sp, 0"                  => "10: expected one of r0 to r7, but found `sp`"
  "mov r8, 0"                  => "10: expected a register, but found `r8`"
  "push r0 + r1"               => "10: a value can have only one register"
  "push 4 - r1"                => "10: a register can't be subtracted in a value"
  "push 0x100000000"           => "10: expected a value from 0 to 4,294,967,295, but found `0x100000000`"
  "load r0, [sp"               => "10: expected `]`, but found the end of the line"
  "call missing"               => "10: `missing` isn't defined"
  "call low"                   => "10: `low` can only be started by the controller"
  "top: ret\nfunc f\njump top" => "12: `f` has no label `top`"
  "mask main"                  => "10: `main` isn't an interrupt"
  "mask main, 4"               => "10: `main` isn't an interrupt"
  "mask low,"                  => "10: expected an interrupt's name, but found the end of the line"
  "call r0 to low, 4"          => "10: `low` isn't a function"
  "call r0 to"                 => "10: expected a function's name, but found the end of the line"
  "call r0 to helper 4"        => "10: expected a function's name, but found `4`"
  "call r0 to helper low"      => "10: `low` isn't a function"
  "call r0 to buffer"          => "10: `buffer` isn't a function"
  "call r0 to missing"         => "10: `missing` isn't a function"
  "push r0 to helper"          => "10: expected the end of the line, but found `to`"
  "wake low"                   => "10: `low` isn't a task"
  "ret r0"                     => "10: expected the end of the line, but found `r0`"
}

// These have every instruction that takes a register. IN is one that it reads, and OUT one that it
// assigns.
test "`sp` can be wherever a register is read, and nowhere that one is assigned" {
  for (names, operands) in [
    ("mov", "OUT, IN"),
    ("add sub mul div rem and or xor shl shr", "OUT, IN, IN"),
    ("load loadb", "OUT, [IN]"),
    ("store storeb", "IN, [IN]"),
    ("input pop getmask", "OUT"),
    ("beq bne blt bge", "IN, IN, top"),
    ("push reserve release call setmask sleep", "IN"),
  ] {
    for name in names.words() {
      body = "top: {name} {operands}\nret"
      expect problem(body.replace("IN", "sp").replace("OUT", "r0")) == "accepted"
      if operands.contains("OUT") {
        expect problem(body.replace("IN", "r0").replace("OUT", "sp"))
          == "10: expected one of r0 to r7, but found `sp`"
      }
    }
  }
}

// `f` is at position 0, so the constant `first` is its address.
const callable = """
  func f | ret | func g | ret | ret | func h | ret | const first 0x08000000 | data cell 4
  task main priority 1 stack 64
  """

fn assembled(body: Str) -> Firmware { shorthand.assemble("{callable} | {body}") }

fn crashes(program: Firmware) -> Bool {
  _ = machine.run(program, Settings { cycles: 9 }) catch _ { return true }
  false
}

// The controller says which those are, when it's given the same value in a register.
test "a call with a `to` and no register is refused just when it could only crash" {
  listed = each("f", "g", "h", "f g", "h f", "g h g", "f g h")
  for base in ["f", "g", "h", "first", "cell", "0", "0x08000001", "h - f + first", "-g"] {
    for offset in ["", "+ 1", "- 1", "+ 3", "+ 0x10000", "+ 0xffffffff"] {
      is_false = crashes(assembled("mov r1, {base} {offset} | call r1 to {listed} | ret"))
      for before in ["mov r0, 0 |", "halt |", "ret | func unused |"] {
        body = "{before} call {base} {offset} to {listed} | ret"
        if is_false {
          expect assembled(body) fails SourceError(error) and error.line == 11 + before.count("|")
        } else {
          expect not crashes(assembled(body))
        }
      }
    }
  }
}

const language_words = """
  task interrupt func data const interrupt_stack priority stack every first depth to all upto r0 r7 sp
  mov add sub mul div rem and or xor shl shr load loadb store storeb input jump beq bne blt bge
  push pop reserve release call ret mask unmask getmask setmask raise sleep wait wake halt
  """

test "a word of the language is as good a label as any other" {
  text = "{declarations}\nNAME: beq r0, r1, NAME\njump NAME\nfunc f\nNAME:\njump NAME"
  expected = assemble(text.replace("NAME", "top"))
  for word in language_words.words() { expect assemble(text.replace("NAME", word)) == expected }
}

test "a word of the language is as good a name as any other, unless it's refused as reserved" {
  text = "{declarations}\n" + each(
    "call NAME\nret\nfunc NAME\nret",
    "call NAME to NAME NAME\nret\nfunc NAME depth 2\nret",
    "load r0, [NAME]\nret\ndata NAME 4",
    "push NAME\nret\nconst NAME 4",
    "wake NAME\nret\ntask NAME priority 1 stack 0\nret",
    "mask NAME\nraise NAME\nret\ninterrupt NAME priority 1\nret",
  )
  expected = assemble(text.replace("NAME", "other")).code
  for word in language_words.words() {
    named = text.replace("NAME", word)
    if word is "r0" | "r7" | "sp" | "all" | "upto" | "interrupt_stack" {
      expect assemble(named) fails SourceError { .. }
    } else {
      expect assemble(named).code == expected
    }
  }
}

// These are the rows of CONTROLLER.md's table, with a space around each word. `,` is a comma that
// has to be there, and `?` is one that may be.
const comma_forms: List<(Text, Text)> = [
  ("mov", "r1 , - 4 + r2"),
  ("add sub mul div rem and or xor shl shr", "r1 , r1 , - 4"),
  ("add sub mul div rem and or xor shl shr", "r1 , r1 , r2 - eight"),
  ("load loadb store storeb", "r1 , [ buffer + r2 - 4 ]"),
  ("input pop getmask", "r1"),
  ("jump", "top"),
  ("beq bne blt bge", "r1 , - 1 , top"),
  ("push reserve release call setmask sleep", "8 - 4"),
  ("call", "r1 + 4 to helper ? helper ? helper"),
  ("call", "helper to helper"),
  ("mask unmask", "all"),
  ("mask unmask", "upto 1"),
  ("mask unmask", "low ? high ? low"),
  ("raise", "low"),
  ("wake", "main"),
  ("ret wait halt", ""),
]

// Tries no comma, one and two in each gap of a line, and at its ends. The line is number 11, and
// the one before it needs its label.
fn expect_commas(form: Str) {
  var words = List<Text>(), gaps: List<Text> = [""]
  for word in form.words() {
    if word is "," | "?" {
      gaps[words.size] = word
    } else {
      words.push(word)
      gaps.push("")
    }
  }

  right = gaps.map(gap => if gap == "," { 1 } else { 0 })
  expected = assemble(with_commas(words, right))
  for at, gap in gaps {
    for count in 0..=2 {
      var counts = copy right
      counts[at] = count
      text = with_commas(words, counts)
      if count == right[at] or (gap == "?" and count == 1) {
        expect assemble(text) == expected
      } else {
        expect assemble(text) fails SourceError { line: 11, .. }
      }
    }
  }
}

fn with_commas(words: [Text], counts: [Int]) -> Text {
  var line = ",".repeat(counts[0])
  for at, word in words { line.add(" {word}{",".repeat(counts[at + 1])}") }
  label = if words.has(":") { "" } else { "top: " }
  "{declarations}\n{label}jump top\n{line}\nret"
}

test "an instruction has one comma wherever the table shows one, and no others" {
  label = each("", "top :")
  for (names, operands) in comma_forms {
    for name in names.words() { expect_commas("{label} {name} {operands}") }
  }
}

test "a line with no instruction has no comma" { expect_commas(each("", "top :")) }

test "in a declaration, a comma is as good as a space" {
  text = """
    ~interrupt_stack~64~ | const~n~4 | data~d~8 | ~task~t~priority~1~stack~8~ | ret
    func~f~depth~2 | ret | interrupt~h~priority~1~every~5~..~9~first~3 | ret
    """
  expect shorthand.assemble(text.replace("~", each(",", " , ,")))
    == shorthand.assemble(text.replace("~", " "))
}
