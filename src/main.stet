// headroom FIRMWARE [--cycles N] [--seed N] [--fill BYTE] [--margin PERCENT | --ram BYTES]
//   [--all-paths]
import cli
import io
import system
import ./assembler
import ./firmware { Firmware }
import ./machine { Crash, Cycles, Settings }
import ./policy { Percent, Policy, Shortage }
import ./report
import ./sharing { Ram }
import ./source { SourceError }
import ./survey

// Runs firmware on a simulated controller, and suggests a size for each stack.
data Options {
  firmware: cli.File,
  cycles: Cycles = 1_000_000,        // how long to run
  seed: u64 = 1,                     // chooses the inputs and the timers' jitter
  fill: Fill = Fill { byte: 0xa5 },  // the byte that the stacks are painted with
  margin: Percent = 0,               // how much to add to each worst case or bound
  ram: RamOption?,                   // share this much among the stacks, in place of a margin
  all_paths: Bool,                   // also size the stacks for the paths that didn't run
} where ram is none or margin == 0, "--ram can't be used with a --margin above 0"

Options is cli.Cli {
  firmware as "FIRMWARE", fill as "--fill BYTE", margin as "--margin PERCENT", ram as "--ram BYTES"
}

fn Options.policy(self) -> Policy {
  claim if @ram is some(ram) { result == :ram(ram.bytes) } else { result == :margin(@margin) }

  if @ram is some(ram) { :ram(ram.bytes) } else { :margin(@margin) }
}

data Fill { byte: u8 }

Fill is Shown {
  fn text(self) -> Text { "0x{@byte.hex(2)}" }
}

Fill is FromText {
  misfit = "must be a byte, such as 0xa5"

  fn read(text: Str) -> Fill? { Fill { byte: try u8.of(try source.parse_number(text)) } }
}

data RamOption { bytes: Ram }

RamOption is Shown {
  fn text(self) -> Text { "{@bytes}" }
}

RamOption is FromText {
  misfit = "must be a multiple of 4 from 4 to 1073741824"

  fn read(text: Str) -> RamOption? {
    RamOption { bytes: try Ram.of(try source.parse_number(text)) }
  }
}

table Outcome | exit_code: u8 {
  passed      | 0
  failed      | 1
  bad_input   | 2
  crashed     | 3
  output_lost | 4
}

fn stop(outcome: Outcome, message: Str) -> u8 {
  io.report(outcome.exit_code, "headroom: {system.unquoted_line(message)}")
}

fn source_message(file: Str, error: SourceError) -> Text {
  if error.line is some(line) {
    "{file}:{line}: {error.message}"
  } else {
    "{file}: {error.message}"
  }
}

fn crash_message(file: Str, program: Firmware, crash: Crash) -> Text {
  line = program.origins[crash.pc].line
  "{file}:{line}: {program.name(crash.context)} crashed: {crash.fault.message}"
}

fn shortage_message(shortage: Shortage) -> Text {
  "--ram is too small: the stacks need {shortage.needed} bytes in all"
}

fn main() -> u8 {
  // The report is written from the worst nests of the firmware, with the margin or RAM and the
  // bounds that were asked for.
  claim before report.text(program, _, found) {
    last cli.read<Options> returned options
      and found.is_of(program, options.policy(), options.all_paths)
  }

  // Nothing but that report is printed, and never after a crash.
  claim before io.write_stdout(bytes) {
    machine.run never failed and last report.text returned printed and bytes == printed.bytes
  }

  claim never uses Console except [io.write_stdout, cli.read, cli.report]
  claim never uses Stdout except [io.write_stdout, cli.read, cli.report]
  claim if machine.run failed { result == 3 }

  // Apart from `--help`, it only exits with 0 if the firmware passes.
  claim result != 0 or cli.report called or last survey.Survey.passes returned true

  options = cli.read<Options>("headroom") catch e { return cli.report(e) }
  file = options.firmware.text()
  text = io.read_text(options.firmware.path()) catch e { return stop(:bad_input, e.unquoted()) }
  program = assembler.assemble(text) catch e { return stop(:bad_input, source_message(file, e)) }

  settings = Settings { cycles: options.cycles, seed: options.seed, fill: options.fill.byte }
  found = survey.of(program, settings, options.policy(), options.all_paths) catch e {
    return match e {
      Crash(crash) => stop(:crashed, crash_message(file, program, crash))
      Shortage(shortage) => stop(:bad_input, shortage_message(shortage))
    }
  }

  io.write_stdout(report.text(program, settings, found)) catch e {
    return stop(:output_lost, "the report is incomplete: {e.unquoted()}")
  }

  outcome: Outcome = if found.passes() { :passed } else { :failed }
  outcome.exit_code
}
