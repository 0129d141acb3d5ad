// Helpers for the tests that run the whole command, on a simulated machine.
import server/scenarios { CommandResult, run_command, write_file }
import ./main { with_tool }
import ./shorthand

const pump_bytes: [u8] = embed "../examples/pump.fw"
pub const pump: Text = pump_bytes.utf8_lossy()

// Runs the command on this firmware, as a.fw. It has to be called inside `with_tool`.
pub fn run_on(text: Str, options: Str = "") -> CommandResult {
  write_file("a.fw", shorthand.expand(text))
  run_command("a.fw {options}")
}

// How the command ends when it prints this error, and no report.
pub fn error(exit_code: u8, message: Str) -> CommandResult {
  CommandResult { exit_code, stderr: "headroom: {message}\n" }
}

// Expects this report, to the byte, and then a line break.
pub fn expect_report(text: Str, options: Str, exit_code: u8, report: Str) {
  with_tool(() => {
    expect run_on(text, options) == CommandResult { exit_code, stdout: "{report}\n" }
  })
}

// Returns the lines under a section's heading.
pub fn section_lines(printed: Str, section: Str) -> List<Text> {
  part = printed.split_text("\n\n").first_where(each => each.starts_with(section))
    else panic("no {section}")
  part.lines()[1..].map(line => "{line}")
}
