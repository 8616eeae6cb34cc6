// How tests run the real main on a simulated machine, and the answers that they can expect.
import server/scenarios { CommandResult, run_command }
import ./main

pub const morning_log: Str = embed "../examples/morning.log"
pub const morning_report: Str = embed "../examples/morning.report"

// The machine has one file, plant.log, which holds `file`.
pub fn run_tool(arguments: Str, file: [u8] = [], input: [u8] = []) -> CommandResult {
  var result = CommandResult {}
  scenarios.run(main.main, autostart: false, files: [("plant.log", file)], () => {
    result = run_command(arguments, input: input)
  })

  result
}

pub fn reported(report: Str) -> CommandResult { CommandResult { stdout: report } }

pub fn refused(exit_code: u8, message: Str) -> CommandResult {
  CommandResult { exit_code, stderr: "whichclay: {message}\n" }
}

pub fn cut_off_in(line_number: Int) -> CommandResult {
  refused(
    1,
    "line {line_number}: the log may be cut off, since this line has no line break. "
      + "If it's whole, end the line",
  )
}
