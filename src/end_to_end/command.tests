// Runs the real main on a simulated machine, for main.tests and the other files in this folder.
import server/scenarios { CommandResult, run_command }
import ../main

// With w = 10 kN/m and L = 4 m on two equal spans, the textbook's values for each span's load are
// -wL²/16 = -10 over the middle support, and 7wL/16, 10wL/16 and -wL/16 at the three supports.
pub const two_spans = """
  support pin
  span 4 EI 1000
    dead uniform 10
    live uniform 10
  support roller
  span 4 EI 1000
    dead uniform 10
    live uniform 10
  support roller
  combination full dead 1 live 2
  combination light dead 0.5
  """

pub const cantilever =
  "support fixed\nspan 1 EI 1000\ndead point 1 at 1\nsupport free\ncombination D dead 1"

// The machine has one file, two.beam, which holds `two_spans`.
pub fn run(arguments: Str, input: Str) -> CommandResult {
  var result = CommandResult {}
  scenarios.run(main.main, autostart: false, files: [("two.beam", two_spans)], () => {
    result = run_command(arguments, input: input)
  })

  result
}

pub fn refused(exit_code: u8, message: Str) -> CommandResult {
  CommandResult { exit_code, stderr: "envelope: {message}\n" }
}

pub const reports = embed "../../test/reports/"

pub fn report_file(name: Str) -> Text {
  reports.first_where(file => file.0 == name)?.1.utf8() else panic("there's no such file")
}

// Runs NAME.beam from test/reports, and expects what the owner gave as its answer. That's NAME.txt,
// or NAME.summary.txt for a summary.
pub fn expect_owners_answer(name: Str, arguments: Str, exit_code: Int = 0) {
  answer = if arguments.contains("--summary") { "{name}.summary.txt" } else { "{name}.txt" }
  expect run(arguments, report_file("{name}.beam"))
    == CommandResult { exit_code: u8(exit_code), stdout: report_file(answer) }
}
