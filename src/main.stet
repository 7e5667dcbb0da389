// envelope FILE
//
// Reads a beam's file, and prints its envelopes. This is the only module that uses ports.
import cli
import io
import system
import ./analysis { analyze }
import ./beam_file { Mistake }
import ./points { Divisions, max_divisions }
import ./report { Decimals, Report }
import ./supports { Instability }

// Finds the worst shear, moment and deflection along a continuous beam, over every load combination
// and every arrangement of live load. FILE describes the beam from left to right, in kN and m:
//
//   support pin
//   span 6 EI 42000
//     dead uniform 12
//     live uniform 8 from 0 to 4.5
//     live point 20 at 2.5
//   support roller
//   combination ULS dead 1.35 live 1.5
//   service SLS dead 1 live 1
//   limit SLS span/250
//   limit SLS 20 mm
//
// A support is pin, roller, fixed or free. Give - as FILE to read standard input.
//
// A file needs a combination line. A service line is written in the same way, with a name of its
// own. If there are any, deflections come from the service combinations alone, and shear, moment,
// support forces and the uplift line from the others alone.
//
// `limit NAME span/N` or `limit NAME D mm` names a service combination from an earlier line. Each
// limit is checked on every bay: the spans from one support that isn't free to the next, or an
// overhang. span/N allows the bay's length over N, or twice that for an overhang. D mm allows D.
//
// The Deflection limits table has each bay's worst deflection, up or down, under that combination
// and every arrangement, at its points and every whole millimeter. `used` is its size over what's
// allowed, rounded up. If any row FAILS, the table ends with a factor to multiply every EI by to
// meet all limits, the report is still printed, and the exit code is 4.
//
// A Warning line under the Combinations table changes no value and no exit code. It says that:
// - shear, moment and support forces, or deflections, leave out the dead or the live load. The beam
//   has such a load, but every combination that counts for those results multiplies it by 0.
// - some spans have both upward and downward live loads, which only act together.
// - deflections apply only if some supports can pull down. A service combination whose dead
//   multiplier isn't 0 needs them to, and the uplift line doesn't name them.
//
// --summary prints just the report's opening tables: Combinations, Peaks and any Deflection limits.
// If a support has to pull down, the uplift line follows them. The values, the warnings and the
// exit code are the same as for the full report.
data Options {
  file: cli.FileOrDash,
  divisions: Divisions = 10,  // report at the ends of N equal parts of each span
  decimals: Decimals = 3,     // print forces, moments and deflections to N decimals
  summary: Bool,              // print a short report, with only the opening tables and any uplift
}

Options is cli.Cli { file as "FILE" }

table Failure | exit_code: u8 {
  bad_beam    | 1
  unreadable  | 2
  lost_output | 3
  over_limit  | 4
}

fn complain(failure: Failure, message: Str) -> u8 {
  io.report(failure.exit_code, "envelope: {system.unquoted_line(message)}")
}

// cli's own message leaves out the range unless the value can be read as an Int.
fn report_options(error: cli.Error) -> u8 {
  if "{error.name}" != "--divisions" { return cli.report(error) }
  cli.report(cli.invalid("envelope", "--divisions must be 1 to {max_divisions}"))
}

fn explain(movement: Instability) -> Text {
  match movement {
    :drops => "the beam can drop freely, as every support is free. "
      + "It needs one fixed support, or two that are pins or rollers"
    :pivots(index) => "the beam can pivot freely about support {index + 1}, its only support. "
      + "Make that one fixed, or add a second pin or roller"
  }
}

fn main() -> u8 {
  options = cli.read<Options>("envelope") catch e { return report_options(e) }
  bytes = io.reader_or_stdin(options.file.path()).read_all() catch e {
    return complain(:unreadable, "{e}")
  }

  problem = beam_file.parse(bytes) catch e {
    return complain(:bad_beam, match e {
      Mistake { line: some(line), message } => "line {line}: {message}"
      Mistake { line: none, message } => message
      Instability(movement) => "unstable: {explain(movement)}"
    })
  }

  analysis = analyze(problem.beam, problem.combinations, options.divisions, problem.limits)
  report = Report { analysis, decimals: options.decimals }
  text = if options.summary { report.summary() } else { report.text() }
  io.write_stdout(text) catch e { return complain(:lost_output, "output was lost: {e}") }

  if analysis.checks.all(check => check.is_met()) { 0 } else { Failure.over_limit.exit_code }
}
