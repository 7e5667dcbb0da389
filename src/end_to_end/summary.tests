// The short report that --summary prints.
import server/scenarios { CommandResult }
import ../drawn { FewDivisions }
import ../expected { Limits }
import ../model { ShortSketch }
import ./command { expect_owners_answer, report_file, reports, run }
import ./uplift { uplift }

test "the owner's examples give the owner's summaries" with scenarios {
  (name, arguments, exit_code) = each(
    ("floor", "- --summary", 0),
    ("floor_with_service", "- --summary", 0),
    ("one_limit_fails", "--summary - --decimals 1", 4),
    ("propped_with_service", "- --divisions 1 --summary", 0),
    ("twelve_spans", "- --summary", 0),
  )

  expect_owners_answer(name, arguments, exit_code)
}

test "a summary of 60 equal spans names their patterns briefly" with scenarios {
  span = "span 6 EI 42000\n  dead uniform 12\n  live uniform 10\nsupport roller\n"
  file = "support pin\n{span.repeat(60)}combination U dead 1 live 1\n"
  expected = """
    Combinations
    name   dead   live
    U     1.000  1.000

    Peaks
                                value  span     x (m)  combination  loaded spans
    Shear (kN)       highest   80.797    60  354.000   U            1,3,..,59,60
    Shear (kN)       lowest   -80.797     1    6.000   U            1,2,4,..,60
    Moment (kNm)     highest   69.307     1    2.510   U            1,3,..,59
    Moment (kNm)     lowest   -88.781     1    6.000   U            1,2,4,..,60
    Deflection (mm)  highest    5.421     1    2.761   U            1,3,..,59
    Deflection (mm)  lowest    -1.236     2    8.110   U            1,3,..,59

    """
  expect run("- --summary --divisions 2", file) == CommandResult { stdout: expected }
}

const readme: [u8] = embed "../../README.md"
const floor_example: [u8] = embed "../../examples/floor.beam"

// As README.md shows a file or an output.
fn indented(text: Str) -> Text {
  text.lines().map(line => if line.is_empty() { "\n" } else { "    {line}\n" }).join("")
}

test "the example in README.md runs as shown" with scenarios {
  file = floor_example.utf8() else panic("it's text")
  result = run("- --summary", file)
  expect result.exit_code == 0 and result.stderr == ""
  for shown in [file, result.stdout] { expect readme.contains("\n\n{indented(shown)}\n") }
}

test "a summary ends with the uplift line, if a support has to pull down" with scenarios {
  (limit, exit_code, last_row) = each(
    ("", 0, "relief       2"),
    ("service Q live 1\nlimit Q span/250", 0, "All limits are met."),
    ("service Q live 1\nlimit Q 5 mm", 4, "multiply every EI by 1.130."),
  )

  result = run("- --summary", report_file("uplift.beam") + limit)
  expect result.exit_code == u8(exit_code) and result.stderr == ""
  expect result.stdout.ends_with("{last_row}\n\n{uplift} 1,3\n")
}

test "with --summary, a mistake or an unstable beam gets its usual message" with scenarios {
  (rest, words) = each(
    ("live point 20 at 7\nsupport roller", "line 4"),
    ("live uniform 8\nsupport free", "unstable"),
  )
  file = "support pin\nspan 6 EI 42000\ndead uniform 12\n{rest}\ncombination ULS dead 1.35 live 1.5"
  result = run("- --summary", file)
  expect result.exit_code == 1 and result.stdout == "" and result.stderr.contains(words)
  expect result == run("-", file)
}

// Cuts a full report down to its summary, by the text alone.
fn shortened(report: Str) -> Text {
  opening = report.cut_text("\nSupport forces (kN)").0
  warning = report.lines().first_where(line => line.starts_with(uplift))
  opening.replace("\nPeaks among the points listed below\n", "\nPeaks\n")
    + if warning is some(line) { "\n{line}\n" } else { "" }
}

// Expects the summary to agree with the full report.
pub fn expect_summary(arguments: Str, file: Str) {
  full = run(arguments, file)
  expect run("{arguments} --summary", file)
    == CommandResult { ..full, stdout: shortened(full.stdout) }
}

type FewDecimals = Int where 0 <= it <= 9

// Some of these beams are unstable, some lift off, and some fail a limit.
test "a summary has the full report's values, messages and exit code" (
  sketch: ShortSketch,
  limits: Limits?,
  divisions: FewDivisions,
  decimals: FewDecimals,
) with scenarios {
  set_time_limit(120s)
  var file = sketch.file() + "combination U dead 1.35 live 1.5\ncombination R dead 0.9 live 1.5\n"
  if limits is some(Limits { divisor, millimeters }) {
    file.add("service S dead 1 live 1\nlimit S span/{divisor}\nlimit S {millimeters} mm")
  }

  expect_summary("- --divisions {divisions} --decimals {decimals}", file)
}

test "each of the owner's beams has a summary that agrees with its full report" with scenarios {
  for (name, _) in reports {
    if name.ends_with(".beam") {
      expect_summary("- --divisions 3 --decimals 5", report_file(name))
    }
  }
}
