// These tests run the real main on a simulated machine.
import server/scenarios { CommandResult }
import ./drawn { FewDivisions, Multipliers }
import ./end_to_end/command {
  cantilever, expect_owners_answer, refused, report_file, reports, run, two_spans,
}
import ./expected { Expected, Limits, Mesh }
import ./model { ShortSketch, Sketch, SketchLoad, SketchSpan, long_sketch }
import ./printed { read_number, read_spans, read_tables }

test "the whole report on two equal spans" with scenarios {
  expected = """
    Combinations
    name    dead   live
    full   1.000  2.000
    light  0.500  0.000

    Peaks among the points listed below
                              value  span   x (m)  combination  loaded spans
    Shear (kN)       highest   75.0     2  4.000   full         1,2
    Shear (kN)       lowest   -75.0     1  4.000   full         1,2
    Moment (kNm)     highest   41.7     1  1.667   full         1
    Moment (kNm)     lowest   -60.0     1  4.000   full         1,2
    Deflection (mm)  highest   60.5     1  1.836   full         1
    Deflection (mm)  lowest   -11.3     1  3.000   full         2

    Support forces (kN), positive upward
    support  type    highest  combination  loaded spans  lowest  combination  loaded spans
          1  pin        50.0  full         1                7.5  light        none
          2  roller    150.0  full         1,2             25.0  light        none
          3  roller     50.0  full         2                7.5  light        none

    Balance of the unfactored support forces (kN)
                dead  live on every span
    support 1   15.0                15.0
    support 2   50.0                50.0
    support 3   15.0                15.0
    total load  80.0                80.0
    Before rounding, forces and moments balance exactly under every arrangement of live load.

    Shear (kN), positive where the forces to the left push up
    span   x (m)  highest  combination  loaded spans  lowest  combination  loaded spans
       1  0.000      50.0  full         1                7.5  light        none
       1  1.667       0.0  full         1               -6.7  full         2
       1  1.836      -1.7  light        none           -10.1  full         1,2
       1  2.000      -2.5  light        none           -15.0  full         1,2
       1  3.000      -7.5  light        none           -45.0  full         1,2
       1  4.000     -12.5  light        none           -75.0  full         1,2
       2  4.000      75.0  full         1,2             12.5  light        none
       2  5.000      45.0  full         1,2              7.5  light        none
       2  6.000      15.0  full         1,2              2.5  light        none
       2  6.164      10.1  full         1,2              1.7  light        none
       2  6.333       6.7  full         1                0.0  full         2
       2  8.000      -7.5  light        none           -50.0  full         2

    Moment (kNm), positive where the beam sags
    span   x (m)  highest  combination  loaded spans  lowest  combination  loaded spans
       1  0.000       0.0  full         none             0.0  full         none
       1  1.667      41.7  full         1                2.8  full         2
       1  1.836      41.2  full         1                1.5  full         2
       1  2.000      40.0  full         1                0.0  full         2
       1  3.000      15.0  full         1              -15.0  full         2
       1  4.000     -10.0  light        none           -60.0  full         1,2
       2  4.000     -10.0  light        none           -60.0  full         1,2
       2  5.000      15.0  full         2              -15.0  full         1
       2  6.000      40.0  full         2                0.0  full         1
       2  6.164      41.2  full         2                1.5  full         1
       2  6.333      41.7  full         2                2.8  full         1
       2  8.000       0.0  full         none             0.0  full         none

    Deflection (mm), positive where the beam moves down
    span   x (m)  highest  combination  loaded spans  lowest  combination  loaded spans
       1  0.000       0.0  full         none             0.0  full         none
       1  1.667      60.0  full         1               -4.5  full         2
       1  1.836      60.5  full         1               -5.6  full         2
       1  2.000      60.0  full         1               -6.7  full         2
       1  3.000      36.3  full         1              -11.3  full         2
       1  4.000       0.0  full         none             0.0  full         none
       2  4.000       0.0  full         none             0.0  full         none
       2  5.000      36.3  full         2              -11.3  full         1
       2  6.000      60.0  full         2               -6.7  full         1
       2  6.164      60.5  full         2               -5.6  full         1
       2  6.333      60.0  full         2               -4.5  full         1
       2  8.000       0.0  full         none             0.0  full         none

    """
  expect run("two.beam --divisions 2 --decimals 1", "") == CommandResult { stdout: expected }
}

test "a fixed support has a moment, and a point load has a row on each side" with scenarios {
  beam = "support fixed\nspan 3 EI 1000\nlive point 10 at 2\nsupport free\ncombination L live 1"
  report = run("- --divisions 1", beam).stdout
  expect report.contains("""
    Support moments (kNm), positive counterclockwise
    support  type   highest  combination  loaded spans  lowest  combination  loaded spans
          1  fixed   20.000  L            1              0.000  L            none
    """)
  expect report.contains("   1  2.000L   10.000  L            1 ")
  expect report.contains("   1  2.000R    0.000  L            none ")
}

test "a peak that lies between two divisions is found" with scenarios {
  report = run(
    "-",
    """
      support pin
      span 10 EI 42000
        dead uniform 100 from 4 to 5
      support roller
      combination C dead 1
      """,
  ).stdout
  expect report.contains("Moment (kNm)     highest  235.125     1  4.550   C")
  expect report.contains("Deflection (mm)  highest   48.720     1  4.852   C")
}

// The span's middle is halfway between two millimeters, and a load of zero makes one of them a
// point.
test "in a tie between a point and a millimeter, the leftmost is the peak" with scenarios {
  for (at, rows) in [("1.500", "1.500L 1.500R"), ("1.501", "1.500 1.501L 1.501R")] {
    span = "span 3.001 EI 5000\ndead uniform 40\ndead point 0 at {at}"
    report =
      run("- --divisions 1", "support pin\n{span}\nsupport roller\ncombination C dead 1").stdout
    expect read_tables(report).last()?.rows.map(row => row[1]).join(" ") == "0.000 {rows} 3.001"
  }
}

test "the owner's examples give the owner's reports" with scenarios {
  (name, arguments) = each(
    ("partial_load", "-"),
    ("propped", "- --divisions 1"),
    ("floor", "- --divisions 2"),
    ("uplift", "- --divisions 2 --decimals 1"),
    ("tied_millimeters", "- --divisions 1 --decimals 6"),
    ("zero_force", "- --divisions 1"),
    ("off_the_millimeter", "- --divisions 1"),
    ("thousand_kilometers", "- --divisions 1"),
    ("creep", "- --divisions 1"),
  )

  expect_owners_answer(name, arguments)
}

test "the owner's examples with limits give the owner's reports, and exit with 4 if one fails"
    with scenarios {
  (name, arguments, exit_code) = each(
    ("one_limit_fails", "- --divisions 2", 4),
    ("floor_with_limits", "- --divisions 1", 0),
    ("bays_with_joints", "- --divisions 1 --decimals 1", 4),
    ("right_at_the_limit", "- --divisions 1 --decimals 0", 4),
    ("tied_deflections", "- --divisions 1", 0),
  )

  expect_owners_answer(name, arguments, exit_code)
}

test "a mistake in a limit gets its line and no results" with scenarios {
  file = report_file("one_limit_fails.beam").cut_text("service Q").0
  expect run("-", "{file}limit ULS span/250\n") == refused(
    1,
    "line 8: `ULS` is for strength. A limit needs a combination from a `service` line",
  )
  expect run("-", "{file}limit SLS span/250\nlimit SLS span/0\n")
    == refused(1, "line 9: the N of span/N must be more than 0")
}

test "the help describes service combinations and limits" with scenarios {
  help = run("--help", "").stdout
  for words in ["service SLS", "limit NAME span/N", "limit NAME D mm", "bay", "exit code is 4"] {
    expect help.contains(words)
  }
}

test "--summary takes no value, and may stand before or after a file's name" with scenarios {
  expect run(each("--summary two.beam", "two.beam --summary"), "") == run("- --summary", two_spans)
  expect run("two.beam --summary=yes", "") is CommandResult { exit_code: 2, stdout: "", .. }
}

test "the help describes --summary" with scenarios {
  help = run("--help", "").stdout
  for words in ["  --summary  ", "opening tables", "uplift line"] { expect help.contains(words) }
}

test "the help describes the warnings and the range of --divisions" with scenarios {
  help = run("--help", "").stdout
  for words in ["Warning", "leave out", "only act together", "can pull down", "1 to 10000"] {
    expect help.contains(words)
  }
}

fn expect_report(expected: Expected) {
  result = run(expected.arguments(), expected.file())
  expect result.exit_code == if result.stdout.contains("FAILS") { 4 } else { 0 }
  expect result.stderr == ""
  expected.check(result.stdout)
}

test "every cell of the report is what the model gives" (
  sketch: ShortSketch,
  combinations: [Multipliers; 2],
  mesh: Mesh,
) with scenarios {
  if Expected.of(sketch, combinations, mesh) is some(expected) { expect_report(expected) }
}

// A quick run tries few generated beams, so this one has all that two equal spans lack.
test "the report matches the model with overhangs, a joint, a fixed support and unequal spans"
    with scenarios {
  dead = SketchLoad { is_live: false, amount: 5, one_end: 0, other_end: 4 }
  partial = SketchLoad { is_live: true, amount: 3, one_end: 1, other_end: 4 }
  point = SketchLoad { is_live: true, amount: 17, one_end: 3, other_end: 3 }
  at_end = SketchLoad { is_live: false, amount: -4, one_end: 4, other_end: 4 }
  sketch = Sketch {
    start: :free,
    spans: [
      SketchSpan { length: 2, stiffness: 3, loads: [dead, partial], end: :pin },
      SketchSpan { length: 7, stiffness: 9, loads: [dead, point, at_end], end: :free },
      SketchSpan { length: 3, stiffness: 4, loads: [partial, point], end: :fixed },
      SketchSpan { length: 6, stiffness: 5, loads: [dead, partial, at_end], end: :roller },
      SketchSpan { length: 1, stiffness: 2, loads: [point, at_end], end: :free },
    ],
  }

  combinations = [Multipliers { dead: 14, live: 16 }, Multipliers { dead: 9, live: -3 }]
  expect_report(Expected.of(sketch, combinations, each(Mesh.all)) else panic("it's stable"))
}

test "the report matches the model on 24 unequal spans with mixed supports" (seed: u64)
    with scenarios {
  set_time_limit(120s)
  combinations = [Multipliers { dead: 14, live: 16 }, Multipliers { dead: 9, live: -3 }]
  expect_report(Expected.of(long_sketch(24, seed), combinations, :halves) else panic("it's stable"))
}

test "the report matches the model with service combinations among the others" (
  seed: u64,
  combinations: [Multipliers; 2],
  service: [Multipliers; 2],
  mesh: Mesh,
) with scenarios {
  expected = Expected.of(long_sketch(3, seed), combinations, mesh) else panic("it's stable")
  expect_report(expected.with_service(service))
}

test "a report with limits matches the model" (
  sketch: ShortSketch,
  service: [Multipliers; 2],
  limits: Limits,
  mesh: Mesh,
) with scenarios {
  set_time_limit(120s)
  expected = Expected.of(sketch, [Multipliers { dead: 14, live: 16 }], mesh) else return
  expect_report(expected.with_service(service).with_limits(limits))
}

test "a report with limits matches the model when every span has both types of load" (
  seed: u64,
  limits: Limits,
) with scenarios {
  set_time_limit(120s)
  expected = Expected.of(long_sketch(5, seed), [Multipliers { dead: 14, live: 16 }], :ends)
    else panic("it's stable")
  service = [Multipliers { dead: 10, live: 10 }, Multipliers { dead: 2, live: -7 }]
  expect_report(expected.with_service(service).with_limits(limits))
}

// The same file, with every EI multiplied by a number of thousandths. A sketch's EIs are whole.
fn stiffened(file: Str, thousandths: Int) -> Text {
  lines = file.lines().map(line => match line.cut_text(" EI ") {
    (before, some(stiffness)) =>
      "{before} EI {(stiffness.to_int() else panic("it's whole")) * thousandths}e-3"
    else => "{line}"
  })

  lines.join("\n")
}

test "the printed factor meets all limits, and one that's a thousandth less doesn't" (
  seed: u64,
  limits: Limits,
  divisions: FewDivisions,
) with scenarios {
  file = long_sketch(4, seed).file() + """
    combination U dead 1
    service S dead 1 live 1
    service Q live 0.7
    limit S span/{limits.divisor}
    limit Q {limits.millimeters}e-2 mm
    """
  arguments = "- --divisions {divisions} --decimals 0"
  result = run(arguments, file)
  if result.exit_code == 0 { return }

  sentence = read_tables(result.stdout)[2].rows.last() else panic("the table has rows")
  factor = sentence[sentence.size - 1].replace(".", "").to_int() else panic("it's a number")
  expect run(arguments, stiffened(file, factor)).exit_code == 0
  expect run(arguments, stiffened(file, factor - 1)).exit_code == 4
}

// Returns each row of the limits table from `worst` on, without the closing sentence.
fn worsts(arguments: Str, file: Str) -> List<Text> {
  rows = read_tables(run(arguments, file).stdout)[2].rows
  rows[..rows.size - 1].map(cells => cells.last_items(5).join(" "))
}

// The span is 3 mm long, and 5wL⁴/384EI is 1 mm at its middle. That's between two millimeters.
test "a span's points count for a limit, even off the millimeter" with scenarios {
  span = "span 0.003 EI 405e-9\ndead uniform 384"
  file = "support pin\n{span}\nsupport pin\ncombination U dead 1\nservice S dead 1\nlimit S 0.9 mm"
  expect worsts("- --divisions 1 --decimals 4", file) == ["0.8691 0.0010 none 0.966 ok"]
  expect worsts("- --divisions 2 --decimals 4", file) == ["1.0000 0.0015 none 1.112 FAILS"]
}

// Opposite loads on the two halves give opposite deflections at the quarter points.
test "in a tie the leftmost deflection is the worst, even if it's upward" with scenarios {
  middle = each(
    "from 0 to 2\ndead uniform 10 from 2 to 4",
    "\nsupport free\nspan 2 EI 1000\ndead uniform 10",
  )
  length = if middle.contains("free") { 2 } else { 4 }
  beam = "support pin\nspan {length} EI 1000\ndead uniform -10 {middle}\nsupport pin"
  expect worsts("-", "{beam}\ncombination U dead 1\nservice S dead 1\nlimit S 10 mm")
    == ["-2.083 1.000 none 0.209 ok"]
}

test "limits change nothing in the other tables" (seed: u64) with scenarios {
  file = long_sketch(3, seed).file() + "combination U dead 1\nservice S dead 2\nservice Q live 1\n"
  var blocks = run("-", "{file}limit Q 1 mm").stdout.split_text("\n\n").map(block => "{block}")
  expect blocks.remove(2).starts_with("Deflection limits")
  expect blocks.join("\n\n") == run("-", file).stdout
}

// Returns the rows of the report's last table.
fn deflections(arguments: Str) -> List<List<Text>> {
  read_tables(run(arguments, cantilever).stdout).last()?.rows else panic("there's no report")
}

test "a span has ten divisions, unless the command says otherwise" with scenarios {
  for (arguments, divisions) in [("-", 10), ("- --divisions 125", 125)] {
    expect deflections(arguments).map(row => row[1])
      == List.filled_by(divisions + 1, step => (F64(step) / F64(divisions)).to_fixed(3))
  }
}

test "rounding the values to whole numbers doesn't move their points" with scenarios {
  expect deflections("- --divisions 4 --decimals 0").map(row => read_number(row[1]))
    == [0.0, 0.25, 0.5, 0.75, 1.0]
}

// Returns every x in a report: those of the peaks, and then those of its last three tables.
fn positions(report: Str) -> List<F64> {
  tables = read_tables(report)
  cells = tables[1].rows.map(row => row[5])
    + tables.last_items(3).flat_map(along => along.rows.map(row => row[1]))
  cells.map(cell => read_number(cell.trim_suffix("L").trim_suffix("R")))
}

// The report with 9 decimals is the one that's compared with the model.
test "every x is right to the millimeter, however few decimals are asked for" (
  seed: u64,
  divisions: FewDivisions,
) with scenarios {
  file = long_sketch(3, seed).file() + "combination all dead 1 live 1"
  exact = positions(run("- --divisions {divisions} --decimals 9", file).stdout)
  for decimals in 0..=3 {
    printed = positions(run("- --divisions {divisions} --decimals {decimals}", file).stdout)
    expect printed.size == exact.size
    for row, x in printed { expect (x - exact[row]).abs() <= 0.0005 + 1e-9 }
  }
}

test "values are right to the last of 999 decimals" with scenarios {
  expect deflections("- --divisions 1 --decimals 999")[1][2] == "0.{"3".repeat(999)}"  // PL³ / 3EI
  expect run("- --decimals 1000", cantilever) is CommandResult { exit_code: 2, stdout: "", .. }
}

test "a beam that can drop gets an explanation and no results" with scenarios {
  expect run("-", two_spans.replace("pin", "free").replace("roller", "free")) == refused(
    1,
    "unstable: the beam can drop freely, as every support is free. "
      + "It needs one fixed support, or two that are pins or rollers",
  )
}

test "a beam that can pivot gets an explanation and no results, even under even loads"
    with scenarios {
  seesaw = two_spans.replace("pin", "free").replace("roller\ncombination", "free\ncombination")
  expect run("-", seesaw) == refused(
    1,
    "unstable: the beam can pivot freely about support 2, its only support. "
      + "Make that one fixed, or add a second pin or roller",
  )
}

test "a mistake in the file gets its line and no results" with scenarios {
  expect run("-", two_spans.replace("span 4", "span -4"))
    == refused(1, "line 2: a span's length must be more than 0")
}

test "an empty file is a mistake" with scenarios {
  expect run("-", "") == refused(1, "there are no spans")
}

test "a missing file exits with 2" with scenarios {
  expect run("x", "") == refused(2, "\"x\": no such file or folder")
}

test "a wrong option exits with 2" with scenarios {
  expect run("two.beam --divisions 0", "") is CommandResult { exit_code: 2, stdout: "", .. }
}

fn wrong_divisions() -> CommandResult { refused(2, "--divisions must be 1 to 10000 (see --help)") }

test "too many divisions are refused" with scenarios {
  for count in [10001, 9999999999] {
    expect run("- --summary --divisions {count}", cantilever) == wrong_divisions()
  }
}

test "10000 divisions aren't too many" with scenarios {
  expect_owners_answer("zero_live_load", "- --summary --divisions 10000")
}

// With an empty file, a count that's accepted costs nothing.
test "a count of divisions is accepted exactly when it's 1 to 10000" (drawn: Int) with scenarios {
  for count in [drawn, 0, 1, 10000, 10001] {
    expect run("- --divisions {count}", "")
      == if 1 <= count <= 10000 { refused(1, "there are no spans") } else { wrong_divisions() }
  }
}

test "a value of --divisions that can't be read gets a message with the range" with scenarios {
  value =
    each(" 99999999999999999999", " -99999999999999999999", " 2.5", " 1e3", " ten", "=", "", " -x")
  expect run("two.beam --divisions{value}", "") == wrong_divisions()
}

test "a wrong option other than --divisions keeps its own message" with scenarios {
  expect run("two.beam --divisions 2 --decimals ten", "")
    == refused(2, "--decimals has to be an integer (see --help)")
}

// Every file that's accepted also has to pass the balance check.
test "a damaged file is analyzed or refused, and never crashes" (position: u16, byte: u8?) {
  var bytes = copy two_spans.bytes
  index = Int(position) % bytes.size
  if byte is some(new_byte) { bytes[index] = new_byte } else { bytes.truncate(index) }
  problem = beam_file.parse(bytes) catch _ { return }
  expect analyze(problem.beam, problem.combinations, 2).spans.size == problem.beam.spans.size
}
