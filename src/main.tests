// These tests run the real main on a simulated machine.
import server/scenarios { CommandResult }
import ./drawn { FewDivisions, Multipliers }
import ./end_to_end/command {
  cantilever, expect_owners_answer, refused, report_file, reports, run, two_spans,
}
import ./end_to_end/summary { expect_summary }
import ./expected { Expected, Limits, Mesh }
import ./model { ShortSketch, Sketch, SketchLoad, SketchSpan, long_sketch }
import ./printed { read_number, read_spans, read_tables }

test "the whole report on two equal spans" with scenarios {
  expected = """
    Combinations
    name    dead   live
    full   1.000  2.000
    light  0.500  0.000

    Peaks among the points listed below
                              value  span   x (m)  combination  loaded spans
    Shear (kN)       highest   75.0     2  4.000   full         1,2
    Shear (kN)       lowest   -75.0     1  4.000   full         1,2
    Moment (kNm)     highest   41.7     1  1.667   full         1
    Moment (kNm)     lowest   -60.0     1  4.000   full         1,2
    Deflection (mm)  highest   60.5     1  1.836   full         1
    Deflection (mm)  lowest   -11.3     1  3.000   full         2

    Support forces (kN), positive upward
    support  type    highest  combination  loaded spans  lowest  combination  loaded spans
          1  pin        50.0  full         1                7.5  light        none
          2  roller    150.0  full         1,2             25.0  light        none
          3  roller     50.0  full         2                7.5  light        none

    Balance of the unfactored support forces (kN)
                dead  live on every span
    support 1   15.0                15.0
    support 2   50.0                50.0
    support 3   15.0                15.0
    total load  80.0                80.0
    Before rounding, forces and moments balance exactly under every arrangement of live load.

    Shear (kN), positive where the forces to the left push up
    span   x (m)  highest  combination  loaded spans  lowest  combination  loaded spans
       1  0.000      50.0  full         1                7.5  light        none
       1  1.667       0.0  full         1               -6.7  full         2
       1  1.836      -1.7  light        none           -10.1  full         1,2
       1  2.000      -2.5  light        none           -15.0  full         1,2
       1  3.000      -7.5  light        none           -45.0  full         1,2
       1  4.000     -12.5  light        none           -75.0  full         1,2
       2  4.000      75.0  full         1,2             12.5  light        none
       2  5.000      45.0  full         1,2              7.5  light        none
       2  6.000      15.0  full         1,2              2.5  light        none
       2  6.164      10.1  full         1,2              1.7  light        none
       2  6.333       6.7  full         1                0.0  full         2
       2  8.000      -7.5  light        none           -50.0  full         2

    Moment (kNm), positive where the beam sags
    span   x (m)  highest  combination  loaded spans  lowest  combination  loaded spans
       1  0.000       0.0  full         none             0.0  full         none
       1  1.667      41.7  full         1                2.8  full         2
       1  1.836      41.2  full         1                1.5  full         2
       1  2.000      40.0  full         1                0.0  full         2
       1  3.000      15.0  full         1              -15.0  full         2
       1  4.000     -10.0  light        none           -60.0  full         1,2
       2  4.000     -10.0  light        none           -60.0  full         1,2
       2  5.000      15.0  full         2              -15.0  full         1
       2  6.000      40.0  full         2                0.0  full         1
       2  6.164      41.2  full         2                1.5  full         1
       2  6.333      41.7  full         2                2.8  full         1
       2  8.000       0.0  full         none             0.0  full         none

    Deflection (mm), positive where the beam moves down
    span   x (m)  highest  combination  loaded spans  lowest  combination  loaded spans
       1  0.000       0.0  full         none             0.0  full         none
       1  1.667      60.0  full         1               -4.5  full         2
       1  1.836      60.5  full         1               -5.6  full         2
       1  2.000      60.0  full         1               -6.7  full         2
       1  3.000      36.3  full         1              -11.3  full         2
       1  4.000       0.0  full         none             0.0  full         none
       2  4.000       0.0  full         none             0.0  full         none
       2  5.000      36.3  full         2              -11.3  full         1
       2  6.000      60.0  full         2               -6.7  full         1
       2  6.164      60.5  full         2               -5.6  full         1
       2  6.333      60.0  full         2               -4.5  full         1
       2  8.000       0.0  full         none             0.0  full         none

    """
  expect run("two.beam --divisions 2 --decimals 1", "") == CommandResult { stdout: expected }
}

test "a fixed support has a moment, and a point load has a row on each side" with scenarios {
  beam = "support fixed\nspan 3 EI 1000\nlive point 10 at 2\nsupport free\ncombination L live 1"
  report = run("- --divisions 1", beam).stdout
  expect report.contains("""
    Support moments (kNm), positive counterclockwise
    support  type   highest  combination  loaded spans  lowest  combination  loaded spans
          1  fixed   20.000  L            1              0.000  L            none
    """)
  expect report.contains("   1  2.000L   10.000  L            1 ")
  expect report.contains("   1  2.000R    0.000  L            none ")
}

test "a peak that lies between two divisions is found" with scenarios {
  report = run(
    "-",
    """
      support pin
      span 10 EI 42000
        dead uniform 100 from 4 to 5
      support roller
      combination C dead 1
      """,
  ).stdout
  expect report.contains("Moment (kNm)     highest  235.125     1  4.550   C")
  expect report.contains("Deflection (mm)  highest   48.720     1  4.852   C")
}

// The span's middle is halfway between two millimeters, and a load of zero makes one of them a
// point.
test "in a tie between a point and a millimeter, the leftmost is the peak" with scenarios {
  for (at, rows) in [("1.500", "1.500L 1.500R"), ("1.501", "1.500 1.501L 1.501R")] {
    span = "span 3.001 EI 5000\ndead uniform 40\ndead point 0 at {at}"
    report =
      run("- --divisions 1", "support pin\n{span}\nsupport roller\ncombination C dead 1").stdout
    expect read_tables(report).last()?.rows.map(row => row[1]).join(" ") == "0.000 {rows} 3.001"
  }
}

test "the owner's examples give the owner's reports" with scenarios {
  (name, arguments) = each(
    ("partial_load", "-"),
    ("propped", "- --divisions 1"),
    ("floor", "- --divisions 2"),
    ("uplift", "- --divisions 2 --decimals 1"),
    ("tied_millimeters", "- --divisions 1 --decimals 6"),
    ("zero_force", "- --divisions 1"),
    ("off_the_millimeter", "- --divisions 1"),
    ("thousand_kilometers", "- --divisions 1"),
    ("creep", "- --divisions 1"),
  )

  expect_owners_answer(name, arguments)
}

test "the owner's examples with limits give the owner's reports, and exit with 4 if one fails"
    with scenarios {
  (name, arguments, exit_code) = each(
    ("one_limit_fails", "- --divisions 2", 4),
    ("floor_with_limits", "- --divisions 1", 0),
    ("bays_with_joints", "- --divisions 1 --decimals 1", 4),
    ("right_at_the_limit", "- --divisions 1 --decimals 0", 4),
    ("tied_deflections", "- --divisions 1", 0),
  )

  expect_owners_answer(name, arguments, exit_code)
}

test "a mistake in a limit gets its line and no results" with scenarios {
  file = report_file("one_limit_fails.beam").cut_text("service Q").0
  expect run("-", "{file}limit ULS span/250\n") == refused(
    1,
    "line 8: `ULS` is for strength. A limit needs a combination from a `service` line",
  )
  expect run("-", "{file}limit SLS span/250\nlimit SLS span/0\n")
    == refused(1, "line 9: the N of span/N must be more than 0")
}

test "the help describes service combinations and limits" with scenarios {
  help = run("--help", "").stdout
  for words in ["service SLS", "limit NAME span/N", "limit NAME D mm", "bay", "exit code is 4"] {
    expect help.contains(words)
  }
}

test "--summary takes no value, and may stand before or after a file's name" with scenarios {
  expect run(each("--summary two.beam", "two.beam --summary"), "") == run("- --summary", two_spans)
  expect run("two.beam --summary=yes", "") is CommandResult { exit_code: 2, stdout: "", .. }
}

test "the help describes --summary" with scenarios {
  help = run("--help", "").stdout
  for words in ["  --summary  ", "opening tables", "uplift line"] { expect help.contains(words) }
}

test "the help describes the warnings and the range of --divisions" with scenarios {
  help = run("--help", "").stdout
  for words in ["Warning", "leave out", "only act together", "can pull down", "1 to 10000"] {
    expect help.contains(words)
  }
}

test "results that leave out the live load get a warning" with scenarios {
  expect_owners_answer(each("forces_without_live", "deflections_without_live"), "- --summary")
}

// Returns the full report's warnings, after checking that the summary has the same ones.
fn warnings_of(file: Str) -> List<Text> {
  expect_summary("- --divisions 1", file)
  read_tables(run("- --divisions 1", file).stdout)[0].warnings
}

type Sign = Int where -1 <= it <= 1
type Signs { dead: Sign, live: Sign }

// Returns the values in the Peaks table: four of shear and moment, and then two of deflection.
fn peak_values(file: Str) -> List<F64> {
  peaks = read_tables(run("- --divisions 1", file).stdout)[1]
  peaks.rows.map(row => read_number(row[3]))
}

// This goes by what the results do, and not by the multipliers. Each type of load is put on a
// cantilever by itself, in sizes that can't cancel, and it's left out if the results are all zero.
fn expect_warnings_of_no_effect(loads: [Signs], strength: [Signs], service: [Signs]) {
  var file = "support fixed\n"
  for index, Signs { dead, live } in loads {
    file.add("span 2 EI 1000\ndead uniform {dead}e{index}\nlive point {live}e{index} at 1\n")
    file.add("support free\n")
  }

  for index, Signs { dead, live } in strength + service {
    keyword = if index < strength.size { "combination" } else { "service" }
    file.add("{keyword} c{index} dead {dead} live {live}\n")
  }

  var expected = List<Text>()
  for (results, from, to) in [("shear, moment and support forces", 0, 4), ("deflections", 4, 6)] {
    for (kind, other) in [("dead", "live"), ("live", "dead")] {
      is_there = loads.any(load => (if kind == "dead" { load.dead } else { load.live }) != 0)
      alone = file.lines().filter(line => not line.starts_with(other)).join("\n")
      if is_there and peak_values(alone)[from..to].all(value => value == 0.0) {
        expected.push("{results} leave out the {kind} load.")
      }
    }
  }

  // An upward load may rightly bring the warning about supports too, which has its own tests.
  expect warnings_of(file).filter(warning => warning != "{service_uplift}1") == expected
}

test "a type of load gets a warning exactly when it's there and has no effect" (
  loads: [Signs; 2],
  strength: [Signs; 2],
  service: [Signs?; 2],
) with scenarios {
  expect_warnings_of_no_effect(loads, strength, service.filter_map(signs => signs))
}

test "each way to leave out a load or a multiplier gets just the warnings that are due"
    with scenarios {
  ways = [(0, 0), (0, 1), (1, 0), (-1, -1)].map(((dead, live)) => Signs { dead, live })
  for loads in ways {
    for strength in ways {
      expect_warnings_of_no_effect([loads], [strength], [])
      for service in ways { expect_warnings_of_no_effect([loads], [strength], [service]) }
    }
  }
}

test "a load counts as left out even if it's tiny, canceled or right on a support" with scenarios {
  loads = each("dead uniform 1e-999", "dead uniform 5\ndead uniform -5", "dead point 5 at 0")
  beam = "support pin\nspan 6 EI 42000\n{loads}\nsupport roller\n"
  expect warnings_of("{beam}combination U dead 1e-999\nservice Q live 1")
    == ["deflections leave out the dead load."]
}

test "live loads that cancel each other get a warning" with scenarios {
  expect_owners_answer("people_and_wind", "- --divisions 1")
}

const opposed = "upward and downward live loads only act together on these spans:"

fn simple_span(loads: [SketchLoad]) -> Text {
  span = SketchSpan { length: 6, stiffness: 9, loads, end: :roller }
  Sketch { start: :pin, spans: [span] }.file() + "combination U live 1"
}

test "with no warning, no live load bends a simple span more by itself" (drawn: [SketchLoad; 3])
    with scenarios {
  loads = drawn.map(load => SketchLoad { ..load, is_live: true })
  if warnings_of(simple_span(loads)) == ["{opposed} 1"] { return }

  together = peak_values(simple_span(loads))
  for load in loads {
    alone = peak_values(simple_span([load]))
    expect alone[2] <= together[2] and alone[3] >= together[3]
  }
}

test "only live loads on one span oppose, whatever their places and multipliers" with scenarios {
  both = "live point -1e-999 at 0\nlive uniform 1 from 3 to 4"
  spans: List<Text> = [
    both,
    both,
    both,
    "live uniform 1\nlive uniform 0\ndead uniform -1",
    "live uniform -1\nlive uniform 0",
    "dead uniform 1\ndead uniform -1",
    both,
  ]

  beam = "support pin\n" + spans.map(loads => "span 4 EI 1000\n{loads}\nsupport pin\n").join("")
  warnings = warnings_of("{beam}combination U dead 1 live {each(-1, 0, 1)}")
  expect warnings.last() == "{opposed} 1-3,7"
}

test "a support that only pulls down in service gets a warning" with scenarios {
  (name, arguments, exit_code) = each(
    ("service_uplift", "- --divisions 1", 0),
    ("zero_service_force", "- --summary", 0),
    ("four_warnings", "- --summary", 4),
  )

  expect_owners_answer(name, arguments, exit_code)
}

const service_uplift = "deflections apply only if these supports can pull down: "

fn uplift_of(file: Str) -> List<Int> { read_tables(run("- --divisions 1", file).stdout)[2].uplift }

// The uplift line is proved. So running a service combination as a `combination` line says exactly
// which supports it needs to pull down.
fn expect_pulling_supports_named(beam: Str, strength: Multipliers, service: [Multipliers]) {
  var file = "{beam}combination U dead {strength.dead} live {strength.live}\n"
  named = uplift_of(file)
  var pulling = Set<Int>()
  for index, Multipliers { dead, live } in service {
    file.add("service s{index} dead {dead} live {live}\n")
    if dead != 0 {
      pulling.extend(uplift_of("{beam}combination S dead {dead} live {live}"))
    }
  }

  lists = warnings_of(file)
    .filter_map(warning => { read_spans(try warning.strip_prefix(service_uplift)) })

  unnamed = pulling.keys().filter(support => not named.has(support)).sorted()
  expect uplift_of(file) == named
  expect if unnamed.is_empty() { lists.is_empty() } else { lists == [unnamed] }
}

test "each support that pulls down in service is named once, and no other is warned of" (
  seed: u64,
  strength: Multipliers,
  service: [Multipliers?; 3],
) with scenarios {
  beam = long_sketch(5, seed).file()
  expect_pulling_supports_named(beam, strength, service.filter_map(pair => pair))
}

test "the right supports are warned of when a service dead multiplier is low, zero or negative" (
  seed: u64,
) with scenarios {
  for dead in [2, 0, -1] {
    service = [Multipliers { dead: 10, live: 0 }, Multipliers { dead, live: 10 }]
    expect_pulling_supports_named(
      long_sketch(8, seed).file(),
      Multipliers { dead: 14, live: 3 },
      service,
    )
  }
}

test "a pull in service that only rounds to zero gets the warning" with scenarios {
  file = report_file("zero_service_force.beam").replace("point 36", "point 36.00000000000000000001")
  expect warnings_of(file) == ["{service_uplift}1"]
}

test "a service combination counts by its dead multiplier, even with no dead load" with scenarios {
  beam = two_spans.replace("dead uniform 10", "").cut_text("combination").0
  expect warnings_of("{beam}combination U dead 1\nservice S dead 1 live 1").last()
    == "{service_uplift}1,3"
}

fn expect_report(expected: Expected) {
  result = run(expected.arguments(), expected.file())
  expect result.exit_code == if result.stdout.contains("FAILS") { 4 } else { 0 }
  expect result.stderr == ""
  expected.check(result.stdout)
}

test "every cell of the report is what the model gives" (
  sketch: ShortSketch,
  combinations: [Multipliers; 2],
  mesh: Mesh,
) with scenarios {
  if Expected.of(sketch, combinations, mesh) is some(expected) { expect_report(expected) }
}

// A quick run tries few generated beams, so this one has all that two equal spans lack.
test "the report matches the model with overhangs, a joint, a fixed support and unequal spans"
    with scenarios {
  dead = SketchLoad { is_live: false, amount: 5, one_end: 0, other_end: 4 }
  partial = SketchLoad { is_live: true, amount: 3, one_end: 1, other_end: 4 }
  point = SketchLoad { is_live: true, amount: 17, one_end: 3, other_end: 3 }
  at_end = SketchLoad { is_live: false, amount: -4, one_end: 4, other_end: 4 }
  sketch = Sketch {
    start: :free,
    spans: [
      SketchSpan { length: 2, stiffness: 3, loads: [dead, partial], end: :pin },
      SketchSpan { length: 7, stiffness: 9, loads: [dead, point, at_end], end: :free },
      SketchSpan { length: 3, stiffness: 4, loads: [partial, point], end: :fixed },
      SketchSpan { length: 6, stiffness: 5, loads: [dead, partial, at_end], end: :roller },
      SketchSpan { length: 1, stiffness: 2, loads: [point, at_end], end: :free },
    ],
  }

  combinations = [Multipliers { dead: 14, live: 16 }, Multipliers { dead: 9, live: -3 }]
  expect_report(Expected.of(sketch, combinations, each(Mesh.all)) else panic("it's stable"))
}

test "the report matches the model on 24 unequal spans with mixed supports" (seed: u64)
    with scenarios {
  set_time_limit(120s)
  combinations = [Multipliers { dead: 14, live: 16 }, Multipliers { dead: 9, live: -3 }]
  expect_report(Expected.of(long_sketch(24, seed), combinations, :halves) else panic("it's stable"))
}

test "the report matches the model with service combinations among the others" (
  seed: u64,
  combinations: [Multipliers; 2],
  service: [Multipliers; 2],
  mesh: Mesh,
) with scenarios {
  expected = Expected.of(long_sketch(3, seed), combinations, mesh) else panic("it's stable")
  expect_report(expected.with_service(service))
}

test "a report with limits matches the model" (
  sketch: ShortSketch,
  service: [Multipliers; 2],
  limits: Limits,
  mesh: Mesh,
) with scenarios {
  set_time_limit(120s)
  expected = Expected.of(sketch, [Multipliers { dead: 14, live: 16 }], mesh) else return
  expect_report(expected.with_service(service).with_limits(limits))
}

test "a report with limits matches the model when every span has both types of load" (
  seed: u64,
  limits: Limits,
) with scenarios {
  set_time_limit(120s)
  expected = Expected.of(long_sketch(5, seed), [Multipliers { dead: 14, live: 16 }], :ends)
    else panic("it's stable")
  service = [Multipliers { dead: 10, live: 10 }, Multipliers { dead: 2, live: -7 }]
  expect_report(expected.with_service(service).with_limits(limits))
}

// The same file, with every EI multiplied by a number of thousandths. A sketch's EIs are whole.
fn stiffened(file: Str, thousandths: Int) -> Text {
  lines = file.lines().map(line => match line.cut_text(" EI ") {
    (before, some(stiffness)) =>
      "{before} EI {(stiffness.to_int() else panic("it's whole")) * thousandths}e-3"
    else => "{line}"
  })

  lines.join("\n")
}

test "the printed factor meets all limits, and one that's a thousandth less doesn't" (
  seed: u64,
  limits: Limits,
  divisions: FewDivisions,
) with scenarios {
  file = long_sketch(4, seed).file() + """
    combination U dead 1
    service S dead 1 live 1
    service Q live 0.7
    limit S span/{limits.divisor}
    limit Q {limits.millimeters}e-2 mm
    """
  arguments = "- --divisions {divisions} --decimals 0"
  result = run(arguments, file)
  if result.exit_code == 0 { return }

  sentence = read_tables(result.stdout)[2].rows.last() else panic("the table has rows")
  factor = sentence[sentence.size - 1].replace(".", "").to_int() else panic("it's a number")
  expect run(arguments, stiffened(file, factor)).exit_code == 0
  expect run(arguments, stiffened(file, factor - 1)).exit_code == 4
}

// Returns each row of the limits table from `worst` on, without the closing sentence.
fn worsts(arguments: Str, file: Str) -> List<Text> {
  rows = read_tables(run(arguments, file).stdout)[2].rows
  rows[..rows.size - 1].map(cells => cells.last_items(5).join(" "))
}

// The span is 3 mm long, and 5wL⁴/384EI is 1 mm at its middle. That's between two millimeters.
test "a span's points count for a limit, even off the millimeter" with scenarios {
  span = "span 0.003 EI 405e-9\ndead uniform 384"
  file = "support pin\n{span}\nsupport pin\ncombination U dead 1\nservice S dead 1\nlimit S 0.9 mm"
  expect worsts("- --divisions 1 --decimals 4", file) == ["0.8691 0.0010 none 0.966 ok"]
  expect worsts("- --divisions 2 --decimals 4", file) == ["1.0000 0.0015 none 1.112 FAILS"]
}

// Opposite loads on the two halves give opposite deflections at the quarter points.
test "in a tie the leftmost deflection is the worst, even if it's upward" with scenarios {
  middle = each(
    "from 0 to 2\ndead uniform 10 from 2 to 4",
    "\nsupport free\nspan 2 EI 1000\ndead uniform 10",
  )
  length = if middle.contains("free") { 2 } else { 4 }
  beam = "support pin\nspan {length} EI 1000\ndead uniform -10 {middle}\nsupport pin"
  expect worsts("-", "{beam}\ncombination U dead 1\nservice S dead 1\nlimit S 10 mm")
    == ["-2.083 1.000 none 0.209 ok"]
}

test "limits change nothing in the other tables" (seed: u64) with scenarios {
  file = long_sketch(3, seed).file() + "combination U dead 1\nservice S dead 2\nservice Q live 1\n"
  var blocks = run("-", "{file}limit Q 1 mm").stdout.split_text("\n\n").map(block => "{block}")
  expect blocks.remove(2).starts_with("Deflection limits")
  expect blocks.join("\n\n") == run("-", file).stdout
}

// Returns the rows of the report's last table.
fn deflections(arguments: Str) -> List<List<Text>> {
  read_tables(run(arguments, cantilever).stdout).last()?.rows else panic("there's no report")
}

test "a span has ten divisions, unless the command says otherwise" with scenarios {
  for (arguments, divisions) in [("-", 10), ("- --divisions 125", 125)] {
    expect deflections(arguments).map(row => row[1])
      == List.filled_by(divisions + 1, step => (F64(step) / F64(divisions)).to_fixed(3))
  }
}

test "rounding the values to whole numbers doesn't move their points" with scenarios {
  expect deflections("- --divisions 4 --decimals 0").map(row => read_number(row[1]))
    == [0.0, 0.25, 0.5, 0.75, 1.0]
}

// Returns every x in a report: those of the peaks, and then those of its last three tables.
fn positions(report: Str) -> List<F64> {
  tables = read_tables(report)
  cells = tables[1].rows.map(row => row[5])
    + tables.last_items(3).flat_map(along => along.rows.map(row => row[1]))
  cells.map(cell => read_number(cell.trim_suffix("L").trim_suffix("R")))
}

// The report with 9 decimals is the one that's compared with the model.
test "every x is right to the millimeter, however few decimals are asked for" (
  seed: u64,
  divisions: FewDivisions,
) with scenarios {
  file = long_sketch(3, seed).file() + "combination all dead 1 live 1"
  exact = positions(run("- --divisions {divisions} --decimals 9", file).stdout)
  for decimals in 0..=3 {
    printed = positions(run("- --divisions {divisions} --decimals {decimals}", file).stdout)
    expect printed.size == exact.size
    for row, x in printed { expect (x - exact[row]).abs() <= 0.0005 + 1e-9 }
  }
}

test "values are right to the last of 999 decimals" with scenarios {
  expect deflections("- --divisions 1 --decimals 999")[1][2] == "0.{"3".repeat(999)}"  // PL³ / 3EI
  expect run("- --decimals 1000", cantilever) is CommandResult { exit_code: 2, stdout: "", .. }
}

test "a beam that can drop gets an explanation and no results" with scenarios {
  expect run("-", two_spans.replace("pin", "free").replace("roller", "free")) == refused(
    1,
    "unstable: the beam can drop freely, as every support is free. "
      + "It needs one fixed support, or two that are pins or rollers",
  )
}

test "a beam that can pivot gets an explanation and no results, even under even loads"
    with scenarios {
  seesaw = two_spans.replace("pin", "free").replace("roller\ncombination", "free\ncombination")
  expect run("-", seesaw) == refused(
    1,
    "unstable: the beam can pivot freely about support 2, its only support. "
      + "Make that one fixed, or add a second pin or roller",
  )
}

test "a mistake in the file gets its line and no results" with scenarios {
  expect run("-", two_spans.replace("span 4", "span -4"))
    == refused(1, "line 2: a span's length must be more than 0")
}

test "an empty file is a mistake" with scenarios {
  expect run("-", "") == refused(1, "there are no spans")
}

test "a missing file exits with 2" with scenarios {
  expect run("x", "") == refused(2, "\"x\": no such file or folder")
}

test "a wrong option exits with 2" with scenarios {
  expect run("two.beam --divisions 0", "") is CommandResult { exit_code: 2, stdout: "", .. }
}

fn wrong_divisions() -> CommandResult { refused(2, "--divisions must be 1 to 10000 (see --help)") }

test "too many divisions are refused" with scenarios {
  for count in [10001, 9999999999] {
    expect run("- --summary --divisions {count}", cantilever) == wrong_divisions()
  }
}

test "10000 divisions aren't too many" with scenarios {
  expect_owners_answer("zero_live_load", "- --summary --divisions 10000")
}

// With an empty file, a count that's accepted costs nothing.
test "a count of divisions is accepted exactly when it's 1 to 10000" (drawn: Int) with scenarios {
  for count in [drawn, 0, 1, 10000, 10001] {
    expect run("- --divisions {count}", "")
      == if 1 <= count <= 10000 { refused(1, "there are no spans") } else { wrong_divisions() }
  }
}

test "a value of --divisions that can't be read gets a message with the range" with scenarios {
  value =
    each(" 99999999999999999999", " -99999999999999999999", " 2.5", " 1e3", " ten", "=", "", " -x")
  expect run("two.beam --divisions{value}", "") == wrong_divisions()
}

test "a wrong option other than --divisions keeps its own message" with scenarios {
  expect run("two.beam --divisions 2 --decimals ten", "")
    == refused(2, "--decimals has to be an integer (see --help)")
}

// Every file that's accepted also has to pass the balance check.
test "a damaged file is analyzed or refused, and never crashes" (position: u16, byte: u8?) {
  var bytes = copy two_spans.bytes
  index = Int(position) % bytes.size
  if byte is some(new_byte) { bytes[index] = new_byte } else { bytes.truncate(index) }
  problem = beam_file.parse(bytes) catch _ { return }
  expect analyze(problem.beam, problem.combinations, 2).spans.size == problem.beam.spans.size
}
