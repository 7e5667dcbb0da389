// The Deflection limits table, and its exit code.
import server/scenarios
import ../drawn { FewDivisions, Multipliers }
import ../expected { Expected, Limits, Mesh }
import ../model { ShortSketch, long_sketch }
import ../printed { read_tables }
import ./command { expect_owners_answer, refused, report_file, run }
import ./report { expect_report }

test "the owner's examples with limits give the owner's reports, and exit with 4 if one fails"
    with scenarios {
  (name, arguments, exit_code) = each(
    ("one_limit_fails", "- --divisions 2", 4),
    ("floor_with_limits", "- --divisions 1", 0),
    ("bays_with_joints", "- --divisions 1 --decimals 1", 4),
    ("right_at_the_limit", "- --divisions 1 --decimals 0", 4),
    ("tied_deflections", "- --divisions 1", 0),
    ("two_overhangs", "- --divisions 1", 0),
  )

  expect_owners_answer(name, arguments, exit_code)
}

test "a mistake in a limit gets its line and no results" with scenarios {
  file = report_file("one_limit_fails.beam").cut_text("service Q").0
  expect run("-", "{file}limit ULS span/250\n") == refused(
    1,
    "line 8: `ULS` is for strength. A limit needs a combination from a `service` line",
  )
  expect run("-", "{file}limit SLS span/250\nlimit SLS span/0\n")
    == refused(1, "line 9: the N of span/N must be more than 0")
}

test "a report with limits matches the model" (
  sketch: ShortSketch,
  service: [Multipliers; 2],
  limits: Limits,
  mesh: Mesh,
) with scenarios {
  set_time_limit(120s)
  expected = Expected.of(sketch, [Multipliers { dead: 14, live: 16 }], mesh) else return
  expect_report(expected.with_service(service).with_limits(limits))
}

test "a report with limits matches the model when every span has both types of load" (
  seed: u64,
  limits: Limits,
) with scenarios {
  set_time_limit(120s)
  expected = Expected.of(long_sketch(5, seed), [Multipliers { dead: 14, live: 16 }], :ends)
    else panic("it's stable")
  service = [Multipliers { dead: 10, live: 10 }, Multipliers { dead: 2, live: -7 }]
  expect_report(expected.with_service(service).with_limits(limits))
}

// The same file, with every EI multiplied by a number of thousandths. A sketch's EIs are whole.
fn stiffened(file: Str, thousandths: Int) -> Text {
  lines = file.lines().map(line => match line.cut_text(" EI ") {
    (before, some(stiffness)) =>
      "{before} EI {(stiffness.to_int() else panic("it's whole")) * thousandths}e-3"
    else => "{line}"
  })

  lines.join("\n")
}

test "the printed factor meets all limits, and one that's a thousandth less doesn't" (
  seed: u64,
  limits: Limits,
  divisions: FewDivisions,
) with scenarios {
  file = long_sketch(4, seed).file() + """
    combination U dead 1
    service S dead 1 live 1
    service Q live 0.7
    limit S span/{limits.divisor}
    limit Q {limits.millimeters}e-2 mm
    """
  arguments = "- --divisions {divisions} --decimals 0"
  result = run(arguments, file)
  if result.exit_code == 0 { return }

  sentence = read_tables(result.stdout)[2].rows.last() else panic("the table has rows")
  factor = sentence[sentence.size - 1].replace(".", "").to_int() else panic("it's a number")
  expect run(arguments, stiffened(file, factor)).exit_code == 0
  expect run(arguments, stiffened(file, factor - 1)).exit_code == 4
}

// Returns each row of the limits table from `worst` on, without the closing sentence.
fn worsts(arguments: Str, file: Str) -> List<Text> {
  rows = read_tables(run(arguments, file).stdout)[2].rows
  rows[..rows.size - 1].map(cells => cells.last_items(5).join(" "))
}

// The span is 3 mm long, and 5wL⁴/384EI is 1 mm at its middle. That's between two millimeters.
test "a span's points count for a limit, even off the millimeter" with scenarios {
  span = "span 0.003 EI 405e-9\ndead uniform 384"
  file = "support pin\n{span}\nsupport pin\ncombination U dead 1\nservice S dead 1\nlimit S 0.9 mm"
  expect worsts("- --divisions 1 --decimals 4", file) == ["0.8691 0.0010 none 0.966 ok"]
  expect worsts("- --divisions 2 --decimals 4", file) == ["1.0000 0.0015 none 1.112 FAILS"]
}

// Opposite loads on the two halves give opposite deflections at the quarter points.
test "in a tie the leftmost deflection is the worst, even if it's upward" with scenarios {
  middle = each(
    "from 0 to 2\ndead uniform 10 from 2 to 4",
    "\nsupport free\nspan 2 EI 1000\ndead uniform 10",
  )
  length = if middle.contains("free") { 2 } else { 4 }
  beam = "support pin\nspan {length} EI 1000\ndead uniform -10 {middle}\nsupport pin"
  expect worsts("-", "{beam}\ncombination U dead 1\nservice S dead 1\nlimit S 10 mm")
    == ["-2.083 1.000 none 0.209 ok"]
}

test "limits change nothing in the other tables" (seed: u64) with scenarios {
  file = long_sketch(3, seed).file() + "combination U dead 1\nservice S dead 2\nservice Q live 1\n"
  var blocks = run("-", "{file}limit Q 1 mm").stdout.split_text("\n\n").map(block => "{block}")
  expect blocks.remove(2).starts_with("Deflection limits")
  expect blocks.join("\n\n") == run("-", file).stdout
}
