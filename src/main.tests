// The command line: reading or refusing the file, the help and the options. The tests of what a
// report says are in end_to_end/.
import server/scenarios { CommandResult }
import ./drawn { FewDivisions }
import ./end_to_end/command { cantilever, expect_owners_answer, refused, run, two_spans }
import ./model { long_sketch }
import ./printed { read_number, read_tables }

test "a file is read whatever its line ends, spaces and ways to write a number" with scenarios {
  file = "\u{feff}# A lintel\r\nsupport pin # left\rspan 5 ei 2.5E4\r\n\tdead\u{a0}uniform +8\r\n"
    + "\r\n\tlive point 20. at 2.50\nsupport roller\r\ncombination ULS live 1.5 dead 1.35"
  expected = """
    Combinations
    name   dead   live
    ULS   1.350  1.500

    Peaks
                                value  span   x (m)  combination  loaded spans
    Shear (kN)       highest   42.000     1  0.000   ULS          1
    Shear (kN)       lowest   -42.000     1  5.000   ULS          1
    Moment (kNm)     highest   71.250     1  2.500L  ULS          1
    Moment (kNm)     lowest     0.000     1  0.000   ULS          none
    Deflection (mm)  highest    6.641     1  2.500L  ULS          1
    Deflection (mm)  lowest     0.000     1  0.000   ULS          none

    """
  expect run("- --summary", file) == CommandResult { stdout: expected }
}

test "an empty file is a mistake" with scenarios {
  expect run("-", "") == refused(1, "there are no spans")
}

test "a mistake in the file gets its line and no results" with scenarios {
  expect run("-", two_spans.replace("span 4", "span -4"))
    == refused(1, "line 2: a span's length must be more than 0")
}

test "of two mistakes in a file, only the first is reported" with scenarios {
  beam = "support pin\nspan 6 EI 42000\n  dead uniform 12\nsupport roller\n"
  expect run("-", "{beam}combination U dead 1.35\nservice U dead 1\nlimit U span/0\n")
    == refused(1, "line 6: there's already a combination named `U`")
}

test "a beam that can drop gets an explanation and no results" with scenarios {
  file = each(
    two_spans.replace("pin", "free").replace("roller", "free"),
    "support free\nspan 6 EI 42000\n  dead uniform 12\nsupport free\ncombination U dead 1\n",
  )

  expect run("-", file) == refused(
    1,
    "unstable: the beam can drop freely, as every support is free. "
      + "It needs one fixed support, or two that are pins or rollers",
  )
}

test "a beam that can pivot gets an explanation and no results, even under even loads"
    with scenarios {
  seesaw = two_spans.replace("pin", "free").replace("roller\ncombination", "free\ncombination")
  expect run("-", seesaw) == refused(
    1,
    "unstable: the beam can pivot freely about support 2, its only support. "
      + "Make that one fixed, or add a second pin or roller",
  )
}

test "a missing file exits with 2" with scenarios {
  name = each("x", "missing.beam")
  expect run(name, "") == refused(2, "\"{name}\": no such file or folder")
}

// Every file that's accepted also has to pass the balance check.
test "a damaged file is analyzed or refused, and never crashes" (position: u16, byte: u8?) {
  var bytes = copy two_spans.bytes
  index = Int(position) % bytes.size
  if byte is some(new_byte) { bytes[index] = new_byte } else { bytes.truncate(index) }
  problem = beam_file.parse(bytes) catch _ { return }
  expect analyze(problem.beam, problem.combinations, 2).spans.size == problem.beam.spans.size
}

test "the help describes service combinations and limits" with scenarios {
  help = run("--help", "").stdout
  for words in ["service SLS", "limit NAME span/N", "limit NAME D mm", "bay", "exit code is 4"] {
    expect help.contains(words)
  }
}

test "the help describes --summary" with scenarios {
  help = run("--help", "").stdout
  for words in ["  --summary  ", "opening tables", "uplift line"] { expect help.contains(words) }
}

test "the help describes the warnings and the range of --divisions" with scenarios {
  help = run("--help", "").stdout
  for words in ["Warning", "leave out", "only act together", "can pull down", "1 to 10000"] {
    expect help.contains(words)
  }
}

test "a wrong option exits with 2" with scenarios {
  expect run("two.beam --divisions 0", "") is CommandResult { exit_code: 2, stdout: "", .. }
}

test "a wrong option other than --divisions keeps its own message" with scenarios {
  expect run("two.beam --divisions 2 --decimals ten", "")
    == refused(2, "--decimals has to be an integer (see --help)")
}

test "--summary takes no value, and may stand before or after a file's name" with scenarios {
  expect run(each("--summary two.beam", "two.beam --summary"), "") == run("- --summary", two_spans)
  expect run("two.beam --summary=yes", "") is CommandResult { exit_code: 2, stdout: "", .. }
}

// Returns the rows of the report's last table.
fn deflections(arguments: Str) -> List<List<Text>> {
  read_tables(run(arguments, cantilever).stdout).last()?.rows else panic("there's no report")
}

test "a span has ten divisions, unless the command says otherwise" with scenarios {
  for (arguments, divisions) in [("-", 10), ("- --divisions 125", 125)] {
    expect deflections(arguments).map(row => row[1])
      == List.filled_by(divisions + 1, step => (F64(step) / F64(divisions)).to_fixed(3))
  }
}

fn wrong_divisions() -> CommandResult { refused(2, "--divisions must be 1 to 10000 (see --help)") }

test "too many divisions are refused" with scenarios {
  for count in [10001, 9999999999] {
    expect run("- --summary --divisions {count}", cantilever) == wrong_divisions()
  }
}

test "10000 divisions aren't too many" with scenarios {
  expect_owners_answer("zero_live_load", "- --summary --divisions 10000")
}

// With an empty file, a count that's accepted costs nothing.
test "a count of divisions is accepted exactly when it's 1 to 10000" (drawn: Int) with scenarios {
  for count in [drawn, 0, 1, 10000, 10001] {
    expect run("- --divisions {count}", "")
      == if 1 <= count <= 10000 { refused(1, "there are no spans") } else { wrong_divisions() }
  }
}

test "a value of --divisions that can't be read gets a message with the range" with scenarios {
  value =
    each(" 99999999999999999999", " -99999999999999999999", " 2.5", " 1e3", " ten", "=", "", " -x")
  expect run("two.beam --divisions{value}", "") == wrong_divisions()
}

test "rounding the values to whole numbers doesn't move their points" with scenarios {
  expect deflections("- --divisions 4 --decimals 0").map(row => read_number(row[1]))
    == [0.0, 0.25, 0.5, 0.75, 1.0]
}

// Returns every x in a report: those of the peaks, and then those of its last three tables.
fn positions(report: Str) -> List<F64> {
  tables = read_tables(report)
  cells = tables[1].rows.map(row => row[5])
    + tables.last_items(3).flat_map(along => along.rows.map(row => row[1]))
  cells.map(cell => read_number(cell.trim_suffix("L").trim_suffix("R")))
}

// The report with 9 decimals is the one that's compared with the model.
test "every x is right to the millimeter, however few decimals are asked for" (
  seed: u64,
  divisions: FewDivisions,
) with scenarios {
  file = long_sketch(3, seed).file() + "combination all dead 1 live 1"
  exact = positions(run("- --divisions {divisions} --decimals 9", file).stdout)
  for decimals in 0..=3 {
    printed = positions(run("- --divisions {divisions} --decimals {decimals}", file).stdout)
    expect printed.size == exact.size
    for row, x in printed { expect (x - exact[row]).abs() <= 0.0005 + 1e-9 }
  }
}

test "values are right to the last of 999 decimals" with scenarios {
  expect deflections("- --divisions 1 --decimals 999")[1][2] == "0.{"3".repeat(999)}"  // PL³ / 3EI
  expect run("- --decimals 1000", cantilever) is CommandResult { exit_code: 2, stdout: "", .. }
}
