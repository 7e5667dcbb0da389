// The warnings under the Combinations table.
import server/scenarios
import ../drawn { Multipliers }
import ../model { Sketch, SketchLoad, SketchSpan, long_sketch }
import ../printed { read_number, read_spans, read_tables }
import ./command { expect_owners_answer, report_file, run, two_spans }
import ./summary { expect_summary }

const opposed = "upward and downward live loads only act together on these spans:"

const service_uplift = "deflections apply only if these supports can pull down: "

// Returns the full report's warnings, after checking that the summary has the same ones.
fn warnings_of(file: Str) -> List<Text> {
  expect_summary("- --divisions 1", file)
  read_tables(run("- --divisions 1", file).stdout)[0].warnings
}

// Returns the values in the Peaks table: four of shear and moment, and then two of deflection.
fn peak_values(file: Str) -> List<F64> {
  peaks = read_tables(run("- --divisions 1", file).stdout)[1]
  peaks.rows.map(row => read_number(row[3]))
}

test "results that leave out the live load get a warning" with scenarios {
  expect_owners_answer(each("forces_without_live", "deflections_without_live"), "- --summary")
}

type Sign = Int where -1 <= it <= 1
type Signs { dead: Sign, live: Sign }

// This goes by what the results do, and not by the multipliers. Each type of load is put on a
// cantilever by itself, in sizes that can't cancel, and it's left out if the results are all zero.
fn expect_warnings_of_no_effect(loads: [Signs], strength: [Signs], service: [Signs]) {
  var file = "support fixed\n"
  for index, Signs { dead, live } in loads {
    file.add("span 2 EI 1000\ndead uniform {dead}e{index}\nlive point {live}e{index} at 1\n")
    file.add("support free\n")
  }

  for index, Signs { dead, live } in strength + service {
    keyword = if index < strength.size { "combination" } else { "service" }
    file.add("{keyword} c{index} dead {dead} live {live}\n")
  }

  var expected = List<Text>()
  for (results, from, to) in [("shear, moment and support forces", 0, 4), ("deflections", 4, 6)] {
    for (kind, other) in [("dead", "live"), ("live", "dead")] {
      is_there = loads.any(load => (if kind == "dead" { load.dead } else { load.live }) != 0)
      alone = file.lines().filter(line => not line.starts_with(other)).join("\n")
      if is_there and peak_values(alone)[from..to].all(value => value == 0.0) {
        expected.push("{results} leave out the {kind} load.")
      }
    }
  }

  // An upward load may rightly bring the warning about supports too, which has its own tests.
  expect warnings_of(file).filter(warning => warning != "{service_uplift}1") == expected
}

test "a type of load gets a warning exactly when it's there and has no effect" (
  loads: [Signs; 2],
  strength: [Signs; 2],
  service: [Signs?; 2],
) with scenarios {
  expect_warnings_of_no_effect(loads, strength, service.filter_map(signs => signs))
}

test "each way to leave out a load or a multiplier gets just the warnings that are due"
    with scenarios {
  ways = [(0, 0), (0, 1), (1, 0), (-1, -1)].map(((dead, live)) => Signs { dead, live })
  for loads in ways {
    for strength in ways {
      expect_warnings_of_no_effect([loads], [strength], [])
      for service in ways { expect_warnings_of_no_effect([loads], [strength], [service]) }
    }
  }
}

test "a load counts as left out even if it's tiny, canceled or right on a support" with scenarios {
  loads = each("dead uniform 1e-999", "dead uniform 5\ndead uniform -5", "dead point 5 at 0")
  beam = "support pin\nspan 6 EI 42000\n{loads}\nsupport roller\n"
  expect warnings_of("{beam}combination U dead 1e-999\nservice Q live 1")
    == ["deflections leave out the dead load."]
}

test "live loads that cancel each other get a warning" with scenarios {
  expect_owners_answer("people_and_wind", "- --divisions 1")
}

fn simple_span(loads: [SketchLoad]) -> Text {
  span = SketchSpan { length: 6, stiffness: 9, loads, end: :roller }
  Sketch { start: :pin, spans: [span] }.file() + "combination U live 1"
}

test "with no warning, no live load bends a simple span more by itself" (drawn: [SketchLoad; 3])
    with scenarios {
  loads = drawn.map(load => SketchLoad { ..load, is_live: true })
  if warnings_of(simple_span(loads)) == ["{opposed} 1"] { return }

  together = peak_values(simple_span(loads))
  for load in loads {
    alone = peak_values(simple_span([load]))
    expect alone[2] <= together[2] and alone[3] >= together[3]
  }
}

test "only live loads on one span oppose, whatever their places and multipliers" with scenarios {
  both = "live point -1e-999 at 0\nlive uniform 1 from 3 to 4"
  spans: List<Text> = [
    both,
    both,
    both,
    "live uniform 1\nlive uniform 0\ndead uniform -1",
    "live uniform -1\nlive uniform 0",
    "dead uniform 1\ndead uniform -1",
    both,
  ]

  beam = "support pin\n" + spans.map(loads => "span 4 EI 1000\n{loads}\nsupport pin\n").join("")
  warnings = warnings_of("{beam}combination U dead 1 live {each(-1, 0, 1)}")
  expect warnings.last() == "{opposed} 1-3,7"
}

test "a support that only pulls down in service gets a warning" with scenarios {
  (name, arguments, exit_code) = each(
    ("service_uplift", "- --divisions 1", 0),
    ("zero_service_force", "- --summary", 0),
    ("negative_multipliers", "- --summary", 0),
    ("four_warnings", "- --summary", 4),
  )

  expect_owners_answer(name, arguments, exit_code)
}

fn uplift_of(file: Str) -> List<Int> { read_tables(run("- --divisions 1", file).stdout)[2].uplift }

// The uplift line is proved. So running a service combination as a `combination` line says exactly
// which supports it needs to pull down.
fn expect_pulling_supports_named(beam: Str, strength: Multipliers, service: [Multipliers]) {
  var file = "{beam}combination U dead {strength.dead} live {strength.live}\n"
  named = uplift_of(file)
  var pulling = Set<Int>()
  for index, Multipliers { dead, live } in service {
    file.add("service s{index} dead {dead} live {live}\n")
    if dead != 0 {
      pulling.extend(uplift_of("{beam}combination S dead {dead} live {live}"))
    }
  }

  lists = warnings_of(file)
    .filter_map(warning => { read_spans(try warning.strip_prefix(service_uplift)) })

  unnamed = pulling.keys().filter(support => not named.has(support)).sorted()
  expect uplift_of(file) == named
  expect if unnamed.is_empty() { lists.is_empty() } else { lists == [unnamed] }
}

test "each support that pulls down in service is named once, and no other is warned of" (
  seed: u64,
  strength: Multipliers,
  service: [Multipliers?; 3],
) with scenarios {
  beam = long_sketch(5, seed).file()
  expect_pulling_supports_named(beam, strength, service.filter_map(pair => pair))
}

test "the right supports are warned of when a service dead multiplier is low, zero or negative" (
  seed: u64,
) with scenarios {
  for dead in [2, 0, -1] {
    service = [Multipliers { dead: 10, live: 0 }, Multipliers { dead, live: 10 }]
    expect_pulling_supports_named(
      long_sketch(8, seed).file(),
      Multipliers { dead: 14, live: 3 },
      service,
    )
  }
}

test "a pull in service that only rounds to zero gets the warning" with scenarios {
  file = report_file("zero_service_force.beam").replace("point 36", "point 36.00000000000000000001")
  expect warnings_of(file) == ["{service_uplift}1"]
}

test "a service combination counts by its dead multiplier, even with no dead load" with scenarios {
  beam = two_spans.replace("dead uniform 10", "").cut_text("combination").0
  expect warnings_of("{beam}combination U dead 1\nservice S dead 1 live 1").last()
    == "{service_uplift}1,3"
}
