// The full report: its layout, the owner's examples, and every cell against the model.
import server/scenarios { CommandResult }
import ../drawn { Multipliers }
import ../expected { Expected, Mesh }
import ../model { ShortSketch, Sketch, SketchLoad, SketchSpan, long_sketch }
import ../printed { read_tables }
import ./command { expect_owners_answer, run }

test "the whole report on two equal spans" with scenarios {
  expected = """
    Combinations
    name    dead   live
    full   1.000  2.000
    light  0.500  0.000

    Peaks among the points listed below
                              value  span   x (m)  combination  loaded spans
    Shear (kN)       highest   75.0     2  4.000   full         1,2
    Shear (kN)       lowest   -75.0     1  4.000   full         1,2
    Moment (kNm)     highest   41.7     1  1.667   full         1
    Moment (kNm)     lowest   -60.0     1  4.000   full         1,2
    Deflection (mm)  highest   60.5     1  1.836   full         1
    Deflection (mm)  lowest   -11.3     1  3.000   full         2

    Support forces (kN), positive upward
    support  type    highest  combination  loaded spans  lowest  combination  loaded spans
          1  pin        50.0  full         1                7.5  light        none
          2  roller    150.0  full         1,2             25.0  light        none
          3  roller     50.0  full         2                7.5  light        none

    Balance of the unfactored support forces (kN)
                dead  live on every span
    support 1   15.0                15.0
    support 2   50.0                50.0
    support 3   15.0                15.0
    total load  80.0                80.0
    Before rounding, forces and moments balance exactly under every arrangement of live load.

    Shear (kN), positive where the forces to the left push up
    span   x (m)  highest  combination  loaded spans  lowest  combination  loaded spans
       1  0.000      50.0  full         1                7.5  light        none
       1  1.667       0.0  full         1               -6.7  full         2
       1  1.836      -1.7  light        none           -10.1  full         1,2
       1  2.000      -2.5  light        none           -15.0  full         1,2
       1  3.000      -7.5  light        none           -45.0  full         1,2
       1  4.000     -12.5  light        none           -75.0  full         1,2
       2  4.000      75.0  full         1,2             12.5  light        none
       2  5.000      45.0  full         1,2              7.5  light        none
       2  6.000      15.0  full         1,2              2.5  light        none
       2  6.164      10.1  full         1,2              1.7  light        none
       2  6.333       6.7  full         1                0.0  full         2
       2  8.000      -7.5  light        none           -50.0  full         2

    Moment (kNm), positive where the beam sags
    span   x (m)  highest  combination  loaded spans  lowest  combination  loaded spans
       1  0.000       0.0  full         none             0.0  full         none
       1  1.667      41.7  full         1                2.8  full         2
       1  1.836      41.2  full         1                1.5  full         2
       1  2.000      40.0  full         1                0.0  full         2
       1  3.000      15.0  full         1              -15.0  full         2
       1  4.000     -10.0  light        none           -60.0  full         1,2
       2  4.000     -10.0  light        none           -60.0  full         1,2
       2  5.000      15.0  full         2              -15.0  full         1
       2  6.000      40.0  full         2                0.0  full         1
       2  6.164      41.2  full         2                1.5  full         1
       2  6.333      41.7  full         2                2.8  full         1
       2  8.000       0.0  full         none             0.0  full         none

    Deflection (mm), positive where the beam moves down
    span   x (m)  highest  combination  loaded spans  lowest  combination  loaded spans
       1  0.000       0.0  full         none             0.0  full         none
       1  1.667      60.0  full         1               -4.5  full         2
       1  1.836      60.5  full         1               -5.6  full         2
       1  2.000      60.0  full         1               -6.7  full         2
       1  3.000      36.3  full         1              -11.3  full         2
       1  4.000       0.0  full         none             0.0  full         none
       2  4.000       0.0  full         none             0.0  full         none
       2  5.000      36.3  full         2              -11.3  full         1
       2  6.000      60.0  full         2               -6.7  full         1
       2  6.164      60.5  full         2               -5.6  full         1
       2  6.333      60.0  full         2               -4.5  full         1
       2  8.000       0.0  full         none             0.0  full         none

    """
  expect run("two.beam --divisions 2 --decimals 1", "") == CommandResult { stdout: expected }
}

test "the owner's examples give the owner's reports" with scenarios {
  (name, arguments) = each(
    ("partial_load", "-"),
    ("propped", "- --divisions 1"),
    ("floor", "- --divisions 2"),
    ("uplift", "- --divisions 2 --decimals 1"),
    ("tied_millimeters", "- --divisions 1 --decimals 6"),
    ("zero_force", "- --divisions 1"),
    ("off_the_millimeter", "- --divisions 1"),
    ("thousand_kilometers", "- --divisions 1"),
    ("creep", "- --divisions 1"),
    ("tied_combinations", "- --divisions 1"),
  )

  expect_owners_answer(name, arguments)
}

test "a fixed support has a moment, and a point load has a row on each side" with scenarios {
  beam = "support fixed\nspan 3 EI 1000\nlive point 10 at 2\nsupport free\ncombination L live 1"
  report = run("- --divisions 1", beam).stdout
  expect report.contains("""
    Support moments (kNm), positive counterclockwise
    support  type   highest  combination  loaded spans  lowest  combination  loaded spans
          1  fixed   20.000  L            1              0.000  L            none
    """)
  expect report.contains("   1  2.000L   10.000  L            1 ")
  expect report.contains("   1  2.000R    0.000  L            none ")
}

test "a peak that lies between two divisions is found" with scenarios {
  report = run(
    "-",
    """
      support pin
      span 10 EI 42000
        dead uniform 100 from 4 to 5
      support roller
      combination C dead 1
      """,
  ).stdout
  expect report.contains("Moment (kNm)     highest  235.125     1  4.550   C")
  expect report.contains("Deflection (mm)  highest   48.720     1  4.852   C")
}

// The span's middle is halfway between two millimeters, and a load of zero makes one of them a
// point.
test "in a tie between a point and a millimeter, the leftmost is the peak" with scenarios {
  for (at, rows) in [("1.500", "1.500L 1.500R"), ("1.501", "1.500 1.501L 1.501R")] {
    span = "span 3.001 EI 5000\ndead uniform 40\ndead point 0 at {at}"
    report =
      run("- --divisions 1", "support pin\n{span}\nsupport roller\ncombination C dead 1").stdout
    expect read_tables(report).last()?.rows.map(row => row[1]).join(" ") == "0.000 {rows} 3.001"
  }
}

pub fn expect_report(expected: Expected) {
  result = run(expected.arguments(), expected.file())
  expect result.exit_code == if result.stdout.contains("FAILS") { 4 } else { 0 }
  expect result.stderr == ""
  expected.check(result.stdout)
}

test "every cell of the report is what the model gives" (
  sketch: ShortSketch,
  combinations: [Multipliers; 2],
  mesh: Mesh,
) with scenarios {
  if Expected.of(sketch, combinations, mesh) is some(expected) { expect_report(expected) }
}

// A quick run tries few generated beams, so this one has all that two equal spans lack.
test "the report matches the model with overhangs, a joint, a fixed support and unequal spans"
    with scenarios {
  dead = SketchLoad { is_live: false, amount: 5, one_end: 0, other_end: 4 }
  partial = SketchLoad { is_live: true, amount: 3, one_end: 1, other_end: 4 }
  point = SketchLoad { is_live: true, amount: 17, one_end: 3, other_end: 3 }
  at_end = SketchLoad { is_live: false, amount: -4, one_end: 4, other_end: 4 }
  sketch = Sketch {
    start: :free,
    spans: [
      SketchSpan { length: 2, stiffness: 3, loads: [dead, partial], end: :pin },
      SketchSpan { length: 7, stiffness: 9, loads: [dead, point, at_end], end: :free },
      SketchSpan { length: 3, stiffness: 4, loads: [partial, point], end: :fixed },
      SketchSpan { length: 6, stiffness: 5, loads: [dead, partial, at_end], end: :roller },
      SketchSpan { length: 1, stiffness: 2, loads: [point, at_end], end: :free },
    ],
  }

  combinations = [Multipliers { dead: 14, live: 16 }, Multipliers { dead: 9, live: -3 }]
  expect_report(Expected.of(sketch, combinations, each(Mesh.all)) else panic("it's stable"))
}

test "the report matches the model on 24 unequal spans with mixed supports" (seed: u64)
    with scenarios {
  set_time_limit(120s)
  combinations = [Multipliers { dead: 14, live: 16 }, Multipliers { dead: 9, live: -3 }]
  expect_report(Expected.of(long_sketch(24, seed), combinations, :halves) else panic("it's stable"))
}

test "the report matches the model with service combinations among the others" (
  seed: u64,
  combinations: [Multipliers; 2],
  service: [Multipliers; 2],
  mesh: Mesh,
) with scenarios {
  expected = Expected.of(long_sketch(3, seed), combinations, mesh) else panic("it's stable")
  expect_report(expected.with_service(service))
}
