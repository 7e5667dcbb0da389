import ./beam_file
import ./drawn { FewDivisions, Multipliers, combination_lines, tenths }
import ./envelope { Extreme }
import ./miniature { Sixths, miniature, with_every_millimeter }
import ./model { ShortSketch, Solution, Spot, is_close, long_sketch }
import ./ratio { float_of }

fn analyze_file(file: Str, divisions: Divisions) -> Analysis {
  problem = beam_file.parse(file)
  analyze(problem.beam, problem.combinations, divisions)
}

fn Extreme.loaded_spans(self) -> List<Int> {
  var spans = List<Int>()
  for span, is_loaded in @loaded {
    if is_loaded { spans.push(span) }
  }

  spans
}

// `trials[c][p]` is the model's solution for combination c and pattern p.
fn expect_envelope(envelope: Envelope, trials: [List<Solution>], measure: fn(Solution) -> F64) {
  var values = trials.flat_map(solutions => solutions.map(solution => measure(solution)))
  values.sort_by(value => value)
  expect is_close(float_of(envelope.lowest.value), values[0])
  expect is_close(float_of(envelope.highest.value), values[values.size - 1])
  for extreme in [envelope.highest, envelope.lowest] {
    pattern = extreme.loaded_spans().sum(span => 1 << span)
    expect is_close(float_of(extreme.value), measure(trials[extreme.combination][pattern]))
  }
}

test "every envelope is what solving each pattern by itself gives" (
  sketch: ShortSketch,
  multipliers: [Multipliers; 2],
) {
  if sketch.solve(1.0, 1.0, 0) is none { return }
  trials = multipliers.map(pair => List.filled_by(1 << sketch.spans.size, pattern => {
    sketch.solve(tenths(pair.dead), tenths(pair.live), pattern) else panic("it's stable")
  }))

  analysis = analyze_file(sketch.file() + combination_lines(multipliers), 6)
  expect analysis.spans.size == sketch.spans.size
  for span, results in analysis.spans {
    for result in results {
      spot = Spot {
        span,
        offset: float_of(result.point.offset),
        is_right: result.point.side == :right,
      }

      expect_envelope(result.shear, trials, trial => sketch.cut(trial, spot).shear)
      expect_envelope(result.moment, trials, trial => sketch.cut(trial, spot).moment)
      expect_envelope(result.deflection, trials, trial => sketch.cut(trial, spot).deflection)
    }
  }

  kinds = sketch.supports()
  expect analysis.supports.size == kinds.count(kind => kind != :free)
  for result in analysis.supports {
    expect_envelope(result.force, trials, trial => trial.forces[result.index])
    expect (result.moment is not none) == (kinds[result.index] == :fixed)
    if result.moment is some(moment) {
      expect_envelope(moment, trials, trial => trial.moments[result.index])
    }
  }
}

test "61 equal spans have the patterns and the values of an endless beam" {
  span = "span 1 EI 1\nlive uniform 1\nsupport roller\n"
  middle = analyze_file("support pin\n{span.repeat(61)}combination L live 1", 2).spans[30]
  every_span = List.filled_by(61, index => index)

  sagging = middle[1].moment.highest
  expect sagging.value.to_fixed(12) == Ratio(1, 12).to_fixed(12)
  expect sagging.loaded_spans() == every_span.filter(index => index % 2 == 0)

  hogging = middle[0].moment.lowest
  expect hogging.value.to_fixed(12) == "-0.113835450315"  // -(1 + √3) / 24
  expect hogging.loaded_spans() == every_span.filter(index => (index % 2 == 1) == (index < 30))
}

test "spans that differ by many orders of magnitude lose no accuracy" {
  // Two pins that are almost at one place act as a fixed end.
  file = """
    support pin
    span 1e-30 EI 1e40
    support pin
    span 8 EI 1e-20
    dead uniform 3
    support roller
    combination D dead 1
    """
  analysis = analyze_file(file, 1)
  expect analysis.spans[1][0].moment.lowest.value.to_fixed(12) == "-24.000000000000"
  expect analysis.supports[2].force.highest.value.to_fixed(12) == "9.000000000000"
}

// Every arrangement at every one of these points, as (value, offset), from left to right.
fn every_deflection(
  beam: Beam,
  combination: Combination,
  span: SolvedSpan,
  points: [Point],
) -> List<(Ratio, Ratio)> {
  points.flat_map(point => {
    effect = span.effect_at(beam, point, :deflection)
    List.filled_by(
      1 << beam.spans.size,
      pattern => (effect.with_pattern(combination, pattern), point.offset),
    )
  })
}

// Bit i of `pattern` says whether span i has its live load.
fn Effect.with_pattern(self, combination: Combination, pattern: Int) -> Ratio {
  var sum = Ratio { numerator: @dead, denominator: @denominator }.times(combination.dead)
  for span, part in @live {
    if (pattern >> span) & 1 == 0 { continue }
    sum = sum.plus(Ratio { numerator: part, denominator: @denominator }.times(combination.live))
  }

  sum
}

// The largest in size. In a tie it's the first, unless a later one at the same place is downward.
fn worst_of(tried: [(Ratio, Ratio)]) -> (Ratio, Ratio) {
  var worst = tried[0]
  for (value, place) in tried {
    (square, worst_square) = (value.times(value), worst.0.times(worst.0))
    is_downward_twin = square.equals(worst_square) and place.equals(worst.1) and value.sign() > 0
    if worst_square.is_below(square) or is_downward_twin { worst = (value, place) }
  }

  worst
}

test "a span's worst deflections are what trying every arrangement at every millimeter finds" (
  seed: u64,
  multipliers: [Multipliers; 2],
  sixths: Sixths,
  divisions: FewDivisions,
) {
  beam =
    miniature(beam_file.parse(long_sketch(3, seed).file() + "combination c dead 1").beam, sixths)
  combinations = multipliers.map(pair => {
    Combination { name: "any", dead: Ratio(pair.dead, 10), live: Ratio(pair.live, 10) }
  })

  solver.solve(beam, (span, _) => {
    usual = points_of(beam.spans[span.index], divisions)
    places = with_every_millimeter(usual, span.origin, beam.spans[span.index].length)
    for index, found in worst_deflections(beam, combinations, span, divisions) {
      (value, offset) = worst_of(every_deflection(beam, combinations[index], span, places))
      expect found.value.equals(value) and found.offset.equals(offset)
    }
  })
}

test "each bay is checked against each limit, under that limit's own combination" {
  problem = beam_file.parse("""
    support free
    span 1 EI 1000
    live point 3 at 0
    support free
    span 1 EI 1000
    support fixed
    span 1 EI 1000
    dead point 3 at 1
    support free
    combination U dead 9 live 9
    service D dead 1
    service Q live -1
    """)
  limits = [2, 1, 2].map(index => {
    Limit {
      combination: problem.combinations.all[index],
      allowance: :span_over(Ratio(500)),
      text: "",
    }
  })

  checks = analyze(problem.beam, problem.combinations, 1, limits).checks
  expect checks.map(check => check.bay.left) == [0, 0, 0, 2, 2, 2]
  expect checks.map(check => check.limit) == limits + limits
  expect checks.map(check => check.worst.value.to_fixed(3))
    == ["-0.008", "0.000", "-0.008", "0.000", "0.001", "0.000"]  // PL³ / 3EI
  expect checks.map(check => check.worst.position.to_fixed(0)) == ["0", "0", "0", "2", "3", "2"]
}
