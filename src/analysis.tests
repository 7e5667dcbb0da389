import ./beam_file
import ./drawn { Multipliers, combination_lines, tenths }
import ./envelope { Extreme }
import ./model { ShortSketch, Solution, Spot, is_close }
import ./ratio { Ratio, float_of }

fn analyze_file(file: Str, divisions: Divisions) -> Analysis {
  problem = beam_file.parse(file)
  analyze(problem.beam, problem.combinations, divisions)
}

fn Extreme.loaded_spans(self) -> List<Int> {
  var spans = List<Int>()
  for span, is_loaded in @loaded {
    if is_loaded { spans.push(span) }
  }

  spans
}

// `trials[c][p]` is the model's solution for combination c and pattern p.
fn expect_envelope(envelope: Envelope, trials: [List<Solution>], measure: fn(Solution) -> F64) {
  var values = trials.flat_map(solutions => solutions.map(solution => measure(solution)))
  values.sort_by(value => value)
  expect is_close(float_of(envelope.lowest.value), values[0])
  expect is_close(float_of(envelope.highest.value), values[values.size - 1])
  for extreme in [envelope.highest, envelope.lowest] {
    pattern = extreme.loaded_spans().sum(span => 1 << span)
    expect is_close(float_of(extreme.value), measure(trials[extreme.combination][pattern]))
  }
}

test "every envelope is what solving each pattern by itself gives" (
  sketch: ShortSketch,
  multipliers: [Multipliers; 2],
) {
  if sketch.solve(1.0, 1.0, 0) is none { return }
  trials = multipliers.map(pair => List.filled_by(1 << sketch.spans.size, pattern => {
    sketch.solve(tenths(pair.dead), tenths(pair.live), pattern) else panic("it's stable")
  }))

  analysis = analyze_file(sketch.file() + combination_lines(multipliers), 6)
  expect analysis.spans.size == sketch.spans.size
  for span, results in analysis.spans {
    for result in results {
      spot = Spot {
        span,
        offset: float_of(result.point.offset),
        is_right: result.point.side == :right,
      }

      expect_envelope(result.shear, trials, trial => sketch.cut(trial, spot).shear)
      expect_envelope(result.moment, trials, trial => sketch.cut(trial, spot).moment)
      expect_envelope(result.deflection, trials, trial => sketch.cut(trial, spot).deflection)
    }
  }

  kinds = sketch.supports()
  expect analysis.supports.size == kinds.count(kind => kind != :free)
  for result in analysis.supports {
    expect_envelope(result.force, trials, trial => trial.forces[result.index])
    expect (result.moment is not none) == (kinds[result.index] == :fixed)
    if result.moment is some(moment) {
      expect_envelope(moment, trials, trial => trial.moments[result.index])
    }
  }
}

test "61 equal spans have the patterns and the values of an endless beam" {
  span = "span 1 EI 1\nlive uniform 1\nsupport roller\n"
  middle = analyze_file("support pin\n{span.repeat(61)}combination L live 1", 2).spans[30]
  every_span = List.filled_by(61, index => index)

  sagging = middle[1].moment.highest
  expect sagging.value.to_fixed(12) == Ratio(1, 12).to_fixed(12)
  expect sagging.loaded_spans() == every_span.filter(index => index % 2 == 0)

  hogging = middle[0].moment.lowest
  expect hogging.value.to_fixed(12) == "-0.113835450315"  // -(1 + √3) / 24
  expect hogging.loaded_spans() == every_span.filter(index => (index % 2 == 1) == (index < 30))
}

test "spans that differ by many orders of magnitude lose no accuracy" {
  // Two pins that are almost at one place act as a fixed end.
  file = """
    support pin
    span 1e-30 EI 1e40
    support pin
    span 8 EI 1e-20
    dead uniform 3
    support roller
    combination D dead 1
    """
  analysis = analyze_file(file, 1)
  expect analysis.spans[1][0].moment.lowest.value.to_fixed(12) == "-24.000000000000"
  expect analysis.supports[2].force.highest.value.to_fixed(12) == "9.000000000000"
}
