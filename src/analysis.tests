import ./beam { Load, Span }
import ./beam_file
import ./drawn { FewDivisions, Multipliers, combination_lines, tenths }
import ./envelope { Extreme }
import ./model { ShortSketch, Solution, Spot, is_close, long_sketch }
import ./ratio { float_of }

fn analyze_file(file: Str, divisions: Divisions) -> Analysis {
  problem = beam_file.parse(file)
  analyze(problem.beam, problem.combinations, divisions)
}

fn Extreme.loaded_spans(self) -> List<Int> {
  var spans = List<Int>()
  for span, is_loaded in @loaded {
    if is_loaded { spans.push(span) }
  }

  spans
}

// `trials[c][p]` is the model's solution for combination c and pattern p.
fn expect_envelope(envelope: Envelope, trials: [List<Solution>], measure: fn(Solution) -> F64) {
  var values = trials.flat_map(solutions => solutions.map(solution => measure(solution)))
  values.sort_by(value => value)
  expect is_close(float_of(envelope.lowest.value), values[0])
  expect is_close(float_of(envelope.highest.value), values[values.size - 1])
  for extreme in [envelope.highest, envelope.lowest] {
    pattern = extreme.loaded_spans().sum(span => 1 << span)
    expect is_close(float_of(extreme.value), measure(trials[extreme.combination][pattern]))
  }
}

test "every envelope is what solving each pattern by itself gives" (
  sketch: ShortSketch,
  multipliers: [Multipliers; 2],
) {
  if sketch.solve(1.0, 1.0, 0) is none { return }
  trials = multipliers.map(pair => List.filled_by(1 << sketch.spans.size, pattern => {
    sketch.solve(tenths(pair.dead), tenths(pair.live), pattern) else panic("it's stable")
  }))

  analysis = analyze_file(sketch.file() + combination_lines(multipliers), 6)
  expect analysis.spans.size == sketch.spans.size
  for span, results in analysis.spans {
    for result in results {
      spot = Spot {
        span,
        offset: float_of(result.point.offset),
        is_right: result.point.side == :right,
      }

      expect_envelope(result.shear, trials, trial => sketch.cut(trial, spot).shear)
      expect_envelope(result.moment, trials, trial => sketch.cut(trial, spot).moment)
      expect_envelope(result.deflection, trials, trial => sketch.cut(trial, spot).deflection)
    }
  }

  kinds = sketch.supports()
  expect analysis.supports.size == kinds.count(kind => kind != :free)
  for result in analysis.supports {
    expect_envelope(result.force, trials, trial => trial.forces[result.index])
    expect (result.moment is not none) == (kinds[result.index] == :fixed)
    if result.moment is some(moment) {
      expect_envelope(moment, trials, trial => trial.moments[result.index])
    }
  }
}

test "61 equal spans have the patterns and the values of an endless beam" {
  span = "span 1 EI 1\nlive uniform 1\nsupport roller\n"
  middle = analyze_file("support pin\n{span.repeat(61)}combination L live 1", 2).spans[30]
  every_span = List.filled_by(61, index => index)

  sagging = middle[1].moment.highest
  expect sagging.value.to_fixed(12) == Ratio(1, 12).to_fixed(12)
  expect sagging.loaded_spans() == every_span.filter(index => index % 2 == 0)

  hogging = middle[0].moment.lowest
  expect hogging.value.to_fixed(12) == "-0.113835450315"  // -(1 + √3) / 24
  expect hogging.loaded_spans() == every_span.filter(index => (index % 2 == 1) == (index < 30))
}

test "spans that differ by many orders of magnitude lose no accuracy" {
  // Two pins that are almost at one place act as a fixed end.
  file = """
    support pin
    span 1e-30 EI 1e40
    support pin
    span 8 EI 1e-20
    dead uniform 3
    support roller
    combination D dead 1
    """
  analysis = analyze_file(file, 1)
  expect analysis.spans[1][0].moment.lowest.value.to_fixed(12) == "-24.000000000000"
  expect analysis.supports[2].force.highest.value.to_fixed(12) == "9.000000000000"
}

// The length of a sketch's unit, in sixths of a millimeter. Its supports and loads then fall both
// on and off whole millimeters, and some of its spans are shorter than one.
type Sixths = Int where 1 <= it <= 48

// The same beam, so small that every millimeter of it can be tried.
fn miniature(beam: Beam, sixths: Sixths) -> Beam {
  unit = Ratio(sixths, 6000)
  spans = beam.spans.map(span => Span {
    ..span,
    length: span.length.times(unit),
    dead: span.dead.map(load => shrunk(load, unit)),
    live: span.live.map(load => shrunk(load, unit)),
  })

  Beam(spans, beam.supports)
}

fn shrunk(load: Load, unit: Ratio) -> Load {
  match load {
    :point(force, at) => :point(force, at.times(unit))
    :uniform(intensity, from, to) =>
      :uniform(intensity.over(unit), from.times(unit), to.times(unit))
  }
}

// The span's usual points, and its other places that are whole millimeters along the beam.
fn with_every_millimeter(usual: [Point], origin: Ratio, length: Ratio) -> List<Point> {
  var points = copy usual, millimeters = 0
  while Ratio(millimeters, 1000).is_below(origin.plus(length)) {
    offset = Ratio(millimeters, 1000).minus(origin)
    if offset.sign() > 0 and not usual.any(point => point.offset.equals(offset)) {
      points.push(Point { offset, side: :left })
    }

    millimeters += 1
  }

  points.sort_with((a, b) => a.offset.is_below(b.offset))
  points
}

// For shear, moment and deflection in turn: the highest value, and the lowest one negated.
fn severities(result: PointResult) -> List<Ratio> {
  [result.shear, result.moment, result.deflection].flat_map(envelope => [
    envelope.highest.value,
    envelope.lowest.value.negated(),
  ])
}

fn first_worst(results: [PointResult], which: Size) -> PointResult {
  var worst = results[0]
  for result in results {
    if severities(worst)[which].is_below(severities(result)[which]) { worst = result }
  }

  worst
}

fn expect_peaks(file: Str, sixths: Sixths, divisions: Divisions) {
  problem = beam_file.parse(file)
  beam = miniature(problem.beam, sixths)
  analysis = analyze(beam, problem.combinations, divisions)
  solver.solve(beam, (span, _) => {
    rows = analysis.spans[span.index]
    usual = points_of(beam.spans[span.index], divisions)
    places = with_every_millimeter(usual, span.origin, beam.spans[span.index].length)
    tried = span_results(beam, problem.combinations, span, places)

    // No millimeter is worse than the span's worst row, even in shear.
    for which in 0..6 {
      expect severities(first_worst(rows, which))[which]
        .equals(severities(first_worst(tried, which))[which])
    }

    // The rows are the usual ones and the four peaks, in order, and no others.
    peaks = [2, 3, 4, 5].map(which => first_worst(tried, which).point)
    expect rows.map(row => row.point)
      == places.filter(place => usual.has(place) or peaks.has(place))
  })
}

test "a span's rows have the peaks that trying every millimeter finds" (
  sketch: ShortSketch,
  multipliers: [Multipliers; 2],
  sixths: Sixths,
  divisions: FewDivisions,
) {
  if sketch.solve(1.0, 1.0, 0) is none { return }
  expect_peaks(sketch.file() + combination_lines(multipliers), sixths, divisions)
}

test "a span's rows have the true peaks when every span has both types of load" (
  seed: u64,
  sixths: Sixths,
  divisions: FewDivisions,
) {
  combinations = "combination a dead 1.35 live 1.5\ncombination b dead 0.9 live -0.3"
  expect_peaks(long_sketch(6, seed).file() + combinations, sixths, divisions)
}

test "a span's rows have the true peaks when deflection has combinations of its own" (
  seed: u64,
  multipliers: [Multipliers; 3],
  sixths: Sixths,
  divisions: FewDivisions,
) {
  file = long_sketch(4, seed).file() + combination_lines(multipliers, service: [0, 2])
  expect_peaks(file, sixths, divisions)
}

// Every arrangement at every one of these points, as (value, offset), from left to right.
fn every_deflection(
  beam: Beam,
  combination: Combination,
  span: SolvedSpan,
  points: [Point],
) -> List<(Ratio, Ratio)> {
  points.flat_map(point => {
    effect = span.effect_at(beam, point, :deflection)
    List.filled_by(
      1 << beam.spans.size,
      pattern => (effect.with_pattern(combination, pattern), point.offset),
    )
  })
}

// Bit i of `pattern` says whether span i has its live load.
fn Effect.with_pattern(self, combination: Combination, pattern: Int) -> Ratio {
  var sum = Ratio { numerator: @dead, denominator: @denominator }.times(combination.dead)
  for span, part in @live {
    if (pattern >> span) & 1 == 0 { continue }
    sum = sum.plus(Ratio { numerator: part, denominator: @denominator }.times(combination.live))
  }

  sum
}

// The largest in size. In a tie it's the first, unless a later one at the same place is downward.
fn worst_of(tried: [(Ratio, Ratio)]) -> (Ratio, Ratio) {
  var worst = tried[0]
  for (value, place) in tried {
    (square, worst_square) = (value.times(value), worst.0.times(worst.0))
    is_downward_twin = square.equals(worst_square) and place.equals(worst.1) and value.sign() > 0
    if worst_square.is_below(square) or is_downward_twin { worst = (value, place) }
  }

  worst
}

test "a span's worst deflections are what trying every arrangement at every millimeter finds" (
  seed: u64,
  multipliers: [Multipliers; 2],
  sixths: Sixths,
  divisions: FewDivisions,
) {
  beam =
    miniature(beam_file.parse(long_sketch(3, seed).file() + "combination c dead 1").beam, sixths)
  combinations = multipliers.map(pair => {
    Combination { name: "any", dead: Ratio(pair.dead, 10), live: Ratio(pair.live, 10) }
  })

  solver.solve(beam, (span, _) => {
    usual = points_of(beam.spans[span.index], divisions)
    places = with_every_millimeter(usual, span.origin, beam.spans[span.index].length)
    for index, found in worst_deflections(beam, combinations, span, divisions) {
      (value, offset) = worst_of(every_deflection(beam, combinations[index], span, places))
      expect found.value.equals(value) and found.offset.equals(offset)
    }
  })
}

test "each bay is checked against each limit, under that limit's own combination" {
  problem = beam_file.parse("""
    support free
    span 1 EI 1000
    live point 3 at 0
    support free
    span 1 EI 1000
    support fixed
    span 1 EI 1000
    dead point 3 at 1
    support free
    combination U dead 9 live 9
    service D dead 1
    service Q live -1
    """)
  limits = [2, 1, 2].map(index => {
    Limit {
      combination: problem.combinations.all[index],
      allowance: :span_over(Ratio(500)),
      text: "",
    }
  })

  checks = analyze(problem.beam, problem.combinations, 1, limits).checks
  expect checks.map(check => check.bay.left) == [0, 0, 0, 2, 2, 2]
  expect checks.map(check => check.limit) == limits + limits
  expect checks.map(check => check.worst.value.to_fixed(3))
    == ["-0.008", "0.000", "-0.008", "0.000", "0.001", "0.000"]  // PL³ / 3EI
  expect checks.map(check => check.worst.position.to_fixed(0)) == ["0", "0", "0", "2", "3", "2"]
}
