import ./analysis { analyze }
import ./beam_file
import ./drawn { FewDivisions, Multipliers, combination_lines }
import ./miniature { Sixths, miniature, with_every_millimeter }
import ./model { ShortSketch, long_sketch }
import ./solver

// For shear, moment and deflection in turn: the highest value, and the lowest one negated.
fn severities(result: PointResult) -> List<Ratio> {
  [result.shear, result.moment, result.deflection].flat_map(envelope => [
    envelope.highest.value,
    envelope.lowest.value.negated(),
  ])
}

fn first_worst(results: [PointResult], which: Size) -> PointResult {
  var worst = results[0]
  for result in results {
    if severities(worst)[which].is_below(severities(result)[which]) { worst = result }
  }

  worst
}

fn expect_peaks(file: Str, sixths: Sixths, divisions: Divisions) {
  problem = beam_file.parse(file)
  beam = miniature(problem.beam, sixths)
  analysis = analyze(beam, problem.combinations, divisions)
  solver.solve(beam, (span, _) => {
    rows = analysis.spans[span.index]
    usual = points_of(beam.spans[span.index], divisions)
    places = with_every_millimeter(usual, span.origin, beam.spans[span.index].length)
    tried = span_results(beam, problem.combinations, span, places)

    // No millimeter is worse than the span's worst row, even in shear.
    for which in 0..6 {
      expect severities(first_worst(rows, which))[which]
        .equals(severities(first_worst(tried, which))[which])
    }

    // The rows are the usual ones and the four peaks, in order, and no others.
    peaks = [2, 3, 4, 5].map(which => first_worst(tried, which).point)
    expect rows.map(row => row.point)
      == places.filter(place => usual.has(place) or peaks.has(place))
  })
}

test "a span's rows have the peaks that trying every millimeter finds" (
  sketch: ShortSketch,
  multipliers: [Multipliers; 2],
  sixths: Sixths,
  divisions: FewDivisions,
) {
  if sketch.solve(1.0, 1.0, 0) is none { return }
  expect_peaks(sketch.file() + combination_lines(multipliers), sixths, divisions)
}

test "a span's rows have the true peaks when every span has both types of load" (
  seed: u64,
  sixths: Sixths,
  divisions: FewDivisions,
) {
  combinations = "combination a dead 1.35 live 1.5\ncombination b dead 0.9 live -0.3"
  expect_peaks(long_sketch(6, seed).file() + combinations, sixths, divisions)
}

test "a span's rows have the true peaks when deflection has combinations of its own" (
  seed: u64,
  multipliers: [Multipliers; 3],
  sixths: Sixths,
  divisions: FewDivisions,
) {
  file = long_sketch(4, seed).file() + combination_lines(multipliers, service: [0, 2])
  expect_peaks(file, sixths, divisions)
}
