import ./analysis { analyze }
import ./beam { Span }
import ./beam_file
import ./drawn { FewDivisions, Multipliers }
import ./effect { Effect }
import ./miniature { Sixths, miniature, with_every_millimeter }
import ./model { long_sketch }
import ./solver

const live_load = Combination { name: "Q", dead: Ratio(0), live: Ratio(1), use: :service }

fn limit(allowance: Allowance) -> Limit { Limit { combination: live_load, allowance, text: "" } }

fn deflection(span: Size, micrometers: Int) -> Deflection {
  value = Ratio(micrometers, 1_000_000)
  Deflection { span, offset: Ratio(0), position: Ratio(span), value, loaded: [] }
}

// On a bay of 6 m.
fn check(allowance: Allowance, micrometers: Int, is_overhang: Bool = false) -> Check {
  bay = Bay { left: 0, right: 1, length: Ratio(6), is_overhang }
  Check { bay, limit: limit(allowance), worst: deflection(0, micrometers) }
}

test "an overhang is allowed twice its length over N, but no more millimeters" {
  expect check(:span_over(Ratio(250)), 0).allowed().equals(Ratio(24, 1000))
  expect check(:span_over(Ratio(250)), 0, is_overhang: true).allowed().equals(Ratio(48, 1000))
  expect check(:millimeters(Ratio(3)), 0, each(false, true)).allowed().equals(Ratio(3, 1000))
}

test "a deflection right at the limit meets it, up or down, and the share used is rounded up" {
  sign = each(1, -1)
  (micrometers, used, is_met) = each(
    (0, "0.000", true),
    (1, "0.001", true),
    (12_000, "0.500", true),
    (23_999, "1.000", true),
    (24_000, "1.000", true),
    (24_001, "1.001", false),
  )

  found = check(:millimeters(Ratio(24)), sign * micrometers)
  expect found.used().to_fixed(3) == used and found.is_met() == is_met
}

test "the factor is the largest share used, if any limit isn't met" {
  checks = [900, 1500, -2001, 1200].map(micrometers => check(:millimeters(Ratio(1)), micrometers))
  expect needed_factor(checks)?.to_fixed(3) == "2.001"
  expect needed_factor(checks[..1]) is none and needed_factor([]) is none
}

fn tracker_of(micrometers: [Int]) -> Tracker {
  worsts = List.filled_by(micrometers.size, span => deflection(span, micrometers[span]))
  Tracker { combination: live_load, worsts }
}

test "a bay's worst is the largest in size among its own spans, and the first in a tie" {
  bay = Bay { left: 1, right: 4, length: Ratio(3), is_overhang: false }
  sizes = [9, 2, -3, 3, 9]
  expect tracker_of(sizes).worst_in(bay).span == 2
}

test "each combination has its own worst span in a bay" {
  span = Span { length: Ratio(1), stiffness: Ratio(1) }
  checker = LimitChecker {
    limits: [0, 1].map(tracker => TrackedLimit { limit: limit(:millimeters(Ratio(1))), tracker }),
    trackers: [tracker_of([5, 4]), tracker_of([1, 2])],
  }

  checks = checker.checks(Beam([span, span], [:pin, :free, :roller]))
  expect checks.map(each => each.worst.span) == [0, 1]
}

test "a combination is searched once, however many limits it has" {
  limits = [limit(:millimeters(Ratio(1))), limit(:span_over(Ratio(1)))]
  expect LimitChecker(limits).trackers == [Tracker { combination: live_load }]
}

// Every arrangement at every one of these points, as (value, offset), from left to right.
fn every_deflection(
  beam: Beam,
  combination: Combination,
  span: SolvedSpan,
  points: [Point],
) -> List<(Ratio, Ratio)> {
  points.flat_map(point => {
    effect = span.effect_at(beam, point, :deflection)
    List.filled_by(
      1 << beam.spans.size,
      pattern => (effect.with_pattern(combination, pattern), point.offset),
    )
  })
}

// Bit i of `pattern` says whether span i has its live load.
fn Effect.with_pattern(self, combination: Combination, pattern: Int) -> Ratio {
  var sum = Ratio { numerator: @dead, denominator: @denominator }.times(combination.dead)
  for span, part in @live {
    if (pattern >> span) & 1 == 0 { continue }
    sum = sum.plus(Ratio { numerator: part, denominator: @denominator }.times(combination.live))
  }

  sum
}

// The largest in size. In a tie it's the first, unless a later one at the same place is downward.
fn worst_of(tried: [(Ratio, Ratio)]) -> (Ratio, Ratio) {
  var worst = tried[0]
  for (value, place) in tried {
    (square, worst_square) = (value.times(value), worst.0.times(worst.0))
    is_downward_twin = square.equals(worst_square) and place.equals(worst.1) and value.sign() > 0
    if worst_square.is_below(square) or is_downward_twin { worst = (value, place) }
  }

  worst
}

test "a span's worst deflections are what trying every arrangement at every millimeter finds" (
  seed: u64,
  multipliers: [Multipliers; 2],
  sixths: Sixths,
  divisions: FewDivisions,
) {
  beam =
    miniature(beam_file.parse(long_sketch(3, seed).file() + "combination c dead 1").beam, sixths)
  combinations = multipliers.map(pair => {
    Combination { name: "any", dead: Ratio(pair.dead, 10), live: Ratio(pair.live, 10) }
  })

  solver.solve(beam, (span, _) => {
    usual = points_of(beam.spans[span.index], divisions)
    places = with_every_millimeter(usual, span.origin, beam.spans[span.index].length)
    for index, found in worst_deflections(beam, combinations, span, divisions) {
      (value, offset) = worst_of(every_deflection(beam, combinations[index], span, places))
      expect found.value.equals(value) and found.offset.equals(offset)
    }
  })
}

test "each bay is checked against each limit, under that limit's own combination" {
  problem = beam_file.parse("""
    support free
    span 1 EI 1000
    live point 3 at 0
    support free
    span 1 EI 1000
    support fixed
    span 1 EI 1000
    dead point 3 at 1
    support free
    combination U dead 9 live 9
    service D dead 1
    service Q live -1
    """)
  limits = [2, 1, 2].map(index => {
    Limit {
      combination: problem.combinations.all[index],
      allowance: :span_over(Ratio(500)),
      text: "",
    }
  })

  checks = analyze(problem.beam, problem.combinations, 1, limits).checks
  expect checks.map(check => check.bay.left) == [0, 0, 0, 2, 2, 2]
  expect checks.map(check => check.limit) == limits + limits
  expect checks.map(check => check.worst.value.to_fixed(3))
    == ["-0.008", "0.000", "-0.008", "0.000", "0.001", "0.000"]  // PL³ / 3EI
  expect checks.map(check => check.worst.position.to_fixed(0)) == ["0", "0", "0", "2", "3", "2"]
}
