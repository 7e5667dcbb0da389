import ./beam { Span }

const live_load = Combination { name: "Q", dead: Ratio(0), live: Ratio(1), use: :service }

fn limit(allowance: Allowance) -> Limit { Limit { combination: live_load, allowance, text: "" } }

fn deflection(span: Size, micrometers: Int) -> Deflection {
  value = Ratio(micrometers, 1_000_000)
  Deflection { span, offset: Ratio(0), position: Ratio(span), value, loaded: [] }
}

// On a bay of 6 m.
fn check(allowance: Allowance, micrometers: Int, is_overhang: Bool = false) -> Check {
  bay = Bay { left: 0, right: 1, length: Ratio(6), is_overhang }
  Check { bay, limit: limit(allowance), worst: deflection(0, micrometers) }
}

test "an overhang is allowed twice its length over N, but no more millimeters" {
  expect check(:span_over(Ratio(250)), 0).allowed().equals(Ratio(24, 1000))
  expect check(:span_over(Ratio(250)), 0, is_overhang: true).allowed().equals(Ratio(48, 1000))
  expect check(:millimeters(Ratio(3)), 0, each(false, true)).allowed().equals(Ratio(3, 1000))
}

test "a deflection right at the limit meets it, up or down, and the share used is rounded up" {
  sign = each(1, -1)
  (micrometers, used, is_met) = each(
    (0, "0.000", true),
    (1, "0.001", true),
    (12_000, "0.500", true),
    (23_999, "1.000", true),
    (24_000, "1.000", true),
    (24_001, "1.001", false),
  )

  found = check(:millimeters(Ratio(24)), sign * micrometers)
  expect found.used().to_fixed(3) == used and found.is_met() == is_met
}

test "the factor is the largest share used, if any limit isn't met" {
  checks = [900, 1500, -2001, 1200].map(micrometers => check(:millimeters(Ratio(1)), micrometers))
  expect needed_factor(checks)?.to_fixed(3) == "2.001"
  expect needed_factor(checks[..1]) is none and needed_factor([]) is none
}

test "a bay's worst is the largest in size among its own spans, and the first in a tie" {
  bay = Bay { left: 1, right: 4, length: Ratio(3), is_overhang: false }
  sizes = [9, 2, -3, 3, 9]
  expect worst_span(bay, List.filled_by(5, span => [deflection(span, sizes[span])]), 0) == 2
}

test "each combination has its own worst span in a bay" {
  bay = Bay { left: 0, right: 2, length: Ratio(2), is_overhang: false }
  worsts: List<List<Deflection>> = [
    [deflection(0, 5), deflection(0, 1)],
    [deflection(1, 4), deflection(1, 2)],
  ]
  expect worst_span(bay, worsts, 0) == 0 and worst_span(bay, worsts, 1) == 1
}

test "a combination is searched once, however many limits it has" {
  limits = [limit(:millimeters(Ratio(1))), limit(:span_over(Ratio(1)))]
  expect limited_combinations(limits) == [live_load]
}
