// Limits on deflection, and whether each bay meets them. Deflections are in m.
import ./analysis { Deflection }
import ./bays { Bay, bays_of }
import ./beam { Beam, Combination, Positive }
import ./ratio { Ratio }
import ./rational { Rational, fraction, whole }

// `span/N` or `D mm`.
pub type Allowance = span_over(Positive) | millimeters(Positive)

// `text` is the allowance as the file wrote it.
pub data Limit { combination: Combination, allowance: Allowance, text: Text }

// One limit on one bay.
pub data Check { bay: Bay, limit: Limit, worst: Deflection }

pub spec fn Check.is_true_of(self, beam: Beam) -> Bool {
  @bay.is_of(beam)
    and @bay.left <= @worst.span < @bay.right
    and @worst.is_true_of(beam, @limit.combination)
}

// `worsts` has each span's worst deflection under each of `combinations`.
pub spec fn are_true_worsts(
  worsts: [List<Deflection>],
  beam: Beam,
  combinations: [Combination],
) -> Bool {
  every span, own in worsts {
    own.size == combinations.size and every index, worst in own {
      worst.span == span and worst.is_true_of(beam, combinations[index])
    }
  }
}

// The combinations that have limits, once each.
pub fn limited_combinations(limits: [Limit]) -> List<Combination> {
  var combinations = List<Combination>()
  for limit in limits { combinations.push_unique(limit.combination) }
  combinations
}

// Returns the bays' checks from left to right, with each bay's in the order of `limits`.
pub fn check_bays(
  beam: Beam,
  limits: [Limit],
  combinations: [Combination],
  worsts: [List<Deflection>],
) -> List<Check> {
  proved require worsts.size == beam.spans.size, are_true_worsts(worsts, beam, combinations)
  claim every check in result { check.is_true_of(beam) }

  var checks = List<Check>()
  for bay in bays_of(beam) {
    for limit in limits {
      index = combinations.find(limit.combination) else panic("each limit's is among them")
      checks.push(Check { bay, limit, worst: worsts[worst_span(bay, worsts, index)][index] })
    }
  }

  checks
}

// Of spans that tie, this is the first.
fn worst_span(bay: Bay, worsts: [List<Deflection>], index: Size) -> Size {
  proved require bay.left < bay.right
  claim bay.left <= result < bay.right

  var worst = bay.left
  for span in bay.left + 1..bay.right {
    if worsts[worst][index].value.abs().is_below(worsts[span][index].value.abs()) { worst = span }
  }

  worst
}

pub spec fn Check.allows(self) -> Rational {
  match @limit.allowance {
    :span_over(divisor) => if @bay.is_overhang {
      @bay.length.value().times(whole(2)).over(divisor.value())
    } else {
      @bay.length.value().over(divisor.value())
    }
    :millimeters(size) => size.value().over(whole(1000))
  }
}

// Whether the worst deflection is at most `factor` times what's allowed. Multiplying every EI by a
// factor divides every deflection by it.
pub spec fn Check.is_within(self, factor: Rational) -> Bool {
  opaque
  not @allows().times(factor).is_below(@worst.value.value().abs())
}

pub fn Check.allowed(self) -> Positive {
  claim result.value() == @allows()

  match @limit.allowance {
    :span_over(divisor) if @bay.is_overhang => @bay.length.times(Ratio(2)).over(divisor)
    :span_over(divisor) => @bay.length.over(divisor)
    :millimeters(size) => size.over(Ratio(1000))
  }
}

pub fn Check.is_met(self) -> Bool {
  claim result == not @allows().is_below(@worst.value.value().abs())

  not @allowed().is_below(@worst.value.abs())
}

// The worst's size over what's allowed, rounded up to thousandths.
pub fn Check.used(self) -> Ratio {
  claim result.denominator.value() == 1000
  claim every factor: Rational {
    if not factor.is_below(result.value()) { @is_within(factor) }
  }

  claim not @is_within(fraction(result.numerator.value() - 1, 1000))

  share = @worst.value.abs().over(@allowed())
  prove every factor: Rational { @is_within(factor) == not factor.is_below(share.value()) } by {
    rational.compare_with_quotient(@worst.value.value().abs(), @allows(), factor)
  }

  used = share.up_to_thousandths()
  prove every factor: Rational {
    if not factor.is_below(used.value()) { not factor.is_below(share.value()) }
  } by {
    rational.order_is_transitive(share.value(), used.value(), factor)
  }

  used
}

// What to multiply every EI by to meet all the limits, or none if they're met already.
pub fn needed_factor(checks: [Check]) -> Ratio? {
  claim (result is none) == checks.all(check => check.is_met())
  claim if result is some(factor) {
    every check in checks { check.is_within(factor.value()) }
  }

  if checks.all(check => check.is_met()) { return none }

  var factor = Ratio(0)
  for done, check in checks {
    invariant every larger: Rational {
      if not larger.is_below(factor.value()) {
        every each in checks[..done] { each.is_within(larger) }
      }
    }

    used = check.used()
    prove every larger: Rational {
      if factor.value().is_below(used.value()) {
        larger.is_below(used.value()) or not larger.is_below(factor.value())
      } else {
        larger.is_below(factor.value()) or not larger.is_below(used.value())
      }
    } by {
      rational.order_is_transitive(factor.value(), used.value(), larger)
      rational.order_is_transitive(used.value(), factor.value(), larger)
    }

    if factor.is_below(used) { factor = used }
  }

  factor
}
