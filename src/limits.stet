// Limits on deflection: finds each bay's worst, and then whether that's allowed. Deflections are
// in m.
part proofs/limits

import ./bays { Bay, bays_of }
import ./beam { Beam, Combination, Positive }
import ./envelope { Envelope, Extreme }
import ./loading { loading_of }
import ./peaks { Peak, Peaks, gaps_of }
import ./points { Divisions, Point, points_of }
import ./ratio { Ratio }
import ./rational { Rational, fraction, whole }
import ./solved_span { SolvedSpan }
import ./theory { Gauge, position_of }
import ./truth { is_true_envelope, true_value }

// `span/N` or `D mm`.
pub type Allowance = span_over(Positive) | millimeters(Positive)

// `text` is the allowance as the file wrote it.
pub data Limit { combination: Combination, allowance: Allowance, text: Text }

// The furthest that one combination moves one place, up or down, and the arrangement that does it.
// `offset` is from the left end of the span, and `position` from that of the beam.
pub data Deflection { span: Size, offset: Ratio, position: Ratio, value: Ratio, loaded: List<Bool> }

// The named spans give exactly this deflection there, and no arrangement gives a larger one.
pub spec fn Deflection.is_true_of(self, beam: Beam, combination: Combination) -> Bool {
  opaque
  gauge = Gauge.inside(theory.Cut { span: @span, x: @offset.value(), side: :left }, :deflection)
  @position.value() == position_of(beam, @span).plus(@offset.value())
    and @value.value() == true_value(beam, loading_of(combination, @loaded), gauge)
    and every loaded: [Bool] {
      other = true_value(beam, loading_of(combination, loaded), gauge)
      not @value.value().abs().is_below(other.abs())
    }
}

// One limit on one bay.
pub data Check { bay: Bay, limit: Limit, worst: Deflection }

pub spec fn Check.is_true_of(self, beam: Beam) -> Bool {
  @bay.is_of(beam)
    and @bay.left <= @worst.span < @bay.right
    and @worst.is_true_of(beam, @limit.combination)
}

// One combination's worst deflection in each span so far.
type Tracker { combination: Combination, worsts: List<Deflection> = [] }

// `tracker` is an index. The search is slow, so limits on the same combination share a tracker.
type TrackedLimit { limit: Limit, tracker: Size }

// Is given each span from left to right, as it's solved, and then checks every bay.
pub type LimitChecker { limits: List<TrackedLimit>, trackers: List<Tracker> }
  claim every tracked in @limits {
    tracked.tracker < @trackers.size
      and @trackers[tracked.tracker].combination == tracked.limit.combination
  }

pub spec fn LimitChecker.has_first_spans(self, beam: Beam, count: Int) -> Bool {
  every tracker in @trackers { tracker.has_first_spans(beam, count) }
}

pub fn LimitChecker.new(limits: [Limit]) -> LimitChecker {
  claim every beam: Beam { result.has_first_spans(beam, 0) }

  var tracked = List<TrackedLimit>(), trackers = List<Tracker>()
  for limit in limits {
    tracker = trackers.find_where(each => each.combination == limit.combination) else trackers.size
    if tracker == trackers.size { trackers.push(Tracker { combination: limit.combination }) }
    tracked.push(TrackedLimit { limit, tracker })
  }

  LimitChecker { limits: tracked, trackers }
}

pub fn LimitChecker.add_span(edit self, beam: Beam, span: SolvedSpan, divisions: Divisions) {
  proved require span.is_of(beam), @has_first_spans(beam, span.index)
  claim @has_first_spans(beam, span.index + 1)

  worsts = worst_deflections(beam, @trackers.map(each => each.combination), span, divisions)
  for index, worst in worsts { @trackers[index].worsts.push(worst) }
}

// Returns the bays' checks from left to right, with each bay's in the order of the limits.
pub fn LimitChecker.checks(self, beam: Beam) -> List<Check> {
  proved require @has_first_spans(beam, beam.spans.size)
  claim every check in result { check.is_true_of(beam) }

  var checks = List<Check>()
  for bay in bays_of(beam) {
    for TrackedLimit { limit, tracker } in @limits {
      checks.push(Check { bay, limit, worst: @trackers[tracker].worst_in(bay) })
    }
  }

  checks
}

// Of spans that tie, the first has the bay's worst.
fn Tracker.worst_in(self, bay: Bay) -> Deflection {
  proved require bay.left < bay.right <= @worsts.size
  claim any span in bay.left..bay.right { result == @worsts[span] }

  var worst = bay.left
  for span in bay.left + 1..bay.right {
    if @worsts[worst].value.abs().is_below(@worsts[span].value.abs()) { worst = span }
  }

  @worsts[worst]
}

// The span's worst deflection under each combination by itself, among its points and its whole
// millimeters. In a tie it's the leftmost, and then the downward one.
fn worst_deflections(
  beam: Beam,
  combinations: [Combination],
  span: SolvedSpan,
  divisions: Divisions,
) -> List<Deflection> {
  proved require span.is_of(beam)
  claim result.size == combinations.size
  claim every index, worst in result {
    worst.span == span.index and worst.is_true_of(beam, combinations[index])
  }

  if combinations.is_empty() { return [] }

  // The span's other points are its peaks, which are at whole millimeters.
  usual = points_of(beam.spans[span.index], divisions)
  offsets = furthest_offsets(beam, combinations, span, usual)
  List.filled_by(combinations.size, index => {
    deflection_at(beam, combinations[index], span, offsets[index])
  })
}

// Returns, for each combination by itself, the leftmost offset at which the span moves furthest, up
// or down. `points` have to include each place where the load changes.
fn furthest_offsets(
  beam: Beam,
  combinations: [Combination],
  span: SolvedSpan,
  points: [Point],
) -> List<Ratio> {
  claim result.size == combinations.size

  // No movement is less than none, so this stands only if the left end is the answer.
  var peaks = List.filled(combinations.size, Peak { offset: Ratio(0), severity: Ratio(0) })
  for point in points {
    effect = span.effect_at(beam, point, :deflection)
    for index, combination in combinations {
      here = Peaks.at(point.offset, Envelope.of(effect, [combination]))
      peaks[index].consider(here.highest)
      peaks[index].consider(here.lowest)
    }
  }

  for gap in gaps_of(beam, span) {
    curve = gap.curve(gap.series(beam, span).deflection)
    for index, combination in combinations {
      peaks[index].search(curve, [combination], 1)
      peaks[index].search(curve, [combination], -1)
    }
  }

  peaks.map(peak => peak.offset)
}

fn deflection_at(
  beam: Beam,
  combination: Combination,
  span: SolvedSpan,
  offset: Ratio,
) -> Deflection {
  proved require span.is_of(beam)
  claim result.span == span.index and result.is_true_of(beam, combination)

  envelope = span.envelope_at(beam, [combination], Point { offset, side: :left }, :deflection)
  spec cut = theory.Cut { span: span.index, x: offset.value(), side: :left }
  proof larger_end_is_furthest(envelope, beam, combination, :inside(cut, :deflection))
  Envelope { highest, lowest } = envelope
  Extreme { value, loaded, .. } = if highest.value.abs().is_below(lowest.value.abs()) {
    lowest
  } else {
    highest
  }

  Deflection { span: span.index, offset, position: span.origin.plus(offset), value, loaded }
}

pub spec fn Check.allows(self) -> Rational {
  match @limit.allowance {
    :span_over(divisor) => if @bay.is_overhang {
      @bay.length.value().times(whole(2)).over(divisor.value())
    } else {
      @bay.length.value().over(divisor.value())
    }
    :millimeters(size) => size.value().over(whole(1000))
  }
}

// Whether the worst deflection is at most `factor` times what's allowed. Multiplying every EI by a
// factor divides every deflection by it.
pub spec fn Check.is_within(self, factor: Rational) -> Bool {
  opaque
  not @allows().times(factor).is_below(@worst.value.value().abs())
}

pub fn Check.allowed(self) -> Positive {
  claim result.value() == @allows()

  match @limit.allowance {
    :span_over(divisor) if @bay.is_overhang => @bay.length.times(Ratio(2)).over(divisor)
    :span_over(divisor) => @bay.length.over(divisor)
    :millimeters(size) => size.over(Ratio(1000))
  }
}

pub fn Check.is_met(self) -> Bool {
  claim result == not @allows().is_below(@worst.value.value().abs())

  not @allowed().is_below(@worst.value.abs())
}

// The worst's size over what's allowed, rounded up to thousandths.
pub fn Check.used(self) -> Ratio {
  claim result.denominator.value() == 1000
  claim every factor: Rational {
    if not factor.is_below(result.value()) { @is_within(factor) }
  }

  claim not @is_within(fraction(result.numerator.value() - 1, 1000))

  share = @worst.value.abs().over(@allowed())
  prove every factor: Rational { @is_within(factor) == not factor.is_below(share.value()) } by {
    rational.compare_with_quotient(@worst.value.value().abs(), @allows(), factor)
  }

  used = share.up_to_thousandths()
  prove every factor: Rational {
    if not factor.is_below(used.value()) { not factor.is_below(share.value()) }
  } by {
    rational.order_is_transitive(share.value(), used.value(), factor)
  }

  used
}

// What to multiply every EI by to meet all the limits, or none if they're met already.
pub fn needed_factor(checks: [Check]) -> Ratio? {
  claim (result is none) == checks.all(check => check.is_met())
  claim if result is some(factor) {
    every check in checks { check.is_within(factor.value()) }
  }

  if checks.all(check => check.is_met()) { return none }

  var factor = Ratio(0)
  for done, check in checks {
    invariant every larger: Rational {
      if not larger.is_below(factor.value()) {
        every each in checks[..done] { each.is_within(larger) }
      }
    }

    used = check.used()
    prove every larger: Rational {
      if factor.value().is_below(used.value()) {
        larger.is_below(used.value()) or not larger.is_below(factor.value())
      } else {
        larger.is_below(factor.value()) or not larger.is_below(used.value())
      }
    } by {
      rational.order_is_transitive(factor.value(), used.value(), larger)
      rational.order_is_transitive(used.value(), factor.value(), larger)
    }

    if factor.is_below(used) { factor = used }
  }

  factor
}
