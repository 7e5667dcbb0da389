// Solves a beam, and gathers the envelopes along its spans and at its supports.
part proofs/analysis

import ./balance { Balance }
import ./beam { Beam, Combination, CombinationSet, Combinations, Use }
import ./effect { Effect }
import ./envelope { Envelope }
import ./limits { Check, Limit, LimitChecker }
import ./loading { Loading, all_live_alone, dead_alone, loading_of }
import ./points { Divisions }
import ./ratio { Ratio }
import ./rational { Rational, whole }
import ./rows { PointResult, are_true_of_span, span_rows }
import ./section { Section, cross_span }
import ./solved_span { SolvedSpan }
import ./solver { answer }
import ./statics { is_balanced, net_of_loads, net_with_supports }
import ./theory { Gauge, State, is_solution, position_of }
import ./truth {
  envelope_is_true, is_arriving, is_leaving, is_true_effect, is_true_envelope, true_value,
}

// A force without multipliers: under the dead load, and under the live load on every span.
pub data Unfactored { dead: Ratio, live: Ratio }

// The force is upward. The moment is counterclockwise, and only a fixed support has one.
// `service_force` is under the combinations for service uplift, if there are any.
pub data SupportResult {
  index: Size,
  unfactored: Unfactored,
  force: Envelope,
  moment: Envelope?,
  service_force: Envelope?,
}

// All that the report prints. Only this module can make one, and it has to prove these claims.
pub type Analysis {
  pub readonly beam: Beam,
  pub readonly combinations: CombinationSet,
  pub readonly spans: List<List<PointResult>>,
  pub readonly supports: List<SupportResult>,
  pub readonly total_load: Unfactored,
  pub readonly checks: List<Check>,
}
  // Under any loading, `answer` is the one solution of beam theory that the supports allow.
  claim every loading: Loading { is_only_solution(@beam, loading, answer(@beam, loading)) }

  // Each span's positions and envelopes are those of that solution.
  claim @spans.size == @beam.spans.size
  claim every span, results in @spans { are_true_of_span(results, @beam, @combinations, span) }

  // So are each support's. All that aren't free are listed, in order.
  claim @supports.map(result => Int(result.index)) == real_supports(@beam, @beam.supports.size)
  claim every result in @supports { result.is_true_of(@beam, @combinations) }

  // Those supports' forces and moments balance the loads. The proof is the check in `analyze`.
  claim every loading: Loading { is_balanced(@beam, loading, answer(@beam, loading)) }
  claim @total_load.dead.value() == total_weight(@beam, dead_alone())
  claim @total_load.live.value() == total_weight(@beam, all_live_alone())

  // Each limit is checked against a deflection that its own combination really gives in that bay.
  claim every check in @checks { check.is_true_of(@beam) }

pub spec fn total_weight(beam: Beam, loading: Loading) -> Rational {
  net_of_loads(beam, loading, beam.spans.size).force.negated()
}

pub spec fn is_only_solution(beam: Beam, loading: Loading, starts: [State]) -> Bool {
  opaque
  is_solution(beam, loading, starts) and every other: [State] {
    if is_solution(beam, loading, other) { other == starts }
  }
}

pub spec fn SupportResult.is_true_of(self, beam: Beam, combinations: CombinationSet) -> Bool {
  opaque
  force = Gauge.support_force(@index)
  is_true_in_service = match @service_force {
    some(envelope) => is_true_envelope(envelope, beam, combinations.for_service_uplift, force)
    none => combinations.for_service_uplift.is_empty()
  }

  is_true_envelope(@force, beam, combinations.for_forces, force)
    and is_true_in_service
    and @unfactored.dead.value() == true_value(beam, dead_alone(), force)
    and @unfactored.live.value() == true_value(beam, all_live_alone(), force)
    and (@moment is not none) == (beam.supports.get(@index) is some(:fixed))
    and if @moment is some(moment) {
      is_true_envelope(moment, beam, combinations.for_forces, :support_moment(@index))
    }
}

// Those of the first `count` supports that aren't free.
pub spec fn real_supports(beam: Beam, count: Int) -> [Int] {
  range_list(0, count).filter(support => beam.supports.get(support) is not some(:free))
}

pub fn analyze(
  beam: Beam,
  combinations: CombinationSet,
  divisions: Divisions,
  limits: [Limit] = [],
) -> Analysis {
  claim result.beam == beam and result.combinations == combinations

  positions = beam.support_positions()
  var balance = Balance.of_loads(beam)
  total_load = unfactored(balance.force.times(Ratio(-1)))

  var checker = LimitChecker(limits)
  var spans = List<List<PointResult>>(), supports = List<SupportResult>(), previous_end = Section {}
  for index in 0..beam.spans.size {
    invariant is_arriving(previous_end, beam, index), solver.is_solvable_up_to(beam, index)
    invariant spans.size == index
    invariant every done, results in spans { are_true_of_span(results, beam, combinations, done) }
    invariant are_first_supports(supports, beam, combinations, index)
    invariant has_first_supports(balance, beam, index)
    invariant checker.has_first_spans(beam, index)

    start = solver.start_of_span(beam, index, previous_end)
    span = SolvedSpan { index, origin: positions[index], start }
    if Reaction.at(beam, index, previous_end, span.start) is some(reaction) {
      reaction.add_to(edit balance, beam, span.origin)
      supports.push(reaction.result(beam, combinations))
    }

    spans.push(span_rows(beam, combinations, span, divisions))
    checker.add_span(beam, span, divisions)
    previous_end = cross_span(beam, index, span.start)
  }

  last = beam.spans.size
  if Reaction.at(beam, last, previous_end, Section {}) is some(reaction) {
    reaction.add_to(edit balance, beam, positions[last])
    supports.push(reaction.result(beam, combinations))
  }

  if not balance.is_exact() { panic("the support forces don't balance the loads") }
  proof has_one_solution(beam)
  checks = checker.checks(beam)
  Analysis { beam, combinations, spans, supports, total_load, checks }
}

pub spec fn ever_pulls_down(beam: Beam, combinations: [Combination], support: Int) -> Bool {
  opaque
  any combination in combinations {
    any loaded: [Bool] {
      true_value(beam, loading_of(combination, loaded), :support_force(support)).is_below(whole(0))
    }
  }
}

// Says for each support, free ones included, whether it has to hold the beam down under the
// combinations for that use.
pub fn Analysis.uplift(self, use: Use) -> List<Bool> {
  claim result.size == @beam.supports.size
  claim every support, is_named in result {
    is_named
      == (@beam.supports[support] != :free
        and ever_pulls_down(@beam, @combinations.for_uplift(use), support))
  }

  List.filled_by(@beam.supports.size, index => {
    @supports.any(support => support.index == index and @pulls_down(support, use))
  })
}

fn Analysis.pulls_down(self, support: SupportResult, use: Use) -> Bool {
  proved require support.is_true_of(@beam, @combinations)
  claim result == ever_pulls_down(@beam, @combinations.for_uplift(use), support.index)

  force = match use {
    :strength => support.force
    :service => support.service_force else return false
  }

  proof lowest_decides_uplift(force, @beam, @combinations.for_uplift(use), support.index)
  force.lowest.value.sign() < 0
}

fn unfactored(force: Effect) -> Unfactored {
  Unfactored { dead: force.dead_part(), live: force.full_live_part() }
}

type Reaction { support: Size, force: Effect, moment: Effect? }

// A support's reaction is the jump from the section on its left to the one on its right. A jump
// that this kind of support can't supply is left out, so that the balance check would notice it.
fn Reaction.at(beam: Beam, support: Size, left: Section, right: Section) -> Reaction? {
  proved require support < beam.supports.size
  proved require is_arriving(left, beam, support), is_leaving(right, beam, support)
  claim (result is none) == (beam.supports[support] == :free)
  claim if result is some(reaction) { reaction.support == support and reaction.is_true_of(beam) }

  prove every loading: Loading {
    true_value(beam, loading, :support_force(support))
        == right.shear.under(loading).minus(left.shear.under(loading))
      and true_value(beam, loading, :support_moment(support))
        == left.moment.under(loading).minus(right.moment.under(loading))
  } by {
    solver.answer_at_support(beam, loading, support)
  }

  kind = beam.supports[support]
  if not kind.stops_deflection { return none }
  Reaction {
    support,
    force: right.shear.minus(left.shear),
    moment: if kind.stops_rotation { left.moment.minus(right.moment) } else { none },
  }
}

fn Reaction.add_to(self, edit balance: Balance, beam: Beam, position: Ratio) {
  proved require @is_true_of(beam), beam.supports.get(@support) is some(:pin | :roller | :fixed)
  proved require position.value() == position_of(beam, @support)
  proved require has_first_supports(balance, beam, @support)
  claim has_first_supports(balance, beam, @support + 1) by {
    reaction_counts(self, beam, old balance, balance)
  }

  balance.add_force(@force, position)
  if @moment is some(moment) { balance.add_moment(moment) }
}

fn Reaction.result(self, beam: Beam, combinations: CombinationSet) -> SupportResult {
  proved require @is_true_of(beam)
  claim result.index == @support
  claim result.is_true_of(beam, combinations) by {
    envelope_is_true(result.force, @force, beam, combinations.for_forces, :support_force(@support))

    // The same goes for a fixed support's moment.
    if (result.moment, @moment) is (some(envelope), some(moment)) {
      envelope_is_true(envelope, moment, beam, combinations.for_forces, :support_moment(@support))
    }
  }

  for_service = Combinations.of(combinations.for_service_uplift)
  SupportResult {
    index: @support,
    unfactored: unfactored(@force),
    force: Envelope.of(@force, combinations.for_forces),
    moment: @moment.map(moment => Envelope.of(moment, combinations.for_forces)),
    service_force: for_service.map(service => Envelope.of(@force, service)),
  }
}
