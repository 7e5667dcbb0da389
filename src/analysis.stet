// Solves a beam, and gathers its spans' rows, its supports' reactions and its limits' checks.
part proofs/analysis

import ./beam { Beam, Combination, CombinationSet, Use }
import ./envelope { Envelope }
import ./limits { Check, Limit, LimitChecker }
import ./loading { Loading, all_live_alone, dead_alone, loading_of }
import ./points { Divisions }
import ./rational { whole }
import ./reactions { Reactions, SupportResult, Unfactored, real_supports, total_weight }
import ./rows { PointResult, are_true_of_span, span_rows }
import ./section { Section, cross_span }
import ./solved_span { SolvedSpan }
import ./solver { answer }
import ./statics { is_balanced }
import ./theory { State, is_solution }
import ./truth { is_arriving, is_true_envelope, true_value }

// All that the report prints. Only this module can make one, and it has to prove these claims.
pub type Analysis {
  pub readonly beam: Beam,
  pub readonly combinations: CombinationSet,
  pub readonly spans: List<List<PointResult>>,
  pub readonly supports: List<SupportResult>,
  pub readonly total_load: Unfactored,
  pub readonly checks: List<Check>,
}
  // Under any loading, `answer` is the one solution of beam theory that the supports allow.
  claim every loading: Loading { is_only_solution(@beam, loading, answer(@beam, loading)) }

  // Each span's positions and envelopes are those of that solution.
  claim @spans.size == @beam.spans.size
  claim every span, results in @spans { are_true_of_span(results, @beam, @combinations, span) }

  // So are each support's. All that aren't free are listed, in order.
  claim @supports.map(result => Int(result.index)) == real_supports(@beam, @beam.supports.size)
  claim every result in @supports { result.is_true_of(@beam, @combinations) }

  // Those supports' forces and moments balance the loads. The proof is `check_balance`.
  claim every loading: Loading { is_balanced(@beam, loading, answer(@beam, loading)) }
  claim @total_load.dead.value() == total_weight(@beam, dead_alone())
  claim @total_load.live.value() == total_weight(@beam, all_live_alone())

  // Each limit is checked against a deflection that its own combination really gives in that bay.
  claim every check in @checks { check.is_true_of(@beam) }

pub spec fn is_only_solution(beam: Beam, loading: Loading, starts: [State]) -> Bool {
  opaque
  is_solution(beam, loading, starts) and every other: [State] {
    if is_solution(beam, loading, other) { other == starts }
  }
}

// A long beam's sections would take gigabytes, so each span is used as soon as it's solved.
pub fn analyze(
  beam: Beam,
  combinations: CombinationSet,
  divisions: Divisions,
  limits: [Limit] = [],
) -> Analysis {
  claim result.beam == beam and result.combinations == combinations

  positions = beam.support_positions()
  var reactions = Reactions(beam), checker = LimitChecker(limits)
  var spans = List<List<PointResult>>(), previous_end = Section {}
  for index in 0..beam.spans.size {
    invariant is_arriving(previous_end, beam, index), solver.is_solvable_up_to(beam, index)
    invariant spans.size == index
    invariant every done, results in spans { are_true_of_span(results, beam, combinations, done) }
    invariant reactions.has_first_supports(beam, combinations, index)
    invariant checker.has_first_spans(beam, index)

    start = solver.start_of_span(beam, index, previous_end)
    span = SolvedSpan { index, origin: positions[index], start }
    reactions.add_support(beam, combinations, index, span.origin, previous_end, span.start)
    spans.push(span_rows(beam, combinations, span, divisions))
    checker.add_span(beam, span, divisions)
    previous_end = cross_span(beam, index, span.start)
  }

  last = beam.spans.size
  reactions.add_support(beam, combinations, last, positions[last], previous_end, Section {})
  reactions.check_balance(beam)
  proof has_one_solution(beam)
  Analysis {
    beam,
    combinations,
    spans,
    supports: reactions.results,
    total_load: reactions.total_load,
    checks: checker.checks(beam),
  }
}

pub spec fn ever_pulls_down(beam: Beam, combinations: [Combination], support: Int) -> Bool {
  opaque
  any combination in combinations {
    any loaded: [Bool] {
      true_value(beam, loading_of(combination, loaded), :support_force(support)).is_below(whole(0))
    }
  }
}

// Says for each support, free ones included, whether it has to hold the beam down under the
// combinations for that use.
pub fn Analysis.uplift(self, use: Use) -> List<Bool> {
  claim result.size == @beam.supports.size
  claim every support, is_named in result {
    is_named
      == (@beam.supports[support] != :free
        and ever_pulls_down(@beam, @combinations.for_uplift(use), support))
  }

  List.filled_by(@beam.supports.size, index => {
    @supports.any(support => support.index == index and @pulls_down(support, use))
  })
}

fn Analysis.pulls_down(self, support: SupportResult, use: Use) -> Bool {
  proved require support.is_true_of(@beam, @combinations)
  claim result == ever_pulls_down(@beam, @combinations.for_uplift(use), support.index)

  force = match use {
    :strength => support.force
    :service => support.service_force else return false
  }

  proof lowest_decides_uplift(force, @beam, @combinations.for_uplift(use), support.index)
  force.lowest.value.sign() < 0
}
