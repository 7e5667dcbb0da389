// The terms and lemmas behind the claims of Analysis.
part of analysis

spec fn Reaction.is_true_of(self, beam: Beam) -> Bool {
  opaque
  is_true_effect(@force, beam, :support_force(@support))
    and (@moment is not none) == (beam.supports.get(@support) is some(:fixed))
    and if @moment is some(moment) { is_true_effect(moment, beam, :support_moment(@support)) }
}

spec fn are_first_supports(
  results: [SupportResult],
  beam: Beam,
  combinations: CombinationSet,
  count: Int,
) -> Bool {
  results.map(result => Int(result.index)) == real_supports(beam, count)
    and every result in results { result.is_true_of(beam, combinations) }
}

spec fn has_first_supports(balance: Balance, beam: Beam, count: Int) -> Bool {
  every loading: Loading {
    balance.under(loading) == net_with_supports(beam, loading, answer(beam, loading), count)
  }
}

proof fn reaction_counts(reaction: Reaction, beam: Beam, before: Balance, after: Balance) {
  spec support = reaction.support

  require reaction.is_true_of(beam), beam.supports.get(support) is some(:pin | :roller | :fixed)
  require has_first_supports(before, beam, support)
  require every loading: Loading {
    pushed =
      before.under(loading).with_force(reaction.force.under(loading), position_of(beam, support))
    after.under(loading)
      == if reaction.moment is some(moment) {
        pushed.with_moment(moment.under(loading))
      } else {
        pushed
      }
  }

  claim has_first_supports(after, beam, support + 1)

  unfold reaction.is_true_of(beam)
  prove every loading: Loading {
    after.under(loading) == net_with_supports(beam, loading, answer(beam, loading), support + 1)
  } by {
    unfold true_value(beam, loading, :support_force(support))
    unfold true_value(beam, loading, :support_moment(support))
  }
}

proof fn has_one_solution(beam: Beam) {
  require solver.is_solvable_up_to(beam, beam.spans.size)
  claim every loading: Loading { is_only_solution(beam, loading, answer(beam, loading)) } by {
    solver.answer_is_a_solution(beam, loading)
    prove every other: [State] {
      if is_solution(beam, loading, other) { other == answer(beam, loading) }
    } by {
      solver.answer_is_the_only_solution(beam, loading, other)
    }
  }
}

proof fn lowest_decides_uplift(
  force: Envelope,
  beam: Beam,
  combinations: [Combination],
  support: Int,
) {
  spec lowest = force.lowest.value

  require is_true_envelope(force, beam, combinations, :support_force(support))

  claim ever_pulls_down(beam, combinations, support) == (lowest.numerator.value() < 0)

  rational.compare_fractions(lowest.numerator.value(), lowest.denominator.value(), 0, 1)
  unfold is_true_envelope(force, beam, combinations, :support_force(support))
  unfold ever_pulls_down(beam, combinations, support)
}
