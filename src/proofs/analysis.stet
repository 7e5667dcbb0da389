// The lemmas behind the claims of Analysis.
part of analysis

proof fn has_one_solution(beam: Beam) {
  require solver.is_solvable_up_to(beam, beam.spans.size)
  claim every loading: Loading { is_only_solution(beam, loading, answer(beam, loading)) } by {
    solver.answer_is_a_solution(beam, loading)
    prove every other: [State] {
      if is_solution(beam, loading, other) { other == answer(beam, loading) }
    } by {
      solver.answer_is_the_only_solution(beam, loading, other)
    }
  }
}

proof fn lowest_decides_uplift(
  force: Envelope,
  beam: Beam,
  combinations: [Combination],
  support: Int,
) {
  spec lowest = force.lowest.value

  require is_true_envelope(force, beam, combinations, :support_force(support))

  claim ever_pulls_down(beam, combinations, support) == (lowest.numerator.value() < 0)

  rational.compare_fractions(lowest.numerator.value(), lowest.denominator.value(), 0, 1)
  unfold is_true_envelope(force, beam, combinations, :support_force(support))
  unfold ever_pulls_down(beam, combinations, support)
}
