// The terms and lemmas behind the claims of Reactions.
part of reactions

spec fn Reaction.is_true_of(self, beam: Beam) -> Bool {
  opaque
  is_true_effect(@force, beam, :support_force(@support))
    and (@moment is not none) == (beam.supports.get(@support) is some(:fixed))
    and if @moment is some(moment) { is_true_effect(moment, beam, :support_moment(@support)) }
}

spec fn counts_first_supports(balance: Balance, beam: Beam, count: Int) -> Bool {
  every loading: Loading {
    balance.under(loading) == net_with_supports(beam, loading, answer(beam, loading), count)
  }
}

proof fn reaction_counts(reaction: Reaction, beam: Beam, before: Balance, after: Balance) {
  spec support = reaction.support

  require reaction.is_true_of(beam), beam.supports.get(support) is some(:pin | :roller | :fixed)
  require counts_first_supports(before, beam, support)
  require every loading: Loading {
    pushed =
      before.under(loading).with_force(reaction.force.under(loading), position_of(beam, support))
    after.under(loading)
      == if reaction.moment is some(moment) {
        pushed.with_moment(moment.under(loading))
      } else {
        pushed
      }
  }

  claim counts_first_supports(after, beam, support + 1)

  unfold reaction.is_true_of(beam)
  prove every loading: Loading {
    after.under(loading) == net_with_supports(beam, loading, answer(beam, loading), support + 1)
  } by {
    unfold true_value(beam, loading, :support_force(support))
    unfold true_value(beam, loading, :support_moment(support))
  }
}
