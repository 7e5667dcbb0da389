// Why shooting meets the supports' conditions. The spec functions follow the solver's steps for
// one loading, and the lemmas show that a miss is linear in the unknown, so the shot lands.
part of solver

spec fn with_value(state: State, quantity: Quantity, value: Rational) -> State {
  match quantity {
    :shear => State { ..state, shear: value }
    :moment => State { ..state, moment: value }
    :slope => State { ..state, slope: value }
    :deflection => State { ..state, deflection: value }
  }
}

// A run's trials solve bays, but not the other way around.
spec fn depth(stretch: Stretch) -> Int {
  if stretch == :run { 3 } else { 0 }
}

spec fn miss_of(
  beam: Beam,
  loading: Loading,
  stretch: Stretch,
  span: Size,
  trial: State,
) -> Rational {
  opaque

  decreases (depth(stretch), beam.spans.size - span)

  if span >= beam.spans.size { return whole(0) }
  start = if stretch == :run { aimed(beam, loading, :bay, span, trial) } else { trial }
  end = state_at_end(beam, loading, span, start)
  if stretch.is_boundary(beam, span + 1) {
    end.get(stretch.vanishing(beam, span + 1))
  } else {
    miss_of(beam, loading, stretch, span + 1, end)
  }
}

spec fn unit_change(beam: Beam, stretch: Stretch, span: Size) -> State {
  with_value(at_rest(), stretch.unknown(beam, span), whole(1))
}

// How much the miss grows for each unit of the unknown.
spec fn rate_of(beam: Beam, stretch: Stretch, span: Size) -> Rational {
  opaque

  decreases (depth(stretch) + 1, 0)

  miss_of(beam, unloaded(), stretch, span, unit_change(beam, stretch, span))
}

spec fn aimed(beam: Beam, loading: Loading, stretch: Stretch, span: Size, known: State) -> State {
  opaque

  decreases (depth(stretch) + 2, 0)

  if not stretch.is_boundary(beam, span) { return known }
  unknown = stretch.unknown(beam, span)
  from_zero = miss_of(beam, loading, stretch, span, with_value(known, unknown, whole(0)))
  with_value(known, unknown, from_zero.times(whole(-1).over(rate_of(beam, stretch, span))))
}

proof fn miss_is_linear(
  beam: Beam,
  loading: Loading,
  stretch: Stretch,
  span: Size,
  trial: State,
  change: State,
  t: Rational,
) {
  require span < beam.spans.size
  decreases (depth(stretch), beam.spans.size - span)
  claim miss_of(beam, loading, stretch, span, trial.plus(change, t))
    == miss_of(beam, loading, stretch, span, trial)
      .plus(miss_of(beam, unloaded(), stretch, span, change).times(t))

  if stretch == :run { aim_is_linear(beam, loading, :bay, span, trial, change, t) }
  start = if stretch == :run { aimed(beam, loading, :bay, span, trial) } else { trial }
  moved = if stretch == :run { aimed(beam, unloaded(), :bay, span, change) } else { change }
  theory.span_is_linear(beam, loading, span, start, moved, t)
  if not stretch.is_boundary(beam, span + 1) {
    end = state_at_end(beam, loading, span, start)
    miss_is_linear(
      beam,
      loading,
      stretch,
      span + 1,
      end,
      state_at_end(beam, unloaded(), span, moved),
      t,
    )
  }
}

proof fn aim_is_linear(
  beam: Beam,
  loading: Loading,
  stretch: Stretch,
  span: Size,
  known: State,
  change: State,
  t: Rational,
) {
  require span < beam.spans.size
  decreases (depth(stretch) + 2, 0)
  claim aimed(beam, loading, stretch, span, known.plus(change, t))
    == aimed(beam, loading, stretch, span, known)
      .plus(aimed(beam, unloaded(), stretch, span, change), t)

  unfold aimed(beam, loading, stretch, span, known.plus(change, t))
  unfold aimed(beam, loading, stretch, span, known)
  unfold aimed(beam, unloaded(), stretch, span, change)
  unknown = stretch.unknown(beam, span)
  (trial, moved) = (with_value(known, unknown, whole(0)), with_value(change, unknown, whole(0)))
  rational.zero_and_one(t)
  rational.zero_and_one(whole(0))
  prove with_value(known.plus(change, t), unknown, whole(0)) == trial.plus(moved, t)
  miss_is_linear(beam, loading, stretch, span, trial, moved, t)
  rational.linear_multiple(
    miss_of(beam, loading, stretch, span, trial),
    miss_of(beam, unloaded(), stretch, span, moved),
    whole(-1).over(rate_of(beam, stretch, span)),
    t,
  )
}

proof fn unknown_is_a_change(state: State, unknown: Quantity, t: Rational) {
  claim with_value(state, unknown, t)
    == with_value(state, unknown, whole(0)).plus(with_value(at_rest(), unknown, whole(1)), t)

  rational.zero_and_one(t)
  rational.zero_and_one(state.shear)
  rational.zero_and_one(state.moment)
  rational.zero_and_one(state.slope)
  rational.zero_and_one(state.deflection)
}

// A trial with the unknown set to t misses by rate × t more than one with it set to zero.
proof fn miss_of_trial(
  beam: Beam,
  loading: Loading,
  stretch: Stretch,
  span: Size,
  known: State,
  t: Rational,
) {
  spec unknown = stretch.unknown(beam, span)

  require span < beam.spans.size

  claim miss_of(beam, loading, stretch, span, with_value(known, unknown, t))
    == miss_of(beam, loading, stretch, span, with_value(known, unknown, whole(0)))
      .plus(rate_of(beam, stretch, span).times(t))

  unknown_is_a_change(known, unknown, t)
  trial = with_value(known, unknown, whole(0))
  miss_is_linear(beam, loading, stretch, span, trial, unit_change(beam, stretch, span), t)
}

// The code finds the rate from the dead load's two misses.
proof fn rate_from_trials(beam: Beam, stretch: Stretch, span: Size, known: State) {
  spec unknown = stretch.unknown(beam, span)
  spec from_zero = miss_of(beam, dead_alone(), stretch, span, with_value(known, unknown, whole(0)))
  spec from_one = miss_of(beam, dead_alone(), stretch, span, with_value(known, unknown, whole(1)))

  require span < beam.spans.size

  claim from_one.minus(from_zero) == rate_of(beam, stretch, span)

  rate = rate_of(beam, stretch, span)
  miss_of_trial(beam, dead_alone(), stretch, span, known, whole(1))
  rational.zero_and_one(rate)
  rational.difference_undoes_sum(from_zero, rate)
}

spec fn can_aim(beam: Beam, stretch: Stretch, span: Size) -> Bool {
  if stretch.is_boundary(beam, span) { rate_of(beam, stretch, span) != whole(0) }
}

proof fn shot_lands(beam: Beam, loading: Loading, stretch: Stretch, span: Size, known: State) {
  require span < beam.spans.size, stretch.is_boundary(beam, span), can_aim(beam, stretch, span)
  claim miss_of(beam, loading, stretch, span, aimed(beam, loading, stretch, span, known))
    == whole(0)

  trial = with_value(known, stretch.unknown(beam, span), whole(0))
  (from_zero, rate) = (miss_of(beam, loading, stretch, span, trial), rate_of(beam, stretch, span))
  miss_of_trial(beam, loading, stretch, span, known, from_zero.times(whole(-1).over(rate)))
  rational.line_has_root(from_zero, rate)
}

// What's true of the state that arrives at a support: a stretch that ends there hasn't missed, and
// one that goes on won't.
spec fn is_on_course(
  beam: Beam,
  loading: Loading,
  stretch: Stretch,
  support: Size,
  state: State,
) -> Bool {
  if stretch.is_boundary(beam, support) {
    state.get(stretch.vanishing(beam, support)) == whole(0)
  } else {
    miss_of(beam, loading, stretch, support, state) == whole(0)
  }
}

proof fn stays_on_course(beam: Beam, loading: Loading, support: Size) {
  spec state = arriving(beam, loading, support)

  require support <= beam.spans.size, is_solvable_up_to(beam, support)
  decreases support

  claim is_on_course(beam, loading, :run, support, state)
  claim is_on_course(beam, loading, :bay, support, state)

  if support > 0 {
    span = support - 1
    stays_on_course(beam, loading, span)
    before = arriving(beam, loading, span)
    turned = aimed(beam, loading, :run, span, before)
    prove is_solvable_at(beam, span)
    if Stretch.run.is_boundary(beam, span) { shot_lands(beam, loading, :run, span, before) }
    if Stretch.bay.is_boundary(beam, span) { shot_lands(beam, loading, :bay, span, turned) }

    // So neither stretch will miss, whether it was aimed here or further left.
    prove miss_of(beam, loading, :run, span, turned) == whole(0)
    prove miss_of(beam, loading, :bay, span, aimed(beam, loading, :bay, span, turned)) == whole(0)
  }
}

proof fn answer_meets_supports(beam: Beam, loading: Loading, support: Size) {
  spec (left, right) = (arriving(beam, loading, support), leaving(beam, loading, support))

  require support <= beam.spans.size, is_solvable_up_to(beam, beam.spans.size)

  claim meets_support(beam, support, left, right)

  stays_on_course(beam, loading, support)
}
