// Why shooting meets the supports' conditions. The spec functions follow the solver's steps for
// one loading, and the lemmas show that a miss is linear in the unknown, so the shot lands.
part of solver

spec fn with_value(state: State, quantity: Quantity, value: Rational) -> State {
  match quantity {
    :shear => State { ..state, shear: value }
    :moment => State { ..state, moment: value }
    :slope => State { ..state, slope: value }
    :deflection => State { ..state, deflection: value }
  }
}

// A run's trials solve bays, but not the other way around.
spec fn depth(segment: Segment) -> Int {
  if segment == :run { 3 } else { 0 }
}

spec fn miss_of(
  beam: Beam,
  loading: Loading,
  segment: Segment,
  span: Size,
  trial: State,
) -> Rational {
  opaque

  decreases (depth(segment), beam.spans.size - span)

  if span >= beam.spans.size { return whole(0) }
  start = if segment == :run { aimed(beam, loading, :bay, span, trial) } else { trial }
  end = state_at_end(beam, loading, span, start)
  if segment.is_boundary(beam, span + 1) {
    end.get(segment.vanishing(beam, span + 1))
  } else {
    miss_of(beam, loading, segment, span + 1, end)
  }
}

spec fn unit_change(beam: Beam, segment: Segment, span: Size) -> State {
  with_value(at_rest(), segment.unknown(beam, span), whole(1))
}

// How much the miss grows for each unit of the unknown.
spec fn rate_of(beam: Beam, segment: Segment, span: Size) -> Rational {
  opaque

  decreases (depth(segment) + 1, 0)

  miss_of(beam, unloaded(), segment, span, unit_change(beam, segment, span))
}

spec fn aimed(beam: Beam, loading: Loading, segment: Segment, span: Size, known: State) -> State {
  opaque

  decreases (depth(segment) + 2, 0)

  if not segment.is_boundary(beam, span) { return known }
  unknown = segment.unknown(beam, span)
  from_zero = miss_of(beam, loading, segment, span, with_value(known, unknown, whole(0)))
  with_value(known, unknown, from_zero.times(whole(-1).over(rate_of(beam, segment, span))))
}

proof fn miss_is_linear(
  beam: Beam,
  loading: Loading,
  segment: Segment,
  span: Size,
  trial: State,
  change: State,
  t: Rational,
) {
  require span < beam.spans.size
  decreases (depth(segment), beam.spans.size - span)
  claim miss_of(beam, loading, segment, span, trial.plus(change, t))
    == miss_of(beam, loading, segment, span, trial)
      .plus(miss_of(beam, unloaded(), segment, span, change).times(t))

  if segment == :run { aim_is_linear(beam, loading, :bay, span, trial, change, t) }
  start = if segment == :run { aimed(beam, loading, :bay, span, trial) } else { trial }
  moved = if segment == :run { aimed(beam, unloaded(), :bay, span, change) } else { change }
  theory.span_is_linear(beam, loading, span, start, moved, t)
  if not segment.is_boundary(beam, span + 1) {
    end = state_at_end(beam, loading, span, start)
    miss_is_linear(
      beam,
      loading,
      segment,
      span + 1,
      end,
      state_at_end(beam, unloaded(), span, moved),
      t,
    )
  }
}

proof fn aim_is_linear(
  beam: Beam,
  loading: Loading,
  segment: Segment,
  span: Size,
  known: State,
  change: State,
  t: Rational,
) {
  require span < beam.spans.size
  decreases (depth(segment) + 2, 0)
  claim aimed(beam, loading, segment, span, known.plus(change, t))
    == aimed(beam, loading, segment, span, known)
      .plus(aimed(beam, unloaded(), segment, span, change), t)

  unfold aimed(beam, loading, segment, span, known.plus(change, t))
  unfold aimed(beam, loading, segment, span, known)
  unfold aimed(beam, unloaded(), segment, span, change)
  unknown = segment.unknown(beam, span)
  (trial, moved) = (with_value(known, unknown, whole(0)), with_value(change, unknown, whole(0)))
  rational.zero_and_one(t)
  rational.zero_and_one(whole(0))
  prove with_value(known.plus(change, t), unknown, whole(0)) == trial.plus(moved, t)
  miss_is_linear(beam, loading, segment, span, trial, moved, t)
  rational.linear_multiple(
    miss_of(beam, loading, segment, span, trial),
    miss_of(beam, unloaded(), segment, span, moved),
    whole(-1).over(rate_of(beam, segment, span)),
    t,
  )
}

proof fn unknown_is_a_change(state: State, unknown: Quantity, t: Rational) {
  claim with_value(state, unknown, t)
    == with_value(state, unknown, whole(0)).plus(with_value(at_rest(), unknown, whole(1)), t)

  rational.zero_and_one(t)
  rational.zero_and_one(state.shear)
  rational.zero_and_one(state.moment)
  rational.zero_and_one(state.slope)
  rational.zero_and_one(state.deflection)
}

// A trial with the unknown set to t misses by rate × t more than one with it set to zero.
proof fn miss_of_trial(
  beam: Beam,
  loading: Loading,
  segment: Segment,
  span: Size,
  known: State,
  t: Rational,
) {
  spec unknown = segment.unknown(beam, span)

  require span < beam.spans.size

  claim miss_of(beam, loading, segment, span, with_value(known, unknown, t))
    == miss_of(beam, loading, segment, span, with_value(known, unknown, whole(0)))
      .plus(rate_of(beam, segment, span).times(t))

  unknown_is_a_change(known, unknown, t)
  trial = with_value(known, unknown, whole(0))
  miss_is_linear(beam, loading, segment, span, trial, unit_change(beam, segment, span), t)
}

// The code finds the rate from the dead load's two misses.
proof fn rate_from_trials(beam: Beam, segment: Segment, span: Size, known: State) {
  spec unknown = segment.unknown(beam, span)
  spec from_zero = miss_of(beam, dead_alone(), segment, span, with_value(known, unknown, whole(0)))
  spec from_one = miss_of(beam, dead_alone(), segment, span, with_value(known, unknown, whole(1)))

  require span < beam.spans.size

  claim from_one.minus(from_zero) == rate_of(beam, segment, span)

  rate = rate_of(beam, segment, span)
  miss_of_trial(beam, dead_alone(), segment, span, known, whole(1))
  rational.zero_and_one(rate)
  rational.difference_undoes_sum(from_zero, rate)
}

spec fn can_aim(beam: Beam, segment: Segment, span: Size) -> Bool {
  if segment.is_boundary(beam, span) { rate_of(beam, segment, span) != whole(0) }
}

proof fn shot_lands(beam: Beam, loading: Loading, segment: Segment, span: Size, known: State) {
  require span < beam.spans.size, segment.is_boundary(beam, span), can_aim(beam, segment, span)
  claim miss_of(beam, loading, segment, span, aimed(beam, loading, segment, span, known))
    == whole(0)

  trial = with_value(known, segment.unknown(beam, span), whole(0))
  (from_zero, rate) = (miss_of(beam, loading, segment, span, trial), rate_of(beam, segment, span))
  miss_of_trial(beam, loading, segment, span, known, from_zero.times(whole(-1).over(rate)))
  rational.line_has_root(from_zero, rate)
}

// What's true of the state that arrives at a support: a segment that ends there hasn't missed, and
// one that goes on won't.
spec fn is_on_course(
  beam: Beam,
  loading: Loading,
  segment: Segment,
  support: Size,
  state: State,
) -> Bool {
  if segment.is_boundary(beam, support) {
    state.get(segment.vanishing(beam, support)) == whole(0)
  } else {
    miss_of(beam, loading, segment, support, state) == whole(0)
  }
}

proof fn stays_on_course(beam: Beam, loading: Loading, support: Size) {
  spec state = arriving(beam, loading, support)

  require support <= beam.spans.size, is_solvable_up_to(beam, support)
  decreases support

  claim is_on_course(beam, loading, :run, support, state)
  claim is_on_course(beam, loading, :bay, support, state)

  if support > 0 {
    span = support - 1
    stays_on_course(beam, loading, span)
    before = arriving(beam, loading, span)
    turned = aimed(beam, loading, :run, span, before)
    prove is_solvable_at(beam, span)
    if Segment.run.is_boundary(beam, span) { shot_lands(beam, loading, :run, span, before) }
    if Segment.bay.is_boundary(beam, span) { shot_lands(beam, loading, :bay, span, turned) }

    // So neither segment will miss, whether it was aimed here or further left.
    prove miss_of(beam, loading, :run, span, turned) == whole(0)
    prove miss_of(beam, loading, :bay, span, aimed(beam, loading, :bay, span, turned)) == whole(0)
  }
}

proof fn answer_meets_supports(beam: Beam, loading: Loading, support: Size) {
  spec (left, right) = (arriving(beam, loading, support), leaving(beam, loading, support))

  require support <= beam.spans.size, is_solvable_up_to(beam, beam.spans.size)

  claim meets_support(beam, support, left, right)

  stays_on_course(beam, loading, support)
}
