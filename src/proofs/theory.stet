// Superposition along one span, which is why two trials are enough for the solver.
part of theory

// self + change × t
pub spec fn State.plus(self, change: State, t: Rational) -> State {
  State {
    shear: @shear.plus(change.shear.times(t)),
    moment: @moment.plus(change.moment.times(t)),
    slope: @slope.plus(change.slope.times(t)),
    deflection: @deflection.plus(change.deflection.times(t)),
  }
}

proof fn nothing_is_applied(beam: Beam, cut: Cut, n: Int) {
  claim applied(beam, unloaded(), cut, n) == whole(0)

  if beam.spans.get(cut.span) is some(span) {
    rational.zero_and_one(integrated(span.live, cut, n))
    rational.zero_and_one(integrated(span.dead, cut, n))
    rational.zero_and_one(whole(0))
  }
}

// Taking a load away from a + h × t only changes a.
proof fn load_is_constant(a: Rational, h: Rational, load: Rational, t: Rational) {
  claim a.plus(h.times(t)).minus(load) == a.minus(load).plus(h.minus(whole(0)).times(t))

  rational.linear_sum(a, h, load.negated(), whole(0), t)
  rational.zero_and_one(t)
  rational.zero_and_one(load.negated())
}

proof fn bending_is_linear(
  beam: Beam,
  loading: Loading,
  start: State,
  change: State,
  t: Rational,
  cut: Cut,
  n: Int,
) {
  claim bending(beam, loading, start.plus(change, t), cut, n)
    == bending(beam, loading, start, cut, n)
      .plus(bending(beam, unloaded(), change, cut, n).times(t))

  (p, q) = (power_over_factorial(cut.x, n), power_over_factorial(cut.x, n + 1))
  nothing_is_applied(beam, cut, n + 1)
  rational.linear_multiple(start.moment, change.moment, p, t)
  rational.linear_terms(
    start.moment.times(p),
    change.moment.times(p),
    start.shear,
    change.shear,
    q,
    t,
  )
  load_is_constant(
    start.moment.times(p).plus(start.shear.times(q)),
    change.moment.times(p).plus(change.shear.times(q)),
    applied(beam, loading, cut, n + 1),
    t,
  )
}

pub proof fn span_is_linear(
  beam: Beam,
  loading: Loading,
  span: Int,
  start: State,
  change: State,
  t: Rational,
) {
  require 0 <= span < beam.spans.size
  claim state_at_end(beam, loading, span, start.plus(change, t))
    == state_at_end(beam, loading, span, start)
      .plus(state_at_end(beam, unloaded(), span, change), t)

  x = beam.spans[span].length.value()
  cut = Cut { span, x, side: :right }
  curvature = whole(-1).over(beam.spans[span].stiffness.value())
  nothing_is_applied(beam, cut, 0)
  load_is_constant(start.shear, change.shear, applied(beam, loading, cut, 0), t)
  bending_is_linear(beam, loading, start, change, t, cut, 0)
  bending_is_linear(beam, loading, start, change, t, cut, 1)
  bending_is_linear(beam, loading, start, change, t, cut, 2)
  rational.linear_terms(
    start.slope,
    change.slope,
    bending(beam, loading, start, cut, 1),
    bending(beam, unloaded(), change, cut, 1),
    curvature,
    t,
  )
  rational.linear_terms(start.deflection, change.deflection, start.slope, change.slope, x, t)
  rational.linear_terms(
    start.deflection.plus(start.slope.times(x)),
    change.deflection.plus(change.slope.times(x)),
    bending(beam, loading, start, cut, 2),
    bending(beam, unloaded(), change, cut, 2),
    curvature,
    t,
  )
}
