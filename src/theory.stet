// Linear elastic (Euler-Bernoulli) beam theory, under one loading at a time. This is what the
// claims hold the program to, so it calls none of the program's arithmetic, and no code is built
// from it. The signs are those of section.stet.
part proofs/theory

import ./beam { Beam, Load }
import ./loading { Loading, unloaded }
import ./rational { Rational, whole }
import ./section { Quantity, Side }

// The state of the beam at one cut across it.
pub spec data State { shear: Rational, moment: Rational, slope: Rational, deflection: Rational }

pub spec fn at_rest() -> State {
  State { shear: whole(0), moment: whole(0), slope: whole(0), deflection: whole(0) }
}

pub spec fn State.get(self, quantity: Quantity) -> Rational {
  match quantity {
    :shear => @shear
    :moment => @moment
    :slope => @slope
    :deflection => @deflection
  }
}

// A cut at the distance `x` from the left end of a span, on one side of any point load there.
pub spec data Cut { span: Int, x: Rational, side: Side }

// x^n / n!
pub spec fn power_over_factorial(x: Rational, n: Int) -> Rational {
  if n <= 0 { whole(1) } else { power_over_factorial(x, n - 1).times(x).over(whole(n)) }
}

// Macaulay's bracket, <x - origin>^n / n!, which is zero until the cut is past the origin.
pub spec fn bracket(cut: Cut, origin: Rational, n: Int) -> Rational {
  opaque
  past = cut.x.minus(origin)
  is_past = whole(0).is_below(past) or (past == whole(0) and cut.side == :right)
  if is_past { power_over_factorial(past, n) } else { whole(0) }
}

// The total of the loads to the left of a cut, integrated n times along the span.
pub spec fn integrated(loads: [Load], cut: Cut, n: Int) -> Rational {
  load = loads.last() else return whole(0)
  integrated(loads[..loads.size - 1], cut, n).plus(match load {
    :point(force, at) => force.value().times(bracket(cut, at.value(), n))
    :uniform(intensity, from, to) => intensity.value()
      .times(bracket(cut, from.value(), n + 1).minus(bracket(cut, to.value(), n + 1)))
  })
}

// The same for all that a loading puts on the cut's span.
pub spec fn applied(beam: Beam, loading: Loading, cut: Cut, n: Int) -> Rational {
  opaque
  span = beam.spans.get(cut.span) else return whole(0)
  integrated(span.live, cut, n)
    .times(loading.live_on(cut.span))
    .plus(integrated(span.dead, cut, n).times(loading.dead))
}

// The moment, M + Vx less that of the loads, integrated n times along the span.
pub spec fn bending(beam: Beam, loading: Loading, start: State, cut: Cut, n: Int) -> Rational {
  opaque
  start.moment.times(power_over_factorial(cut.x, n))
    .plus(start.shear.times(power_over_factorial(cut.x, n + 1)))
    .minus(applied(beam, loading, cut, n + 1))
}

// Macaulay's method: the state at a cut, given the state at the start of its span. It integrates
// shear' = -load, moment' = shear, slope' = -moment / EI and deflection' = slope.
pub spec fn state_at(beam: Beam, loading: Loading, start: State, cut: Cut) -> State {
  opaque
  span = beam.spans.get(cut.span) else return start
  curvature_per_moment = whole(-1).over(span.stiffness.value())
  State {
    shear: start.shear.minus(applied(beam, loading, cut, 0)),
    moment: bending(beam, loading, start, cut, 0),
    slope: start.slope.plus(bending(beam, loading, start, cut, 1).times(curvature_per_moment)),
    deflection: start.deflection
      .plus(start.slope.times(cut.x))
      .plus(bending(beam, loading, start, cut, 2).times(curvature_per_moment)),
  }
}

// The state at the end of a span, past all of its loads.
pub spec fn state_at_end(beam: Beam, loading: Loading, span: Int, start: State) -> State {
  opaque
  length = beam.spans.get(span)?.length else return start
  state_at(beam, loading, start, Cut { span, x: length.value(), side: :right })
}

// What a support asks of the states just to its left and its right. Beyond the beam's ends, the
// state is at rest.
pub spec fn meets_support(beam: Beam, support: Int, left: State, right: State) -> Bool {
  kind = beam.supports.get(support) else return false
  is_joint = 0 < support < beam.spans.size
  is_unbroken = left.slope == right.slope and left.deflection == right.deflection
  is_in_place = left.deflection == whole(0) and right.deflection == whole(0)
  (not is_joint or is_unbroken) and match kind {
    :free => left.shear == right.shear and left.moment == right.moment
    :pin | :roller => is_in_place and left.moment == right.moment
    :fixed => is_in_place and left.slope == whole(0) and right.slope == whole(0)
  }
}

// In these three, `starts` has the state at the start of each span.

pub spec fn left_of(beam: Beam, loading: Loading, starts: [State], support: Int) -> State {
  start = starts.get(support - 1) else return at_rest()
  state_at_end(beam, loading, support - 1, start)
}

pub spec fn right_of(starts: [State], support: Int) -> State { starts.get(support) else at_rest() }

pub spec fn is_solution(beam: Beam, loading: Loading, starts: [State]) -> Bool {
  starts.size == beam.spans.size and every support in 0..=beam.spans.size {
    meets_support(beam, support, left_of(beam, loading, starts, support), right_of(starts, support))
  }
}

// Something that can be read off a solution. A support's force is upward, and its moment is
// counterclockwise.
pub spec type Gauge = inside(Cut, Quantity) | support_force(Int) | support_moment(Int)

pub spec fn reading(beam: Beam, loading: Loading, starts: [State], gauge: Gauge) -> Rational {
  opaque
  match gauge {
    :inside(cut, quantity) => state_at(beam, loading, right_of(starts, cut.span), cut).get(quantity)
    :support_force(support) =>
      right_of(starts, support).shear.minus(left_of(beam, loading, starts, support).shear)
    :support_moment(support) =>
      left_of(beam, loading, starts, support).moment.minus(right_of(starts, support).moment)
  }
}

// A support's distance from the beam's left end.
pub spec fn position_of(beam: Beam, support: Int) -> Rational {
  span = beam.spans.get(support - 1) else return whole(0)
  position_of(beam, support - 1).plus(span.length.value())
}
