// What it means for the support forces to balance the loads, for claims. It needs no beam theory:
// each load counts as its total, acting at its center.
import ./beam { Beam, Load }
import ./loading { Loading }
import ./rational { Rational, whole }
import ./theory { State, position_of, reading }

// The net upward force on the beam, and the net counterclockwise moment about its left end.
pub spec data Net { force: Rational, moment: Rational }

pub spec fn no_net() -> Net { Net { force: whole(0), moment: whole(0) } }

pub spec fn Net.with_force(self, upward: Rational, position: Rational) -> Net {
  Net { force: @force.plus(upward), moment: @moment.plus(upward.times(position)) }
}

pub spec fn Net.with_moment(self, counterclockwise: Rational) -> Net {
  Net { ..self, moment: @moment.plus(counterclockwise) }
}

pub spec fn weight_of(load: Load) -> Rational {
  match load {
    :point(force, _) => force.value()
    :uniform(intensity, from, to) => intensity.value().times(to.value().minus(from.value()))
  }
}

pub spec fn center_of(load: Load) -> Rational {
  match load {
    :point(_, at) => at.value()
    :uniform(_, from, to) => from.value().plus(to.value()).over(whole(2))
  }
}

// `origin` is the position of the left end of the loads' span.
pub spec fn Net.with_loads(self, loads: [Load], multiplier: Rational, origin: Rational) -> Net {
  load = loads.last() else return self
  @with_loads(loads[..loads.size - 1], multiplier, origin)
    .with_force(weight_of(load).negated().times(multiplier), origin.plus(center_of(load)))
}

// The loads on the first `count` spans.
pub spec fn net_of_loads(beam: Beam, loading: Loading, count: Int) -> Net {
  span = beam.spans.get(count - 1) else return no_net()
  origin = position_of(beam, count - 1)
  net_of_loads(beam, loading, count - 1)
    .with_loads(span.dead, loading.dead, origin)
    .with_loads(span.live, loading.live_on(count - 1), origin)
}

// All the loads, and what the first `count` supports supply in the solution `starts`.
pub spec fn net_with_supports(beam: Beam, loading: Loading, starts: [State], count: Int) -> Net {
  support = count - 1
  kind = beam.supports.get(support) else return net_of_loads(beam, loading, beam.spans.size)
  before = net_with_supports(beam, loading, starts, support)
  force = reading(beam, loading, starts, :support_force(support))
  match kind {
    :free => before
    :pin | :roller => before.with_force(force, position_of(beam, support))
    :fixed => before.with_force(force, position_of(beam, support))
      .with_moment(reading(beam, loading, starts, :support_moment(support)))
  }
}

pub spec fn is_balanced(beam: Beam, loading: Loading, starts: [State]) -> Bool {
  net_with_supports(beam, loading, starts, beam.supports.size) == no_net()
}
