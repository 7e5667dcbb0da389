// An independent check of the solver's support forces, by statics alone.
import ./beam { Beam, Load }
import ./effect { Effect }
import ./loading { Loading }
import ./ratio { Ratio }
import ./rational
import ./statics { Net, center_of, net_of_loads, no_net, weight_of }

// The net upward force on the beam, and the net counterclockwise moment about its left end.
pub type Balance { pub readonly force: Effect, pub readonly moment: Effect }

pub spec fn Balance.under(self, loading: Loading) -> Net {
  Net { force: @force.under(loading), moment: @moment.under(loading) }
}

// Starts with the loads, and no supports.
pub fn Balance.of_loads(beam: Beam) -> Balance {
  claim every loading: Loading {
    result.under(loading) == net_of_loads(beam, loading, beam.spans.size)
  }

  var balance = Balance { force: Effect.zero(), moment: Effect.zero() }
  positions = beam.support_positions()
  for index, span in beam.spans {
    // The balance holds the loads of the spans before this one.
    invariant every loading: Loading {
      balance.under(loading) == net_of_loads(beam, loading, index)
    }

    origin = positions[index]
    spec before_dead = balance
    for done, load in span.dead {
      invariant every loading: Loading {
        balance.under(loading)
          == before_dead.under(loading).with_loads(span.dead[..done], loading.dead, origin.value())
      }

      (weight, center) = resultant(load)
      balance.add_force(Effect.of_dead(weight.negated()), origin.plus(center))
    }

    spec before_live = balance
    for done, load in span.live {
      invariant every loading: Loading {
        balance.under(loading) == before_live.under(loading)
          .with_loads(span.live[..done], loading.live_on(index), origin.value())
      }

      (weight, center) = resultant(load)
      balance.add_force(Effect.of_live(index, weight.negated()), origin.plus(center))
    }
  }

  balance
}

// Returns a load's total, and where in its span that acts.
fn resultant(load: Load) -> (Ratio, Ratio) {
  claim result.0.value() == weight_of(load) and result.1.value() == center_of(load)

  match load {
    :point(force, at) => (force, at)
    :uniform(intensity, from, to) => (intensity.times(to.minus(from)), from.plus(to).over(Ratio(2)))
  }
}

pub fn Balance.add_force(edit self, upward: Effect, position: Ratio) {
  claim every loading: Loading {
    @under(loading) == (old self).under(loading).with_force(upward.under(loading), position.value())
  } by {
    rational.zero_and_one(upward.under(loading))
  }

  @force = @force.plus(upward)
  @moment = @moment.plus(upward, position)
}

pub fn Balance.add_moment(edit self, counterclockwise: Effect) {
  claim every loading: Loading {
    @under(loading) == (old self).under(loading).with_moment(counterclockwise.under(loading))
  } by {
    rational.zero_and_one(counterclockwise.under(loading))
  }

  @moment = @moment.plus(counterclockwise)
}

// True if the dead load balances by itself, and so does each span's live load. Then every
// arrangement does, under any multipliers.
pub fn Balance.is_exact(self) -> Bool {
  claim if result {
    every loading: Loading { @under(loading) == no_net() }
  }

  // It passes whenever no part is left over.
  claim result == (@force.has_no_parts() and @moment.has_no_parts())

  @force.is_zero() and @moment.is_zero()
}
