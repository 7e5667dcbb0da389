// An independent check of the solver's support forces, by statics alone.
import ./beam { Beam, Combination, Load }
import ./effect { Effect }
import ./envelope { combined_numerator }
import ./ratio { Ratio }

// The net upward force on the beam, and the net counterclockwise moment about its left end.
pub type Balance { pub readonly force: Effect, pub readonly moment: Effect }

// Starts with the loads, and no supports.
pub fn Balance.of_loads(beam: Beam) -> Balance {
  var balance = Balance { force: Effect.zero(), moment: Effect.zero() }
  positions = beam.support_positions()
  for index, span in beam.spans {
    for load in span.dead {
      (weight, center) = resultant(load)
      balance.add_force(Effect.of_dead(weight.negated()), positions[index].plus(center))
    }

    for load in span.live {
      (weight, center) = resultant(load)
      balance.add_force(Effect.of_live(index, weight.negated()), positions[index].plus(center))
    }
  }

  balance
}

// Returns a load's total, and where in its span that acts.
fn resultant(load: Load) -> (Ratio, Ratio) {
  match load {
    :point(force, at) => (force, at)
    :uniform(intensity, from, to) => (intensity.times(to.minus(from)), from.plus(to).over(Ratio(2)))
  }
}

pub fn Balance.add_force(edit self, upward: Effect, position: Ratio) {
  @force = @force.plus(upward)
  @moment = @moment.plus(upward, position)
}

pub fn Balance.add_moment(edit self, counterclockwise: Effect) {
  @moment = @moment.plus(counterclockwise)
}

// True if the dead load balances by itself, and so does each span's live load. Then every
// arrangement does, under any multipliers.
pub fn Balance.is_exact(self) -> Bool {
  claim if result {
    every combination: Combination {
      every loaded: [Bool] {
        combined_numerator(@force, combination, loaded) == 0
          and combined_numerator(@moment, combination, loaded) == 0
      }
    }
  }

  @force.is_zero() and @moment.is_zero()
}
