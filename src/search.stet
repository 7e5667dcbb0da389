// Finds the whole step at which an envelope of quartics is highest, without trying every step.
//
// Under any one loading, the curve never rises above its control values. So the envelope of those
// is a ceiling for a whole stretch. The stretch is settled if the ceiling is too low to matter, or
// is met at one of its ends, and is halved otherwise. A level envelope meets its ceiling at once,
// and near a summit just a few stretches of each size are left, so the time goes by the number of
// digits in the length.
part proofs/search

import big { Integer }
import ./quartic { AnyStep, Mean, Quartic, control_scale, zeros }
import ./ratio { exact_quotient }

// A combination's multipliers, as whole numbers.
pub data Weights { dead: Integer, live: Integer }

pub type Weightings = List<Weights> where it.size > 0

// A quantity at the steps from 0 to `last`. Each of the live parts can be present or absent.
pub type Stretch { dead: Quartic, live: List<Quartic>, last: Integer } where not last.negative

pub data Summit { step: Integer, height: Integer }

// The envelope's value at a step: the highest of any weighting, with the live parts that raise it.
pub spec fn Stretch.height(self, weightings: [Weights], t: Int) -> Int {
  opaque
  highest_of(weightings, @dead.at(t), live_sum(@live, 1, t), live_sum(@live, -1, t))
}

// No weighting and no arrangement of the live parts goes above that.
pub proof fn nothing_is_higher(stretch: Stretch, weightings: [Weights], loaded: [Bool], t: Int) {
  claim every weights in weightings {
    weights.dead.value() * stretch.dead.at(t)
        + weights.live.value() * loaded_sum(stretch.live, loaded, t)
      <= stretch.height(weightings, t)
  } by {
    loaded_sum_is_between(stretch.live, loaded, t)
    highest_is_highest(
      weightings,
      stretch.dead.at(t),
      live_sum(stretch.live, 1, t),
      live_sum(stretch.live, -1, t),
    )
  }
}

// Live parts that keep the same sign all along the stretch come and go together in the worst
// arrangement, so they're added up. On a long beam, that soon leaves just two.
pub fn Stretch.new(take dead: Quartic, live: [Quartic], take last: Integer) -> Stretch {
  require not last.negative
  claim result.dead == old dead, result.last == old last
  claim every t in 0..=result.last.value() {
    live_sum(result.live, 1, t) == live_sum(live, 1, t)
      and live_sum(result.live, -1, t) == live_sum(live, -1, t)
  }

  var raising = Quartic.zero(), lowering = Quartic.zero(), crossing = List<Quartic>()
  for done, part in live {
    invariant every t in 0..=last.value() {
      is_merged(live[..done], crossing, raising, lowering, t)
    }

    controls = part.controls(last)
    prove every t in 0..=last.value() {
      (if controls.all(control => control.sign() >= 0) { part.at(t) >= 0 })
        and (if controls.all(control => control.sign() <= 0) { part.at(t) <= 0 })
    } by {
      quartic.keeps_sign(part, last.value(), t)
    }

    if controls.all(control => control.sign() >= 0) {
      raising = raising.plus(part)
    } else if controls.all(control => control.sign() <= 0) {
      lowering = lowering.plus(part)
    } else {
      crossing.push(part)
    }
  }

  crossing.push(raising)
  crossing.push(lowering)
  Stretch { dead, live: crossing, last }
}

pub spec fn Summit.is_first_highest(self, stretch: Stretch, weightings: [Weights]) -> Bool {
  (step, height) = (@step.value(), @height.value())
  0 <= step <= stretch.last.value()
    and stretch.height(weightings, step) == height
    and every t in 0..=stretch.last.value() {
      stretch.height(weightings, t) < height
        or (t >= step and stretch.height(weightings, t) == height)
    }
}

// Returns the first step at which the envelope is highest, or none if it stays below `floor`.
pub fn Stretch.summit(self, weightings: Weightings, floor: Integer) -> Summit? {
  claim if result is none {
    every t in 0..=@last.value() { @height(weightings, t) < floor.value() }
  }

  claim if result is some(summit) {
    summit.height.value() >= floor.value() and summit.is_first_highest(self, weightings)
  }

  ceilings = @ceilings(weightings)

  // Each of the three ways to settle the stretch puts a limit on every step.
  proof ends_meet_ceilings(self, weightings)
  proof stays_under(self, weightings, control_scale * floor.value() - 1)
  proof stays_under(self, weightings, ceilings[0].value())
  proof stays_under(self, weightings, ceilings[4].value())

  scale = Integer.from_int(control_scale)
  scaled_floor = floor.mul(scale)
  if ceilings.all(ceiling => ceiling.compare(scaled_floor) < 0) { return none }
  if ceilings.all(ceiling => ceiling.compare(ceilings[0]) <= 0) {
    return Summit { step: Integer.from_int(0), height: exact_quotient(ceilings[0], scale) }
  }

  if ceilings[..4].all(ceiling => ceiling.compare(ceilings[4]) < 0) {
    return Summit { step: @last, height: exact_quotient(ceilings[4], scale) }
  }

  middle = @last.shr(1)
  left = @up_to(middle).summit(weightings, floor)

  // To win, the right half has to beat the left, and not just tie with it.
  origin = middle.add_int(1)
  to_beat = if left is some(summit) { summit.height.add_int(1) } else { floor }
  right = @starting_at(origin).summit(weightings, to_beat) else return left
  Summit { ..right, step: origin.add(right.step) }
}

fn Stretch.up_to(self, last: Integer) -> Stretch {
  require not last.negative
  claim result.last == last
  claim every weightings: [Weights] {
    every t in 0..=last.value() { result.height(weightings, t) == @height(weightings, t) }
  }

  Stretch(@dead, @live, last)
}

fn Stretch.starting_at(self, origin: Integer) -> Stretch {
  claim result.last.value() == @last.value() - origin.value()
  claim every weightings: [Weights] {
    every t in origin.value()..=@last.value() {
      result.height(weightings, t - origin.value()) == @height(weightings, t)
    }
  }

  live = @live.map(part => part.starting_at(origin))
  prove every t in origin.value()..=@last.value() {
    live_sum(live, 1, t - origin.value()) == live_sum(@live, 1, t)
      and live_sum(live, -1, t - origin.value()) == live_sum(@live, -1, t)
  }

  Stretch(@dead.starting_at(origin), live, @last.sub(origin))
}

// The highest that each control value can be, over every weighting and every arrangement.
fn Stretch.ceilings(self, weightings: Weightings) -> [Integer; 5] {
  claim every n in 0..5 { result[n].value() == @ceiling(weightings, n) }

  var raising = zeros(), lowering = zeros()
  for done, part in @live {
    invariant every n in 0..5 {
      raising[n].value() == control_sum(@live[..done], 1, @last.value(), n)
        and lowering[n].value() == control_sum(@live[..done], -1, @last.value(), n)
    }

    for n, control in part.controls(@last) {
      edit sum = if control.negative { lowering[n] } else { raising[n] }
      sum = sum.add(control)
    }
  }

  dead = @dead.controls(@last)
  var ceilings = zeros()
  for n in 0..5 {
    ceilings[n] = highest(weightings, dead[n], raising[n], lowering[n])
  }

  ceilings
}

// `raising` is the sum of the live parts that are above zero, and `lowering` of those below.
fn highest(weightings: Weightings, dead: Integer, raising: Integer, lowering: Integer) -> Integer {
  claim result.value() == highest_of(weightings, dead.value(), raising.value(), lowering.value())

  var best = weightings[0].highest(dead, raising, lowering)
  for index in 1..weightings.size {
    invariant best.value()
      == highest_of(weightings[..index], dead.value(), raising.value(), lowering.value())

    next = weightings[index].highest(dead, raising, lowering)
    if next.compare(best) > 0 { best = next }
  }

  best
}

fn Weights.highest(self, dead: Integer, raising: Integer, lowering: Integer) -> Integer {
  @dead.mul(dead).add(@live.mul(if @live.negative { lowering } else { raising }))
}
