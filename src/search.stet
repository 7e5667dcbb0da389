// Finds the whole step at which an envelope of quartics is highest, without trying every step.
//
// Under any one loading, the curve never rises above its control values. So the envelope of those
// is a ceiling for a whole stretch. The stretch is settled if the ceiling is too low to matter, or
// is met at one of its ends, and is halved otherwise. A level envelope meets its ceiling at once,
// and near a summit just a few stretches of each size are left, so the time goes by the number of
// digits in the length.
import arrays
import big { Integer }
import ./quartic { Quartic, control_scale, zeros }
import ./ratio { exact_quotient }

// A combination's multipliers, as whole numbers.
pub data Weights { dead: Integer, live: Integer }

pub type Weightings = List<Weights> where it.size > 0

// A quantity at the steps from 0 to `last`. Each of the live parts can be present or absent.
pub type Stretch { dead: Quartic, live: List<Quartic>, last: Integer } where not last.negative

pub data Summit { step: Integer, height: Integer }

// Live parts that keep the same sign all along the stretch come and go together in the worst
// arrangement, so they're added up. On a long beam, that soon leaves just two.
pub fn Stretch.new(take dead: Quartic, live: [Quartic], take last: Integer) -> Stretch {
  require not last.negative

  var raising = Quartic.zero(), lowering = Quartic.zero(), crossing = List<Quartic>()
  for part in live {
    controls = part.controls(last)
    if controls.all(control => control.sign() >= 0) {
      raising = raising.plus(part)
    } else if controls.all(control => control.sign() <= 0) {
      lowering = lowering.plus(part)
    } else {
      crossing.push(part)
    }
  }

  crossing.push(raising)
  crossing.push(lowering)
  Stretch { dead, live: crossing, last }
}

// Returns the first step at which the envelope is highest, or none if it stays below `floor`.
pub fn Stretch.summit(self, weightings: Weightings, floor: Integer) -> Summit? {
  ceilings = @ceilings(weightings)
  scale = Integer.from_int(control_scale)
  scaled_floor = floor.mul(scale)
  if ceilings.all(ceiling => ceiling.compare(scaled_floor) < 0) { return none }
  if ceilings.all(ceiling => ceiling.compare(ceilings[0]) <= 0) {
    return Summit { step: Integer.from_int(0), height: exact_quotient(ceilings[0], scale) }
  }

  if ceilings[..4].all(ceiling => ceiling.compare(ceilings[4]) < 0) {
    return Summit { step: @last, height: exact_quotient(ceilings[4], scale) }
  }

  middle = @last.shr(1)
  left = Stretch(copy @dead, @live, middle).summit(weightings, floor)

  // To win, the right half has to beat the left, and not just tie with it.
  origin = middle.add_int(1)
  to_beat = if left is some(summit) { summit.height.add_int(1) } else { floor }
  right = @starting_at(origin).summit(weightings, to_beat) else return left
  Summit { ..right, step: origin.add(right.step) }
}

fn Stretch.starting_at(self, origin: Integer) -> Stretch {
  Stretch(@dead.starting_at(origin), @live.map(part => part.starting_at(origin)), @last.sub(origin))
}

// The highest that each control value can be, over every weighting and every arrangement.
fn Stretch.ceilings(self, weightings: Weightings) -> [Integer; 5] {
  var raising = zeros(), lowering = zeros()
  for part in @live {
    for n, control in part.controls(@last) {
      edit sum = if control.negative { lowering[n] } else { raising[n] }
      sum = sum.add(control)
    }
  }

  dead = @dead.controls(@last)
  arrays.map([0, 1, 2, 3, 4], n => highest(weightings, dead[n], raising[n], lowering[n]))
}

// `raising` is the sum of the live parts that are above zero, and `lowering` of those below.
fn highest(weightings: Weightings, dead: Integer, raising: Integer, lowering: Integer) -> Integer {
  var best = weightings[0].highest(dead, raising, lowering)
  for weights in weightings[1..] {
    next = weights.highest(dead, raising, lowering)
    if next.compare(best) > 0 { best = next }
  }

  best
}

fn Weights.highest(self, dead: Integer, raising: Integer, lowering: Integer) -> Integer {
  @dead.mul(dead).add(@live.mul(if @live.negative { lowering } else { raising }))
}
