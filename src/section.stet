// Euler-Bernoulli beam theory along one span: from the state at its left end, the state anywhere.
//
// Loads and deflection are positive downward, and moment is positive when it sags the beam. So
// shear' = -load, moment' = shear, slope' = -moment / EI and deflection' = slope.
import ./beam { Beam, Load }
import ./effect { Effect }
import ./loading { Loading }
import ./ratio { Ratio }
import ./rational
import ./theory { Cut, State }

// The state of the beam at one cut across it.
pub data Section {
  shear: Effect = Effect.zero(),
  moment: Effect = Effect.zero(),
  slope: Effect = Effect.zero(),
  deflection: Effect = Effect.zero(),
}

pub spec fn Section.under(self, loading: Loading) -> State {
  State {
    shear: @shear.under(loading),
    moment: @moment.under(loading),
    slope: @slope.under(loading),
    deflection: @deflection.under(loading),
  }
}

pub type Quantity = shear | moment | slope | deflection

pub fn Section.get(self, quantity: Quantity) -> edit Effect {
  match quantity {
    :shear => @shear
    :moment => @moment
    :slope => @slope
    :deflection => @deflection
  }
}

pub fn Section.reduced(self) -> Section {
  claim every loading: Loading { result.under(loading) == @under(loading) }

  Section {
    shear: @shear.reduced(),
    moment: @moment.reduced(),
    slope: @slope.reduced(),
    deflection: @deflection.reduced(),
  }
}

// Shear jumps at a point load, so a place says on which side of such a load it is.
pub type Side = left | right

// `offset` is the distance from the left end of the span.
pub data Place { span: Size, offset: Ratio, side: Side }

pub spec fn Place.cut(self) -> Cut { Cut { span: @span, x: @offset.value(), side: @side } }

// Returns a quantity at a place, given the section at the start of its span.
pub fn value_at(beam: Beam, start: Section, place: Place, quantity: Quantity) -> Effect {
  claim every loading: Loading {
    result.under(loading)
      == theory.state_at(beam, loading, start.under(loading), place.cut()).get(quantity)
  }

  x = place.offset
  curvature_per_moment = Ratio(-1).over(beam.spans[place.span].stiffness)
  match quantity {
    :shear => start.shear.minus(load_integral(beam, place, 0))
    :moment => moment_integral(beam, start, place, 0)
    :slope => start.slope.plus(moment_integral(beam, start, place, 1), curvature_per_moment)
    :deflection => start.deflection
      .plus(start.slope, x)
      .plus(moment_integral(beam, start, place, 2), curvature_per_moment)
  }
}

// Returns the section at the end of a span, past all of its loads.
pub fn cross_span(beam: Beam, span: Size, start: Section) -> Section {
  claim every loading: Loading {
    result.under(loading) == theory.state_at_end(beam, loading, span, start.under(loading))
  }

  end = Place { span, offset: beam.spans[span].length, side: :right }
  Section {
    shear: value_at(beam, start, end, :shear),
    moment: value_at(beam, start, end, :moment),
    slope: value_at(beam, start, end, :slope),
    deflection: value_at(beam, start, end, :deflection),
  }
}

// The moment and the deflection after t steps to the right of a place, as the coefficients of t^0
// to t^4. They hold until the load changes.
pub data Series { moment: [Effect; 5], deflection: [Effect; 5] }

// Taylor's series, at a place where the load doesn't change.
pub fn series_at(beam: Beam, start: Section, place: Place, step: Ratio) -> Series {
  span = beam.spans[place.span]
  moment = value_at(beam, start, place, :moment)
  shear = value_at(beam, start, place, :shear)
  load = Effect.of_live(place.span, intensity_at(span.live, place.offset))
    .plus(Effect.of_dead(intensity_at(span.dead, place.offset)))

  Series {
    moment: [
      moment,
      shear.times(step),
      load.times(power_term(step, 2).negated()),
      Effect.zero(),
      Effect.zero(),
    ],
    deflection: [
      value_at(beam, start, place, :deflection),
      value_at(beam, start, place, :slope).times(step),
      moment.times(power_term(step, 2).over(span.stiffness).negated()),
      shear.times(power_term(step, 3).over(span.stiffness).negated()),
      load.times(power_term(step, 4).over(span.stiffness)),
    ],
  }
}

fn intensity_at(loads: [Load], offset: Ratio) -> Ratio {
  var sum = Ratio(0)
  for load in loads {
    :uniform(intensity, from, to) = load else continue
    if from.is_below(offset) and offset.is_below(to) { sum = sum.plus(intensity) }
  }

  sum
}

// The moment, integrated `times` times from the start of the span.
fn moment_integral(beam: Beam, start: Section, place: Place, times: Size) -> Effect {
  claim every loading: Loading {
    result.under(loading) == theory.bending(beam, loading, start.under(loading), place.cut(), times)
  }

  start.moment.times(power_term(place.offset, times))
    .plus(start.shear, power_term(place.offset, times + 1))
    .minus(load_integral(beam, place, times + 1))
}

// The load between the start of the span and the place, integrated `times` times. So 0 gives its
// total, and 1 its moment about the place.
fn load_integral(beam: Beam, place: Place, times: Size) -> Effect {
  claim every loading: Loading {
    result.under(loading) == theory.applied(beam, loading, place.cut(), times)
  } by {
    dead = theory.integrated(beam.spans[place.span].dead, place.cut(), times)
    rational.zero_and_one(dead.times(loading.dead))
  }

  span = beam.spans[place.span]
  Effect.of_live(place.span, sum_of_integrals(span.live, place, times))
    .plus(Effect.of_dead(sum_of_integrals(span.dead, place, times)))
}

fn sum_of_integrals(loads: [Load], place: Place, times: Size) -> Ratio {
  claim result.value() == theory.integrated(loads, place.cut(), times)

  var sum = Ratio(0)
  for done, load in loads {
    invariant sum.value() == theory.integrated(loads[..done], place.cut(), times)

    sum = sum.plus(match load {
      :point(force, at) => force.times(macaulay_term(place, at, times))
      :uniform(intensity, from, to) => intensity.times(
        macaulay_term(place, from, times + 1).minus(macaulay_term(place, to, times + 1))
      )
    })
  }

  sum
}

// Macaulay's bracket: the power term of the distance past `origin`, and zero before it.
fn macaulay_term(place: Place, origin: Ratio, power: Size) -> Ratio {
  claim result.value() == theory.bracket(place.cut(), origin.value(), power)

  distance = place.offset.minus(origin)
  is_past = distance.sign() > 0 or (distance.sign() == 0 and place.side == :right)
  if is_past { power_term(distance, power) } else { Ratio(0) }
}

// Returns x^power / power!, which is 1 integrated that many times.
fn power_term(x: Ratio, power: Size) -> Ratio {
  claim result.value() == theory.power_over_factorial(x.value(), power)

  var term = Ratio(1)
  for done in 0..power {
    invariant term.value() == theory.power_over_factorial(x.value(), done)

    term = term.times(x).over(Ratio(done + 1))
  }

  term
}
