// Finds where a span's moment or deflection is worst. A caller has a Peak consider the span's
// points, and then search the whole millimeters in each gap between its loads.
import big { Integer }
import ./beam { Beam, Combinations }
import ./effect { Effect }
import ./envelope { Envelope }
import ./points { points_of }
import ./quartic { Quartic }
import ./ratio { Ratio, exact_quotient, lcm }
import ./search { Stretch, Weights }
import ./section { Place, Series, series_at }
import ./solved_span { SolvedSpan }

const millimeters_per_meter = 1000

// `severity` is the value for the highest of a quantity, and its negative for the lowest.
pub data Peak { offset: Ratio, severity: Ratio }

// The worst places so far for one quantity.
pub data Peaks { highest: Peak, lowest: Peak }

pub fn Peaks.at(offset: Ratio, envelope: Envelope) -> Peaks {
  Peaks {
    highest: Peak { offset, severity: envelope.highest.value },
    lowest: Peak { offset, severity: envelope.lowest.value.negated() },
  }
}

// Keeps the worse of the two, or in a tie the one on the left.
pub fn Peak.consider(edit self, other: Peak) {
  is_worse = if other.offset.is_below(@offset) {
    not other.severity.is_below(@severity)
  } else {
    @severity.is_below(other.severity)
  }

  if is_worse { self = other }
}

// The whole millimeters between two places: one at the offset `first`, and `steps` more after it.
pub type Gap { first: Ratio, steps: Integer }

// From each place where the load changes to the next, the curves are polynomials.
pub fn gaps_of(beam: Beam, span: SolvedSpan) -> List<Gap> {
  changes = points_of(beam.spans[span.index], 1)
  var gaps = List<Gap>()
  for index in 1..changes.size {
    gap = Gap.between(span.origin, changes[index - 1].offset, changes[index].offset) else continue
    gaps.push(gap)
  }

  gaps
}

pub fn Gap.series(self, beam: Beam, span: SolvedSpan) -> Series {
  place = Place { span: span.index, offset: @first, side: :left }
  series_at(beam, span.start, place, Ratio(1, millimeters_per_meter))
}

fn Gap.between(origin: Ratio, from: Ratio, to: Ratio) -> Gap? {
  scale = Ratio(millimeters_per_meter)
  first = origin.plus(from).times(scale).floor().add_int(1)
  last = origin.plus(to).times(scale).ceiling().sub_int(1)
  if last.compare(first) < 0 { return none }
  Gap { first: in_meters(first).minus(origin), steps: last.sub(first) }
}

fn in_meters(millimeters: Integer) -> Ratio {
  Ratio { numerator: millimeters, denominator: Integer.from_int(millimeters_per_meter) }
}

// One quantity along a gap. The search is in whole numbers, so the quantity is `stretch` over
// `denominator`.
pub type Curve { first: Ratio, stretch: Stretch, denominator: Integer }

pub fn Gap.curve(self, terms: [Effect; 5]) -> Curve {
  denominator = lcm(terms.map(term => term.denominator))
  Curve { first: @first, stretch: stretch_of(terms, denominator, copy @steps), denominator }
}

pub fn Peaks.search(edit self, curve: Curve, combinations: Combinations) {
  @highest.search(curve, combinations, 1)
  @lowest.search(curve, combinations, -1)
}

// Considers the millimeter at which the quantity times `direction` is highest. The multipliers are
// made whole by a denominator of their own.
pub fn Peak.search(edit self, curve: Curve, combinations: Combinations, direction: Int) {
  denominator = lcm(combinations.flat_map(each => [each.dead.denominator, each.live.denominator]))
  scale = curve.denominator.mul(denominator)
  weightings = combinations.map(combination => Weights {
    dead: combination.dead.scaled(denominator).floor().mul_int(direction),
    live: combination.live.scaled(denominator).floor().mul_int(direction),
  })

  summit = curve.stretch.summit(weightings, @severity.scaled(scale).ceiling()) else return
  @consider(Peak {
    offset: curve.first.plus(in_meters(summit.step)),
    severity: Ratio { numerator: summit.height, denominator: scale },
  })
}

// The terms' numerators, once they're over a denominator that's a multiple of all of theirs.
fn stretch_of(terms: [Effect; 5], denominator: Integer, take last: Integer) -> Stretch {
  var dead = Quartic.zero(), live = List<Quartic>()
  for n, term in terms {
    scale = exact_quotient(denominator, term.denominator)
    dead.terms[n] = term.dead.mul(scale)
    live.grow_to(term.live.size, Quartic.zero())
    for span, part in term.live { live[span].terms[n] = part.mul(scale) }
  }

  Stretch(dead, live, last)
}
