// Finds where a span's moment and deflection are worst, among its points and every whole millimeter
// along the beam. Shear needs no search, as it's straight from each point to the next.
import big { Integer }
import ./analysis { PointResult }
import ./beam { Beam, CombinationSet, Combinations }
import ./effect { Effect }
import ./envelope { Envelope }
import ./points { Point, points_of }
import ./quartic { Quartic }
import ./ratio { Ratio, exact_quotient, lcm }
import ./search { Stretch, Weights }
import ./section { Place, Section, series_at }

const millimeters_per_meter = 1000

// `severity` is the value for the highest of a quantity, and its negative for the lowest.
type Peak { offset: Ratio, severity: Ratio }

// The worst places so far for one quantity.
type Peaks { highest: Peak, lowest: Peak }

// Returns the places of the four peaks, less those that `rows` already has. `origin` is the
// position of the span's left end, and `start` is the section there.
pub fn missing_peaks(
  beam: Beam,
  combinations: CombinationSet,
  span: Size,
  origin: Ratio,
  start: Section,
  rows: [PointResult],
) -> List<Point> {
  var moment = Peaks.among(rows, row => row.moment)
  var deflection = Peaks.among(rows, row => row.deflection)

  // From each place where the load changes to the next, the curves are polynomials.
  changes = points_of(beam.spans[span], 1)
  for index in 1..changes.size {
    gap = Gap.between(origin, changes[index - 1].offset, changes[index].offset) else continue
    place = Place { span, offset: gap.first, side: :left }
    series = series_at(beam, start, place, Ratio(1, millimeters_per_meter))
    moment.search(gap, series.moment, combinations.for_forces)
    deflection.search(gap, series.deflection, combinations.for_deflection)
  }

  var missing = List<Point>()
  for peak in [moment.highest, moment.lowest, deflection.highest, deflection.lowest] {
    is_known = rows.any(row => row.point.offset.equals(peak.offset))
      or missing.any(point => point.offset.equals(peak.offset))
    if not is_known { missing.push(Point { offset: peak.offset, side: :left }) }
  }

  missing
}

fn Peaks.among(rows: [PointResult], envelope_of: fn(PointResult) -> read Envelope) -> Peaks {
  var peaks = Peaks.at(rows[0].point.offset, envelope_of(rows[0]))
  for row in rows[1..] {
    here = Peaks.at(row.point.offset, envelope_of(row))
    peaks.highest.consider(here.highest)
    peaks.lowest.consider(here.lowest)
  }

  peaks
}

fn Peaks.at(offset: Ratio, envelope: Envelope) -> Peaks {
  Peaks {
    highest: Peak { offset, severity: envelope.highest.value },
    lowest: Peak { offset, severity: envelope.lowest.value.negated() },
  }
}

// Keeps the worse of the two, or in a tie the one on the left.
fn Peak.consider(edit self, other: Peak) {
  is_worse = if other.offset.is_below(@offset) {
    not other.severity.is_below(@severity)
  } else {
    @severity.is_below(other.severity)
  }

  if is_worse { self = other }
}

// The whole millimeters between two places: one at the offset `first`, and `steps` more after it.
type Gap { first: Ratio, steps: Integer }

fn Gap.between(origin: Ratio, from: Ratio, to: Ratio) -> Gap? {
  scale = Ratio(millimeters_per_meter)
  first = origin.plus(from).times(scale).floor().add_int(1)
  last = origin.plus(to).times(scale).ceiling().sub_int(1)
  if last.compare(first) < 0 { return none }
  Gap { first: in_meters(first).minus(origin), steps: last.sub(first) }
}

fn in_meters(millimeters: Integer) -> Ratio {
  Ratio { numerator: millimeters, denominator: Integer.from_int(millimeters_per_meter) }
}

// The search is in whole numbers, so the terms are put over one denominator, and the multipliers
// over another.
fn Peaks.search(edit self, gap: Gap, terms: [Effect; 5], combinations: Combinations) {
  term_denominator = lcm(terms.map(term => term.denominator))
  stretch = stretch_of(terms, term_denominator, copy gap.steps)
  denominator = lcm(combinations.flat_map(each => [each.dead.denominator, each.live.denominator]))
  scale = term_denominator.mul(denominator)
  for direction in [1, -1] {
    edit peak = if direction > 0 { @highest } else { @lowest }
    weightings = combinations.map(combination => Weights {
      dead: combination.dead.scaled(denominator).floor().mul_int(direction),
      live: combination.live.scaled(denominator).floor().mul_int(direction),
    })

    summit = stretch.summit(weightings, peak.severity.scaled(scale).ceiling()) else continue
    peak.consider(Peak {
      offset: gap.first.plus(in_meters(summit.step)),
      severity: Ratio { numerator: summit.height, denominator: copy scale },
    })
  }
}

// The terms' numerators, once they're over a denominator that's a multiple of all of theirs.
fn stretch_of(terms: [Effect; 5], denominator: Integer, take last: Integer) -> Stretch {
  var dead = Quartic.zero(), live = List<Quartic>()
  for n, term in terms {
    scale = exact_quotient(denominator, term.denominator)
    dead.terms[n] = term.dead.mul(scale)
    live.grow_to(term.live.size, Quartic.zero())
    for span, part in term.live { live[span].terms[n] = part.mul(scale) }
  }

  Stretch(dead, live, last)
}
