// Finds the section at each end of every span, by shooting from left to right.
//
// A *bay* reaches from one support that stops deflection to the next, and a *run* from one that
// stops rotation to the next. The beam's ends bound both. Each has one unknown at its left end, and
// one quantity that must be zero at its right end:
//
//          held at the left   not held     held at the right   not held
//   bay    shear              deflection   deflection          shear
//   run    moment             slope        slope               moment
//
// Two trials find an unknown, since everything is linear. A run is made of whole bays, so each of
// its trials solves them in turn. In floats, shooting would lose all its digits within a few dozen
// spans, so it depends on the arithmetic being exact.
import ./beam { Beam }
import ./effect { Effect }
import ./ratio { Ratio }
import ./section { Quantity, Section, cross_span }
import ./supports { Support }

// Calls `visit` with each span's index and the sections at its start and end, from left to right.
// They aren't returned together, as those of a long beam would take gigabytes.
pub fn solve(beam: Beam, visit: fn(Size, Section, Section)) {
  whole = Stretch { left: 0, right: beam.spans.size }
  var arriving = Section {}
  for run in whole.split(beam, support => support.stops_rotation) {
    unknown: Quantity = if beam.supports[run.left].stops_rotation { :moment } else { :slope }
    vanishing: Quantity = if beam.supports[run.right].stops_rotation { :slope } else { :moment }
    start =
      shoot(arriving, unknown, vanishing, trial => cross_run(beam, run, trial, (_, _, _) => {}))
    arriving = cross_run(beam, run, start, visit)
  }
}

// The spans between two supports.
type Stretch { left: Size, right: Size }

fn Stretch.split(self, beam: Beam, is_boundary: fn(Support) -> Bool) -> List<Stretch> {
  var pieces = List<Stretch>(), left = @left
  for right in @left + 1..=@right {
    if right == @right or is_boundary(beam.supports[right]) {
      pieces.push(Stretch { left, right })
      left = right
    }
  }

  pieces
}

fn cross_run(
  beam: Beam,
  run: Stretch,
  first: Section,
  visit: fn(Size, Section, Section),
) -> Section {
  var arriving = first
  for bay in run.split(beam, support => support.stops_deflection) {
    unknown: Quantity = if beam.supports[bay.left].stops_deflection { :shear } else { :deflection }
    vanishing: Quantity = if beam.supports[bay.right].stops_deflection {
      :deflection
    } else {
      :shear
    }

    start =
      shoot(arriving, unknown, vanishing, trial => cross_bay(beam, bay, trial, (_, _, _) => {}))
    arriving = cross_bay(beam, bay, start, visit)
  }

  arriving
}

fn cross_bay(
  beam: Beam,
  bay: Stretch,
  first: Section,
  visit: fn(Size, Section, Section),
) -> Section {
  var start = first
  for span in bay.left..bay.right {
    end = cross_span(beam, span, start)
    visit(span, start, end)
    start = end
  }

  start
}

// Returns `known` with its `unknown` set so that `vanishing` is zero in the section that `cross`
// arrives at.
fn shoot(
  known: Section,
  unknown: Quantity,
  vanishing: Quantity,
  cross: fn(Section) -> Section,
) -> Section {
  var start = known.reduced()
  start.get(unknown) = Effect.zero()
  from_zero = cross(start)
  start.get(unknown) = Effect.of_dead(Ratio(1))
  from_one = cross(start)

  miss = from_zero.get(vanishing)
  rate = from_one.get(vanishing).dead_part().minus(miss.dead_part())
  if rate.sign() == 0 { panic("a stable beam has just one solution") }
  start.get(unknown) = miss.times(Ratio(-1).over(rate)).reduced()
  start
}
