// Finds the section at the start of each span, by shooting from left to right.
//
// A *bay* reaches from one support that stops deflection to the next, and a *run* from one that
// stops rotation to the next. The beam's ends bound both. Each has one unknown at its left end, and
// one quantity that must be zero at its right end:
//
//          held at the left   not held     held at the right   not held
//   bay    shear              deflection   deflection          shear
//   run    moment             slope        slope               moment
//
// Two trials find an unknown, since everything is linear. A run is made of whole bays, so each of
// its trials solves them in turn. In floats, shooting would lose all its digits within a few dozen
// spans, so it depends on the arithmetic being exact.
import ./beam { Beam }
import ./effect { Effect }
import ./ratio { Ratio }
import ./section { Quantity, Section, cross_span }

// Returns the section at the start of a span, given the one at the end of the span before, or an
// empty one for the first. It goes a span at a time, as all the sections of a long beam would take
// gigabytes.
pub fn start_of_span(beam: Beam, span: Size, previous_end: Section) -> Section {
  shoot(beam, :bay, span, shoot(beam, :run, span, previous_end))
}

// A support holds a stretch's `movement` by supplying its `force`.
table Stretch | movement: Quantity | force: Quantity {
  bay         | :deflection        | :shear
  run         | :slope             | :moment
}

fn Stretch.is_held(self, beam: Beam, support: Size) -> Bool {
  kind = beam.supports.get(support) else return false
  if self == :bay { kind.stops_deflection } else { kind.stops_rotation }
}

fn Stretch.is_boundary(self, beam: Beam, support: Size) -> Bool {
  support == 0 or support == beam.spans.size or @is_held(beam, support)
}

fn Stretch.unknown(self, beam: Beam, left: Size) -> Quantity {
  if @is_held(beam, left) { @force } else { @movement }
}

fn Stretch.vanishing(self, beam: Beam, right: Size) -> Quantity {
  if @is_held(beam, right) { @movement } else { @force }
}

// If a stretch starts at this span, returns `known` with its unknown set so that the stretch
// doesn't miss. Otherwise returns it as it is.
fn shoot(beam: Beam, stretch: Stretch, span: Size, take known: Section) -> Section {
  if not stretch.is_boundary(beam, span) { return known }

  unknown = stretch.unknown(beam, span)
  var start = known.reduced()
  start.get(unknown) = Effect.zero()
  from_zero = miss(beam, stretch, span, start)
  start.get(unknown) = Effect.of_dead(Ratio(1))
  from_one = miss(beam, stretch, span, start)

  rate = from_one.dead_part().minus(from_zero.dead_part())
  if rate.sign() == 0 { panic("a stable beam has just one solution") }
  start.get(unknown) = from_zero.times(Ratio(-1).over(rate)).reduced()
  start
}

// Follows a trial to the right end of its stretch, and returns the quantity that should be zero.
fn miss(beam: Beam, stretch: Stretch, first_span: Size, trial: Section) -> Effect {
  var arriving = trial, span = first_span
  loop {
    start = if stretch == :run { shoot(beam, :bay, span, arriving) } else { arriving }
    end = cross_span(beam, span, start)
    span += 1
    if stretch.is_boundary(beam, span) { return end.get(stretch.vanishing(beam, span)) }
    arriving = end
  }
}
