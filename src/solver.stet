// Finds the section at the start of each span, by shooting from left to right.
//
// A *bay* reaches from one support that stops deflection to the next, and a *run* from one that
// stops rotation to the next. The beam's ends bound both, and either is a *segment*. Each has one
// unknown at its left end, and one quantity that must be zero at its right end:
//
//          held at the left   not held     held at the right   not held
//   bay    shear              deflection   deflection          shear
//   run    moment             slope        slope               moment
//
// Two trials find an unknown, since everything is linear. A run is made of whole bays, so each of
// its trials solves them in turn. In floats, shooting would lose all its digits within a few dozen
// spans, so it depends on the arithmetic being exact.
part proofs/solver, proofs/uniqueness

import ./beam { Beam }
import ./effect { Effect }
import ./loading { Loading, dead_alone, unloaded }
import ./ratio { Ratio }
import ./rational { Rational, whole }
import ./section { Quantity, Section, cross_span }
import ./theory { State, at_rest, is_solution, left_of, meets_support, right_of, state_at_end }

// The solver's answer for one loading: the state just to the left of a support.
pub spec fn arriving(beam: Beam, loading: Loading, support: Size) -> State {
  opaque

  decreases (support, 0)

  if support == 0 { return at_rest() }
  state_at_end(beam, loading, support - 1, leaving(beam, loading, support - 1))
}

// And the state just to its right.
pub spec fn leaving(beam: Beam, loading: Loading, support: Size) -> State {
  opaque

  decreases (support, 1)

  if support >= beam.spans.size { return at_rest() }
  turned = aimed(beam, loading, :run, support, arriving(beam, loading, support))
  aimed(beam, loading, :bay, support, turned)
}

// Whether the unknowns at a span's start can be found. The solver stops if they can't.
pub spec fn is_solvable_at(beam: Beam, span: Size) -> Bool {
  opaque
  can_aim(beam, :run, span) and can_aim(beam, :bay, span)
}

pub spec fn is_solvable_up_to(beam: Beam, support: Size) -> Bool {
  every span in 0..support { is_solvable_at(beam, span) }
}

// The solver's state at the start of each span.
pub spec fn answer(beam: Beam, loading: Loading) -> [State] {
  opaque

  claim result.size == beam.spans.size
  claim every span in 0..result.size { result[span] == leaving(beam, loading, span) }

  range_list(0, beam.spans.size).map(span => leaving(beam, loading, span))
}

// The answer obeys beam theory and the supports, under any loading and for any number of spans.
pub proof fn answer_is_a_solution(beam: Beam, loading: Loading) {
  spec starts = answer(beam, loading)

  require is_solvable_up_to(beam, beam.spans.size)

  claim is_solution(beam, loading, starts)

  prove every support in 0..=beam.spans.size {
    meets_support(beam, support, left_of(beam, loading, starts, support), right_of(starts, support))
  } by {
    answer_meets_supports(beam, loading, support)
  }
}

pub proof fn answer_at_support(beam: Beam, loading: Loading, support: Size) {
  require support <= beam.spans.size
  claim left_of(beam, loading, answer(beam, loading), support) == arriving(beam, loading, support)
  claim right_of(answer(beam, loading), support) == leaving(beam, loading, support)
}

// Nothing else does, so `is_solution` leaves out no condition that the answer depends on.
pub proof fn answer_is_the_only_solution(beam: Beam, loading: Loading, starts: [State]) {
  require is_solvable_up_to(beam, beam.spans.size), is_solution(beam, loading, starts)
  claim starts == answer(beam, loading)

  prove every span in 0..starts.size { starts[span] == leaving(beam, loading, span) } by {
    solution_is_found(beam, loading, starts, span)
  }
}

// Returns the section at the start of a span, given the one at the end of the span before, or an
// empty one for the first. It goes a span at a time, as all the sections of a long beam would take
// gigabytes.
pub fn start_of_span(beam: Beam, span: Size, previous_end: Section) -> Section {
  proved require span < beam.spans.size
  proved require every loading: Loading {
    previous_end.under(loading) == arriving(beam, loading, span)
  }

  claim every loading: Loading { result.under(loading) == leaving(beam, loading, span) }
  claim is_solvable_at(beam, span)

  shoot(beam, :bay, span, shoot(beam, :run, span, previous_end))
}

// A support holds a segment's `movement` by supplying its `force`.
table Segment | movement: Quantity | force: Quantity {
  bay         | :deflection        | :shear
  run         | :slope             | :moment
}

fn Segment.is_held(self, beam: Beam, support: Size) -> Bool {
  kind = beam.supports.get(support) else return false
  if self == :bay { kind.stops_deflection } else { kind.stops_rotation }
}

fn Segment.is_boundary(self, beam: Beam, support: Size) -> Bool {
  support == 0 or support == beam.spans.size or @is_held(beam, support)
}

fn Segment.unknown(self, beam: Beam, left: Size) -> Quantity {
  if @is_held(beam, left) { @force } else { @movement }
}

fn Segment.vanishing(self, beam: Beam, right: Size) -> Quantity {
  if @is_held(beam, right) { @movement } else { @force }
}

// If a segment starts at this span, returns `known` with its unknown set so that the segment
// doesn't miss. Otherwise returns it as it is.
fn shoot(beam: Beam, segment: Segment, span: Size, take known: Section) -> Section {
  proved require span < beam.spans.size
  claim every loading: Loading {
    result.under(loading) == aimed(beam, loading, segment, span, (old known).under(loading))
  }

  claim can_aim(beam, segment, span)

  if not segment.is_boundary(beam, span) { return known }

  unknown = segment.unknown(beam, span)
  var start = known.reduced()
  start.get(unknown) = Effect.zero()
  prove every loading: Loading {
    start.under(loading) == with_value(known.under(loading), unknown, whole(0))
  }

  from_zero = miss(beam, segment, span, start)
  start.get(unknown) = Effect.of_dead(Ratio(1))
  prove start.under(dead_alone()) == with_value(known.under(dead_alone()), unknown, whole(1)) by {
    rational.zero_and_one(whole(1))
  }

  from_one = miss(beam, segment, span, start)

  rate = from_one.dead_part().minus(from_zero.dead_part())
  proof rate_from_trials(beam, segment, span, known.under(dead_alone()))
  prove rate.value() == rate_of(beam, segment, span)
  if rate.sign() == 0 { panic("a stable beam has just one solution") }
  start.get(unknown) = from_zero.times(Ratio(-1).over(rate)).reduced()
  start
}

// Follows a trial to the right end of its segment, and returns the quantity that should be zero.
fn miss(beam: Beam, segment: Segment, first_span: Size, trial: Section) -> Effect {
  proved require first_span < beam.spans.size
  claim every loading: Loading {
    result.under(loading) == miss_of(beam, loading, segment, first_span, trial.under(loading))
  }

  var section = trial, span = first_span
  loop {
    invariant first_span <= span < beam.spans.size
    invariant every loading: Loading {
      miss_of(beam, loading, segment, span, section.under(loading))
        == miss_of(beam, loading, segment, first_span, trial.under(loading))
    }

    start = if segment == :run { shoot(beam, :bay, span, section) } else { section }
    end = cross_span(beam, span, start)
    span += 1
    if segment.is_boundary(beam, span) { return end.get(segment.vanishing(beam, span)) }
    section = end
  }
}
