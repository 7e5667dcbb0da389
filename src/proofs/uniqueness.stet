// Why the beam's equations have no other solution: any solution hits the solver's targets, and only
// one value of each unknown does.
part of solver

spec fn differs_only_in(a: State, b: State, quantity: Quantity) -> Bool {
  with_value(a, quantity, whole(0)) == with_value(b, quantity, whole(0))
}

// Whether `known` is `target`, apart from an unknown that this segment has at the span's start.
spec fn leads_to(beam: Beam, segment: Segment, span: Size, known: State, target: State) -> Bool {
  if segment.is_boundary(beam, span) {
    differs_only_in(known, target, segment.unknown(beam, span))
  } else {
    known == target
  }
}

proof fn one_shot_lands(
  beam: Beam,
  loading: Loading,
  segment: Segment,
  span: Size,
  known: State,
  target: State,
) {
  require span < beam.spans.size, can_aim(beam, segment, span)
  require leads_to(beam, segment, span, known, target)
  require miss_of(beam, loading, segment, span, target) == whole(0)
  claim aimed(beam, loading, segment, span, known) == target

  if segment.is_boundary(beam, span) {
    unknown = segment.unknown(beam, span)
    prove with_value(known, unknown, target.get(unknown)) == target
    miss_of_trial(beam, loading, segment, span, known, target.get(unknown))
    from_zero = miss_of(beam, loading, segment, span, with_value(known, unknown, whole(0)))
    rational.line_has_one_root(from_zero, rate_of(beam, segment, span), target.get(unknown))
  }
}

proof fn solution_hits_bays(beam: Beam, loading: Loading, starts: [State], span: Size) {
  require is_solution(beam, loading, starts), span < beam.spans.size
  decreases beam.spans.size - span
  claim miss_of(beam, loading, :bay, span, starts[span]) == whole(0)

  next = span + 1
  if not Segment.bay.is_boundary(beam, next) { solution_hits_bays(beam, loading, starts, next) }
}

proof fn solution_hits_runs(
  beam: Beam,
  loading: Loading,
  starts: [State],
  span: Size,
  known: State,
) {
  require is_solution(beam, loading, starts), is_solvable_up_to(beam, beam.spans.size)
  require span < beam.spans.size, leads_to(beam, :bay, span, known, starts[span])
  decreases beam.spans.size - span
  claim aimed(beam, loading, :bay, span, known) == starts[span]
  claim miss_of(beam, loading, :run, span, known) == whole(0)

  solution_hits_bays(beam, loading, starts, span)
  one_shot_lands(beam, loading, :bay, span, known, starts[span])
  next = span + 1
  end = left_of(beam, loading, starts, next)
  if not Segment.run.is_boundary(beam, next) {
    solution_hits_runs(beam, loading, starts, next, end)
  }
}

proof fn solution_is_found(beam: Beam, loading: Loading, starts: [State], span: Size) {
  require is_solution(beam, loading, starts), is_solvable_up_to(beam, beam.spans.size)
  require span < beam.spans.size
  decreases span
  claim starts[span] == leaving(beam, loading, span)

  if span > 0 { solution_is_found(beam, loading, starts, span - 1) }
  left = left_of(beam, loading, starts, span)
  prove is_solvable_at(beam, span)
  unknown = Segment.run.unknown(beam, span)
  turned = with_value(left, unknown, starts[span].get(unknown))
  solution_hits_runs(beam, loading, starts, span, turned)
  one_shot_lands(beam, loading, :run, span, left, turned)
}
