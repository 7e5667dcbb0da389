// The terms and lemmas behind the claims of LimitChecker.
part of limits

spec fn Tracker.has_first_spans(self, beam: Beam, count: Int) -> Bool {
  @worsts.size == count
    and every span, worst in @worsts { worst.span == span and worst.is_true_of(beam, @combination) }
}

proof fn larger_end_is_furthest(
  envelope: Envelope,
  beam: Beam,
  combination: Combination,
  gauge: Gauge,
) {
  spec (highest, lowest) = (envelope.highest.value.value(), envelope.lowest.value.value())
  spec larger = if highest.abs().is_below(lowest.abs()) { lowest } else { highest }

  require is_true_envelope(envelope, beam, [combination], gauge)

  claim highest == true_value(beam, loading_of(combination, envelope.highest.loaded), gauge)
  claim lowest == true_value(beam, loading_of(combination, envelope.lowest.loaded), gauge)
  claim every loaded: [Bool] {
    not larger.abs().is_below(true_value(beam, loading_of(combination, loaded), gauge).abs())
  } by {
    rational.size_between(lowest, true_value(beam, loading_of(combination, loaded), gauge), highest)
  }
}
