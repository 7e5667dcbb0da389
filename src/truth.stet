// What it means for a result to be true of a beam, for claims. No code is built from this module.
import ./beam { Beam, Combination }
import ./effect { Effect }
import ./envelope { Envelope, Extreme }
import ./loading { Loading, loading_of }
import ./rational { Rational }
import ./section { Section }
import ./solver { answer, arriving, leaving }
import ./theory { Gauge, reading }

pub spec fn true_value(beam: Beam, loading: Loading, gauge: Gauge) -> Rational {
  opaque
  reading(beam, loading, answer(beam, loading), gauge)
}

// The named combinations and spans give exactly the envelope's two values, and no combination and
// no arrangement gives one outside them.
pub spec fn is_true_envelope(
  envelope: Envelope,
  beam: Beam,
  combinations: [Combination],
  gauge: Gauge,
) -> Bool {
  opaque
  is_true_extreme(envelope.highest, beam, combinations, gauge)
    and is_true_extreme(envelope.lowest, beam, combinations, gauge)
    and every combination in combinations {
      every loaded: [Bool] {
        envelope.contains(true_value(beam, loading_of(combination, loaded), gauge))
      }
    }
}

pub spec fn is_true_extreme(
  extreme: Extreme,
  beam: Beam,
  combinations: [Combination],
  gauge: Gauge,
) -> Bool {
  combinations.get(extreme.combination) is some(combination)
    and extreme.value.value() == true_value(beam, loading_of(combination, extreme.loaded), gauge)
}

pub spec fn is_arriving(section: Section, beam: Beam, support: Size) -> Bool {
  every loading: Loading { section.under(loading) == arriving(beam, loading, support) }
}

pub spec fn is_leaving(section: Section, beam: Beam, support: Size) -> Bool {
  every loading: Loading { section.under(loading) == leaving(beam, loading, support) }
}

pub spec fn is_true_effect(effect: Effect, beam: Beam, gauge: Gauge) -> Bool {
  every loading: Loading { effect.under(loading) == true_value(beam, loading, gauge) }
}

pub proof fn envelope_is_true(
  envelope: Envelope,
  effect: Effect,
  beam: Beam,
  combinations: [Combination],
  gauge: Gauge,
) {
  require envelope.is_of(effect, combinations), is_true_effect(effect, beam, gauge)
  claim is_true_envelope(envelope, beam, combinations, gauge)
}
