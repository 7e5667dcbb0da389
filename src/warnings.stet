// Finds the ways in which results that are right for a file may still make its beam look too safe.
import ./analysis { Analysis, ever_pulls_down }
import ./beam { Beam, Combination, LoadKind, Span }
import ./number_list

// Returns a sentence for each, in the order that the report prints them.
pub fn warnings_about(analysis: Analysis) -> List<Text> {
  var warnings = List<Text>()
  for kind in left_out(analysis.beam, analysis.combinations.for_forces) {
    warnings.push("shear, moment and support forces leave out the {kind.name} load.")
  }

  for kind in left_out(analysis.beam, analysis.combinations.for_deflection) {
    warnings.push("deflections leave out the {kind.name} load.")
  }

  opposed = analysis.beam.spans.map(span => has_opposed_live_loads(span))
  if opposed.has(true) {
    spans = number_list.describe(opposed)
    warnings.push("upward and downward live loads only act together on these spans: {spans}")
  }

  pulling = uplift_only_in_service(analysis)
  if pulling.has(true) {
    supports = number_list.describe(pulling)
    warnings.push("deflections apply only if these supports can pull down: {supports}")
  }

  warnings
}

// The types of load that the beam has, and that none of these combinations counts.
fn left_out(beam: Beam, combinations: [Combination]) -> List<LoadKind> {
  LoadKind.all.filter(kind => {
    is_on_beam = beam.spans.any(span => span.loads(kind).any(load => load.sign() != 0))
    is_on_beam and not combinations.any(combination => combination.multiplier(kind).sign() != 0)
  })
}

// A span's live loads come and go together, so one that acts upward can hide one that acts
// downward.
fn has_opposed_live_loads(span: Span) -> Bool {
  span.live.any(load => load.sign() > 0) and span.live.any(load => load.sign() < 0)
}

// Says for each support whether it pulls down in service, and the uplift line leaves it out.
fn uplift_only_in_service(analysis: Analysis) -> List<Bool> {
  spec beam = analysis.beam
  spec combinations = analysis.combinations
  claim result.size == beam.supports.size
  claim every support, is_named in result {
    is_named
      == (beam.supports[support] != :free
        and ever_pulls_down(beam, combinations.for_service_uplift, support)
        and not ever_pulls_down(beam, combinations.for_forces, support))
  }

  (in_service, in_uplift_line) = (analysis.uplift(:service), analysis.uplift(:strength))
  List.filled_by(in_service.size, support => in_service[support] and not in_uplift_line[support])
}
