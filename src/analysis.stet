// Solves a beam, and gathers the envelopes along its spans and at its supports.
import ./balance { Balance }
import ./beam { Beam, Combinations }
import ./effect { Effect }
import ./envelope { Envelope }
import ./loading { Loading }
import ./points { Divisions, Point, points_of }
import ./ratio { Ratio }
import ./section { Place, Section, cross_span, value_at }
import ./solver

// `position` is from the left end of the beam. Deflection is in m.
pub data PointResult {
  point: Point,
  position: Ratio,
  shear: Envelope,
  moment: Envelope,
  deflection: Envelope,
}

// A force without multipliers: under the dead load, and under the live load on every span.
pub data Unfactored { dead: Ratio, live: Ratio }

// The force is upward. The moment is counterclockwise, and only a fixed support has one.
pub data SupportResult { index: Size, unfactored: Unfactored, force: Envelope, moment: Envelope? }

// `supports` leaves out the free ones.
pub data Analysis {
  spans: List<List<PointResult>>,
  supports: List<SupportResult>,
  total_load: Unfactored,
}

pub fn analyze(beam: Beam, combinations: Combinations, divisions: Divisions) -> Analysis {
  positions = beam.support_positions()
  var balance = Balance.of_loads(beam)
  total_load = unfactored(balance.force.times(Ratio(-1)))

  var spans = List<List<PointResult>>(), supports = List<SupportResult>(), previous_end = Section {}
  for span in 0..beam.spans.size {
    invariant every loading: Loading {
      previous_end.under(loading) == solver.arriving(beam, loading, span)
    }

    start = solver.start_of_span(beam, span, previous_end)
    if Reaction.at(beam, span, previous_end, start) is some(reaction) {
      supports.push(reaction.record(edit balance, positions[span], combinations))
    }

    spans.push(points_of(beam.spans[span], divisions).map(point => {
      place = Place { span, offset: point.offset, side: point.side }
      PointResult {
        point,
        position: positions[span].plus(point.offset),
        shear: Envelope.of(value_at(beam, start, place, :shear), combinations),
        moment: Envelope.of(value_at(beam, start, place, :moment), combinations),
        deflection: Envelope.of(value_at(beam, start, place, :deflection), combinations),
      }
    }))

    previous_end = cross_span(beam, span, start)
  }

  last = beam.spans.size
  if Reaction.at(beam, last, previous_end, Section {}) is some(reaction) {
    supports.push(reaction.record(edit balance, positions[last], combinations))
  }

  if not balance.is_exact() { panic("the support forces don't balance the loads") }
  Analysis { spans, supports, total_load }
}

fn unfactored(force: Effect) -> Unfactored {
  Unfactored { dead: force.dead_part(), live: force.full_live_part() }
}

type Reaction { support: Size, force: Effect, moment: Effect? }

// A support's reaction is the jump from the section on its left to the one on its right. A jump
// that this kind of support can't supply is left out, so that the balance check would notice it.
fn Reaction.at(beam: Beam, support: Size, left: Section, right: Section) -> Reaction? {
  kind = beam.supports[support]
  if not kind.stops_deflection { return none }
  Reaction {
    support,
    force: right.shear.minus(left.shear),
    moment: if kind.stops_rotation { left.moment.minus(right.moment) } else { none },
  }
}

// Adds the reaction to the balance, and returns its envelopes.
fn Reaction.record(
  self,
  edit balance: Balance,
  position: Ratio,
  combinations: Combinations,
) -> SupportResult {
  balance.add_force(@force, position)
  if @moment is some(moment) { balance.add_moment(moment) }
  SupportResult {
    index: @support,
    unfactored: unfactored(@force),
    force: Envelope.of(@force, combinations),
    moment: @moment.map(moment => Envelope.of(moment, combinations)),
  }
}
