// One span of a beam, with all that's needed to find a quantity anywhere along it.
import ./beam { Beam, Combinations }
import ./effect { Effect }
import ./envelope { Envelope }
import ./loading { Loading }
import ./points { Point }
import ./ratio { Ratio }
import ./section { Place, Quantity, Section, value_at }
import ./solver
import ./theory { Cut, Gauge, position_of }
import ./truth { envelope_is_true, is_leaving, is_true_envelope, true_value }

// `origin` is the position of the span's left end, and `start` is the section there.
pub data SolvedSpan { index: Size, origin: Ratio, start: Section }

pub spec fn SolvedSpan.is_of(self, beam: Beam) -> Bool {
  @index < beam.spans.size
    and @origin.value() == position_of(beam, @index)
    and is_leaving(@start, beam, @index)
}

pub fn SolvedSpan.effect_at(self, beam: Beam, point: Point, quantity: Quantity) -> Effect {
  value_at(beam, @start, Place { span: @index, offset: point.offset, side: point.side }, quantity)
}

pub fn SolvedSpan.envelope_at(
  self,
  beam: Beam,
  combinations: Combinations,
  point: Point,
  quantity: Quantity,
) -> Envelope {
  spec cut = Cut { span: @index, x: point.offset.value(), side: point.side }
  spec gauge = Gauge.inside(cut, quantity)
  proved require @is_of(beam)
  claim is_true_envelope(result, beam, combinations, gauge)

  effect = @effect_at(beam, point, quantity)
  envelope = Envelope.of(effect, combinations)
  prove every loading: Loading { effect.under(loading) == true_value(beam, loading, gauge) } by {
    solver.answer_at_support(beam, loading, @index)
  }

  proof envelope_is_true(envelope, effect, beam, combinations, gauge)
  envelope
}
