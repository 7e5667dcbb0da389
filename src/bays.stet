// Divides a beam into the bays that deflection limits are checked on.
import ./beam { Beam, Positive, Span }
import ./ratio { Ratio }
import ./theory { position_of }

// The spans from support `left` to support `right`, which are spans `left..right`.
pub data Bay { left: Size, right: Size, length: Positive, is_overhang: Bool }

// Nothing holds the beam inside a bay, and each of its ends is held or is an end of the beam.
pub spec fn Bay.is_of(self, beam: Beam) -> Bool {
  @left < @right <= beam.spans.size
    and (@left == 0 or beam.supports[@left] != :free)
    and (@right == beam.spans.size or beam.supports[@right] != :free)
    and (every joint in @left + 1..@right { beam.supports[joint] == :free })
    and @is_overhang == (beam.supports[@left] == :free or beam.supports[@right] == :free)
    and @length.value() == position_of(beam, @right).minus(position_of(beam, @left))
}

// The bays follow each other from the beam's left end to the support `end`, with no gaps.
pub spec fn reach(bays: [Bay], end: Int) -> Bool {
  (bays.last()?.right else 0) == end and every index, bay in bays {
    bay.left == if index == 0 { 0 } else { bays[index - 1].right }
  }
}

pub fn bays_of(beam: Beam) -> List<Bay> {
  claim every bay in result { bay.is_of(beam) }
  claim reach(result, beam.spans.size)

  positions = beam.support_positions()
  var bays = List<Bay>(), left = 0
  for span in 0..beam.spans.size {
    // The finished bays reach `left`, and nothing has held the beam since.
    invariant every bay in bays { bay.is_of(beam) }
    invariant 0 <= left <= span, reach(bays, left)
    invariant left == 0 or left == beam.spans.size or beam.supports[left] != :free
    invariant every joint in left + 1..=span { beam.supports[joint] == :free }
    invariant span < beam.spans.size or left == span

    right = span + 1
    is_held = beam.supports[right].stops_deflection
    if not is_held and right < beam.spans.size { continue }

    is_overhang = not (is_held and beam.supports[left].stops_deflection)
    bays.push(Bay { left, right, length: positions[right].minus(positions[left]), is_overhang })
    left = right
  }

  bays
}

test "a bay runs past free joints, and one with a free end is an overhang" {
  spans = [1, 2, 3, 4, 5, 6].map(length => Span { length: Ratio(length), stiffness: Ratio(1) })
  expect bays_of(Beam(spans, [:free, :free, :pin, :fixed, :free, :roller, :free])) == [
    Bay { left: 0, right: 2, length: Ratio(3), is_overhang: true },
    Bay { left: 2, right: 3, length: Ratio(3), is_overhang: false },
    Bay { left: 3, right: 5, length: Ratio(9), is_overhang: false },
    Bay { left: 5, right: 6, length: Ratio(6), is_overhang: true },
  ]
}

test "a beam on one fixed support has an overhang on each side" {
  span = Span { length: Ratio(2), stiffness: Ratio(1) }
  expect bays_of(Beam([span, span], [:free, :fixed, :free])) == [
    Bay { left: 0, right: 1, length: Ratio(2), is_overhang: true },
    Bay { left: 1, right: 2, length: Ratio(2), is_overhang: true },
  ]
}
