// Chooses the points of a span at which the envelopes are reported.
import ./beam { Span }
import ./ratio { Ratio }
import ./section { Side }

pub const max_divisions = 10000
pub type Divisions = Int where 1 <= it <= max_divisions

// `is_at_jump` marks the two points on either side of a point load.
pub data Point { offset: Ratio, side: Side, is_at_jump: Bool = false }

// Returns the ends of the span's equal divisions, and each place where a load acts, starts or
// stops, from left to right. The first and last are just inside the span, so their shear leaves out
// a point load that goes straight into the support.
pub fn points_of(span: Span, divisions: Divisions) -> List<Point> {
  var offsets = List<Ratio>(), jumps = List<Ratio>()
  for step in 0..=divisions { offsets.push(span.length.times(Ratio(step, divisions))) }
  for load in span.dead + span.live {
    match load {
      :point(_, at) => jumps.push(at)
      :uniform(_, from, to) => offsets.extend([from, to])
    }
  }

  offsets.extend(jumps)
  offsets.sort_with((a, b) => a.is_below(b))

  var points = List<Point>()
  for offset in offsets {
    if points.last() is some(previous) and previous.offset.equals(offset) { continue }
    if offset.sign() == 0 {
      points.push(Point { offset, side: :right })
    } else if offset.is_below(span.length) and jumps.any(at => at.equals(offset)) {
      points.push(Point { offset, side: :left, is_at_jump: true })
      points.push(Point { offset, side: :right, is_at_jump: true })
    } else {
      points.push(Point { offset, side: :left })
    }
  }

  points
}

test "points are in order, with two at a point load and none repeated" {
  span = Span {
    length: Ratio(6),
    stiffness: Ratio(1),
    dead: [:point(Ratio(1), Ratio(6)), :uniform(Ratio(1), Ratio(3), Ratio(5))],
    live: [:point(Ratio(1), Ratio(1)), :point(Ratio(2), Ratio(1)), :point(Ratio(1), Ratio(0))],
  }

  expect points_of(span, 2) == [
    Point { offset: Ratio(0), side: :right },
    Point { offset: Ratio(1), side: :left, is_at_jump: true },
    Point { offset: Ratio(1), side: :right, is_at_jump: true },
    Point { offset: Ratio(3), side: :left },
    Point { offset: Ratio(5), side: :left },
    Point { offset: Ratio(6), side: :left },
  ]
}
