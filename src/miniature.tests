// Beams so small that a test can try every millimeter of them.
import ./beam { Beam, Load, Span }
import ./points { Point }
import ./ratio { Ratio }

// The length of a sketch's unit, in sixths of a millimeter. Its supports and loads then fall both
// on and off whole millimeters, and some of its spans are shorter than one.
pub type Sixths = Int where 1 <= it <= 48

// The same beam, with that unit in place of the meter.
pub fn miniature(beam: Beam, sixths: Sixths) -> Beam {
  unit = Ratio(sixths, 6000)
  spans = beam.spans.map(span => Span {
    ..span,
    length: span.length.times(unit),
    dead: span.dead.map(load => shrunk(load, unit)),
    live: span.live.map(load => shrunk(load, unit)),
  })

  Beam(spans, beam.supports)
}

fn shrunk(load: Load, unit: Ratio) -> Load {
  match load {
    :point(force, at) => :point(force, at.times(unit))
    :uniform(intensity, from, to) =>
      :uniform(intensity.over(unit), from.times(unit), to.times(unit))
  }
}

// The span's usual points, and its other places that are whole millimeters along the beam.
pub fn with_every_millimeter(usual: [Point], origin: Ratio, length: Ratio) -> List<Point> {
  var points = copy usual, millimeters = 0
  while Ratio(millimeters, 1000).is_below(origin.plus(length)) {
    offset = Ratio(millimeters, 1000).minus(origin)
    if offset.sign() > 0 and not usual.any(point => point.offset.equals(offset)) {
      points.push(Point { offset, side: :left })
    }

    millimeters += 1
  }

  points.sort_with((a, b) => a.offset.is_below(b.offset))
  points
}
