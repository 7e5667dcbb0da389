import ./beam { Span }
import ./beam_file
import ./effect { live_part_of }
import ./model { Cut, ShortSketch, is_close }
import ./ratio { float_of }
import ./solved_span { SolvedSpan }

// Calls `visit` with each span and the section at its end.
pub fn solve(beam: Beam, visit: fn(SolvedSpan, Section)) {
  var end = Section {}
  for index, origin in beam.support_positions()[..beam.spans.size] {
    start = start_of_span(beam, index, end)
    end = cross_span(beam, index, start)
    visit(SolvedSpan { index, origin, start }, end)
  }
}

// The model's cuts are inside any point load on a span's end, so these tests leave out shear.
fn expect_close(section: Section, cut: Cut, part: fn(Effect) -> Ratio) {
  expect is_close(float_of(part(section.moment)), cut.moment)
  expect is_close(float_of(part(section.deflection)), cut.deflection)
}

test "each load's part matches the model's answer for that load alone" (sketch: ShortSketch) {
  dead = sketch.solve(1.0, 0.0, 0) else return
  live = List.filled_by(
    sketch.spans.size,
    span => sketch.solve(0.0, 1.0, 1 << span) else panic("stable"),
  )
  beam = beam_file.parse(sketch.file() + "combination all dead 1 live 1").beam
  var visited = 0
  solve(beam, (solved, end) => {
    SolvedSpan { index: span, start, .. } = solved
    expect span == visited
    visited += 1
    expect_close(start, dead.starts[4 * span], effect => effect.dead_part())
    expect_close(end, dead.ends[4 * span + 3], effect => effect.dead_part())
    for loaded, solution in live {
      expect_close(start, solution.starts[4 * span], effect => live_part_of(effect, loaded))
      expect_close(end, solution.ends[4 * span + 3], effect => live_part_of(effect, loaded))
    }
  })

  expect visited == sketch.spans.size
}

test "three equal spans have exactly the textbook's support moments" {
  span = Span {
    length: Ratio(1),
    stiffness: Ratio(7),
    live: [:uniform(Ratio(1), Ratio(0), Ratio(1))],
  }

  var moments = List<Effect>()
  solve(Beam([span, span, span], [:pin, :roller, :roller, :roller]), (_, end) => {
    moments.push(end.moment)
  })

  expect live_part_of(moments[0], 0).equals(Ratio(-1, 15))
  expect live_part_of(moments[0], 1).equals(Ratio(-1, 20))
  expect live_part_of(moments[0], 2).equals(Ratio(1, 60))
  expect moments[1].full_live_part().equals(Ratio(-1, 10))
  expect moments[2].is_zero()
}
