import ./beam { Span }

// A cantilever of 4 m with EI = 2, which is fixed at its left end.
fn cantilever(dead: [Load], live: [Load]) -> Beam {
  Beam([Span { length: Ratio(4), stiffness: Ratio(2), dead, live }], [:fixed, :free])
}

test "a cantilever under a uniform load has the textbook's slope and deflection" {
  start = Section { shear: Effect.of_dead(Ratio(12)), moment: Effect.of_dead(Ratio(-24)) }
  tip = cross_span(cantilever([:uniform(Ratio(3), Ratio(0), Ratio(4))], []), 0, start)
  expect tip.shear.is_zero() and tip.moment.is_zero()
  expect tip.slope.dead_part().equals(Ratio(16))       // wL³ / 6EI
  expect tip.deflection.dead_part().equals(Ratio(48))  // wL⁴ / 8EI
}

test "a partial load acts only where it lies" {
  start = Section { shear: Effect.of_dead(Ratio(6)), moment: Effect.of_dead(Ratio(-12)) }
  tip = cross_span(cantilever([:uniform(Ratio(3), Ratio(1), Ratio(3))], []), 0, start)
  expect tip.shear.is_zero() and tip.moment.is_zero()
  expect tip.deflection.dead_part().equals(Ratio(21))  // w(4Lb³ - b⁴ - 4La³ + a⁴) / 24EI
}

test "shear jumps at a live point load, and the dead part is left alone" {
  beam = cantilever([], [:point(Ratio(6), Ratio(1))])
  start = Section { shear: Effect.of_live(0, Ratio(6)), moment: Effect.of_live(0, Ratio(-6)) }
  before = Place { span: 0, offset: Ratio(1), side: :left }
  expect value_at(beam, start, before, :shear).full_live_part().equals(Ratio(6))
  expect value_at(beam, start, Place { ..before, side: :right }, :shear).is_zero()

  sag = value_at(beam, start, before, :deflection)
  expect sag.full_live_part().equals(Ratio(1))  // Pa³ / 3EI
  expect sag.dead_part().sign() == 0
}
