import ./beam { Span }

// 12 kN of dead load is centered 3 m from the left end, and 5 kN of live load is 7 m from it.
fn loads() -> Balance {
  first = Span {
    length: Ratio(6),
    stiffness: Ratio(1),
    dead: [:uniform(Ratio(3), Ratio(1), Ratio(5))],
  }

  second = Span { length: Ratio(2), stiffness: Ratio(1), live: [:point(Ratio(5), Ratio(1))] }
  Balance.of_loads(Beam([first, second], [:fixed, :free, :free]))
}

fn parts(dead: Int, live: Int, span: Size = 1) -> Effect {
  Effect.of_dead(Ratio(dead)).plus(Effect.of_live(span, Ratio(live)))
}

fn balances(force: Effect, moment: Effect) -> Bool {
  var balance = loads()
  balance.add_force(force, Ratio(0))
  balance.add_moment(moment)
  balance.is_exact()
}

test "the right reactions balance" { expect balances(parts(12, 5), parts(36, 35)) }

test "a wrong force or a wrong moment doesn't balance, however small the error" {
  error = Effect.of_dead(Ratio(1, 1_000_000_000_000_000_000))
  expect not balances(parts(12, 5).plus(error), parts(36, 35))
  expect not balances(parts(12, 5), parts(36, 35).plus(error))
}

test "reactions that only balance with every load present don't count" {
  expect not balances(parts(13, 4), parts(36, 35))
  expect not balances(parts(12, 5, span: 0), parts(36, 35))
}
