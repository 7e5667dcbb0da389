type Top = Int where -50 <= it <= 50
type Bottom = Int where 1 <= it <= 60
type Fraction { top: Top, bottom: Bottom }
type Parts { dead: Fraction, live: List<Fraction> }

fn Fraction.ratio(self) -> Ratio { Ratio(@top, @bottom) }

fn Parts.effect(self) -> Effect {
  var effect = Effect.of_dead(@dead.ratio())
  for span, part in @live { effect = effect.plus(Effect.of_live(span, part.ratio())) }
  effect
}

fn Parts.live_part(self, span: Int) -> Ratio { @live.get(span)?.ratio() else Ratio(0) }

pub fn live_part_of(effect: Effect, span: Int) -> Ratio {
  Ratio {
    numerator: effect.live.get(span) else Integer.from_int(0),
    denominator: effect.denominator,
  }
}

test "each part is added and scaled by itself" (left: Parts, right: Parts, scale: Fraction) {
  factor = scale.ratio()
  sum = left.effect().plus(right.effect(), factor)
  for effect in [sum, sum.reduced()] {
    expect effect.dead_part().equals(left.dead.ratio().plus(right.dead.ratio().times(factor)))
    var all_live = Ratio(0)
    for span in 0..=max(left.live.size, right.live.size) {
      expected = left.live_part(span).plus(right.live_part(span).times(factor))
      expect live_part_of(effect, span).equals(expected)
      all_live = all_live.plus(expected)
    }

    expect effect.full_live_part().equals(all_live)
  }
}

test "parts that cancel each other aren't zero" {
  effect = Effect.of_live(0, Ratio(1)).minus(Effect.of_live(1, Ratio(1)))
  expect not effect.is_zero()
  expect effect.minus(effect).is_zero()
}

test "reducing takes out the common factor" {
  effect = Effect.of_dead(Ratio(1, 6)).plus(Effect.of_live(0, Ratio(1, 2))).times(Ratio(2))
  expect effect.reduced().denominator == Integer.from_int(3)
}
