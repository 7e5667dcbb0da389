// The terms and lemmas behind the claim of `Envelope.of`. Its helpers are proved in whole numbers,
// by `excess` and `is_reached`, and `excesses_make_envelope` turns that into the rule.
part of envelope

// The quantity under one combination and arrangement is
// (dead multiplier × dead part + live multiplier × the loaded spans' parts) / effect.denominator.
// These two give the part in parentheses, as a fraction.
spec fn combined_numerator(effect: Effect, combination: Combination, loaded: [Bool]) -> Int {
  combination.dead.numerator.value() * combination.live.denominator.value() * effect.dead.value()
    + combination.live.numerator.value() * combination.dead.denominator.value()
      * loaded_sum(effect.live, loaded)
}

spec fn combined_denominator(combination: Combination) -> Int {
  combination.dead.denominator.value() * combination.live.denominator.value()
}

// Has the sign of the quantity under this combination and arrangement, minus `value`.
spec fn excess(effect: Effect, combination: Combination, loaded: [Bool], value: Ratio) -> Int {
  combined_numerator(effect, combination, loaded) * value.denominator.value()
    - value.numerator.value() * combined_denominator(combination) * effect.denominator.value()
}

spec fn is_reached(effect: Effect, combinations: [Combination], extreme: Extreme) -> Bool {
  extreme.combination < combinations.size
    and excess(effect, combinations[extreme.combination], extreme.loaded, extreme.value) == 0
}

// The sum of those of the first `count` parts that have the direction's sign.
spec fn signed_sum(parts: [Integer], direction: Int, count: Int) -> Int {
  range_list(0, count).sum(i => if 0 <= i < parts.size and parts[i].value() * direction > 0 {
    parts[i].value()
  } else {
    0
  })
}

spec fn is_furthest(parts: [Integer], direction: Int, arrangement: Arrangement) -> Bool {
  arrangement.sum.value() == loaded_sum(parts, arrangement.loaded) and every other: [Bool] {
    direction * loaded_sum(parts, other) <= direction * arrangement.sum.value()
  }
}

spec fn are_furthest(parts: [Integer], furthest: Furthest) -> Bool {
  is_furthest(parts, 1, furthest.raising) and is_furthest(parts, -1, furthest.lowering)
}

// The rest are about values that aren't yet divided by the effect's denominator.

spec fn is_candidate(effect: Effect, combinations: [Combination], extreme: Extreme) -> Bool {
  extreme.combination < combinations.size
    and is_value_of(effect, combinations[extreme.combination], extreme.loaded, extreme.value)
}

spec fn is_value_of(
  effect: Effect,
  combination: Combination,
  loaded: [Bool],
  value: Ratio,
) -> Bool {
  value.numerator.value() == combined_numerator(effect, combination, loaded)
    and value.denominator.value() == combined_denominator(combination)
}

spec fn bounds_one(
  effect: Effect,
  combination: Combination,
  loaded: [Bool],
  direction: Int,
  value: Ratio,
) -> Bool {
  direction * combined_numerator(effect, combination, loaded) * value.denominator.value()
    <= direction * value.numerator.value() * combined_denominator(combination)
}

spec fn bounds(effect: Effect, combination: Combination, direction: Int, value: Ratio) -> Bool {
  every loaded: [Bool] { bounds_one(effect, combination, loaded, direction, value) }
}

proof fn signed_sum_is_reached(parts: [Integer], direction: Int, loaded: [Bool], count: Int) {
  require count == parts.size, loaded.size == count
  require every i in 0..count { loaded[i] == (parts[i].value() * direction > 0) }
  claim signed_sum(parts, direction, count) == loaded_sum(parts, loaded)
}

proof fn signed_sum_is_furthest(parts: [Integer], direction: Int, loaded: [Bool], count: Int) {
  require count == parts.size, direction == 1 or direction == -1
  claim direction * loaded_sum(parts, loaded) <= direction * signed_sum(parts, direction, count)
}

proof fn furthest_sum_bounds(
  effect: Effect,
  combination: Combination,
  loaded: [Bool],
  chosen: [Bool],
  direction: Int,
  value: Ratio,
) {
  require direction == 1 or direction == -1, is_value_of(effect, combination, chosen, value)
  require if direction * combination.live.numerator.value() > 0 {
    loaded_sum(effect.live, loaded) <= loaded_sum(effect.live, chosen)
  }

  require if direction * combination.live.numerator.value() < 0 {
    loaded_sum(effect.live, loaded) >= loaded_sum(effect.live, chosen)
  }

  claim bounds_one(effect, combination, loaded, direction, value)
  prove direction * combined_numerator(effect, combination, loaded)
    <= direction * combined_numerator(effect, combination, chosen)
}

proof fn fractions_are_ordered(a: Int, b: Int, c: Int, d: Int, e: Int, f: Int) {
  require b > 0, d > 0, f > 0, a * d <= c * b, c * f <= e * d
  claim a * f <= e * b
}

proof fn further_value_bounds(
  effect: Effect,
  combination: Combination,
  direction: Int,
  near: Ratio,
  far: Ratio,
) {
  require direction == 1 or direction == -1, bounds(effect, combination, direction, near)
  require direction * near.numerator.value() * far.denominator.value()
    <= direction * far.numerator.value() * near.denominator.value()
  claim bounds(effect, combination, direction, far)
  prove every loaded: [Bool] { bounds_one(effect, combination, loaded, direction, far) } by {
    fractions_are_ordered(
      direction * combined_numerator(effect, combination, loaded),
      combined_denominator(combination),
      direction * near.numerator.value(),
      near.denominator.value(),
      direction * far.numerator.value(),
      far.denominator.value(),
    )
  }
}

proof fn divided_value_bounds(
  effect: Effect,
  combination: Combination,
  direction: Int,
  undivided: Ratio,
  value: Ratio,
) {
  require direction == 1 or direction == -1, bounds(effect, combination, direction, undivided)
  require value.numerator.value() == undivided.numerator.value()
  require value.denominator.value() == undivided.denominator.value() * effect.denominator.value()
  claim every loaded: [Bool] { direction * excess(effect, combination, loaded, value) <= 0 } by {
    mul_monotonic(
      direction * combined_numerator(effect, combination, loaded) * undivided.denominator.value(),
      direction * undivided.numerator.value() * combined_denominator(combination),
      effect.denominator.value(),
    )
  }
}

proof fn combined_value(effect: Effect, combination: Combination, loaded: [Bool]) {
  claim effect.under(loading_of(combination, loaded)) == fraction(
    combined_numerator(effect, combination, loaded),
    combined_denominator(combination) * effect.denominator.value(),
  )

  (dead, live) = (effect.dead.value(), loaded_sum(effect.live, loaded))
  (a, b) = (combination.dead.numerator.value(), combination.dead.denominator.value())
  (c, d) = (combination.live.numerator.value(), combination.live.denominator.value())
  e = effect.denominator.value()
  rational.multiply_fractions(dead, e, a, b)
  rational.multiply_fractions(live, e, c, d)
  rational.add_fractions(dead * a, e * b, live * c, e * d)
  rational.equal_fractions(
    dead * a * (e * d) + live * c * (e * b),
    e * b * (e * d),
    a * d * dead + c * b * live,
    b * d * e,
  )
}

proof fn excess_compares(effect: Effect, combination: Combination, loaded: [Bool], value: Ratio) {
  spec actual = effect.under(loading_of(combination, loaded))
  spec difference = excess(effect, combination, loaded, value)
  claim (difference == 0) == (value.value() == actual)
  claim (difference > 0) == value.value().is_below(actual)
  claim (difference < 0) == actual.is_below(value.value())

  combined_value(effect, combination, loaded)
  top = combined_numerator(effect, combination, loaded)
  bottom = combined_denominator(combination) * effect.denominator.value()
  (a, b) = (value.numerator.value(), value.denominator.value())
  rational.equal_fractions(a, b, top, bottom)
  rational.compare_fractions(a, b, top, bottom)
  rational.compare_fractions(top, bottom, a, b)
}

proof fn excesses_make_envelope(envelope: Envelope, effect: Effect, combinations: [Combination]) {
  spec (highest, lowest) = (envelope.highest, envelope.lowest)

  require is_reached(effect, combinations, highest), is_reached(effect, combinations, lowest)
  require every combination in combinations {
    every loaded: [Bool] {
      excess(effect, combination, loaded, highest.value) <= 0
        and excess(effect, combination, loaded, lowest.value) >= 0
    }
  }

  claim envelope.is_of(effect, combinations)

  excess_compares(effect, combinations[highest.combination], highest.loaded, highest.value)
  excess_compares(effect, combinations[lowest.combination], lowest.loaded, lowest.value)
  prove every combination in combinations {
    every loaded: [Bool] {
      envelope.contains(effect.under(loading_of(combination, loaded)))
    }
  } by {
    excess_compares(effect, combination, loaded, highest.value)
    excess_compares(effect, combination, loaded, lowest.value)
  }
}
