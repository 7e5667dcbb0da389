// The terms and lemmas behind the claims of `Envelope.of`.
part of envelope

// The sum of those of the first `count` parts that have the direction's sign.
spec fn signed_sum(parts: [Integer], direction: Int, count: Int) -> Int {
  range_list(0, count).sum(i => if 0 <= i < parts.size and parts[i].value() * direction > 0 {
    parts[i].value()
  } else {
    0
  })
}

spec fn is_furthest(parts: [Integer], direction: Int, arrangement: Arrangement) -> Bool {
  arrangement.sum.value() == loaded_sum(parts, arrangement.loaded) and every other: [Bool] {
    direction * loaded_sum(parts, other) <= direction * arrangement.sum.value()
  }
}

spec fn are_furthest(parts: [Integer], furthest: Furthest) -> Bool {
  is_furthest(parts, 1, furthest.raising) and is_furthest(parts, -1, furthest.lowering)
}

// The rest are about values that aren't yet divided by the effect's denominator.

spec fn is_candidate(effect: Effect, combinations: [Combination], extreme: Extreme) -> Bool {
  extreme.combination < combinations.size
    and is_value_of(effect, combinations[extreme.combination], extreme.loaded, extreme.value)
}

spec fn is_value_of(
  effect: Effect,
  combination: Combination,
  loaded: [Bool],
  value: Ratio,
) -> Bool {
  value.numerator.value() == combined_numerator(effect, combination, loaded)
    and value.denominator.value() == combined_denominator(combination)
}

spec fn bounds_one(
  effect: Effect,
  combination: Combination,
  loaded: [Bool],
  direction: Int,
  value: Ratio,
) -> Bool {
  direction * combined_numerator(effect, combination, loaded) * value.denominator.value()
    <= direction * value.numerator.value() * combined_denominator(combination)
}

spec fn bounds(effect: Effect, combination: Combination, direction: Int, value: Ratio) -> Bool {
  every loaded: [Bool] { bounds_one(effect, combination, loaded, direction, value) }
}

proof fn signed_sum_is_reached(parts: [Integer], direction: Int, loaded: [Bool], count: Int) {
  require count == parts.size, loaded.size == count
  require every i in 0..count { loaded[i] == (parts[i].value() * direction > 0) }
  claim signed_sum(parts, direction, count) == loaded_sum(parts, loaded)
}

proof fn signed_sum_is_furthest(parts: [Integer], direction: Int, loaded: [Bool], count: Int) {
  require count == parts.size, direction == 1 or direction == -1
  claim direction * loaded_sum(parts, loaded) <= direction * signed_sum(parts, direction, count)
}

proof fn furthest_sum_bounds(
  effect: Effect,
  combination: Combination,
  loaded: [Bool],
  chosen: [Bool],
  direction: Int,
  value: Ratio,
) {
  require direction == 1 or direction == -1, is_value_of(effect, combination, chosen, value)
  require if direction * combination.live.numerator.value() > 0 {
    loaded_sum(effect.live, loaded) <= loaded_sum(effect.live, chosen)
  }

  require if direction * combination.live.numerator.value() < 0 {
    loaded_sum(effect.live, loaded) >= loaded_sum(effect.live, chosen)
  }

  claim bounds_one(effect, combination, loaded, direction, value)
  prove direction * combined_numerator(effect, combination, loaded)
    <= direction * combined_numerator(effect, combination, chosen)
}

proof fn fractions_are_ordered(a: Int, b: Int, c: Int, d: Int, e: Int, f: Int) {
  require b > 0, d > 0, f > 0, a * d <= c * b, c * f <= e * d
  claim a * f <= e * b
}

proof fn further_value_bounds(
  effect: Effect,
  combination: Combination,
  direction: Int,
  near: Ratio,
  far: Ratio,
) {
  require direction == 1 or direction == -1, bounds(effect, combination, direction, near)
  require direction * near.numerator.value() * far.denominator.value()
    <= direction * far.numerator.value() * near.denominator.value()
  claim bounds(effect, combination, direction, far)
  prove every loaded: [Bool] { bounds_one(effect, combination, loaded, direction, far) } by {
    fractions_are_ordered(
      direction * combined_numerator(effect, combination, loaded),
      combined_denominator(combination),
      direction * near.numerator.value(),
      near.denominator.value(),
      direction * far.numerator.value(),
      far.denominator.value(),
    )
  }
}

proof fn divided_value_bounds(
  effect: Effect,
  combination: Combination,
  direction: Int,
  undivided: Ratio,
  value: Ratio,
) {
  require direction == 1 or direction == -1, bounds(effect, combination, direction, undivided)
  require value.numerator.value() == undivided.numerator.value()
  require value.denominator.value() == undivided.denominator.value() * effect.denominator.value()
  claim every loaded: [Bool] { direction * excess(effect, combination, loaded, value) <= 0 } by {
    mul_monotonic(
      direction * combined_numerator(effect, combination, loaded) * undivided.denominator.value(),
      direction * undivided.numerator.value() * combined_denominator(combination),
      effect.denominator.value(),
    )
  }
}
