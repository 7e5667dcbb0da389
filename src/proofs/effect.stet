// The lemmas behind the claims of Effect's arithmetic.
part of effect

// The numerator of a span's part.
spec fn part_at(parts: [Integer], span: Int) -> Int {
  if 0 <= span < parts.size { parts[span].value() } else { 0 }
}

spec fn loaded_part(parts: [Integer], loaded: [Bool], span: Int) -> Int {
  if 0 <= span < loaded.size and loaded[span] { part_at(parts, span) } else { 0 }
}

// The sum over the first `count` spans, which can run past the end of the list.
spec fn sum_of_first(parts: [Integer], loaded: [Bool], count: Int) -> Int {
  if count <= 0 { return 0 }
  sum_of_first(parts, loaded, count - 1) + loaded_part(parts, loaded, count - 1)
}

proof fn sum_of_enough(parts: [Integer], loaded: [Bool], count: Int) {
  require count >= parts.size
  decreases count
  claim sum_of_first(parts, loaded, count) == loaded_sum(parts, loaded)

  if count > parts.size { sum_of_enough(parts, loaded, count - 1) }
}

// Whether each of the first `count` parts of `sum` is that of `left` × p plus that of `right` × q.
spec fn is_blend(
  sum: [Integer],
  left: [Integer],
  p: Int,
  right: [Integer],
  q: Int,
  count: Int,
) -> Bool {
  every i in 0..count {
    part_at(sum, i) == part_at(left, i) * p + part_at(right, i) * q
  }
}

proof fn sums_blend(
  sum: [Integer],
  left: [Integer],
  p: Int,
  right: [Integer],
  q: Int,
  count: Int,
  loaded: [Bool],
) {
  require is_blend(sum, left, p, right, q, count)
  decreases count
  claim sum_of_first(sum, loaded, count)
    == sum_of_first(left, loaded, count) * p + sum_of_first(right, loaded, count) * q

  if count > 0 { sums_blend(sum, left, p, right, q, count - 1, loaded) }
}

// a/d + b/e × factor, over a denominator that's d × p.
proof fn blend_fractions(a: Int, d: Int, b: Int, e: Int, factor: Ratio, p: Int, q: Int) {
  spec (top, bottom) = (factor.numerator.value(), factor.denominator.value())

  require d > 0, e > 0, d * p > 0, q * e * bottom == d * p * top

  claim fraction(a * p + b * q, d * p) == fraction(a, d).plus(fraction(b, e).times(factor.value()))

  rational.multiply_fractions(b, e, top, bottom)
  rational.add_fractions(a, d, b * top, e * bottom)
  prove (a * p + b * q) * (d * (e * bottom)) == (a * (e * bottom) + b * top * d) * (d * p)
  rational.equal_fractions(a * p + b * q, d * p, a * (e * bottom) + b * top * d, d * (e * bottom))
}

proof fn effects_blend(
  sum: Effect,
  left: Effect,
  p: Int,
  right: Effect,
  q: Int,
  factor: Ratio,
  loading: Loading,
) {
  spec (d, e) = (left.denominator.value(), right.denominator.value())

  require sum.denominator.value() == d * p
  require q * e * factor.denominator.value() == d * p * factor.numerator.value()
  require sum.dead.value() == left.dead.value() * p + right.dead.value() * q
  require sum.live.size >= left.live.size, sum.live.size >= right.live.size
  require is_blend(sum.live, left.live, p, right.live, q, sum.live.size)

  claim sum.under(loading) == left.under(loading).plus(right.under(loading).times(factor.value()))

  (count, loaded, t) = (sum.live.size, loading.loaded, factor.value())
  sums_blend(sum.live, left.live, p, right.live, q, count, loaded)
  sum_of_enough(sum.live, loaded, count)
  sum_of_enough(left.live, loaded, count)
  sum_of_enough(right.live, loaded, count)
  (left_sum, right_sum) = (loaded_sum(left.live, loaded), loaded_sum(right.live, loaded))
  blend_fractions(left.dead.value(), d, right.dead.value(), e, factor, p, q)
  blend_fractions(left_sum, d, right_sum, e, factor, p, q)

  (left_dead, right_dead) = (fraction(left.dead.value(), d), fraction(right.dead.value(), e))
  (left_live, right_live) = (fraction(left_sum, d), fraction(right_sum, e))
  rational.linear_multiple(left_dead, right_dead, loading.dead, t)
  rational.linear_multiple(left_live, right_live, loading.live, t)
  rational.linear_sum(
    left_dead.times(loading.dead),
    right_dead.times(loading.dead),
    left_live.times(loading.live),
    right_live.times(loading.live),
    t,
  )
}

proof fn common_factor_cancels(reduced: Effect, effect: Effect, common: Int, loading: Loading) {
  require reduced.denominator.value() * common == effect.denominator.value()
  require reduced.dead.value() * common == effect.dead.value()
  require reduced.live.size == effect.live.size
  require every i in 0..effect.live.size {
    reduced.live[i].value() * common == effect.live[i].value()
  }

  claim reduced.under(loading) == effect.under(loading)

  (count, loaded) = (effect.live.size, loading.loaded)
  sums_blend(effect.live, reduced.live, common, [], 0, count, loaded)
  sum_of_enough(effect.live, loaded, count)
  (small, large) = (reduced.denominator.value(), effect.denominator.value())
  rational.equal_fractions(reduced.dead.value(), small, effect.dead.value(), large)
  rational.equal_fractions(
    loaded_sum(reduced.live, loaded),
    small,
    loaded_sum(effect.live, loaded),
    large,
  )
}

proof fn zero_term(denominator: Int, multiplier: Rational) {
  require denominator > 0
  claim fraction(0, denominator).times(multiplier) == whole(0)
}

proof fn sum_of_last(parts: [Integer], loaded: [Bool]) {
  require parts.size > 0, every i in 0..parts.size - 1 { parts[i].value() == 0 }
  claim loaded_sum(parts, loaded) == loaded_part(parts, loaded, parts.size - 1)
}

proof fn sum_of_zeros(parts: [Integer], loaded: [Bool]) {
  require every part in parts { part.value() == 0 }
  claim loaded_sum(parts, loaded) == 0
}
