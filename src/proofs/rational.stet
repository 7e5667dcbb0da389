// Why a Rational has just one form, and the laws of its arithmetic.
part of rational

// Euclid's algorithm: takes off the whole part, and turns the rest upside down.
spec fn lowest_terms(top: Int, bottom: Int) -> (Int, Int) {
  opaque

  decreases max(bottom, 0)
  claim result.1 > 0
  claim if bottom > 0 { result.0 * bottom == top * result.1 }

  if bottom <= 0 { return (0, 1) }
  (floor, rest) = (top.floor_div(bottom), top.floor_mod(bottom))
  if rest == 0 { return (floor, 1) }
  (over, under) = lowest_terms(bottom, rest)
  (floor * over + under, over)
}

spec fn is_lowest(top: Int, bottom: Int) -> Bool {
  opaque
  lowest_terms(top, bottom) == (top, bottom)
}

proof fn lowest_terms_agree(a: Int, b: Int, c: Int, d: Int) {
  require b > 0, d > 0, a * d == c * b
  decreases b
  claim lowest_terms(a, b) == lowest_terms(c, d)

  if a.floor_mod(b) != 0 { lowest_terms_agree(b, a.floor_mod(b), d, c.floor_mod(d)) }
}

proof fn lowest_is_lowest(top: Int, bottom: Int) {
  claim is_lowest(lowest_terms(top, bottom).0, lowest_terms(top, bottom).1)

  lowest = lowest_terms(top, bottom)
  if bottom > 0 { lowest_terms_agree(lowest.0, lowest.1, top, bottom) }
}

proof fn equal_by_parts(x: Rational, y: Rational) {
  require x.top * y.bottom == y.top * x.bottom
  claim x == y

  lowest_terms_agree(x.top, x.bottom, y.top, y.bottom)
}

pub proof fn equal_fractions(a: Int, b: Int, c: Int, d: Int) {
  require b != 0, d != 0
  claim (fraction(a, b) == fraction(c, d)) == (a * d == c * b)

  (x, y) = (fraction(a, b), fraction(c, d))
  if a * d == c * b { equal_by_parts(x, y) }
}

proof fn is_fraction(x: Rational) { claim x == fraction(x.top, x.bottom) }

pub proof fn add_fractions(a: Int, b: Int, c: Int, d: Int) {
  require b != 0, d != 0
  claim fraction(a, b).plus(fraction(c, d)) == fraction(a * d + c * b, b * d)

  (x, y) = (fraction(a, b), fraction(c, d))
  equal_fractions(x.top * y.bottom + y.top * x.bottom, x.bottom * y.bottom, a * d + c * b, b * d)
}

pub proof fn multiply_fractions(a: Int, b: Int, c: Int, d: Int) {
  require b != 0, d != 0
  claim fraction(a, b).times(fraction(c, d)) == fraction(a * c, b * d)

  (x, y) = (fraction(a, b), fraction(c, d))
  equal_fractions(x.top * y.top, x.bottom * y.bottom, a * c, b * d)
}

pub proof fn invert_fraction(a: Int, b: Int) {
  require a != 0, b != 0
  claim fraction(a, b).inverse() == fraction(b, a)

  x = fraction(a, b)
  equal_fractions(x.bottom, x.top, b, a)
}

pub proof fn compare_fractions(a: Int, b: Int, c: Int, d: Int) {
  require b > 0, d > 0
  claim fraction(a, b).is_below(fraction(c, d)) == (a * d < c * b)
}

pub proof fn commutes(x: Rational, y: Rational) {
  claim x.plus(y) == y.plus(x), x.times(y) == y.times(x)
}

pub proof fn zero_and_one(x: Rational) {
  claim x.plus(whole(0)) == x, whole(0).plus(x) == x, x.minus(x) == whole(0)
  claim x.times(whole(0)) == whole(0), whole(0).times(x) == whole(0)
  claim x.times(whole(1)) == x, whole(1).times(x) == x

  (a, b) = (x.top, x.bottom)
  is_fraction(x)
  add_fractions(a, b, 0, 1)
  multiply_fractions(a, b, 0, 1)
  multiply_fractions(a, b, 1, 1)
  multiply_fractions(a, b, -1, 1)
  add_fractions(a, b, -a, b)
  equal_fractions(0, b, 0, 1)
  equal_fractions(0, b * b, 0, 1)
}

pub proof fn inverse_cancels(x: Rational) {
  require x != whole(0)
  claim x.inverse().times(x) == whole(1)

  (a, b) = (x.top, x.bottom)
  is_fraction(x)
  multiply_fractions(b, a, a, b)
  equal_fractions(b * a, a * b, 1, 1)
}

pub proof fn sums_regroup(x: Rational, y: Rational, z: Rational) {
  claim x.plus(y).plus(z) == x.plus(y.plus(z))

  (a, b, c, d, e, f) = (x.top, x.bottom, y.top, y.bottom, z.top, z.bottom)
  is_fraction(x)
  add_fractions(a * d + c * b, b * d, e, f)
  add_fractions(a, b, c * f + e * d, d * f)
}

pub proof fn products_regroup(x: Rational, y: Rational, z: Rational) {
  claim x.times(y).times(z) == x.times(y.times(z))

  (a, b, c, d, e, f) = (x.top, x.bottom, y.top, y.bottom, z.top, z.bottom)
  is_fraction(x)
  multiply_fractions(a * c, b * d, e, f)
  multiply_fractions(a, b, c * e, d * f)
}

pub proof fn distributes(x: Rational, y: Rational, z: Rational) {
  claim x.plus(y).times(z) == x.times(z).plus(y.times(z))

  (a, b, c, d, e, f) = (x.top, x.bottom, y.top, y.bottom, z.top, z.bottom)
  is_fraction(z)
  multiply_fractions(a * d + c * b, b * d, e, f)
  add_fractions(a * e, b * f, c * e, d * f)
  equal_fractions(
    (a * d + c * b) * e,
    b * d * f,
    a * e * (d * f) + c * e * (b * f),
    b * f * (d * f),
  )
}

pub proof fn sums_interchange(w: Rational, x: Rational, y: Rational, z: Rational) {
  claim w.plus(x).plus(y.plus(z)) == w.plus(y).plus(x.plus(z))

  sums_regroup(x, y, z)
  sums_regroup(y, x, z)
}

// These three say that sums and multiples are linear in `t`.

pub proof fn linear_sum(a: Rational, h: Rational, b: Rational, k: Rational, t: Rational) {
  claim a.plus(h.times(t)).plus(b.plus(k.times(t))) == a.plus(b).plus(h.plus(k).times(t))

  sums_interchange(a, h.times(t), b, k.times(t))
  distributes(h, k, t)
}

pub proof fn linear_multiple(a: Rational, h: Rational, factor: Rational, t: Rational) {
  claim a.plus(h.times(t)).times(factor) == a.times(factor).plus(h.times(factor).times(t))

  distributes(a, h.times(t), factor)
  products_regroup(h, t, factor)
  products_regroup(h, factor, t)
}

pub proof fn linear_terms(
  a: Rational,
  h: Rational,
  b: Rational,
  k: Rational,
  factor: Rational,
  t: Rational,
) {
  claim a.plus(h.times(t)).plus(b.plus(k.times(t)).times(factor))
    == a.plus(b.times(factor)).plus(h.plus(k.times(factor)).times(t))

  linear_multiple(b, k, factor, t)
  linear_sum(a, h, b.times(factor), k.times(factor), t)
}

pub proof fn difference_undoes_sum(x: Rational, y: Rational) {
  claim x.plus(y).minus(x) == y

  sums_regroup(y, x, x.negated())
  zero_and_one(x)
  zero_and_one(y)
}

pub proof fn line_has_root(offset: Rational, rate: Rational) {
  require rate != whole(0)
  claim offset.plus(rate.times(offset.times(whole(-1).over(rate)))) == whole(0)

  products_regroup(offset, whole(-1).over(rate), rate)
  products_regroup(whole(-1), rate.inverse(), rate)
  inverse_cancels(rate)
  zero_and_one(whole(-1))
  zero_and_one(offset)
}

pub proof fn line_has_one_root(offset: Rational, rate: Rational, root: Rational) {
  require rate != whole(0), offset.plus(rate.times(root)) == whole(0)
  claim root == offset.times(whole(-1).over(rate))

  difference_undoes_sum(offset, rate.times(root))
  zero_and_one(offset.negated())
  products_regroup(offset, whole(-1), rate.inverse())
  products_regroup(rate.inverse(), rate, root)
  inverse_cancels(rate)
  zero_and_one(root)
}

pub proof fn order_is_transitive(x: Rational, y: Rational, z: Rational) {
  claim if not y.is_below(x) and not z.is_below(y) { not z.is_below(x) }
  claim not (x.is_below(y) and y.is_below(x))
}

proof fn compare_sizes(x: Rational, y: Rational) {
  claim x.abs().is_below(y.abs()) == (x.top.abs() * y.bottom < y.top.abs() * x.bottom)

  size_is_fraction(x)
  compare_fractions(x.top.abs(), x.bottom, y.top.abs(), y.bottom)
}

proof fn size_is_fraction(x: Rational) {
  claim x.abs() == fraction(x.top.abs(), x.bottom)

  is_fraction(x)
  compare_fractions(x.top, x.bottom, 0, 1)
  multiply_fractions(x.top, x.bottom, -1, 1)
}

// Nothing between two numbers is larger in size than the larger of them.
pub proof fn size_between(low: Rational, x: Rational, high: Rational) {
  spec larger = if high.abs().is_below(low.abs()) { low } else { high }

  require not x.is_below(low), not high.is_below(x)

  claim not larger.abs().is_below(x.abs())

  compare_sizes(low, x)
  prove not low.abs().is_below(x.abs()) or not high.abs().is_below(x.abs())

  order_is_transitive(x.abs(), low.abs(), high.abs())
  order_is_transitive(x.abs(), high.abs(), low.abs())
}

pub proof fn compare_with_quotient(x: Rational, divisor: Rational, factor: Rational) {
  require whole(0).is_below(divisor)
  claim divisor.times(factor).is_below(x) == factor.is_below(x.over(divisor))

  (a, b, c, d, e, f) = (x.top, x.bottom, divisor.top, divisor.bottom, factor.top, factor.bottom)
  is_fraction(x)
  compare_fractions(0, 1, c, d)
  multiply_fractions(a, b, d, c)
  compare_fractions(c * e, d * f, a, b)
  compare_fractions(e, f, a * d, b * c)
}
