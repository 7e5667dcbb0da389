// Why a quartic stays between its control values.
part of quartic

inline spec fn Quartic.term(self, n: Int) -> Int { @terms[n].value() }

pub spec fn Quartic.control(self, last: Int, n: Int) -> Int {
  opaque
  (a, b, c) = (@term(0), @term(1) * last, @term(2) * last * last)
  (d, e) = (@term(3) * last * last * last, @term(4) * last * last * last * last)
  match n {
    0 => 12 * a
    1 => 12 * a + 3 * b
    2 => 12 * a + 6 * b + 2 * c
    3 => 12 * a + 9 * b + 6 * c + 3 * d
    else => 12 * (a + b + c + d + e)
  }
}

// The weights of the five control values at one t.
pub spec data Mean { a: Int, b: Int, c: Int, d: Int, e: Int }
  where a >= 0 and b >= 0 and c >= 0 and d >= 0 and e >= 0 and a + b + c + d + e > 0

pub inline spec fn Mean.total(self) -> Int { @a + @b + @c + @d + @e }

pub inline spec fn Mean.of_five(self, a: Int, b: Int, c: Int, d: Int, e: Int) -> Int {
  @a * a + @b * b + @c * c + @d * d + @e * e
}

// Bernstein's weights, at t steps from the left end and u from the right.
pub spec fn mean_at(t: Int, u: Int) -> Mean {
  opaque

  claim if t >= 0 and u > 0 { result.a > 0 }

  if t < 0 or u < 0 or t + u == 0 { return Mean { a: 1, b: 0, c: 0, d: 0, e: 0 } }
  Mean {
    a: u * u * u * u,
    b: 4 * t * u * u * u,
    c: 6 * t * t * u * u,
    d: 4 * t * t * t * u,
    e: t * t * t * t,
  }
}

pub proof fn is_mean_of_controls(curve: Quartic, last: Int, t: Int) {
  spec mean = mean_at(t, last - t)

  require 0 <= t <= last

  claim mean.total() * (control_scale * curve.at(t)) == mean.of_five(
    curve.control(last, 0),
    curve.control(last, 1),
    curve.control(last, 2),
    curve.control(last, 3),
    curve.control(last, 4),
  )

  if last > 0 {
    powers_are_means(last, t)
    means_add_up(curve, mean, last, t)
  }
}

// Whether the mean is right for t, t², t³ and t⁴, each by itself.
spec fn Mean.suits_powers(self, last: Int, t: Int) -> Bool {
  @total() * 12 * t == @of_five(0, 3, 6, 9, 12) * last
    and @total() * 12 * t * t == @of_five(0, 0, 2, 6, 12) * last * last
    and @total() * 12 * t * t * t == @of_five(0, 0, 0, 3, 12) * last * last * last
    and @total() * 12 * t * t * t * t == @of_five(0, 0, 0, 0, 12) * last * last * last * last
}

proof fn powers_are_means(last: Int, t: Int) {
  spec mean = mean_at(t, last - t)

  require 0 <= t <= last, last > 0

  claim mean.suits_powers(last, t)

  same_products(
    mean.total(),
    mean.of_five(0, 3, 6, 9, 12),
    mean.of_five(0, 0, 2, 6, 12),
    mean.of_five(0, 0, 0, 3, 12),
    mean.e,
    last,
    t,
  )
}

proof fn same_products(a: Int, b: Int, c: Int, d: Int, e: Int, x: Int, t: Int) {
  require a == x * x * x * x, b == 12 * t * x * x * x, c == 12 * t * t * x * x
  require d == 12 * t * t * t * x, e == t * t * t * t
  claim a * 12 * t == b * x, a * 12 * t * t == c * x * x, a * 12 * t * t * t == d * x * x * x
  claim a * 12 * t * t * t * t == 12 * e * x * x * x * x
}

proof fn means_add_up(curve: Quartic, mean: Mean, last: Int, t: Int) {
  require mean.suits_powers(last, t)
  claim mean.total() * (control_scale * curve.at(t)) == mean.of_five(
    curve.control(last, 0),
    curve.control(last, 1),
    curve.control(last, 2),
    curve.control(last, 3),
    curve.control(last, 4),
  )

  (b, c) = (curve.term(1) * last, curve.term(2) * last * last)
  (d, e) = (curve.term(3) * last * last * last, curve.term(4) * last * last * last * last)
  prove mean.total() * 12 * t * curve.term(1) == mean.of_five(0, 3, 6, 9, 12) * b
  prove mean.total() * 12 * t * t * curve.term(2) == mean.of_five(0, 0, 2, 6, 12) * c
  prove mean.total() * 12 * t * t * t * curve.term(3) == mean.of_five(0, 0, 0, 3, 12) * d
  prove mean.total() * 12 * t * t * t * t * curve.term(4) == mean.of_five(0, 0, 0, 0, 12) * e
}

pub proof fn ends_are_controls(curve: Quartic, last: Int) {
  claim curve.control(last, 0) == control_scale * curve.at(0)
  claim curve.control(last, 4) == control_scale * curve.at(last)
  claim if last == 0 {
    every n in 0..5 { curve.control(last, n) == curve.control(last, 0) }
  }
}

pub proof fn keeps_sign(curve: Quartic, last: Int, t: Int) {
  require 0 <= t <= last
  claim if every n in 0..5 { curve.control(last, n) >= 0 } { curve.at(t) >= 0 }
  claim if every n in 0..5 { curve.control(last, n) <= 0 } { curve.at(t) <= 0 }

  is_mean_of_controls(curve, last, t)
}
