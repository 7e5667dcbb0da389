// Polynomials of degree four or less, with whole coefficients.
part proofs/quartic

import big { Integer }

// `terms[n]` is the coefficient of t^n.
pub data Quartic { terms: [Integer; 5] }

pub spec fn Quartic.at(self, t: Int) -> Int {
  opaque
  @term(0) + t * (@term(1) + t * (@term(2) + t * (@term(3) + t * @term(4))))
}

// For claims about every t. `every t: Int` would stop at 64 bits.
pub spec data AnyStep { t: Int }

pub fn Quartic.zero() -> Quartic {
  claim every step: AnyStep { result.at(step.t) == 0 }

  Quartic { terms: zeros() }
}

pub fn zeros() -> [Integer; 5] {
  zero = Integer.from_int(0)
  [zero, zero, zero, zero, zero]
}

pub fn Quartic.plus(self, other: Quartic) -> Quartic {
  claim every step: AnyStep { result.at(step.t) == @at(step.t) + other.at(step.t) }

  [a, b, c, d, e] = @terms
  [f, g, h, i, j] = other.terms
  Quartic { terms: [a.add(f), b.add(g), c.add(h), d.add(i), e.add(j)] }
}

// The same curve, with t counted from `origin`. This is Horner's rule, applied four times.
pub fn Quartic.starting_at(self, origin: Integer) -> Quartic {
  claim every step: AnyStep { result.at(step.t) == @at(origin.value() + step.t) }

  var terms = copy @terms
  for done in 0..4 {
    for n in reverse done..4 { terms[n] = terms[n].add(terms[n + 1].mul(origin)) }
  }

  Quartic { terms }
}

// Control values are multiplied by this, which makes them whole.
pub const control_scale = 12

// The control values of the curve from t = 0 to `last`, taken as a Bézier curve. The first and the
// last are its values at the ends, and each value between those is a weighted mean of all five, in
// which the weights depend only on t.
pub fn Quartic.controls(self, last: Integer) -> [Integer; 5] {
  claim every n in 0..5 { result[n].value() == @control(last.value(), n) }

  squared = last.mul(last)
  a = @terms[0].mul_int(control_scale)
  b = @terms[1].mul(last.mul_int(3))
  c = @terms[2].mul(squared.mul_int(2))
  d = @terms[3].mul(squared.mul(last).mul_int(3))
  e = @terms[4].mul(squared.mul(squared).mul_int(control_scale))
  [
    a,
    a.add(b),
    a.add(b.mul_int(2)).add(c),
    a.add(b.add(c).mul_int(3)).add(d),
    a.add(b.add(d).mul_int(4)).add(c.mul_int(6)).add(e),
  ]
}
