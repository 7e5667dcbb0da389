// The rational numbers, for claims. Each is kept in lowest terms, so `==` compares their values.
// No code is built from this module.
part proofs/rational

pub spec type Rational { top: Int, bottom: Int } where bottom > 0 and is_lowest(top, bottom)

// A fraction over zero is taken to be zero.
pub spec fn fraction(top: Int, bottom: Int) -> Rational {
  opaque

  claim if bottom != 0 { result.top * bottom == top * result.bottom }
  claim (result.top == 0) == (top == 0 or bottom == 0)

  lowest = if bottom < 0 { lowest_terms(-top, -bottom) } else { lowest_terms(top, bottom) }
  proof lowest_is_lowest(top, bottom)
  proof lowest_is_lowest(-top, -bottom)
  Rational { top: lowest.0, bottom: lowest.1 }
}

pub inline spec fn whole(number: Int) -> Rational { fraction(number, 1) }

pub spec fn Rational.plus(self, other: Rational) -> Rational {
  opaque
  fraction(@top * other.bottom + other.top * @bottom, @bottom * other.bottom)
}

pub spec fn Rational.times(self, other: Rational) -> Rational {
  opaque
  fraction(@top * other.top, @bottom * other.bottom)
}

pub spec fn Rational.inverse(self) -> Rational {
  opaque
  fraction(@bottom, @top)
}

pub inline spec fn Rational.negated(self) -> Rational { @times(whole(-1)) }

pub inline spec fn Rational.minus(self, other: Rational) -> Rational { @plus(other.negated()) }

pub inline spec fn Rational.over(self, divisor: Rational) -> Rational { @times(divisor.inverse()) }

pub spec fn Rational.abs(self) -> Rational {
  opaque
  if @is_below(whole(0)) { @negated() } else { self }
}

pub spec fn Rational.is_below(self, other: Rational) -> Bool {
  opaque
  @top * other.bottom < other.top * @bottom
}
