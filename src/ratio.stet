// Exact fractions of any size. Nothing in this program is rounded until it's printed.
import big { Integer }
import ./rational { Rational, fraction, whole }

// A Ratio needn't be in lowest terms, so test two of them with `is_below` or `equals`, not `==`.
pub data Ratio { numerator: Integer, denominator: Integer } where denominator.sign() > 0

pub spec fn Ratio.value(self) -> Rational { fraction(@numerator.value(), @denominator.value()) }

pub fn Ratio.new(numerator: Int, denominator: Int = 1) -> Ratio {
  require denominator > 0
  claim result.value() == fraction(numerator, denominator)

  Ratio { numerator: Integer.from_int(numerator), denominator: Integer.from_int(denominator) }
}

pub fn gcd(a: Integer, b: Integer) -> Integer { a.magnitude.gcd(b.magnitude).to_integer() }

// The least common multiple of some numbers that are above zero.
pub fn lcm(numbers: [Integer]) -> Integer {
  var multiple = Integer.from_int(1)
  for number in numbers {
    multiple = multiple.mul(exact_quotient(number, gcd(multiple, number)))
  }

  multiple
}

// Divides by a number that's known to be a factor.
pub fn exact_quotient(dividend: Integer, factor: Integer) -> Integer {
  claim result.value() * factor.value() == dividend.value()

  division = dividend.div_rem_truncated(factor) else panic("a factor is never zero")
  if not division.remainder.is_zero() { panic("a factor leaves no remainder") }
  division.quotient
}

fn in_lowest_terms(numerator: Integer, denominator: Integer) -> Ratio {
  proved require denominator.value() != 0
  claim result.value() == fraction(numerator.value(), denominator.value()) by {
    rational.equal_fractions(
      result.numerator.value(),
      result.denominator.value(),
      numerator.value(),
      denominator.value(),
    )
  }

  common = gcd(numerator, denominator).mul_int(denominator.sign())
  Ratio {
    numerator: exact_quotient(numerator, common),
    denominator: exact_quotient(denominator, common),
  }
}

// The laws of fractions, for the numbers that two Ratios hold.
proof fn school_rules(x: Ratio, y: Ratio) {
  spec (a, b) = (x.numerator.value(), x.denominator.value())
  spec (c, d) = (y.numerator.value(), y.denominator.value())
  claim x.value().plus(y.value()) == fraction(a * d + c * b, b * d)
  claim x.value().times(y.value()) == fraction(a * c, b * d)
  claim if c != 0 { x.value().over(y.value()) == fraction(a * d, b * c) }
  claim x.value().is_below(y.value()) == (a * d < c * b)
  claim (x.value() == y.value()) == (a * d == c * b)

  rational.add_fractions(a, b, c, d)
  rational.multiply_fractions(a, b, c, d)
  rational.compare_fractions(a, b, c, d)
  rational.equal_fractions(a, b, c, d)
  if c != 0 { rational.invert_fraction(c, d) }
}

pub fn Ratio.sign(self) -> Int {
  claim (result == 0) == (@value() == whole(0))

  claim (result > 0) == whole(0).is_below(@value()) by {
    rational.compare_fractions(0, 1, @numerator.value(), @denominator.value())
  }

  @numerator.sign()
}

pub fn Ratio.negated(self) -> Ratio {
  claim result.value() == @value().negated() by {
    rational.multiply_fractions(@numerator.value(), @denominator.value(), -1, 1)
  }

  Ratio { ..self, numerator: @numerator.neg() }
}

pub fn Ratio.abs(self) -> Ratio {
  claim result.value() == @value().abs() by {
    rational.compare_fractions(@numerator.value(), @denominator.value(), 0, 1)
  }

  if @sign() < 0 { @negated() } else { self }
}

pub fn Ratio.plus(self, other: Ratio) -> Ratio {
  claim result.value() == @value().plus(other.value()) by { school_rules(self, other) }

  in_lowest_terms(
    @numerator.mul(other.denominator).add(other.numerator.mul(@denominator)),
    @denominator.mul(other.denominator),
  )
}

pub fn Ratio.minus(self, other: Ratio) -> Ratio {
  claim result.value() == @value().minus(other.value())

  @plus(other.negated())
}

pub fn Ratio.times(self, other: Ratio) -> Ratio {
  claim result.value() == @value().times(other.value()) by { school_rules(self, other) }

  in_lowest_terms(@numerator.mul(other.numerator), @denominator.mul(other.denominator))
}

pub fn Ratio.over(self, divisor: Ratio) -> Ratio {
  require divisor.sign() != 0
  claim result.value() == @value().over(divisor.value()) by { school_rules(self, divisor) }

  in_lowest_terms(@numerator.mul(divisor.denominator), @denominator.mul(divisor.numerator))
}

pub fn Ratio.is_below(self, other: Ratio) -> Bool {
  claim result
    == (@numerator.value() * other.denominator.value()
      < other.numerator.value() * @denominator.value())
  claim result == @value().is_below(other.value()) by { school_rules(self, other) }

  @numerator.mul(other.denominator).compare(other.numerator.mul(@denominator)) < 0
}

pub fn Ratio.equals(self, other: Ratio) -> Bool {
  @numerator.mul(other.denominator) == other.numerator.mul(@denominator)
}

// Unlike `times`, this doesn't look for common factors, which is slow when the numbers are long.
pub fn Ratio.scaled(self, factor: Integer) -> Ratio {
  Ratio { ..self, numerator: @numerator.mul(factor) }
}

pub fn Ratio.floor(self) -> Integer {
  @numerator.div_rem_floor(@denominator)?.quotient else panic("a denominator is never zero")
}

pub fn Ratio.ceiling(self) -> Integer { @negated().floor().neg() }

// The least whole number of thousandths that isn't below this.
pub fn Ratio.up_to_thousandths(self) -> Ratio {
  claim result.denominator.value() == 1000

  claim not result.value().is_below(@value()) by { school_rules(result, self) }

  claim fraction(result.numerator.value() - 1, 1000).is_below(@value()) by {
    rational.compare_fractions(
      result.numerator.value() - 1,
      1000,
      @numerator.value(),
      @denominator.value(),
    )
  }

  thousand = Integer.from_int(1000)
  Ratio { numerator: @scaled(thousand).ceiling(), denominator: thousand }
}

fn power_of_ten(exponent: Size) -> Integer { Integer.from_int(10).pow(exponent) }

// Without a limit, a few typed digits could ask for a number that fills the memory.
pub const max_exponent = 999

// Reads a decimal such as 12, -0.35 or 2.1e5.
pub fn Ratio.parse(text: Str) -> Ratio? {
  lowered = text.lower_ascii()
  (mantissa, exponent_text) = lowered.cut('e')
  exponent = try (exponent_text else "0").to_int()
  if not (-max_exponent <= exponent <= max_exponent) { return none }

  (whole, after_point) = mantissa.cut('.')
  places = after_point else ""
  if not places.bytes.all(byte => byte.is_digit()) { return none }
  digits = try Integer.parse_decimal("{whole}{places}")

  shift = exponent - places.size
  if shift >= 0 {
    Ratio { numerator: digits.mul(power_of_ten(shift)), denominator: Integer.from_int(1) }
  } else {
    in_lowest_terms(digits, power_of_ten(-shift))
  }
}

// Rounds to the nearest, with ties going away from zero. What rounds to zero has no minus sign.
pub fn Ratio.to_fixed(self, places: Size) -> Text {
  rounded = @numerator.mul(power_of_ten(places)).div_rounded(@denominator, :half_up)
    else panic("a denominator is never zero")
  sign = if rounded.negative { "-" } else { "" }
  digits = rounded.magnitude.decimal().pad_start(places + 1, '0')
  point = digits.size - places
  if places == 0 { "{sign}{digits}" } else { "{sign}{digits[..point]}.{digits[point..]}" }
}
