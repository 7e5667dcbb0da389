type Top = Int where -1000 <= it <= 1000
type Bottom = Int where 1 <= it <= 1000

pub fn float_of(ratio: Ratio) -> F64 {
  ratio.numerator.divide_to_float(ratio.denominator) else panic("too large")
}

test "arithmetic agrees with the school rules" (a: Top, b: Bottom, c: Top, d: Bottom) {
  left = Ratio(a, b)
  right = Ratio(c, d)
  expect left.plus(right).equals(Ratio(a * d + c * b, b * d))
  expect left.minus(right).equals(Ratio(a * d - c * b, b * d))
  expect left.times(right).equals(Ratio(a * c, b * d))
  expect left.is_below(right) == (a * d < c * b)
  expect left.equals(right) == (a * d == c * b)
  expect left.abs().equals(Ratio(a.abs(), b))
  expect left.floor() == Integer.from_int(a.floor_div(b))
  expect left.ceiling() == Integer.from_int(a.ceil_div(b))
  expect left.scaled(Integer.from_int(c)).equals(Ratio(a * c, b))
  expect lcm([Integer.from_int(b), Integer.from_int(d)]) == Integer.from_int(b * d / b.gcd(d))
  if c != 0 { expect left.over(right).times(right).equals(left) }
}

test "decimals are read exactly" {
  expect Ratio.parse("12") == Ratio(12)
  expect Ratio.parse("-0.35") == Ratio(-7, 20)
  expect Ratio.parse("+.5") == Ratio(1, 2)
  expect Ratio.parse("3.") == Ratio(3)
  expect Ratio.parse("2.1e5") == Ratio(210_000)
  expect Ratio.parse("25E-3") == Ratio(1, 40)
  expect Ratio.parse("1e999") is not none
}

test "text that isn't a plain decimal isn't read as a number" {
  text =
    each("", ".", "-", "e3", "1e", "1,5", "1.2.3", ".-5", "1e1.5", "nan", "inf", "6m", "1e1000")
  expect Ratio.parse(text) is none
}

test "a number can have 5,000 digits and an exponent of 999 either way, and no more" {
  longest = "0.{"0".repeat(4998)}1"
  expect Ratio.parse(longest)?.to_fixed(4999) == longest
  expect Ratio.parse("{longest}1") is none
  expect Ratio.parse("1e-999")?.to_fixed(999) == "0.{"0".repeat(998)}1"
  expect Ratio.parse("1e-1000") is none
}

test "printing rounds to the nearest" {
  expect Ratio(2, 3).to_fixed(3) == "0.667"
  expect Ratio(-1, 80).to_fixed(3) == "-0.013"
  expect Ratio(-1, 3000).to_fixed(3) == "0.000"
  expect Ratio(19_999, 2000).to_fixed(3) == "10.000"
  expect Ratio(5, 2).to_fixed(0) == "3"
}
