type Part = Int where 1 <= it <= 1_000_000

expect "{Fraction(6, 8)}" == "3/4"
expect "{Fraction(6, 8).reciprocal()}" == "4/3"
expect "{Fraction(12, 4)}" == "3"
expect Fraction(7, 7).is_one() and not Fraction(6, 7).is_one()
expect Fraction(1, 3).to_float() == 1.0 / 3.0

test "a product is exact and in lowest terms" (a: Part, b: Part, c: Part, d: Part) {
  product = Fraction(a, b).times(Fraction(c, d))
  common = (a * c).gcd(b * d)
  expect "{product.numerator}" == "{a * c / common}"
  expect "{product.denominator}" == "{b * d / common}"
}

test "a product may outgrow an Int" {
  tiny = Fraction(1, Int.max_value())
  expect "{tiny.times(tiny)}" == "1/85070591730234615847396907784232501249"
  expect tiny.times(tiny).times(tiny.reciprocal()) == tiny
}

test "a long product is in lowest terms too" (a: Part, b: Part, c: Part, d: Part) {
  base = Fraction(a, b)
  long = reduced(base.numerator.pow(300), base.denominator.pow(300))
  short = Fraction(b * c, a * d)
  product = reduced(long.numerator.mul(short.numerator), long.denominator.mul(short.denominator))
  expect long.times(short) == product and short.times(long) == product
  expect long.times(long.reciprocal()) == Fraction(1, 1)
}

test "a fraction that's too large for a float becomes infinity" {
  var huge = Fraction(1, 1)
  for _ in 0..17 { huge = huge.times(Fraction(Int.max_value(), 1)) }
  expect huge.to_float() == F64.infinity()
}

test "a fraction reads back from its text" (a: Part, b: Part) {
  expect Fraction.read("{Fraction(a, b)}") == Fraction(a, b)
  expect Fraction.read("{a}/{b}") == Fraction(a, b)
}

expect Fraction.read(each("", "0", "0/2", "1/0", "1/", "/2", "-1/2", "1/2/3", "0.5")) is none

fn ratio(numerator: Part, denominator: Part) -> Ratio {
  Ratio { numerator: Nat.from_u64(u64(numerator)), denominator: Nat.from_u64(u64(denominator)) }
}

test "ratios are compared by their values" (a: Part, b: Part, c: Part, d: Part) {
  expect ratio(a, b).is_below(ratio(c, d)) == (a * d < c * b)
  expect ratio(a, b).is_below(ratio(c, d).half()) == (2 * a * d < c * b)
}

expect not ratio(1, 2).is_below(ratio(2, 4)) and not ratio(2, 4).is_below(ratio(1, 2))
