// Exact fractions, for chances and weights.

import big { Nat }
import system

// A fraction above 0, in lowest terms. Its parts can be of any size, since a product of only two
// stage chances may already be too long for an Int.
pub type Fraction { pub readonly numerator: Nat, pub readonly denominator: Nat }
  where not numerator.is_zero() and not denominator.is_zero()

pub Fraction is Equal

// A fraction is written as "3/40", or as "3" if it's whole.
pub Fraction is Shown, FromText {
  misfit = "must be a fraction above 0"

  fn text(self) -> Text {
    if @denominator == Nat.from_u64(1) { "{@numerator}" } else { "{@numerator}/{@denominator}" }
  }

  // A factor can be of any length, so a limit here would refuse something that was saved.
  fn read(text: Str) -> Fraction? {
    (top, bottom) = text.cut('/')
    numerator = try Nat.parse_decimal(top, system.no_limit)
    denominator = try Nat.parse_decimal(bottom else "1", system.no_limit)
    if numerator.is_zero() or denominator.is_zero() { return none }
    reduced(numerator, denominator)
  }
}

// Whether this fraction has the value `numerator / denominator`.
pub spec fn Fraction.has_value(self, numerator: Int, denominator: Int) -> Bool {
  @numerator.value() * denominator == numerator * @denominator.value()
}

pub fn Fraction.new(numerator: Int, denominator: Int) -> Fraction {
  require numerator > 0, denominator > 0
  claim result.has_value(numerator, denominator)

  reduced(Nat.from_u64(u64(numerator)), Nat.from_u64(u64(denominator)))
}

pub fn Fraction.times(self, other: Fraction) -> Fraction {
  claim result.has_value(
    @numerator.value() * other.numerator.value(),
    @denominator.value() * other.denominator.value(),
  )

  if @is_short() and other.is_short() {
    return reduced(@numerator.mul(other.numerator), @denominator.mul(other.denominator))
  }

  // Reducing a long product is slow. Both fractions are in lowest terms, so it's enough to cancel
  // their opposite parts, which is quick if either of them is short.
  left = reduced(@numerator, other.denominator)
  right = reduced(other.numerator, @denominator)
  Fraction {
    numerator: left.numerator.mul(right.numerator),
    denominator: left.denominator.mul(right.denominator),
  }
}

// Both ways of multiplying give the same fraction, so this limit only affects the speed, and
// needn't be precise. Reducing once is the quicker way for the smallest fractions, and it still
// takes only a few microseconds at 256 bits, which holds the chance of any four stages.
fn Fraction.is_short(self) -> Bool {
  max(@numerator.bit_length(), @denominator.bit_length()) <= 256
}

pub fn Fraction.reciprocal(self) -> Fraction {
  claim result.numerator == @denominator and result.denominator == @numerator

  Fraction { numerator: @denominator, denominator: @numerator }
}

pub fn Fraction.is_one(self) -> Bool { @numerator == @denominator }

// Returns the nearest F64, or infinity if the fraction is too large for one.
pub fn Fraction.to_float(self) -> F64 {
  @numerator.to_integer().divide_to_float(@denominator.to_integer()) else F64.infinity()
}

pub fn reduced(numerator: Nat, denominator: Nat) -> Fraction {
  require not numerator.is_zero(), not denominator.is_zero()
  claim result.has_value(numerator.value(), denominator.value())

  common = numerator.gcd(denominator)
  Fraction {
    numerator: divide_exactly(numerator, common),
    denominator: divide_exactly(denominator, common),
  }
}

// The library's gcd is only tested, so this checks that it gave a divisor.
fn divide_exactly(number: Nat, divisor: Nat) -> Nat {
  claim result.value() * divisor.value() == number.value()

  division = number.div_rem(divisor) else panic("a common divisor isn't 0")
  if not division.remainder.is_zero() { panic("a common divisor leaves no remainder") }
  division.quotient
}

// A fraction that may not be in lowest terms. Reducing is slow, and an amount that's only added up
// or compared doesn't need it.
pub data Ratio { numerator: Nat, denominator: Nat }

pub fn Ratio.half(self) -> Ratio { Ratio { ..self, denominator: @denominator.shl(1) } }

pub fn Ratio.is_below(self, other: Ratio) -> Bool {
  @numerator.mul(other.denominator).compare(other.numerator.mul(@denominator)) < 0
}
