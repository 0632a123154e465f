// Works out exactly how much of its class each record that answered has to stand for.

import big { Nat }
import ./case { Basis, Case, Outcome }
import ./fraction { Fraction }

part proofs/factor

// Whether the weight times x of those who answered, multiplied by this factor, is exactly that of
// the answered and missing. The factor can't be below 1, and has to be 1 if nobody is missing.
pub spec fn keeps_weight(factor: Fraction, cases: [Case], basis: Basis) -> Bool {
  answered = sum_numerator(cases, :answered, basis)
  factor.has_value(answered + sum_numerator(cases, :missing, basis), answered)
    and factor.numerator.value() >= factor.denominator.value()
    and (cases.any(case => case.outcome == :missing) or factor.has_value(1, 1))
}

// The sum of weight times x, over the cases with this outcome, is this over `sum_denominator`.
pub spec fn sum_numerator(cases: [Case], outcome: Outcome, basis: Basis) -> Int {
  last = cases.last() else return 0
  earlier = cases[..cases.size - 1]
  sum_numerator(earlier, outcome, basis) * last.record.chance.numerator.value()
    + term_numerator(last, outcome, basis) * sum_denominator(earlier)
}

// This multiplies the denominators of the weights, which are the numerators of the chances.
pub spec fn sum_denominator(cases: [Case]) -> Int {
  claim result >= 1

  last = cases.last() else return 1
  sum_denominator(cases[..cases.size - 1]) * last.record.chance.numerator.value()
}

// This doesn't call `Case.weighted_size`, since it's what that code is checked against.
pub spec fn term_numerator(case: Case, outcome: Outcome, basis: Basis) -> Int {
  if case.outcome != outcome { return 0 }
  steps = case.record.steps
  x = if basis == :by_size { steps[steps.size - 1].size } else { 1 }
  case.record.chance.denominator.value() * x
}

// Returns the sum of weight times x over a class's answered and missing, divided by that over its
// answered. If anyone is missing, someone has to have answered.
pub fn of_class(cases: [Case], basis: Basis) -> Fraction {
  claim keeps_weight(result, cases, basis)

  if not cases.any(case => case.outcome == :missing) {
    proof sum_of_none(cases, :missing, basis)
    return Fraction(1, 1)
  }

  sums = add_up(cases, basis)
  fraction.reduced(sums.answered.add(sums.missing), sums.answered)
}

// Two sums of weight times x. They share a denominator, so that it drops out of the factor.
type Sums { answered: Nat, missing: Nat, denominator: Nat }

// A sum grows longer with each different weight. Adding by halves keeps most of the work short.
fn add_up(cases: [Case], basis: Basis) -> Sums {
  require cases.size >= 1
  claim terminates
  claim result.are_of(cases, basis)

  if cases.size == 1 { return sums_of(cases[0], basis) }
  half = cases.size / 2

  // allow(deep-input): each call halves the list.
  left = add_up(cases[..half], basis)
  right = add_up(cases[half..], basis)
  both = left.plus(right)
  proof halves_add_up(both, left, right, cases, cases[..half], cases[half..], basis)
  both
}

fn sums_of(case: Case, basis: Basis) -> Sums {
  amount = case.weighted_size(basis)
  Sums {
    answered: if case.outcome == :answered { amount.numerator } else { Nat.zero() },
    missing: if case.outcome == :missing { amount.numerator } else { Nat.zero() },
    denominator: amount.denominator,
  }
}

// The new denominator is the least common multiple of the two.
fn Sums.plus(self, other: Sums) -> Sums {
  claim result.is_total_of(self, other)

  ratio = fraction.reduced(@denominator, other.denominator)
  Sums {
    answered: @answered.mul(ratio.denominator).add(other.answered.mul(ratio.numerator)),
    missing: @missing.mul(ratio.denominator).add(other.missing.mul(ratio.numerator)),
    denominator: @denominator.mul(ratio.denominator),
  }
}
