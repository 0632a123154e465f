// Works out exactly how much of its class each record that answered has to stand for.

import big { Nat }
import ./fraction { Fraction }
import ./record { Record }

// A record is missing if it should have answered, and out of scope if it doesn't belong in the
// survey, like a firm that has closed.
pub type Outcome = answered | missing | out_of_scope

// Whether every member counts the same in an adjustment, or as much as its own size.
pub type Basis = by_count | by_size

// A record, and what became of it in the fieldwork.
pub data Case { record: Record, outcome: Outcome, class: Text }

// Returns how much a member counts for, which the formulas call x.
pub fn size_of(record: Record, basis: Basis) -> Int {
  match basis {
    :by_count => 1
    :by_size => record.steps[record.steps.size - 1].size
  }
}

// Returns the sum of weight times x over a class's answered and missing, divided by that over its
// answered. If anyone is missing, someone has to have answered.
pub fn of_class(cases: [Case], basis: Basis) -> Fraction {
  if not cases.any(case => case.outcome == :missing) { return Fraction(1, 1) }
  sums = add_up(cases, basis)
  fraction.reduced(sums.answered.add(sums.missing), sums.answered)
}

// Two sums of weight times x. They share a denominator, so that it drops out of the factor.
type Sums { answered: Nat, missing: Nat, denominator: Nat }

// A sum grows longer with each different weight. Adding by halves keeps most of the work short.
fn add_up(cases: [Case], basis: Basis) -> Sums {
  require cases.size >= 1

  if cases.size == 1 { return sums_of(cases[0], basis) }
  half = cases.size / 2
  add_up(cases[..half], basis).plus(add_up(cases[half..], basis))
}

fn sums_of(case: Case, basis: Basis) -> Sums {
  weight = case.record.weight()
  amount = weight.numerator.mul(Nat.from_u64(u64(size_of(case.record, basis))))
  Sums {
    answered: if case.outcome == :answered { amount } else { Nat.zero() },
    missing: if case.outcome == :missing { amount } else { Nat.zero() },
    denominator: weight.denominator,
  }
}

// The new denominator is the least common multiple of the two.
fn Sums.plus(self, other: Sums) -> Sums {
  ratio = fraction.reduced(@denominator, other.denominator)
  Sums {
    answered: @answered.mul(ratio.denominator).add(other.answered.mul(ratio.numerator)),
    missing: @missing.mul(ratio.denominator).add(other.missing.mul(ratio.numerator)),
    denominator: @denominator.mul(ratio.denominator),
  }
}
