// What became of each record in the fieldwork, and how much it counts for in an adjustment.

import big { Nat }
import ./fraction { Ratio }
import ./record { Record }

// A record is missing if it should have answered, and out of scope if it doesn't belong in the
// survey, like a firm that has closed.
pub type Outcome = answered | missing | out_of_scope

// Whether every member counts the same in an adjustment, or as much as its own size.
pub type Basis = by_count | by_size

// A record, and what became of it in the fieldwork.
pub data Case { record: Record, outcome: Outcome, class: Text }

// Returns how much the member counts for, which the formulas call x.
pub fn Case.size(self, basis: Basis) -> Int {
  match basis {
    :by_count => 1
    :by_size => @record.steps[@record.steps.size - 1].size
  }
}

// Returns its unadjusted weight times x, exactly.
pub fn Case.weighted_size(self, basis: Basis) -> Ratio {
  Ratio {
    numerator: @record.chance.denominator.mul(Nat.from_u64(u64(@size(basis)))),
    denominator: @record.chance.numerator,
  }
}
