// Turns the records' measurements into an estimate for the whole population.

import math
import ./design { describe }
import ./record { Record }
import ./variance { Weighted }

pub data Estimate {
  total: F64,

  // This is approximate, and can only be none if the first stage picked one unit.
  standard_error: F64?,

  // The path of each unit whose variance was borrowed from the rest of its list and counts in the
  // standard error, which may then be far off. They're in the hierarchy's order, with a group
  // before its parts.
  borrowed: List<List<Text>> = [],
}

// A path is that of the record at fault.
pub type EstimateError = unmeasured(path: List<Text>) | not_finite(path: List<Text>) | too_large

pub EstimateError is Shown {
  fn text(self) -> Text {
    match self {
      :unmeasured(path) => "{describe(path)} has no measurement"
      :not_finite(path) => "the measurement of {describe(path)} isn't a finite number"
      :too_large => "the estimate or its variance is too large for a float"
    }
  }
}

// This is the Horvitz-Thompson estimate: the sum of each measurement times its record's weight.
pub fn total(records: [Record], measure: fn(Record) -> F64?) -> Estimate fails EstimateError {
  var weighted = List<Weighted>()
  for record in records {
    // Leaving a record out, or counting it as 0, would silently lower the total.
    measurement = measure(record) else fail :unmeasured(record.path())
    if not measurement.is_finite() { fail :not_finite(record.path()) }
    weighted.push(Weighted { steps: record.steps, value: measurement * record.weight().to_float() })
  }

  total = math.exact_sum(weighted.map(record => record.value))
  if not total.is_finite() { fail :too_large }
  error = variance.standard_error(weighted) else return Estimate { total, standard_error: none }
  if not error.value.is_finite() { fail :too_large }
  Estimate { total, standard_error: error.value, borrowed: error.borrowed }
}
