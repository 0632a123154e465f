// Turns the records' measurements into an estimate for the whole population.

import math
import ./design { describe }
import ./record { Place, Record }
import ./variance { StandardError, Weighted }

pub data Estimate {
  total: F64,

  // This is approximate, and can only be none if the first stage picked one unit.
  standard_error: F64?,

  // The path of each unit whose variance was borrowed from the rest of its list and counts in the
  // standard error, which may then be far off. After adjusting by size, it also has each missing
  // record that's too large to compare with two who answered. They're in the hierarchy's order,
  // with a group before its parts.
  borrowed: List<List<Text>> = [],
}

// A path is that of the record at fault.
pub type EstimateError = unmeasured(path: List<Text>) | not_finite(path: List<Text>) | too_large

pub EstimateError is Shown {
  fn text(self) -> Text {
    match self {
      :unmeasured(path) => "{describe(path)} has no measurement"
      :not_finite(path) => "the measurement of {describe(path)} isn't a finite number"
      :too_large => "the estimate or its variance is too large for a float"
    }
  }
}

// This is the Horvitz-Thompson estimate: the sum of each measurement times its record's weight.
pub fn total(records: [Record], measure: fn(Record) -> F64?) -> Estimate fails EstimateError {
  var weighted = List<Weighted>()
  for record in records {
    value = measurement_of(record, measure) * record.weight().to_float()
    weighted.push(Weighted { steps: record.steps, value })
  }

  sum = math.exact_sum(weighted.map(record => record.value))
  with_error(sum, variance.standard_error(weighted), weighted)
}

pub fn measurement_of(record: Record, measure: fn(Record) -> F64?) -> F64 fails EstimateError {
  // Leaving a record out, or counting it as 0, would silently lower the total.
  measurement = measure(record) else fail :unmeasured(record.path())
  if not measurement.is_finite() { fail :not_finite(record.path()) }
  measurement
}

// The error's borrowers are places in `records`. They may be in any order, and may repeat.
pub fn with_error(total: F64, error: StandardError?, records: [Weighted]) -> Estimate
    fails EstimateError {
  if not total.is_finite() { fail :too_large }
  known = error else return Estimate { total, standard_error: none }
  if not (known.value * known.value).is_finite() { fail :too_large }
  Estimate { total, standard_error: known.value, borrowed: paths_of(known.borrowed, records) }
}

// Returns each place's path once, in the hierarchy's order.
fn paths_of(take places: List<Place>, records: [Weighted]) -> List<List<Text>> {
  places.sort()
  places.dedup()
  places.map(place => records[place.record].steps[..=place.depth].map(step => step.name))
}
