// The records that a draw chose, and what a user can do with them.

import format
import json { Json }
import xxh
import ./adjustment { Adjustment, AdjustmentError, Response }
import ./case { Basis }
import ./estimate { Estimate, EstimateError }
import ./record { Record, Step, names }

part saved

// The records are in the hierarchy's order.
pub type Sample { pub readonly records: List<Record> }
  // No member is in a sample twice, whether it was drawn or read back.
  claim @records.all_distinct(record => names(record.steps))

pub Sample is Equal

pub fn from_records(take records: List<Record>) -> Sample {
  proved require records.all_distinct(record => names(record.steps))
  claim result.records == old records

  Sample { records }
}

// Estimates what the measurements of all the members in the hierarchy would add up to. `measure` is
// called once for each record, in order, and returns none if it has no measurement. For the total
// of a subgroup, return 0 for the records outside it.
pub fn Sample.estimate_total(self, measure: fn(Record) -> F64?) -> Estimate fails EstimateError {
  estimate.total(@records, measure)
}

// Passes the weight of the records that are missing on to those in their class that answered.
// `response_of` is called once for each record, in order. To adjust by size, the members of a class
// need sizes that are on one scale.
pub fn Sample.adjust(
  self,
  response_of: fn(Record) -> Response,
  basis: Basis = :by_count,
) -> Adjustment fails AdjustmentError {
  claim if succeeds { result.is_of(@records, basis) }

  adjustment.adjust(@records, response_of, basis)
}
