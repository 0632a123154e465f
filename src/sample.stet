// The records that a draw chose, and what a user can do with them.

import format
import json { Json }
import ./adjustment { Adjustment, AdjustmentError, Response }
import ./case { Basis }
import ./estimate { Estimate, EstimateError }
import ./record { Record, Step, names }
import ./saved { Saved }

// The records are in the hierarchy's order.
pub type Sample { pub readonly records: List<Record> }
  // No member is in a sample twice, whether it was drawn or read back.
  claim @records.all_distinct(record => names(record.steps))

pub Sample is Equal

pub fn from_records(take records: List<Record>) -> Sample {
  proved require records.all_distinct(record => names(record.steps))
  claim result.records == old records

  Sample { records }
}

const not_a_hierarchy =
  "must list a sample's records once each, in their order, with a step for each stage"

// A sample is saved as the steps of each record, and the chances are multiplied again when it's
// read.
pub Sample is StandIn {
  rejection = not_a_hierarchy

  fn stand_in(self) -> List<List<Step>> { @records.map(record => record.steps) }

  fn from_stand_in(take trails: List<List<Step>>) -> Sample? {
    if not is_hierarchy(trails) { return none }
    Sample { records: trails.map(steps => record.from_steps(steps)) }
  }
}

// JSON adds a checksum. That isn't in the stand-in, since what callers have saved through it in a
// binary format would then no longer open.
pub Sample is Json {
  fn put_to(self, edit out: json.Out, depth: format.Levels) {
    Saved(@records).put_to(edit out, depth)
  }

  fn get_from<I: format.Reader of json.In>(edit input: I, depth: format.Levels) -> Sample? {
    file = try Saved.get_from(edit input, depth)
    trails = try input.read_or_unfit(file.into_trails(), "was changed after it was saved")
    input.read_or_unfit(Sample.from_stand_in(trails), not_a_hierarchy)
  }
}

// Estimates what the measurements of all the members in the hierarchy would add up to. `measure` is
// called once for each record, in order, and returns none if it has no measurement. For the total
// of a subgroup, return 0 for the records outside it.
pub fn Sample.estimate_total(self, measure: fn(Record) -> F64?) -> Estimate fails EstimateError {
  estimate.total(@records, measure)
}

// Passes the weight of the records that are missing on to those in their class that answered.
// `response_of` is called once for each record, in order. To adjust by size, the members of a class
// need sizes that are on one scale.
pub fn Sample.adjust(
  self,
  response_of: fn(Record) -> Response,
  basis: Basis = :by_count,
) -> Adjustment fails AdjustmentError {
  claim if succeeds { result.is_of(@records, basis) }

  adjustment.adjust(@records, response_of, basis)
}

// Whether these could be the steps of a draw's records. A standard error relies on each unit's
// records being together, and on their agreeing about that unit.
fn is_hierarchy(trails: [List<Step>]) -> Bool {
  claim if result { trails.all_distinct(steps => names(steps)) }

  stages = trails.first()?.size else return false
  if stages == 0 or trails.any(steps => steps.size != stages) { return false }

  // These are the names that have been seen in each of the lists that lead to the current record.
  var seen = trails[0].map(step => Set.of([step.name]))
  for i in 1..trails.size {
    invariant seen.size == stages and trails[..i].all_distinct(steps => names(steps))
    invariant every earlier in 0..i {
      every stage in 0..stages {
        if agree_before(trails[earlier], trails[i - 1], stage) {
          seen[stage].has(trails[earlier][stage].name)
        }
      }
    }

    steps = trails[i]
    fork = first_difference(trails[i - 1], steps) else return false
    if seen[fork].has(steps[fork].name) { return false }
    for stage in fork..stages {
      invariant seen.size == stages
      invariant every done in 0..stage { seen[done].has(steps[done].name) }
      invariant every earlier in 0..i {
        every kept in 0..=fork {
          if agree_before(trails[earlier], steps, kept) {
            seen[kept].has(trails[earlier][kept].name)
          }
        }
      }

      if stage > fork { seen[stage].clear() }
      seen[stage].add(steps[stage].name)
    }
  }

  true
}

spec fn agree_before(a: [Step], b: [Step], stage: Int) -> Bool {
  stage <= a.size and stage <= b.size and every i in 0..stage { a[i].name == b[i].name }
}

fn first_difference(a: [Step], b: [Step]) -> Int? {
  claim if result is some(fork) { 0 <= fork < a.size and agree_before(a, b, fork) }

  for i, step in a {
    if step != b[i] { return i }
  }

  none
}
