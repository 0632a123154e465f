// Approximates the variance of an estimated total, from the last stage up.
//
// One systematic sample can't give an unbiased estimate of its own variance, so this treats each
// list as if it were in random order, and uses Brewer's approximation.

import math
import ./record { Step }

// A record's steps from the current stage down, and its measurement times its weight.
pub data Weighted { steps: [Step], value: F64 }

// A chosen unit, with the total of its records' values, and the variance that the later stages add
// to that total, if they can tell.
type Subtotal { step: read Step, total: F64, within: F64? }

// Returns the standard error of the records' total, or none if it can't be told.
pub fn standard_error(records: [Weighted]) -> F64? {
  // The squares of tiny values would be 0, so they're scaled up by a power of 2, which is exact.
  largest = records.max_by(record => record.value.abs()) else panic("a sample has a record")
  power = max(0, -largest.value.frexp().1)
  variance =
    try of_list(records.map(record => Weighted { ..record, value: record.value.ldexp(power) }))
  variance.sqrt().ldexp(-power)
}

// Returns the variance of the total of the records from one list, or none if it can't be told.
fn of_list(records: [Weighted]) -> F64? {
  // allow(may-not-terminate): each level of the recursion drops a step from every record.
  units = records.chunks_by(record => record.steps[0].name[..]).map(subtotal)
  pooled = variance_per_size(units)
  var variance = 0.0
  for _, peers in units.group_by(unit => (unit.step.stratum[..], unit.step.chance.is_one())) {
    count = F64(peers.size)
    mean = math.sum_of(peers, unit => unit.total) / count
    for unit in peers {
      spread: F64? = if peers.size == 1 or unit.step.chance.is_one() {
        pooled.map(per_size => per_size * unit.size_represented().powi(2))
      } else {
        (unit.total - mean).powi(2) * count / (count - 1.0)
      }

      variance += try contribution(unit, spread)
    }
  }

  variance
}

// A unit that has no peers in its stratum is taken to vary as much, for its size, as all the chosen
// units in its list do. For equal strata with one unit each, that's the collapsed strata estimate.
fn variance_per_size(units: [Subtotal]) -> F64? {
  if units.size == 1 { return none }
  ratios = units.map(unit => unit.total / unit.size_represented())
  mean = math.sum(ratios) / F64(ratios.size)
  math.sum_of(ratios, ratio => (ratio - mean).powi(2)) / F64(ratios.size - 1)
}

fn Subtotal.size_represented(self) -> F64 { F64(@step.size) / @step.chance.to_float() }

fn subtotal(records: [Weighted]) -> Subtotal {
  steps = records[0].steps
  within: F64? = if steps.size == 1 {
    0.0
  } else {
    of_list(records.map(record => Weighted { steps: record.steps[1..], value: record.value }))
  }

  Subtotal { step: steps[0], total: math.sum_of(records, record => record.value), within }
}

// `spread` is what the unit would add to the variance if units were drawn with replacement. It
// already covers the later stages, so it stands alone where they can't tell. Otherwise it counts
// for less the likelier the unit was, and not at all for one that was certain.
fn contribution(unit: Subtotal, spread: F64?) -> F64? {
  within = unit.within else return spread
  if unit.step.chance.is_one() { return within }
  chance = unit.step.chance.to_float()
  (1.0 - chance) * (try spread) + chance * within
}
