// Approximates the variance of an estimated total, from the last stage up.
//
// One systematic sample can't give an unbiased estimate of its own variance, so this treats each
// list as if it were in random order, and uses Brewer's approximation.

import math
import ./record { Step }

// A record's steps from the current stage down, and its measurement times its weight.
pub data Weighted { steps: [Step], value: F64 }

// A chosen unit, with the total of its records' values, and the variance that the later stages add
// to that total, if they can tell.
type Subtotal { step: read Step, total: F64, within: F64? }

// Returns the variance of the total of the records from one list, or none if it can't be told.
pub fn of_list(records: [Weighted]) -> F64? {
  units = records.chunks_by(record => record.steps[0].name[..]).map(subtotal)
  var variance = 0.0
  for _, peers in units.group_by(unit => (unit.step.stratum[..], unit.step.chance.is_one())) {
    count = F64(peers.size)
    mean = math.sum_of(peers, unit => unit.total) / count
    for unit in peers {
      is_alone = peers.size == 1 or unit.step.chance.is_one()
      spread: F64? = if is_alone {
        none
      } else {
        (unit.total - mean).powi(2) * count / (count - 1.0)
      }

      variance += try contribution(unit, spread)
    }
  }

  variance
}

fn subtotal(records: [Weighted]) -> Subtotal {
  steps = records[0].steps
  within: F64? = if steps.size == 1 {
    0.0
  } else {
    of_list(records.map(record => Weighted { steps: record.steps[1..], value: record.value }))
  }

  Subtotal { step: steps[0], total: math.sum_of(records, record => record.value), within }
}

// `spread` is what the unit would add to the variance if units were drawn with replacement. It
// already covers the later stages, so it stands alone where they can't tell. Otherwise it counts
// for less the likelier the unit was, and not at all for one that was certain.
fn contribution(unit: Subtotal, spread: F64?) -> F64? {
  within = unit.within else return spread
  if unit.step.chance.is_one() { return within }
  chance = unit.step.chance.to_float()
  (1.0 - chance) * (try spread) + chance * within
}
