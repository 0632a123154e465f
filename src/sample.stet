// Draws a sample, one stage below another.

import ./design { DesignError, Stage, Unit }
import ./estimate { Estimate, EstimateError }
import ./record { Record, Step }
import ./stage { pick_from_list }

// The records are in the hierarchy's order.
pub type Sample { pub readonly records: List<Record> }

pub Sample is Equal

// Estimates what the measurements of all the members in the hierarchy would add up to. `measure` is
// called once for each record, in order, and returns none if it has no measurement. For the total
// of a subgroup, return 0 for the records outside it.
pub fn Sample.estimate_total(self, measure: fn(Record) -> F64?) -> Estimate fails EstimateError {
  estimate.total(@records, measure)
}

pub fn draw(units: [Unit], stages: [Stage], start_below: fn(Int) -> Int) -> Sample
    fails DesignError {
  design.check(units, stages)
  var records = List<Record>()
  draw_below([], units, stages, start_below, edit records)
  Sample { records }
}

// Adds the records from one list, which the steps in `above` led to.
fn draw_below(
  above: [Step],
  units: [Unit],
  stages: [Stage],
  start_below: fn(Int) -> Int,
  edit records: List<Record>,
) {
  for pick in pick_from_list(units, stages[0], start_below) {
    unit = units[pick.position]
    steps = above
      + [Step { name: unit.name, stratum: unit.stratum, size: unit.size, chance: pick.chance }]
    if stages.size == 1 {
      records.push(record.from_steps(steps))
    } else {
      draw_below(steps, unit.parts, stages[1..], start_below, edit records)
    }
  }
}
