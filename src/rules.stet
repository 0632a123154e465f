// What's claimed of the records that a draw returns. None of this runs.

import ./design { Stage, Unit }
import ./plan { strata_of }
import ./record { Step }
import ./stage { is_real_chance }

// Whether these steps lead down the hierarchy, one for each stage, and each gives its unit's real
// chance under that stage's own sample size and minimum.
pub spec fn is_real_route(steps: [Step], units: [Unit], stages: [Stage]) -> Bool {
  stage = stages.first() else return steps.is_empty()
  step = steps.first() else return false
  any position, unit in units {
    is_real_step(step, units, stage, position)
      and is_real_route(steps[1..], unit.parts, stages[1..])
  }
}

pub spec fn is_real_step(step: Step, units: [Unit], stage: Stage, position: Int) -> Bool {
  units.get(position) is some(unit)
    and step.name == unit.name
    and step.stratum == unit.stratum
    and step.size == unit.size
    and strata_of(units, stage) returns _
    and is_real_chance(strata_of(units, stage), position, step.chance)
}
