// What's claimed of the records that a draw returns. None of this runs.

import ./design { Stage, Unit }
import ./plan { strata_of }
import ./record { Record, Step }
import ./stage { Pick, is_real_chance, is_selection }

// Whether these steps lead down the hierarchy, one for each stage, and each gives its unit's real
// chance under that stage's own sample size and minimum.
pub spec fn are_real_steps(steps: [Step], units: [Unit], stages: [Stage]) -> Bool {
  stage = stages.first() else return steps.is_empty()
  step = steps.first() else return false
  any position, unit in units {
    is_real_step(step, units, stage, position)
      and are_real_steps(steps[1..], unit.parts, stages[1..])
  }
}

// Whether this step describes the unit at this position in the list, and gives its real chance.
pub spec fn is_real_step(step: Step, units: [Unit], stage: Stage, position: Int) -> Bool {
  units.get(position) is some(unit)
    and step.name == unit.name
    and step.stratum == unit.stratum
    and step.size == unit.size
    and (not unit.always_taken or step.chance.has_value(1, 1))
    and strata_of(units, stage) returns _
    and is_real_chance(strata_of(units, stage), position, step.chance)
}

// Whether these records are a whole draw from a list that's `depth` stages down. They come from
// just the units of one selection, and those from each unit are a whole draw from its parts.
pub spec fn is_whole_draw(records: [Record], depth: Int, units: [Unit], stages: [Stage]) -> Bool {
  decreases (stages.size, 0)

  stage = stages.first() else return records.size == 1
  any picks: List<Pick> {
    is_selection(picks, units, stage) and are_from_picks(records, depth, picks, units, stages[1..])
  }
}

// Whether each of these picks has a whole draw below it, and no other unit has any records.
pub spec fn are_from_picks(
  records: [Record],
  depth: Int,
  picks: [Pick],
  units: [Unit],
  later: [Stage],
) -> Bool {
  decreases (later.size, 1)

  every position, unit in units {
    if picks.any(pick => pick.position == position) {
      is_whole_draw(through(records, depth, unit.name), depth + 1, unit.parts, later)
    } else {
      through(records, depth, unit.name).is_empty()
    }
  }
}

// The records whose step at this depth has this name.
pub spec fn through(records: [Record], depth: Int, name: Text) -> [Record] {
  records.filter(record => has_step(record, depth, name))
}

pub spec fn has_step(record: Record, depth: Int, name: Text) -> Bool {
  record.steps.get(depth) is some(step) and step.name == name
}
