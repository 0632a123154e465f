// Draws a sample, one stage below another.

import ./design { DesignError, Stage, Unit, has_sound_lists, is_sound }
import ./record { Record, Step, names }
import ./rules { are_from_picks, has_step, are_real_steps, is_real_step, is_whole_draw, through }
import ./sample { Sample }
import ./stage { Pick, pick_from_list }

part proofs/drawing

pub fn draw(units: [Unit], stages: [Stage], start_below: fn(Int) -> Int) -> Sample
    fails DesignError {
  claim succeeds == is_sound(units, stages)
  claim if succeeds {
    every record in result.records { are_real_steps(record.steps, units, stages) }
  }

  claim if succeeds { is_whole_draw(result.records, 0, units, stages) }

  design.check(units, stages)
  var records = List<Record>()
  draw_below([], units, stages, start_below, edit records)
  sample.from_records(records)
}

// Adds the records from one list, which the steps in `above` led to.
fn draw_below(
  above: [Step],
  units: [Unit],
  stages: [Stage],
  start_below: fn(Int) -> Int,
  edit records: List<Record>,
) {
  proved require stages.size >= 1, has_sound_lists(units, stages)

  spec first = (old records).size
  claim (old records).is_prefix_of(records)
  claim is_draw_below(records[first..], above, units, stages)

  picks = pick_from_list(units, stages[0], start_below)
  for i, pick in picks {
    invariant is_draw_so_far(records[first..], above, picks[..i], units, stages)

    spec before = records
    unit = units[pick.position]
    steps = above
      + [Step { name: unit.name, stratum: unit.stratum, size: unit.size, chance: pick.chance }]
    spec step = steps[above.size]
    if stages.size == 1 {
      records.push(record.from_steps(steps))
    } else {
      draw_below(steps, unit.parts, stages[1..], start_below, edit records)
    }

    spec added = records[before.size..]
    proof one_more_pick(before[first..], added, above, step, picks[..i], pick, units, stages)
  }
}
