// Why the rules for one list carry over to a whole sample.

part of drawing

// Whether these are the records of a draw from a list that the steps in `above` led to.
spec fn is_draw_below(records: [Record], above: [Step], units: [Unit], stages: [Stage]) -> Bool {
  opaque

  have_real_steps_below(records, above, units, stages)
    and is_whole_draw(records, above.size, units, stages)
}

// The same, when only these of the list's picks have been followed down.
spec fn is_draw_so_far(
  records: [Record],
  above: [Step],
  picks: [Pick],
  units: [Unit],
  stages: [Stage],
) -> Bool {
  opaque

  stages.size >= 1
    and have_real_steps_below(records, above, units, stages)
    and are_from_picks(records, above.size, picks, units, stages[1..])
    and every record in records {
      any pick in picks {
        pick.position < units.size and has_step(record, above.size, units[pick.position].name)
      }
    }
}

spec fn have_real_steps_below(
  records: [Record],
  above: [Step],
  units: [Unit],
  stages: [Stage],
) -> Bool {
  records.all_distinct(record => names(record.steps)) and every record in records {
    above.is_prefix_of(record.steps) and are_real_steps(record.steps[above.size..], units, stages)
  }
}

// A pick's records have a name that no earlier pick's have, so they neither repeat nor disturb
// those.
proof fn one_more_pick(
  records: [Record],
  added: [Record],
  above: [Step],
  step: Step,
  picks: [Pick],
  pick: Pick,
  units: [Unit],
  stages: [Stage],
) {
  require stages.size >= 1, pick.position < units.size, units.all_distinct(unit => unit.name)
  require every earlier in picks { earlier.position != pick.position }
  require is_real_step(step, units, stages[0], pick.position)
  require is_draw_so_far(records, above, picks, units, stages)
  require is_draw_below(added, above + [step], units[pick.position].parts, stages[1..])
  claim is_draw_so_far(records + added, above, picks + [pick], units, stages)

  prove every record in added { has_step(record, above.size, step.name) }
  prove every record in records { not has_step(record, above.size, step.name) }
  prove every record in added {
    above.is_prefix_of(record.steps) and are_real_steps(record.steps[above.size..], units, stages)
  }

  prove (records + added).all_distinct(record => names(record.steps))
  prove every position, unit in units {
    through(records + added, above.size, unit.name)
      == if position == pick.position { added } else { through(records, above.size, unit.name) }
  }
}
