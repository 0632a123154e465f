// One stage of selection, from one list of units.

import ./design { Stage, Unit }
import ./fraction { Fraction }
import ./plan { Stratum, is_division, length_is_real_chance, strata_of }
import ./systematic

part proofs/stage

// A unit's position in its list, and the chance that it had.
pub data Pick { position: Size, chance: Fraction }

// Whether this is the real chance of the unit at this position in the list.
pub spec fn is_real_chance(strata: [Stratum], position: Int, chance: Fraction) -> Bool {
  any stratum in strata {
    any i, own in stratum.positions { own == position and stratum.is_real_chance(i, chance) }
  }
}

// Whether the stratum's units that are among the picks are just those that this start selects.
pub spec fn follows_start(picks: [Pick], stratum: Stratum, start: Int) -> Bool {
  0 <= start < stratum.scale.whole and every i, position in stratum.positions {
    picks.any(pick => pick.position == position) == stratum.selects(start, i)
  }
}

// Whether these are as many different units as the stage asks for, include all the marked ones, and
// are what one of its starts selects in each stratum.
pub spec fn is_selection(picks: [Pick], units: [Unit], stage: Stage) -> Bool {
  picks.size == min(stage.sample_size, units.size)
    and picks.all_distinct(pick => pick.position)
    and picks.all(pick => pick.position < units.size)
    and has_marked_units(picks, units)
    and strata_of(units, stage) returns _
    and every stratum in strata_of(units, stage) {
      any start: Int { follows_start(picks, stratum, start) }
    }
}

pub spec fn has_marked_units(picks: [Pick], units: [Unit]) -> Bool {
  every position, unit in units {
    if unit.always_taken { picks.any(pick => pick.position == position) }
  }
}

// Picks from a list that design.check has accepted, and returns the picks in the list's order.
// `start_below(n)` has to return a number from 0 to `n - 1`, each equally likely.
pub fn pick_from_list(units: [Unit], stage: Stage, start_below: fn(Int) -> Int) -> List<Pick> {
  claim is_selection(result, units, stage)
  claim every pick in result {
    is_real_chance(strata_of(units, stage), pick.position, pick.chance)
  }

  claim every pick in result {
    if units[pick.position].always_taken { pick.chance.has_value(1, 1) }
  }

  // It asks for one start for each stratum, out of all that the stratum has, and follows it.
  // `is_selection` only says that some start is followed. That's the form that a whole draw's claim
  // needs, since it can't name these calls.
  claim ask_for_start.calls.size == strata_of(units, stage).size
  claim before ask_for_start(range, _) {
    strata_of(units, stage).get(ask_for_start.calls.size)?.scale.whole == range
  }

  claim every i, stratum in strata_of(units, stage) {
    ask_for_start.calls[i].result is some(start) and follows_start(result, stratum, start)
  }

  strata = strata_of(units, stage)
  var starts = List<Int>()
  for i, stratum in strata {
    invariant ask_for_start.calls.size == i and starts.size == i
    invariant every done in 0..i { ask_for_start.calls[done].result == starts[done] }

    starts.push(ask_for_start(stratum.scale.whole, start_below))
  }

  picks = pick_from_strata(strata, starts)
  proof chances_are_real(picks, strata)
  proof marked_are_picked(picks, units, strata, starts)
  picks
}

// Claims can count and read the calls of a named function, and not those of a parameter.
fn ask_for_start(range: Int, start_below: fn(Int) -> Int) -> Int { start_below(range) }

// A caller's proof only sees a function's claims, so this repeats those of `pick_from_stratum` for
// a whole list.
fn pick_from_strata(strata: [Stratum], starts: [Int]) -> List<Pick> {
  proved require starts.size == strata.size
  proved require every i, stratum in strata {
    every earlier in 0..i {
      every position in stratum.positions { not strata[earlier].positions.has(position) }
    }
  }

  claim result.size == strata.sum(stratum => stratum.share)
  claim result.all_distinct(pick => pick.position)
  claim every pick in result {
    any stratum in strata { has_chance_of_length(pick, stratum) }
  }

  claim every i, stratum in strata { follows_start(result, stratum, starts[i]) }

  var picks = List<Pick>()
  for i, stratum in strata {
    invariant every pick in picks {
      every later in i..strata.size { not strata[later].positions.has(pick.position) }
    }

    invariant every done in 0..i { follows_start(picks, strata[done], starts[done]) }

    picks.append(pick_from_stratum(stratum, starts[i]))
  }

  picks.sort_by_int(pick => pick.position)
  picks
}

// Whether this is one of the stratum's units, with a chance that's its length out of the whole.
spec fn has_chance_of_length(pick: Pick, stratum: Stratum) -> Bool {
  any i, position in stratum.positions {
    position == pick.position and pick.chance.has_value(stratum.lengths[i], stratum.scale.whole)
  }
}

fn pick_from_stratum(stratum: Stratum, start: Int) -> List<Pick> {
  claim result.size == stratum.share
  claim result.all_distinct(pick => pick.position)
  claim follows_start(result, stratum, start)
  claim every pick in result { has_chance_of_length(pick, stratum) }

  systematic.select(stratum.lengths, stratum.scale.whole, start).map(i => Pick {
    position: stratum.positions[i],
    chance: Fraction(stratum.lengths[i], stratum.scale.whole),
  })
}
