// One stage of selection, from one list of units.

import ./design { Stage, Unit }
import ./fraction { Fraction }
import ./plan { Stratum, strata_of }
import ./systematic { is_hit }

// A unit's position in its list, and the chance that it had.
pub data Pick { position: Size, chance: Fraction }

// Picks from a list that design.check has accepted, and returns the picks in the list's order.
// `start_below(n)` has to return a number from 0 to `n - 1`, each equally likely.
pub fn pick_from_list(units: [Unit], stage: Stage, start_below: fn(Int) -> Int) -> List<Pick> {
  claim result.size == min(stage.sample_size, units.size)
  claim result.all_distinct(pick => pick.position)

  strata = strata_of(units, stage)
  var picks = List<Pick>()
  for i, stratum in strata {
    invariant picks.size == strata[..i].sum(earlier => earlier.share)
    invariant picks.all_distinct(pick => pick.position)
    invariant every pick in picks {
      every later in i..strata.size { not strata[later].positions.has(pick.position) }
    }

    picks.append(pick_from_stratum(stratum, start_below(stratum.scale.whole)))
  }

  picks.sort_by_int(pick => pick.position)
  picks
}

fn pick_from_stratum(stratum: Stratum, start: Int) -> List<Pick> {
  claim result.size == stratum.share
  claim result.all_distinct(pick => pick.position)
  claim every pick in result {
    any i, position in stratum.positions {
      position == pick.position and pick.chance.has_value(stratum.lengths[i], stratum.scale.whole)
    }
  }

  systematic.select(stratum.lengths, stratum.scale.whole, start).map(i => Pick {
    position: stratum.positions[i],
    chance: Fraction(stratum.lengths[i], stratum.scale.whole),
  })
}
