// One stage of selection, from one list of units.

import ./allocation { Limits, allocate }
import ./design { Stage, Unit }
import ./fraction { Fraction }
import ./proportional { Measure, scale_for }
import ./systematic

// A unit's position in its list, and the chance that it had.
pub data Pick { position: Size, chance: Fraction }

// Picks from a list that design.check has accepted, and returns the picks in the list's order.
// `start_below(n)` has to return a number from 0 to `n - 1`, each equally likely.
pub fn pick_from_list(units: [Unit], stage: Stage, start_below: fn(Int) -> Int) -> List<Pick> {
  claim result.size == min(stage.sample_size, units.size)
  claim result.all_distinct(pick => pick.position)

  strata = positions_by_stratum(units)
  limits = strata.map(positions => Limits {
    size: positions.sum(position => units[position].size),
    least: min(stage.minimum_per_stratum, positions.size),
    most: positions.size,
  })

  shares = allocate(limits, min(stage.sample_size, units.size))

  var picks = List<Pick>()
  for i, positions in strata {
    invariant picks.size == shares[..i].sum()
    invariant every pick in picks {
      every later in i..strata.size { not strata[later].has(pick.position) }
    }

    sizes = positions.map(position => Measure(units[position].size))
    found = pick_from_stratum(sizes, shares[i], start_below)
    placed = found.map(pick => Pick { ..pick, position: positions[pick.position] })
    picks.append(placed)
  }

  picks.sort_by_int(pick => pick.position)
  picks
}

// The strata are in the order in which they first appear.
fn positions_by_stratum(units: [Unit]) -> List<List<Size>> {
  claim every positions in result { positions.all_distinct(position => position) }
  claim every i in 0..result.size {
    every j in i + 1..result.size {
      every position in result[i] { not result[j].has(position) }
    }
  }

  var strata = Map<Str, List<Size>>()
  for position, unit in units {
    invariant every name, positions in strata {
      positions.all_distinct(earlier => earlier)
        and every earlier in positions { earlier < position and units[earlier].stratum == name }
    }

    strata.get_or_insert(unit.stratum, []).push(position)
  }

  strata.values()
}

fn pick_from_stratum(
  sizes: [Measure],
  sample_size: Int,
  start_below: fn(Int) -> Int,
) -> List<Pick> {
  claim result.size == sample_size
  claim result.all_distinct(pick => pick.position)
  claim every pick in result {
    pick.position < sizes.size
      and pick.chance.has_value(
        scale_for(sizes, sample_size).parts(sizes[pick.position]),
        scale_for(sizes, sample_size).whole,
      )
  }

  scale = scale_for(sizes, sample_size)
  lengths = sizes.map(size => scale.parts(size))
  positions = systematic.select(lengths, scale.whole, start_below(scale.whole))
  positions.map(position => Pick { position, chance: Fraction(lengths[position], scale.whole) })
}
