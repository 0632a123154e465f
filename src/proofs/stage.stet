// Why a pick's chance is its real one, and why every start selects the marked units.

part of stage

proof fn chances_are_real(picks: [Pick], strata: [Stratum]) {
  require every pick in picks {
    any stratum in strata { has_chance_of_length(pick, stratum) }
  }

  claim every pick in picks { is_real_chance(strata, pick.position, pick.chance) }

  prove every pick in picks {
    every stratum in strata {
      every i in 0..stratum.lengths.size {
        if pick.chance.has_value(stratum.lengths[i], stratum.scale.whole) {
          stratum.is_real_chance(i, pick.chance)
        }
      }
    }
  } by {
    length_is_real_chance(stratum, i, pick.chance)
  }
}

// A marked unit is a whole step long, so one of the points lands on it.
proof fn marked_are_picked(picks: [Pick], units: [Unit], strata: [Stratum], starts: [Int]) {
  require starts.size == strata.size
  require is_division(units, strata.map(stratum => stratum.positions))
  require every i, stratum in strata { follows_start(picks, stratum, starts[i]) }
  require every stratum in strata {
    every i, position in stratum.positions {
      if units[position].always_taken { stratum.lengths[i] == stratum.scale.whole }
    }
  }

  claim has_marked_units(picks, units)
}
