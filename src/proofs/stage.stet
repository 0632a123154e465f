// Why every start selects the marked units.

part of stage

// A marked unit is a whole step long, so one of the points lands on it.
proof fn marked_are_picked(picks: [Pick], units: [Unit], strata: [Stratum], starts: [Int]) {
  require starts.size == strata.size
  require is_division(units, strata.map(stratum => stratum.positions))
  require every i, stratum in strata { follows_start(picks, stratum, starts[i]) }
  require every stratum in strata {
    every i, position in stratum.positions {
      if units[position].always_taken { stratum.lengths[i] == stratum.scale.whole }
    }
  }

  claim has_marked_units(picks, units)
}
