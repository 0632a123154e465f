// Works out every unit's chance in one list, before anything is left to luck.

import ./allocation { Limits, allocate }
import ./design { Stage, Unit }
import ./fraction { Fraction }
import ./proportional { Measure, Scale, scale_for, total_parts }
import ./systematic { chance_is_exact, is_hit }

part proofs/plan

// A stratum that's ready for systematic selection. It has its units' positions in the list, how
// many of them to pick, and their chances, as lengths out of `scale.whole`.
pub type Stratum {
  pub readonly positions: List<Size>,
  pub readonly share: Size,
  pub readonly scale: Scale,
  pub readonly lengths: List<Measure>,
}
  claim @lengths.size == @positions.size and @positions.all_distinct(position => position)
  // No chance is above 1, and they add up to the share.
  claim every length in @lengths { length <= @scale.whole }
  claim @lengths.sum() == @share * @scale.whole

// Whether this start selects the stratum's unit number `i`.
pub spec fn Stratum.selects(self, start: Int, i: Int) -> Bool {
  is_hit(@lengths, @scale.whole, start, i)
}

// Whether this is the fraction of all the stratum's starts that select its unit number `i`.
pub spec fn Stratum.is_real_chance(self, i: Int, chance: Fraction) -> Bool {
  chance.has_value(range_list(0, @scale.whole).count(start => @selects(start, i)), @scale.whole)
}

pub proof fn length_is_real_chance(stratum: Stratum, i: Size, chance: Fraction) {
  require i < stratum.lengths.size, chance.has_value(stratum.lengths[i], stratum.scale.whole)
  claim stratum.is_real_chance(i, chance)

  chance_is_exact(stratum.lengths, stratum.scale.whole, i)
}

// Divides a list that design.check has accepted into its strata, in the order in which they first
// appear.
pub fn strata_of(units: [Unit], stage: Stage) -> List<Stratum> {
  claim is_division(units, result.map(stratum => stratum.positions))
  claim result.sum(stratum => stratum.share) == min(stage.sample_size, units.size)
  claim every stratum in result {
    stratum.share >= min(stage.minimum_per_stratum, stratum.positions.size)
  }

  // The marked units never leave the others in their stratum without a place.
  claim every stratum in result {
    stratum.share >= min(marked_count(units, stratum.positions) + 1, stratum.positions.size)
  }

  // The chances in a stratum are in proportion to size, except where they stop at 1 or are marked.
  claim every stratum in result {
    every i, position in stratum.positions {
      stratum.lengths[i] == length_of(units[position], stratum.scale.rate, stratum.scale.whole)
    }
  }

  division = positions_by_stratum(units)
  limits = division.map(positions => limits_of(units, positions, stage))
  shares = allocate(limits, min(stage.sample_size, units.size))
  List.filled_by(division.size, i => lay_out(units, division[i], shares[i]))
}

// This reads each unit just once, since a long list doesn't fit in the cache.
fn limits_of(units: [Unit], positions: [Size], stage: Stage) -> Limits {
  claim every position in positions { position < units.size and units[position].size >= 1 }
  claim result.size == positions.sum(position => units[position].size)
  claim result.most == positions.size

  // This spells out `Stage.places_needed`, so that a slip there can't change the claim too.
  claim result.least
    == min(positions.size, max(stage.minimum_per_stratum, marked_count(units, positions) + 1))

  var size = 0, marked = 0
  for position in positions {
    size += Measure(units[position].size)
    marked += Int(units[position].always_taken)
  }

  Limits { size, least: stage.places_needed(positions.size, marked), most: positions.size }
}

pub spec fn marked_count(units: [Unit], positions: [Size]) -> Int {
  positions.count(position => units.get(position) is some(unit) and unit.always_taken)
}

pub spec fn length_of(unit: Unit, rate: Int, whole: Int) -> Int {
  if unit.always_taken { whole } else { min(unit.size * rate, whole) }
}

fn lay_out(units: [Unit], positions: [Size], share: Size) -> Stratum {
  proved require positions.all_distinct(position => position)
  require 1 <= share <= positions.size
  proved require every position in positions { position < units.size and units[position].size >= 1 }
  proved require positions.sum(position => units[position].size) <= Int.max_value()
  proved require share == positions.size or share > marked_count(units, positions)
  claim result.positions == positions and result.share == share
  claim every i, position in positions {
    position < units.size
      and result.lengths[i] == length_of(units[position], result.scale.rate, result.scale.whole)
  }

  claim terminates
  claim never panics

  // Each marked unit takes a place, and the others share those that are left.
  sizes = positions.filter_map(position => size_unless_marked(units[position]))
  proof marks_split(units, positions, 1, 1)
  scale = scale_for(sizes, share - (positions.size - sizes.size))
  lengths = positions.map(position => {
    unit = units[position]
    if unit.always_taken { scale.whole } else { scale.parts(Measure(unit.size)) }
  })

  proof marks_split(units, positions, scale.rate, scale.whole)
  prove lengths == positions.map(position => length_of(units[position], scale.rate, scale.whole))
  Stratum { positions, share, scale, lengths }
}

fn size_unless_marked(unit: Unit) -> Measure? {
  if unit.always_taken { none } else { Measure(unit.size) }
}

// Whether every unit is in just one of these groups, along with all those that have its stratum and
// no others.
pub spec fn is_division(units: [Unit], groups: [List<Size>]) -> Bool {
  every positions in groups {
    positions.all_distinct(position => position)
      and every position in positions { position < units.size }
  }
    and every position in 0..units.size {
      any positions in groups { positions.has(position) }
    }
    and every i, positions in groups {
      every j, others in groups {
        every position in positions {
          every other in others {
            (units[position].stratum == units[other].stratum) == (i == j)
          }
        }
      }
    }
}

fn positions_by_stratum(units: [Unit]) -> List<List<Size>> {
  claim is_division(units, result)

  var strata = Map<Str, List<Size>>()
  for position, unit in units {
    invariant every name, positions in strata {
      positions.all_distinct(earlier => earlier)
        and every earlier in positions { earlier < position and units[earlier].stratum == name }
    }

    invariant every earlier in 0..position {
      strata.get(units[earlier].stratum) is some(positions) and positions.has(earlier)
    }

    strata.get_or_insert(unit.stratum, []).push(position)
  }

  strata.values()
}
