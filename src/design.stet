// What the user supplies, which is a hierarchy and its stages, and the check that they make sense.

import json { Json }

// A group, such as a district or a school, or a member, such as a pupil.
pub data Unit {
  // No two units in one list may have the same name.
  name: Text,

  // The chances in a stratum are in proportion to this, which has to be at least 1. It's only
  // compared with the other sizes in the same list, so it needn't be the total of the parts' sizes.
  size: Int = 1,

  // The units in a list that have the same stratum are sampled apart from the others.
  stratum: Text = "",

  // The list that the next stage picks from. The last stage ignores it.
  parts: List<Unit> = [],

  // Marks the unit to be picked whenever its list is reached, however small it is. This marks
  // neither its group nor its parts.
  always_taken: Bool = false,
}

pub Unit is Json

pub data Stage {
  // How many units to pick from each list that this stage reaches. A shorter list is taken whole.
  sample_size: Int,

  // How many of those each stratum gets, however small its size, if it has that many units.
  minimum_per_stratum: Int = 1,
}

pub fn Stage.new(sample_size: Int, minimum_per_stratum: Int = 1) -> Stage {
  Stage { sample_size, minimum_per_stratum }
}

// Returns the fewest places that a stratum may have, given how many units it has and how many of
// those are marked. It needs one more than the marked ones fill, or the rest would have no chance.
pub fn Stage.places_needed(self, units: Int, marked: Int) -> Int {
  min(units, max(@minimum_per_stratum, marked + 1))
}

// Stages are numbered from 1. A path is the names that lead to a unit, and is empty for the top
// list.
pub type DesignError =
  | no_stages
  | stage_below_one(stage: Int)
  | empty_list(path: List<Text>)
  | size_below_one(path: List<Text>)
  | sizes_too_large(path: List<Text>)
  | repeated_name(path: List<Text>)
  | sample_too_small(path: List<Text>, needed: Int)

pub DesignError is Shown {
  fn text(self) -> Text {
    match self {
      :no_stages => "a sample needs at least one stage"
      :stage_below_one(stage) => "stage {stage} needs a sample size and a minimum of at least 1"
      :empty_list(path) => "{describe(path)} has no units to pick from"
      :size_below_one(path) => "{describe(path)} needs a size of at least 1 to have any chance"
      :sizes_too_large(path) => "the sizes in {describe(path)} add up to more than an Int can hold"
      :repeated_name(path) => "{describe(path)} is listed twice"
      :sample_too_small(path, needed) =>
        "the strata in {describe(path)} need a sample size of at least {needed}"
    }
  }
}

pub fn describe(path: [Text]) -> Text {
  if path.is_empty() { "the top list" } else { path.join(" / ") }
}

// Whether these stages can give every member of this hierarchy a chance.
pub spec fn is_sound(units: [Unit], stages: [Stage]) -> Bool {
  stages.size >= 1
    and every stage in stages { stage.sample_size >= 1 and stage.minimum_per_stratum >= 1 }
    and has_sound_lists(units, stages)
}

// Whether the first stage can sample this list, and the later stages every list below it.
pub spec fn has_sound_lists(units: [Unit], stages: [Stage]) -> Bool {
  stage = stages.first() else return true
  is_sound_list(units, stage) and every unit in units { has_sound_lists(unit.parts, stages[1..]) }
}

pub spec fn is_sound_list(units: [Unit], stage: Stage) -> Bool {
  units.size >= 1
    and units.all_distinct(unit => unit.name)
    and every unit in units { unit.size >= 1 }
    and units.sum(unit => unit.size) <= Int.max_value()
    and needed_by_strata(units, stage.minimum_per_stratum) <= stage.sample_size
}

// Adds up what the strata need, by how much each unit raises the need of its own.
spec fn needed_by_strata(units: [Unit], minimum: Int) -> Int {
  last = units.last() else return 0
  earlier = units[..units.size - 1]
  needed_by_strata(earlier, minimum)
    + needed_by(units, last.stratum, minimum)
    - needed_by(earlier, last.stratum, minimum)
}

// A stratum needs its minimum, and also a place for each marked unit and one for any others. This
// doesn't call `Stage.places_needed`, since it's what that code is checked against.
spec fn needed_by(units: [Unit], stratum: Str, minimum: Int) -> Int {
  size = stratum_size(units, stratum)
  marked = marked_in(units, stratum)
  max(min(size, minimum), marked + Int(marked < size))
}

spec fn marked_in(units: [Unit], stratum: Str) -> Int {
  units.count(unit => unit.stratum == stratum and unit.always_taken)
}

pub spec fn stratum_size(units: [Unit], stratum: Str) -> Int {
  units.count(unit => unit.stratum == stratum)
}

// Checks every list, and not just those that a draw happens to reach. Otherwise a user would try
// seeds until one worked, and the reported chances would no longer be the real ones.
pub fn check(units: [Unit], stages: [Stage]) fails DesignError {
  claim succeeds == is_sound(units, stages)

  if stages.is_empty() { fail :no_stages }
  for i, stage in stages {
    if stage.sample_size < 1 or stage.minimum_per_stratum < 1 { fail :stage_below_one(i + 1) }
  }

  check_from([], units, stages)
}

fn check_from(path: [Text], units: [Unit], stages: [Stage]) fails DesignError {
  proved require stages.size >= 1, every stage in stages { stage.minimum_per_stratum >= 1 }
  claim succeeds == has_sound_lists(units, stages)

  check_list(path, units, stages[0])
  if stages.size == 1 { return }
  for unit in units { check_from(path + [unit.name], unit.parts, stages[1..]) }
}

// How many units a stratum has, and how many of them are marked.
data Counts { units: Int = 0, marked: Int = 0 }

fn check_list(path: [Text], units: [Unit], stage: Stage) fails DesignError {
  proved require stage.minimum_per_stratum >= 1
  claim succeeds == is_sound_list(units, stage)

  if units.is_empty() { fail :empty_list(path) }

  var names = Set<Str>(), strata = Map<Str, Counts>(), total = 0
  for i, unit in units {
    invariant every name: Text {
      names.has(name) == units[..i].any(earlier => earlier.name == name)
    }

    invariant units[..i].all_distinct(earlier => earlier.name)
    invariant every stratum: Text {
      (strata.get(stratum)?.units else 0) == stratum_size(units[..i], stratum)
        and (strata.get(stratum)?.marked else 0) == marked_in(units[..i], stratum)
    }

    invariant strata.values().sum(counts => stage.places_needed(counts.units, counts.marked))
      == needed_by_strata(units[..i], stage.minimum_per_stratum)

    if names.has(unit.name) { fail :repeated_name(path + [unit.name]) }
    if unit.size < 1 { fail :size_below_one(path + [unit.name]) }
    total = total.checked_add(unit.size) else fail :sizes_too_large(path)
    names.add(unit.name)
    edit counts = strata.get_or_insert(unit.stratum, Counts {})
    counts.units += 1
    if unit.always_taken { counts.marked += 1 }
  }

  needed = strata.values().sum(counts => stage.places_needed(counts.units, counts.marked))
  if stage.sample_size < needed { fail :sample_too_small(path, needed) }
}
