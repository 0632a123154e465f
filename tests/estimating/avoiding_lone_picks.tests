// README.md's ways to avoid lone picks, and to find them before the fieldwork.

import math
import multistage { Sample, Stage, Unit, draw }
import random
import ../helpers/generated { random_sample }
import ../helpers/samples { from_first_starts, numbered }

// Sixty small firms, two marked ones and two large ones. A name ends with its measurement.
fn firms() -> List<Unit> {
  List.filled_by(60, i => Unit { name: "{i}={i % 5 * 10}", size: 10 })
    + ["M1=10000", "M2=10000"].map(name => Unit { name, size: 10, always_taken: true })
    + ["L1=200", "L2=200"].map(name => Unit { name, size: 100 })
}

data Design { units: List<Unit>, stage: Stage }

// Raises the sample size as far as a refusal asks.
fn stage_for(units: [Unit], sample_size: Int) -> Stage {
  _ = draw(units, [Stage(sample_size, 2)], 0) catch e {
    :sample_too_small(_, needed) = e else panic("the list has no other fault")
    return Stage(needed, 2)
  }

  Stage(sample_size, 2)
}

// Returns the names of the units that are certain, which don't depend on the seed.
fn certain_in(units: [Unit], stage: Stage) -> List<Text> {
  records = draw(units, [stage], 0).records
  records.filter(record => record.chance.is_one()).map(record => copy record.name())
}

// Sets a list up as README.md advises.
fn as_advised(take units: List<Unit>, sample_size: Int) -> Design {
  var stage = stage_for(units, sample_size)
  loop {
    certain = certain_in(units, stage)
    misplaced = units.any(unit => certain.has(unit.name) and unit.stratum != "taken")
    if not misplaced { return Design { units, stage } }
    for edit unit in units {
      if certain.has(unit.name) {
        unit.always_taken = true
        unit.stratum = "taken"
      }
    }

    stage = stage_for(units, stage.sample_size)
  }
}

test "marked and large firms that are set up as advised leave no lone pick, and a fair error" {
  Design { units, stage } = as_advised(firms(), 10)
  expect stage == Stage(10, 2)
  var reported = List<F64>(), real = List<F64>()
  for seed in 0..2000 {
    var rng = random.new(seed), shuffled = copy units
    rng.shuffle(edit shuffled)
    estimate =
      draw(shuffled, [stage], seed).estimate_total(record => record.name().cut('=').1?.to_float())
    expect estimate.borrowed.is_empty()
    reported.push((estimate.standard_error else panic("there are ten picks")).powi(2))
    real.push((estimate.total - 21_600.0).powi(2))
  }

  expect 0.85 < (math.sum(reported) / math.sum(real)).sqrt() < 1.15
}

// Sizes that differ so much that taking one unit out often makes the next one certain.
fn uneven_units(edit rng: random.Rng) -> List<Unit> {
  strata = rng.between(1, 3)
  List.filled_by(rng.between(1, 30), i => Unit {
    name: "{i}",
    size: rng.between(1, 1 << rng.below(10)),
    stratum: "{rng.below(strata)}",
    always_taken: rng.below(8) == 0,
  })
}

// Returns the path of each first-stage pick that's the only uncertain one in its stratum.
fn lone_picks(sample: Sample) -> List<List<Text>> {
  uncertain = sample.records.map(record => record.steps[0]).filter(step => not step.chance.is_one())
  uncertain
    .filter(step => uncertain.count(other => other.stratum == step.stratum) == 1)
    .map(step => [step.name])
}

test "no list that's set up as advised has a lone pick, and its certain units stay certain" {
  for seed in 0..2000 {
    var rng = random.new(seed)
    before = uneven_units(edit rng)
    sample_size = rng.between(1, 15)
    Design { units, stage } = as_advised(before, sample_size)
    expect lone_picks(draw(units, [stage], seed)) == []
    expect Set.of(certain_in(units, stage))
      .has_all(Set.of(certain_in(before, stage_for(before, sample_size))))
  }
}

test "nothing is borrowed if the lists of every stage are set up as advised" (seed: Int) {
  var rng = random.new(seed)
  groups = as_advised(uneven_units(edit rng), rng.between(1, 15))
  members = as_advised(uneven_units(edit rng), rng.between(1, 15))
  units = groups.units.map(unit => Unit { ..unit, parts: members.units })
  estimate = draw(units, [groups.stage, members.stage], seed).estimate_total(_ => 1.0)
  expect estimate.standard_error is not none and estimate.borrowed.is_empty()
}

test "the check before the fieldwork finds the large firm that shares the marked firms' stratum" {
  var units = firms()
  for edit unit in units[60..] { unit.stratum = "big" }
  sample = from_first_starts(units, [Stage(10, 2)])
  expect sample.estimate_total(_ => 0.0).borrowed == [["L1=200"]]
}

test "that check finds just the lone picks of one stage" (seed: Int) {
  var rng = random.new(seed)
  units = uneven_units(edit rng).map(unit => Unit { ..unit, always_taken: false })
  sample = draw(units, [Stage(rng.between(3, 15))], seed)
  expect sample.estimate_total(_ => 0.0).borrowed == lone_picks(sample)
}

test "at any depth, it says what the real estimate will borrow, and if it will have an error" (
  seed: Int,
) {
  var rng = random.new(seed)
  sample = random_sample(seed)
  before = sample.estimate_total(_ => 0.0)
  after = sample.estimate_total(_ => rng.normal())
  expect before.borrowed == after.borrowed
  expect (before.standard_error is none) == (after.standard_error is none)
}

// Counts the picks that have each stratum and chance.
fn shares_of(sample: Sample) -> List<Text> {
  kinds = sample.records.group_by(record => "{record.steps[0].stratum} at {record.chance}")
  kinds.map((kind, records) => "{records.size} {kind}")
}

test "a certain giant wins places for its stratum's small units, unless it has one of its own" {
  small = numbered("north", 100, 10) + numbered("south", 100, 10)
  giant = Unit { name: "G", size: 50_000, stratum: "north" }
  together = from_first_starts(small + [giant], [Stage(51)])
  expect shares_of(together) == ["49 north at 49/100", "1 south at 1/100", "1 north at 1"]
  expect together.records.last()?.name() == "G"
  expect together.estimate_total(_ => 0.0).borrowed == [["south1"]]

  apart = from_first_starts(small + [Unit { ..giant, stratum: "own" }], [Stage(51)])
  expect shares_of(apart) == ["25 north at 1/4", "25 south at 1/4", "1 own at 1"]
  expect apart.estimate_total(_ => 0.0).borrowed.is_empty()
}
