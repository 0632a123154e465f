// Compares draws with a slow model that's written from README.md and NOTES.md, and shares no code
// with the package.

import multistage { DesignError, Fraction, Record, Stage, Unit, draw }
import random
import ../helpers/generated { Mix, random_units }

// A stratum needs its minimum and a place for each marked unit. If that leaves any of its units
// without a chance, it needs one more.
fn model_need(stratum: [Unit], stage: Stage) -> Int {
  marked = stratum.count(unit => unit.always_taken)
  need = max(marked, min(stratum.size, stage.minimum_per_stratum))
  if need == marked and stratum.any(unit => not unit.always_taken) { need + 1 } else { need }
}

// Webster's method. Each unit above those needs goes to the first stratum that has room and has
// the highest `size / (share + 1/2)`.
fn model_shares(strata: [List<Unit>], stage: Stage) -> List<Int> {
  sizes = strata.map(units => units.sum(unit => unit.size))
  var shares = strata.map(units => model_need(units, stage))
  while shares.sum() < stage.sample_size {
    var best: Int? = none
    for i, units in strata {
      if shares[i] == units.size { continue }
      if best is some(b) and sizes[i] * (2 * shares[b] + 1) <= sizes[b] * (2 * shares[i] + 1) {
        continue
      }

      best = i
    }

    shares[best else break] += 1
  }

  shares
}

// Take the marked units. While the largest that's left is too large, take it too, and start again.
fn model_chance(picked: Unit, stratum: [Unit], share: Int) -> Fraction {
  if picked.always_taken { return Fraction(1, 1) }
  size = picked.size
  var others = stratum.filter_map(unit => if unit.always_taken { none } else { unit.size }).sorted()
  var wanted = share - stratum.count(unit => unit.always_taken)
  loop {
    total = others.sum()
    largest = others.pop() else panic("the unit is in its stratum")
    if largest * wanted < total { return Fraction(size * wanted, total) }
    if largest == size { return Fraction(1, 1) }
    wanted -= 1
  }
}

// Checks the records that came from one list, and then those from each list below it.
fn expect_as_modeled(records: [Record], units: [Unit], stages: [Stage], depth: Int) {
  if depth == stages.size {
    expect records.size == 1 and records[0].name() == records[0].steps[depth - 1].name
    return
  }

  picked = units.filter(unit => records.any(record => record.steps[depth].name == unit.name))
  runs = records.chunks_by(record => record.steps[depth].name[..])
  expect runs.map(run => run[0].steps[depth].name) == picked.map(unit => unit.name)
  expect picked.size == min(stages[depth].sample_size, units.size)
  expect units.all(unit => not unit.always_taken or picked.has(unit))

  strata = units.group_by(unit => unit.stratum).values()
  for i, share in model_shares(strata, stages[depth]) {
    chosen = picked.filter(unit => unit.stratum == strata[i][0].stratum)
    expect chosen.size == share
    for unit in chosen {
      below = records.filter(record => record.steps[depth].name == unit.name)
      for record in below {
        step = record.steps[depth]
        expect step.stratum == unit.stratum and step.size == unit.size
        expect step.chance == model_chance(unit, strata[i], share)
      }

      expect_as_modeled(below, unit.parts, stages, depth + 1)
    }
  }
}

// Strata that differ so widely in size often have their shares changed by a minimum.
const lopsided = Mix { most_units: 14, sizes: [1, 8, 27, 64], scales: [1, 5, 1_000_000_007] }

test "every list gives the units and chances that the model says, at each of up to four stages" (
  seed: Int,
) {
  var rng = random.new(seed)
  stages = List.filled_by(rng.between(1, 4), _ => {
    minimum = rng.between(1, 3)
    Stage(3 * minimum + rng.below(2), minimum)
  })

  units = random_units(lopsided, List.filled(stages.size, 3), edit rng)
  records = draw(units, stages, seed).records
  expect records.all(record => record.steps.size == stages.size)
  expect_as_modeled(records, units, stages, 0)
}

// Marks about one unit in `rarity`, at every level.
fn with_marks(units: [Unit], rarity: Int, edit rng: random.Rng) -> List<Unit> {
  units.map(unit => Unit {
    ..unit,
    always_taken: rng.below(rarity) == 0,
    parts: with_marks(unit.parts, rarity, edit rng),
  })
}

// Returns the refusal for the first list whose strata need more than its sample size.
fn model_refusal(path: [Text], units: [Unit], stages: [Stage]) -> DesignError? {
  stage = try stages.first()
  needed = units.group_by(unit => unit.stratum).values().sum(stratum => model_need(stratum, stage))
  if needed > stage.sample_size { return :sample_too_small(path, needed) }
  units.filter_map(unit => model_refusal(path + [unit.name], unit.parts, stages[1..])).first()
}

test "with marks, a design is refused or drawn as the model says" {
  var refused = 0
  for seed in 0..600 {
    var rng = random.new(seed)
    stages = List.filled_by(rng.between(1, 3), _ => Stage(rng.between(4, 9), rng.between(1, 2)))
    unmarked = random_units(lopsided, List.filled(stages.size, 3), edit rng)
    units = with_marks(unmarked, rng.between(1, 8), edit rng)
    if model_refusal([], units, stages) is some(refusal) {
      expect draw(units, stages, seed) fails error and error == refusal
      refused += 1
    } else {
      expect_as_modeled(draw(units, stages, seed).records, units, stages, 0)
    }
  }

  // Both ends are tried often.
  expect 150 < refused < 450
}
