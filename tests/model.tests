// Compares draws with a slow model that's written from README.md and NOTES.md, and shares no code
// with the package.

import multistage { Fraction, Record, Stage, Unit, draw }
import random

// Webster's method. Each unit above the minimums goes to the first stratum that has room and has
// the highest `size / (share + 1/2)`.
fn model_shares(strata: [List<Unit>], stage: Stage) -> List<Int> {
  sizes = strata.map(units => units.sum(unit => unit.size))
  var shares = strata.map(units => min(units.size, stage.minimum_per_stratum))
  while shares.sum() < stage.sample_size {
    var best: Int? = none
    for i, units in strata {
      if shares[i] == units.size { continue }
      if best is some(b) and sizes[i] * (2 * shares[b] + 1) <= sizes[b] * (2 * shares[i] + 1) {
        continue
      }

      best = i
    }

    shares[best else break] += 1
  }

  shares
}

// While the largest unit is too large, take it, and start again without it.
fn model_chance(size: Int, stratum: [Unit], share: Int) -> Fraction {
  var others = stratum.map(unit => unit.size).sorted(), wanted = share
  loop {
    total = others.sum()
    largest = others.pop() else panic("the unit is in its stratum")
    if largest * wanted < total { return Fraction(size * wanted, total) }
    if largest == size { return Fraction(1, 1) }
    wanted -= 1
  }
}

// Checks the records that came from one list, and then those from each list below it.
fn expect_as_modeled(records: [Record], units: [Unit], stages: [Stage], depth: Int) {
  if depth == stages.size {
    expect records.size == 1 and records[0].name() == records[0].steps[depth - 1].name
    return
  }

  picked = units.filter(unit => records.any(record => record.steps[depth].name == unit.name))
  runs = records.chunks_by(record => record.steps[depth].name[..])
  expect runs.map(run => run[0].steps[depth].name) == picked.map(unit => unit.name)
  expect picked.size == min(stages[depth].sample_size, units.size)

  strata = units.group_by(unit => unit.stratum).values()
  for i, share in model_shares(strata, stages[depth]) {
    chosen = picked.filter(unit => unit.stratum == strata[i][0].stratum)
    expect chosen.size == share
    for unit in chosen {
      below = records.filter(record => record.steps[depth].name == unit.name)
      for record in below {
        step = record.steps[depth]
        expect step.stratum == unit.stratum and step.size == unit.size
        expect step.chance == model_chance(unit.size, strata[i], share)
      }

      expect_as_modeled(below, unit.parts, stages, depth + 1)
    }
  }
}

// The lists have up to three strata, which are mixed together and differ widely in size, so that a
// minimum often changes their shares.
fn random_units(levels: Int, edit rng: random.Rng) -> List<Unit> {
  if levels == 0 { return [] }
  strata = rng.between(1, 3)
  List.filled_by(rng.between(1, 14), i => {
    stratum = rng.below(strata)
    size = rng.between(1, 4).pow(3) * [1, 5, 1_000_000_007][stratum]
    Unit { name: "{i}", size, stratum: "{stratum}", parts: random_units(levels - 1, edit rng) }
  })
}

test "every list gives the units and chances that the model says, at each of up to four stages" (
  seed: Int,
) {
  var rng = random.new(seed)
  stages = List.filled_by(rng.between(1, 4), _ => {
    minimum = rng.between(1, 3)
    Stage(3 * minimum + rng.below(2), minimum)
  })

  units = random_units(stages.size, edit rng)
  records = draw(units, stages, seed).records
  expect records.all(record => record.steps.size == stages.size)
  expect_as_modeled(records, units, stages, 0)
}
