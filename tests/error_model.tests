// Compares estimates with a slow model that's written from README.md's words, and shares no code
// with the package. Each function takes the records from one list, which is `depth` stages down.

import multistage { Record, Sample, Stage, Unit, draw }
import random

// Returns the records of each unit that was picked from the list.
fn picks_in(records: [Record], depth: Int) -> List<List<Record>> {
  records.group_by(record => record.steps[depth].name).values()
}

// There's no error if the first doubt is over a pick that has nothing to be compared with.
fn gives_error(records: [Record], depth: Int) -> Bool {
  for stage in depth..records[0].steps.size {
    if picks_in(records, stage).size >= 2 { return true }
    if not records[0].steps[stage].chance.is_one() { return false }
  }

  true
}

fn uncertain_picks(records: [Record], depth: Int, stratum: Str) -> List<List<Record>> {
  picks_in(records, depth).filter(pick => {
    step = pick[0].steps[depth]
    step.stratum == stratum and not step.chance.is_one()
  })
}

fn model_borrowed(records: [Record], depth: Int) -> List<List<Text>> {
  if depth == records[0].steps.size or not gives_error(records, depth) { return [] }
  var paths = List<List<Text>>()
  for pick in picks_in(records, depth) {
    step = pick[0].steps[depth]
    borrows = if step.chance.is_one() {
      not gives_error(pick, depth + 1)
    } else {
      uncertain_picks(records, depth, step.stratum).size == 1
    }

    if borrows { paths.push(pick[0].path()[..=depth]) }
    paths += model_borrowed(pick, depth + 1)
  }

  paths
}

// Short lists with mixed strata and uneven sizes give every mix of certain, lone and other picks.
fn random_units(stages: [Stage], edit rng: random.Rng) -> List<Unit> {
  stage = stages.first() else return []
  strata = rng.between(1, stage.sample_size)
  List.filled_by(rng.between(1, 8), i => Unit {
    name: "{i}",
    size: rng.between(1, 3).pow(2),
    stratum: "{rng.below(strata)}",
    parts: random_units(stages[1..], edit rng),
  })
}

fn random_sample(seed: Int) -> Sample {
  var rng = random.new(seed)
  stages = List.filled_by(rng.between(1, 4), _ => Stage(rng.between(1, 4)))
  draw(random_units(stages, edit rng), stages, seed)
}

test "an estimate lists the units that the model says, in up to four stages" {
  for seed in 0..1000 {
    sample = random_sample(seed)
    estimate = sample.estimate_total(_ => 1.0)
    expect (estimate.standard_error is not none) == gives_error(sample.records, 0)
    expect estimate.borrowed == model_borrowed(sample.records, 0)
  }
}
