// Compares adjusted estimates with the truth over many surveys, for README.md's warnings.

import math
import multistage { Record, Response, Stage, draw }
import random
import ../helpers/samples { group }

fn school_of(record: Record) -> Int { record.steps[0].name.to_int() else panic("it's a number") }

fn pupil_of(record: Record) -> Int { record.name().to_int() else panic("it's a number") }

fn books(school: Int, pupil: Int) -> F64 { F64(school + pupil) }

// These are the mean total over the true one, and the reported error over the real one.
data Ratios { total: F64, error: F64 }

// Surveys twenty schools of ten pupils. `is_missing` gets a random number from 0 to 1 for the
// record's school, and one for the pupil.
fn ratios(stages: [Stage], is_missing: fn(Record, F64, F64) -> Bool) -> Ratios {
  schools = List.filled_by(20, i => group("{i}", 4 + i % 3, 10))
  var totals = List<F64>(), variances = List<F64>(), rng = random.new(1)
  for seed in 0..300 {
    var shuffled = copy schools
    rng.shuffle(edit shuffled)
    for edit school in shuffled { rng.shuffle(edit school.parts) }
    moods = List.filled_by(20, _ => rng.float())
    adjustment = draw(shuffled, stages, seed).adjust(record => Response {
      outcome: if is_missing(record, moods[school_of(record)], rng.float()) {
        :missing
      } else {
        :answered
      },
    })

    estimate = adjustment.estimate_total(record => books(school_of(record), pupil_of(record)))
    totals.push(estimate.total)
    variances.push((estimate.standard_error else panic("there are several schools")).powi(2))
  }

  mean = math.sum(totals) / F64(totals.size)
  spread = math.sum_of(totals, total => (total - mean).powi(2))
  Ratios { total: mean / 2800.0, error: (math.sum(variances) / spread).sqrt() }
}

test "if pupils are missing at random, the total and its error are about right" {
  stages = each([Stage(8), Stage(4)], [Stage(20), Stage(10)])
  found = ratios(stages, (_, _, pupil) => pupil < 0.25)
  expect 0.98 < found.total < 1.02
  expect 0.9 < found.error < 1.1
}

test "if those who read most are missing, the total is too low" {
  expect ratios([Stage(8), Stage(4)], (record, _, _) => pupil_of(record) >= 7).total < 0.92
}

test "if whole schools refuse, the error is too low" {
  found = ratios([Stage(20), Stage(10)], (_, school, _) => school < 0.25)
  expect 0.98 < found.total < 1.02
  expect found.error < 0.5
}
