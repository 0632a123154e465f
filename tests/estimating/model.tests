// Compares estimates with a slow model that's written from README.md and REFERENCE.md, and shares
// no code with the package. Each function takes the records from one list, which is `depth` stages
// down.

import math
import multistage { Record }
import random
import ../helpers/estimates { has_variance }
import ../helpers/generated { random_sample }

// Returns the records of each unit that was picked from the list.
fn picks_in(records: [Record], depth: Int) -> List<List<Record>> {
  records.group_by(record => record.steps[depth].name).values()
}

// There's no error if the first doubt is over a pick that has nothing to be compared with.
fn gives_error(records: [Record], depth: Int) -> Bool {
  for stage in depth..records[0].steps.size {
    if picks_in(records, stage).size >= 2 { return true }
    if not records[0].steps[stage].chance.is_one() { return false }
  }

  true
}

fn uncertain_picks(records: [Record], depth: Int, stratum: Str) -> List<List<Record>> {
  picks_in(records, depth).filter(pick => {
    step = pick[0].steps[depth]
    step.stratum == stratum and not step.chance.is_one()
  })
}

fn model_borrowed(records: [Record], depth: Int) -> List<List<Text>> {
  if depth == records[0].steps.size or not gives_error(records, depth) { return [] }
  var paths = List<List<Text>>()
  for pick in picks_in(records, depth) {
    step = pick[0].steps[depth]
    borrows = if step.chance.is_one() {
      not gives_error(pick, depth + 1)
    } else {
      uncertain_picks(records, depth, step.stratum).size == 1
    }

    if borrows { paths.push(pick[0].path()[..=depth]) }
    paths += model_borrowed(pick, depth + 1)
  }

  paths
}

// This is a number from -1 to 3 that depends only on the record's path.
fn measurement(record: Record) -> F64 {
  var rng = random.new(record.path().join("").to_int() else panic("the names are digits"))
  4.0 * rng.float() - 1.0
}

fn total_of(records: [Record]) -> F64 {
  math.sum_of(records, record => measurement(record) * record.weight().to_float())
}

// A pick's share of the sample variance of all its list's picks, for each unit of size.
fn borrowed_spread(pick: [Record], records: [Record], depth: Int) -> F64 {
  ratios = picks_in(records, depth).map(other => total_of(other) / size_represented(other, depth))
  mean = math.sum(ratios) / F64(ratios.size)
  per_size = math.sum_of(ratios, ratio => (ratio - mean).powi(2)) / F64(ratios.size - 1)
  per_size * size_represented(pick, depth).powi(2)
}

fn size_represented(pick: [Record], depth: Int) -> F64 {
  F64(pick[0].steps[depth].size) / chance_of(pick, depth)
}

fn chance_of(pick: [Record], depth: Int) -> F64 { pick[0].steps[depth].chance.to_float() }

fn brewer_spread(pick: [Record], peers: [List<Record>]) -> F64 {
  count = F64(peers.size)
  mean = math.sum_of(peers, peer => total_of(peer)) / count
  (total_of(pick) - mean).powi(2) * count / (count - 1.0)
}

fn deville_spread(pick: [Record], peers: [List<Record>], depth: Int) -> F64 {
  cs = peers.map(peer => 1.0 - chance_of(peer, depth))
  shares = cs.map(c => c / math.sum(cs))
  mean = math.dot(shares, peers.map(peer => total_of(peer)))
  (total_of(pick) - mean).powi(2) / (1.0 - math.dot(shares, shares))
}

fn model_variance(records: [Record], depth: Int) -> F64? {
  if not gives_error(records, depth) { return none }
  if depth == records[0].steps.size { return 0.0 }
  var variance = 0.0
  for pick in picks_in(records, depth) {
    chance = chance_of(pick, depth)
    within = model_variance(pick, depth + 1)
    peers = uncertain_picks(records, depth, pick[0].steps[depth].stratum)
    spread = if chance == 1.0 and within is not none {
      0.0
    } else if chance == 1.0 or peers.size == 1 {
      borrowed_spread(pick, records, depth)
    } else if peers.all(peer => gives_error(peer, depth + 1)) {
      deville_spread(pick, peers, depth)
    } else {
      brewer_spread(pick, peers)
    }

    variance += if within is some(later) {
      (1.0 - chance) * spread + chance * later
    } else {
      spread
    }
  }

  variance
}

test "an estimate lists the units that the model says, in up to four stages" {
  for seed in 0..1000 {
    sample = random_sample(seed)
    estimate = sample.estimate_total(_ => 1.0)
    expect (estimate.standard_error is not none) == gives_error(sample.records, 0)
    expect estimate.borrowed == model_borrowed(sample.records, 0)
  }
}

test "an estimate has the error that the model says, in up to four stages" {
  for seed in 0..1000 {
    sample = random_sample(seed)
    variance = model_variance(sample.records, 0) else continue
    estimate = sample.estimate_total(record => measurement(record))
    expect has_variance(estimate, variance)
  }
}
