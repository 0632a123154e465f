// The cases in which README.md warns that a standard error is far off, and REFERENCE.md's figures.

import math
import multistage { Fraction, Stage, Unit, draw_with }
import random
import ../helpers/estimates { is_close }
import ../helpers/generated { PossibleDraw, every_draw }

// A member's name ends with its measurement.
fn members(measurements: [Int], size: Int = 1, stratum: Str = "") -> List<Unit> {
  List.filled_by(measurements.size, i => Unit {
    name: "{stratum} {size} {i}={measurements[i]}",
    size,
    stratum,
  })
}

data Errors { reported: F64, real: F64 }

fn errors_of(units: [Unit], stages: [Stage]) -> Errors { errors_over(every_draw(units, stages)) }

// Each of these standard errors is the root of a mean square over the draws.
fn errors_over(draws: [PossibleDraw]) -> Errors {
  var reported = 0.0, mean = 0.0, totals = List<(F64, F64)>()
  for possible in draws {
    estimate = possible.sample.estimate_total(record => record.name().cut('=').1?.to_float())
    probability = possible.probability.to_float()
    reported += probability * (estimate.standard_error else panic("there are two picks")).powi(2)
    mean += probability * estimate.total
    totals.push((probability, estimate.total))
  }

  real = math.sum_of(totals, ((probability, total)) => probability * (total - mean).powi(2))
  Errors { reported: reported.sqrt(), real: real.sqrt() }
}

fn Errors.ratio(self) -> Text { (@reported / @real).to_fixed(1) }

// Some large firms, and sixty of size 10 that measure from 0 to 40.
fn firms(large: Size, measurement: Int, size: Int = 5000, stratum: Str = "") -> List<Unit> {
  var rng = random.new(1)
  members(List.filled(large, measurement), size, stratum)
    + members(List.filled_by(60, _ => rng.between(0, 40)), 10)
}

// Both kinds of firm average 2 for each unit of size, so the ratio is about 1 / √(large + 1).
test "a lone pick's error is too low among certain units that are alike" {
  (large, ratio) = each((1, "0.7"), (5, "0.4"), (99, "0.1"))
  expect errors_of(firms(large, 10_000), [Stage(large + 1)]).ratio() == ratio
}

test "it's too high if they measure far more for their size than it does" {
  expect errors_of(firms(5, 100_000), [Stage(6)]).ratio() == "6.3"
}

test "it's far too high beside a small marked firm that measures a lot, until it has a peer" {
  marked = Unit { name: "marked=10000", size: 10, always_taken: true }
  units = [marked] + firms(0, 0)
  expect errors_of(units, [Stage(2)]).ratio() == "604.6"

  // With two other picks, the marked firm adds nothing to the error.
  expect is_close(
    errors_of(units, [Stage(3)]).reported,
    errors_of(firms(0, 0), [Stage(2)]).reported,
  )
}

test "a minimum of 2 doesn't help unless the small units have a stratum of their own" {
  large = members(List.filled(5, 10_000), 5000)
  expect errors_of(firms(5, 10_000), [Stage(6, 2)]).ratio() == "0.4"
  apart = errors_of(large + members([0, 25, 35], 10, "small"), [Stage(7, 2)])
  expect is_close(apart.reported, apart.real)
}

// Six regions, whose districts are `spread` apart and whose means are `gap` apart.
fn regions(spread: Int, gap: Int) -> List<Unit> {
  List.filled_by(6, region => region).flat_map(region => {
    members([0, 1, 2].map(district => region * gap + district * spread), 1, "{region}")
  })
}

test "with one pick from each stratum, the error is too high as far as their means differ" {
  (gap, ratio) = each((0, "0.8"), (100, "2.0"), (200, "3.8"), (1000, "18.7"))
  expect errors_of(regions(100, gap), [Stage(6)]).ratio() == ratio

  paired = errors_of(regions(100, gap), [Stage(12, 2)])
  expect is_close(paired.reported, paired.real)
}

test "an estimate that's always exact can still be given an error" {
  errors = errors_of(regions(0, 100), [Stage(6)])
  expect errors.real < 1e-6 and errors.reported > 1000.0
}

test "a lone pick's error is too low if its stratum varies more than the others" {
  steady = members(List.filled(16, 100), 1, "steady")
  expect errors_of(steady + members([0, 200], 1, "wild"), [Stage(9)]).ratio() == "0.2"
}

test "certain groups with one pick in each are too high as far as their means differ" {
  groups =
    regions(100, 200).group_by(unit => unit.stratum).map((name, parts) => Unit { name, parts })
  expect errors_of(groups, [Stage(6), Stage(1)]).ratio() == "4.7"
}

test "the error is too high for a sorted list, and too low for one that repeats in step" {
  sorted = members(List.filled_by(100, i => i))
  expect errors_of(sorted, [Stage(10)]).ratio() == "3.2"

  repeating = errors_of(members(List.filled_by(100, i => i % 10)), [Stage(10)])
  expect repeating.reported == 0.0 and repeating.real > 280.0
}

// There are too many orders to try them all, so this is only known to about 2%, or less well
// if the real error comes from rare draws.
fn ratio_when_shuffled(units: [Unit], stages: [Stage]) -> F64 {
  var rng = random.new(1), shuffled = copy units
  draws = 4000
  errors = errors_over(List.filled_by(draws, _ => {
    rng.shuffle(edit shuffled)
    sample = draw_with(shuffled, stages, n => rng.below(n))
    PossibleDraw { sample, probability: Fraction(1, draws) }
  }))

  errors.reported / errors.real
}

// The large firms have chances of 177/179, and measure ten times as much for their size.
test "nearly certain units don't make the error too high, with or without a stratum of their own" {
  expect 0.95 < ratio_when_shuffled(firms(5, 1180, 59), [Stage(15)]) < 1.05
  expect 0.95 < ratio_when_shuffled(firms(5, 1180, 59, "large"), [Stage(15)]) < 1.05
}

// The large firms still measure ten times as much for their size.
test "they do if only one or two other units are picked" {
  expect 5.0 < ratio_when_shuffled(firms(5, 11_800, 590), [Stage(6)]) < 6.0
  expect 1.2 < ratio_when_shuffled(firms(5, 5900, 295), [Stage(7)]) < 1.4
}

test "they also do if they're groups whose own samples give no error" {
  groups = firms(5, 1180, 59).map(firm => Unit {
    ..firm,
    parts: ["a", "b"].map(branch => Unit { name: branch + firm.name }),
  })

  expect 5.6 < ratio_when_shuffled(groups, [Stage(15), Stage(1)]) < 6.4
}

test "a stratum of their own mends those only if it leaves nothing to be borrowed" {
  apart = firms(5, 11_800, 590, "large")
  expect ratio_when_shuffled(apart, [Stage(6)]) > 5.0
  expect 0.95 < ratio_when_shuffled(apart, [Stage(7, 2)]) < 1.05
}
