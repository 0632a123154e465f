// Compares standard errors with textbook formulas, cases worked by hand and many draws.

import math
import multistage { Stage, Unit, draw }
import random
import ../helpers/estimates { estimate_of, has_variance, is_close }
import ../helpers/generated { TinySurvey }
import ../helpers/samples { equal_sample, from_first_starts, group }

// The textbook's formula is N² (1 - n/N) s² / n.
test "one stage with equal chances has the textbook's variance" {
  sample = equal_sample(4, 10)
  expect has_variance(estimate_of(sample, [1.0, 3.0, 5.0, 11.0]), 100.0 * 0.6 * (56.0 / 3.0) / 4.0)
}

// The schools' estimated totals are 12 and 42, and their pupils' variances are 2 and 8.
test "two stages with equal chances have the textbook's variance" {
  schools = List.filled_by(5, i => group("{i}", 1, 6))
  between = 25.0 * (1.0 - 2.0 / 5.0) * 450.0 / 2.0
  within = 5.0 / 2.0 * 36.0 * (1.0 - 2.0 / 6.0) * (2.0 + 8.0) / 2.0
  sample = from_first_starts(schools, [Stage(2), Stage(2)])
  expect has_variance(estimate_of(sample, [1.0, 3.0, 5.0, 9.0]), between + within)
}

// Every list has three units.
fn even_units(levels: Int) -> List<Unit> {
  if levels == 0 { return [] }
  List.filled_by(3, i => Unit { name: "{i}", parts: even_units(levels - 1) })
}

// The textbook's estimates of a total and its variance, when two units are picked from each three.
fn textbook_two_of_three(measurements: [F64]) -> (F64, F64) {
  if measurements.size == 1 { return (measurements[0], 0.0) }
  (a, within_a) = textbook_two_of_three(measurements[..measurements.size / 2])
  (b, within_b) = textbook_two_of_three(measurements[measurements.size / 2..])
  between = 9.0 * (1.0 - 2.0 / 3.0) * ((a - b).powi(2) / 2.0) / 2.0
  (1.5 * (a + b), between + 1.5 * (within_a + within_b))
}

test "up to five stages have the textbook's variance, with measurements of either sign" (
  seed: Int,
) {
  var rng = random.new(seed)
  levels = rng.between(1, 5)
  sample = draw(even_units(levels), List.filled(levels, Stage(2)), seed)
  measurements = List.filled_by(1 << levels, _ => rng.normal())
  expect has_variance(estimate_of(sample, measurements), textbook_two_of_three(measurements).1)
}

test "each stratum adds its own variance, however far apart their means are" {
  units = List.filled_by(8, i => Unit { name: "{i}", stratum: "{i % 2}" })
  sample = from_first_starts(units, [Stage(4)])
  expect has_variance(estimate_of(sample, [1.0, 100.0, 3.0, 104.0]), 8.0 + 32.0)
}

// The chances are 1/5 and 3/5, so the weighted measurements are 10 and 20.
test "a likelier unit adds less, and a certain one adds nothing" {
  units = [10, 20, 30, 40, 1000].map(size => Unit { name: "{size}", size })
  sample = from_first_starts(units, [Stage(3)])
  expect has_variance(estimate_of(sample, [2.0, 12.0, 999.0]), 2.0 * (0.8 * 25.0 + 0.4 * 25.0))
}

// The chances are 999,999 and 2 in a million, and the weighted measurements are 0 and 1,000,000.
test "a unit that's all but certain still has a peer, and adds its small part" {
  sizes = [999_999, 2, 999_999]
  sample =
    from_first_starts(List.filled_by(3, i => Unit { name: "{i}", size: sizes[i] }), [Stage(2)])
  estimate = estimate_of(sample, [0.0, 2.0])
  expect has_variance(estimate, (0.000_001 + 0.999_998) * 2.0 * 500_000.0.powi(2))
}

test "a certain group adds the variance of the sample inside it" {
  sample = from_first_starts([group("Ash", 1, 4), group("Elm", 9, 4)], [Stage(2), Stage(2)])
  expect has_variance(estimate_of(sample, [1.0, 3.0, 100.0, 104.0]), 8.0 + 32.0)
}

// The weighted measurements are 6 and 18.
test "with one member from each group, the groups' spread covers both stages" {
  schools = List.filled_by(3, i => group("{i}", 1, 4))
  sample = from_first_starts(schools, [Stage(2), Stage(1)])
  expect has_variance(estimate_of(sample, [1.0, 3.0]), 144.0)
}

// The weighted measurements are 3, 6 and 18, whose variance is 63.
test "strata with one unit each are collapsed" {
  units = List.filled_by(9, i => Unit { name: "{i}", stratum: "{i % 3}" })
  sample = from_first_starts(units, [Stage(3)])
  expect has_variance(estimate_of(sample, [1.0, 2.0, 6.0]), 2.0 / 3.0 * 3.0 * 63.0)
}

// The measurements for each unit of size are 1 and 3, and the strata's sizes are 20 and 2.
test "collapsed strata are compared by size" {
  units = [("a", 10), ("b", 10), ("c", 1), ("d", 1)].map(((name, size)) => Unit {
    name,
    size,
    stratum: "{size}",
  })

  sample = from_first_starts(units, [Stage(2)])
  expect has_variance(estimate_of(sample, [10.0, 3.0]), 0.5 * 2.0 * (400.0 + 4.0))
}

// The measurements for each unit of size are 1, 2 and 6, whose variance is 7. The lone pick had a
// chance of 1/4, and stands for a size of 8.
test "a lone pick is compared by size with the certain units in its list" {
  sizes = [100, 200, 2, 2, 2, 2]
  units = List.filled_by(sizes.size, i => Unit { name: "{i}", size: sizes[i] })
  sample = from_first_starts(units, [Stage(3)])
  expect has_variance(estimate_of(sample, [100.0, 400.0, 12.0]), 0.75 * 7.0 * 64.0)
}

// For each unit of size, Ash's estimated total is 1/2 and Elm's is 5/2, whose variance is 2. Elm
// had a chance of 1/2, and stands for a size of 4. The samples inside them have variances of 8
// and 32.
test "a lone group is compared with a certain one whose own sample has a variance" {
  schools = [group("Ash", 16, 4), group("Elm", 2, 4), group("Oak", 2, 4)]
  sample = from_first_starts(schools, [Stage(2), Stage(2)])
  estimate = estimate_of(sample, [1.0, 3.0, 0.25, 2.25])
  expect has_variance(estimate, 8.0 + 0.5 * 2.0 * 16.0 + 0.5 * 32.0)
}

// The measurements are 1, 2 and 6, whose variance is 7, and each pick had a chance of 1/2.
test "a lone pick borrows from a stratum that has two picks, which keeps its own variance" {
  units = List.filled_by(6, i => Unit { name: "{i}", stratum: if i < 4 { "a" } else { "b" } })
  sample = from_first_starts(units, [Stage(3)])
  expect has_variance(estimate_of(sample, [1.0, 2.0, 6.0]), 2.0 + 0.5 * 7.0 * 4.0)
}

// The school's chance of 1/2 doubles both lone picks' weights, and the two schools' totals are
// equal.
test "a lone pick at a later stage borrows only from its own list" {
  pupils = [Unit { name: "0", size: 8 }, Unit { name: "1" }, Unit { name: "2" }]
  schools = List.filled_by(4, i => Unit { name: "{i}", parts: pupils })

  // For each unit of size, the weighted measurements are 2 and 6 in one, and 3 and 2 in the other.
  within = 0.5 * 8.0 * 4.0 + 0.5 * 0.5 * 4.0
  sample = from_first_starts(schools, [Stage(2), Stage(2)])
  expect has_variance(estimate_of(sample, [8.0, 3.0, 12.0, 1.0]), 0.5 * within)
}

// The groups' estimated totals are 4 and 12.
test "certain groups with one member each are compared with each other" {
  sample = from_first_starts([group("Ash", 4, 4), group("Elm", 4, 4)], [Stage(2), Stage(1)])
  expect has_variance(estimate_of(sample, [1.0, 3.0]), 64.0)
}

test "there's a standard error whenever the first stage picks two or more" (
  survey: TinySurvey,
  seed: Int,
) {
  var rng = random.new(seed)
  sample = draw(survey.units(), survey.stages(), seed)
  groups = Set.of(sample.records.map(record => record.steps[0].name))
  expect groups.size == 1 or sample.estimate_total(_ => rng.normal()).standard_error is not none
}

test "a sample from one group of several has a total, but no standard error" {
  sample = from_first_starts([group("Ash", 1, 4), group("Elm", 1, 4)], [Stage(1), Stage(3)])
  estimate = sample.estimate_total(_ => 1.0)
  expect is_close(estimate.total, 8.0) and estimate.standard_error is none
}

test "a variance that's too large for a float is refused" {
  sample = equal_sample(2, 4)
  expect sample.estimate_total(record => if record.name() == "0" {
    1e200
  } else {
    0.0
  }) fails :too_large
}

// With measurements of 1 and 3, the variance would be 8.
test "measurements that are too small to square still have an error" {
  sample = equal_sample(2, 4)
  estimate = sample.estimate_total(record => if record.name() == "0" { 1e-170 } else { 3e-170 })
  expect estimate.standard_error is some(error) and is_close(error * 1e170, 8.0.sqrt())
}

// Scaling by a power of 2 rounds nothing, so the answers have to agree exactly.
test "an estimate and its error don't depend on the unit of measurement" (
  survey: TinySurvey,
  seed: Int,
) {
  var rng = random.new(seed)
  sample = draw(survey.units(), survey.stages(), seed)
  values = Map.of(sample.records, record => (record.path(), F64(rng.between(-9, 9))))
  plain = sample.estimate_total(record => values[record.path()])
  for power in -900..=450 by 25 {
    scaled = sample.estimate_total(record => values[record.path()].ldexp(power))
    expect scaled.total.ldexp(-power) == plain.total
    expect scaled.standard_error.map(error => error.ldexp(-power)) == plain.standard_error
  }
}

test "a census has no error" (survey: TinySurvey, seed: Int) {
  var rng = random.new(seed)
  census = draw(survey.units(), [Stage(4), Stage(3)], seed)
  expect census.estimate_total(_ => rng.normal()).standard_error == 0.0
}

// Makes 30 districts in three regions, with these stages in mind. The first district is large
// enough to be certain. A pupil is named by their measurement, which depends on the district and
// school.
fn population(edit rng: random.Rng) -> List<Unit> {
  List.filled_by(30, district => {
    district_mean = 500 + 20 * (district % 3) + rng.below(100)
    schools = List.filled_by(if district == 0 { 40 } else { rng.between(3, 8) }, school => {
      mean = district_mean + rng.below(200)
      values = Set.of(List.filled_by(rng.between(8, 16), _ => mean + rng.below(300))).keys()
      Unit {
        name: "{school}",
        size: values.size,
        parts: values.map(value => Unit { name: "{value}" }),
      }
    })

    size = schools.sum(school => school.size) + rng.below(6)
    Unit { name: "{district}", size, stratum: "{district % 3}", parts: schools }
  })
}

fn shuffle_all(edit units: List<Unit>, edit rng: random.Rng) {
  rng.shuffle(edit units)
  for edit unit in units { shuffle_all(edit unit.parts, edit rng) }
}

// Returns the mean reported variance divided by the real one, over many draws from shuffled lists.
fn reported_over_real(stages: [Stage]) -> F64 {
  var rng = random.new(1)
  var districts = population(edit rng), totals = List<F64>(), reported = 0.0
  for seed in 0..2000 {
    shuffle_all(edit districts, edit rng)
    estimate = draw(districts, stages, seed).estimate_total(record => record.name().to_float())
    totals.push(estimate.total)
    reported += (estimate.standard_error else panic("there are several districts")).powi(2)
  }

  mean = math.sum(totals) / F64(totals.size)
  reported / math.sum_of(totals, total => (total - mean).powi(2))
}

// With 2,000 draws, the real variance is itself only known to about 3%.
test "over many draws, the reported variance is within a tenth of the real one" {
  set_time_limit(120s)
  stages = each(
    [Stage(12), Stage(2), Stage(4)],
    [Stage(24), Stage(3), Stage(2)],
    [Stage(12), Stage(2), Stage(1)],
  )
  expect 0.9 < reported_over_real(stages) < 1.1
}

// A borrowed spread is too low where a stratum varies more than its neighbors, and too high where
// their means differ. Twelve populations like this one gave ratios from 0.86 to 1.44. Their strata
// are much alike, and rough_errors.tests shows how far off it is where they aren't.
test "with lone units in strata that are alike, the reported variance is near the real one" {
  set_time_limit(120s)
  stages = each(
    [Stage(3), Stage(2), Stage(4)],
    [Stage(12), Stage(1), Stage(4)],
    [Stage(30), Stage(1), Stage(1)],
  )
  expect 0.85 < reported_over_real(stages) < 1.45
}
