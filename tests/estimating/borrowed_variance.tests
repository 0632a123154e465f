// An error that rests on borrowed variance has to say where.

import multistage { Estimate, Stage, Unit, draw }
import ../helpers/estimates { estimate_of, is_close }
import ../helpers/generated { TinySurvey }
import ../helpers/samples { from_first_starts, group, lettered, picks }

fn borrowers(estimate: Estimate) -> List<Text> { estimate.borrowed.map(path => path.join("/")) }

fn firms() -> List<Unit> {
  List.filled_by(5, i => Unit { name: "large {i}", size: 5000 })
    + List.filled_by(60, i => Unit { name: "f{i}", size: 10 })
}

test "a borrowed error of 0 can be told from a census's" {
  census = estimate_of(from_first_starts([Unit { name: "only" }], [Stage(1)]), [51_200.0])
  lone = estimate_of(from_first_starts(firms(), [Stage(6)]), List.filled(5, 10_000.0) + [20.0])
  expect lone.total == 51_200.0 and lone.standard_error == 0.0
  expect lone != census
  expect borrowers(lone) == ["f0"] and census.borrowed.is_empty()
}

test "two picks among the small firms borrow nothing" {
  sample = from_first_starts(firms(), [Stage(7)])
  estimate = estimate_of(sample, List.filled(5, 10_000.0) + [20.0, 30.0])
  expect estimate.total == 51_500.0 and estimate.standard_error?.to_fixed(2) == "294.96"
  expect estimate.borrowed.is_empty()
}

fn regions() -> List<Unit> { [group("North", 1, 3), group("South", 1, 3)] }

test "certain groups with one pick each are listed, and not their members" {
  estimate = estimate_of(from_first_starts(regions(), [Stage(2), Stage(1)]), [10.0, 20.0])
  expect estimate.total == 90.0 and estimate.standard_error == 30.0
  expect borrowers(estimate) == ["North", "South"]
}

test "nothing is listed if there's no error" {
  estimate = estimate_of(from_first_starts(regions(), [Stage(1), Stage(2)]), [10.0, 20.0])
  expect estimate == Estimate { total: 90.0, standard_error: none, borrowed: [] }
}

test "a lone pick inside a group is listed after it, and only if the group's own error counts" {
  pupils = [Unit { name: "Ann", size: 8 }, Unit { name: "Bo" }, Unit { name: "Cy" }]
  schools = ["Ash", "Elm"].map(name => Unit { name, parts: pupils })
  one_school = from_first_starts(schools, [Stage(1), Stage(2)])
  expect estimate_of(one_school, [1.0, 2.0]).borrowed.is_empty()

  measurements = [1.0, 2.0, 3.0]
  beside_oak = from_first_starts(schools + [group("Oak", 8, 1)], [Stage(2), Stage(2)])
  expect borrowers(estimate_of(beside_oak, measurements)) == ["Ash", "Ash/Bo"]

  districts = [
    Unit { name: "City", parts: schools },
    Unit { name: "Hill", parts: [group("Oak", 8, 1)] },
  ]
  apart = from_first_starts(districts, [Stage(2), Stage(1), Stage(2)])
  expect borrowers(estimate_of(apart, measurements)) == ["City"]
}

// Each stratum and each certain group is sampled apart from the others, so their variances add up
// unless one of them rests on another's measurements.
test "a first-stage unit is listed just when the variance isn't the sum of its parts' own" (
  survey: TinySurvey,
  seed: Int,
) {
  sample = draw(survey.units(), survey.stages(), seed)
  parts = sample.records.group_by(record => {
    step = record.steps[0]
    if step.chance.is_one() { step.name } else { step.stratum }
  })

  whole = sample.estimate_total(_ => 1.0)
  error = whole.standard_error else return
  var sum = 0.0
  for _, records in parts {
    alone = sample.estimate_total(record => if records.has(record) { 1.0 } else { 0.0 })
    sum += (alone.standard_error else panic("it's the same sample")).powi(2)
  }

  expect whole.borrowed.any(path => path.size == 1) != is_close(sum, error * error)
}

// Subtracting its chance from 1 before rounding would give it an error above 0.
test "a lone pick whose chance rounds to 1 borrows a variance of 0, and is still listed" {
  units = lettered([1, 10.pow(18), 1], "A")
  expect picks(units, [Stage(2)]) == "A 1, B 1000000000000000000/1000000000000000001"
  estimate = estimate_of(from_first_starts(units, [Stage(2)]), [1.0, 5.0])
  expect estimate == Estimate { total: 6.0, standard_error: 0.0, borrowed: [["B"]] }
}
