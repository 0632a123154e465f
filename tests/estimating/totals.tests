// A sample's estimated total, and the measurements that are refused.

import multistage { EstimateError, Sample, Stage, Unit, draw }
import random
import ../helpers/estimates { is_close }
import ../helpers/generated {
  DeepList, MarkedSurvey, TinySurvey, deep_stages, deep_units, every_draw, member_paths,
}
import ../helpers/samples { equal_units, from_first_starts, group, lone_member }

// Pupils 0 and 2 of Ash have a weight of 8, and pupils 0 and 3 of Oak have one of 4.
fn two_schools() -> Sample {
  schools = [group("Ash", 1, 4), group("Elm", 1, 5), group("Oak", 3, 6), group("Yew", 3, 7)]
  from_first_starts(schools, [Stage(2), Stage(2)])
}

test "a total is the sum of the weighted measurements, which may come in any order" {
  books = Map<List<Text>, F64>.of_pairs([
    (["Oak", "3"], 7.0),
    (["Ash", "0"], 1.0),
    (["Oak", "0"], 5.0),
    (["Ash", "2"], -3.5),
  ])

  expect two_schools().estimate_total(record => books.get(record.path())).total == 28.0
}

test "a missing or broken measurement is refused" {
  sample = two_schools()
  expect sample.estimate_total(record => if record.name() == "3" {
    none
  } else {
    1.0
  }) fails :unmeasured(["Oak", "3"])

  broken = each(0.0 / 0.0, F64.infinity(), -F64.infinity())
  expect sample.estimate_total(record => if record.name() == "2" {
    broken
  } else {
    1.0
  }) fails :not_finite(["Ash", "2"])

  expect sample.estimate_total(_ => F64.max_value()) fails :too_large
}

test "a total that's too large is refused even if it has no standard error" {
  sample = draw(equal_units(2), [Stage(1)], 0)
  expect sample.estimate_total(_ => each(F64.max_value(), -F64.max_value())) fails :too_large
}

// Even a measurement of 0 has no value once it's multiplied by an infinite weight.
test "a weight that's too large for a float is refused" {
  var units = List<Unit>()
  for depth in 0..17 {
    large = Unit { name: "large", size: Int.max_value() - 1, parts: lone_member(depth) }
    units = [Unit { name: "small", parts: units }, large]
  }

  sample = from_first_starts(
    [Unit { name: "a", parts: units }, Unit { name: "b", parts: lone_member(17) }],
    [Stage(2)] + List.filled(17, Stage(1)),
  )
  measurement = each(0.0, 1.0)
  expect sample.estimate_total(_ => measurement) fails :too_large
}

test "each record is measured once, in order" {
  sample = two_schools()
  var measured = List<List<Text>>()
  _ = sample.estimate_total(record => {
    measured.push(record.path())
    1.0
  })

  expect measured == sample.records.map(record => record.path())
}

test "large measurements that cancel don't swallow a small one" {
  values = [1e100, 1.0, -1e100]
  census = draw(equal_units(3), [Stage(3)], 0)
  expect census.estimate_total(record => values[try record.name().to_int()]).total == 1.0
}

// The seed chooses each member's measurement.
fn is_unbiased(units: [Unit], stages: [Stage], seed: Int) -> Bool {
  var rng = random.new(seed)
  values = Map.of(member_paths(units, stages.size), path => (path, F64(rng.between(-50, 100))))
  var mean = 0.0
  for possible in every_draw(units, stages) {
    estimate = possible.sample.estimate_total(record => values.get(record.path()))
    mean += estimate.total * possible.probability.to_float()
  }

  is_close(mean, values.values().sum())
}

test "over every possible draw, the estimates average to the true total" (
  survey: TinySurvey,
  seed: Int,
) {
  expect is_unbiased(survey.units(), survey.stages(), seed)
}

test "whatever is marked, the estimates average to the true total" (
  survey: MarkedSurvey,
  seed: Int,
) {
  expect is_unbiased(survey.units(), survey.stages(), seed)
}

test "the estimates of four stages with minimums average to the true total too" (
  lists: [DeepList; 4],
  seed: Int,
) {
  expect is_unbiased(deep_units(lists), deep_stages(lists), seed)
}

test "a refusal says which record is at fault" {
  expect "{EstimateError.unmeasured(["Oak", "3"])}" == "Oak / 3 has no measurement"
  expect "{EstimateError.not_finite(["Oak", "3"])}"
    == "the measurement of Oak / 3 isn't a finite number"
  expect "{EstimateError.too_large}" == "the estimate or its variance is too large for a float"
}
