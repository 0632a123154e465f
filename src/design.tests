fn refusal(units: [Unit], stages: [Stage]) -> Text {
  check(units, stages) catch e { return "{e}" }
  "accepted"
}

// Puts these units in the second of two schools.
fn refusal_of_pupils(take pupils: List<Unit>, stage: Stage = Stage(1)) -> Text {
  ash = Unit { name: "Ash", size: 1000, parts: [Unit { name: "Ann" }] }
  refusal([ash, Unit { name: "Oak", parts: pupils }], [Stage(1), stage])
}

test "stages are checked" {
  units = [Unit { name: "Ash", parts: [Unit { name: "Ann" }] }]
  expect refusal(units, []) == "a sample needs at least one stage"
  expect refusal(units, [Stage(1), Stage(0)])
    == "stage 2 needs a sample size and a minimum of at least 1"
  expect check(units, [Stage(-1)]) fails :stage_below_one(1)
  expect check(units, [Stage(1, minimum_per_stratum: 0)]) fails :stage_below_one(1)
  expect check(units, [Stage(Int.max_value(), Int.max_value())]) succeeds
}

test "every stage needs something to pick from" {
  expect refusal([], [Stage(1)]) == "the top list has no units to pick from"
  expect refusal_of_pupils([]) == "Oak has no units to pick from"
}

test "a size is at least 1" {
  pupil = Unit { name: "Bo", size: each(0, -1, Int.min_value()) }
  expect refusal_of_pupils([pupil]) == "Oak / Bo needs a size of at least 1 to have any chance"
}

test "a list's sizes have to fit in an Int" {
  largest = Unit { name: "Bo", size: Int.max_value() }
  expect refusal_of_pupils([largest]) == "accepted"
  expect refusal_of_pupils([largest, Unit { name: "Cy" }])
    == "the sizes in Oak add up to more than an Int can hold"
}

test "a name may be used again in another list, but not in another stratum" {
  expect refusal_of_pupils([Unit { name: "Ann" }]) == "accepted"
  twins = [Unit { name: "Bo", stratum: "junior" }, Unit { name: "Bo", stratum: "senior" }]
  expect refusal_of_pupils(twins, Stage(2)) == "Oak / Bo is listed twice"
}

test "the sample has to cover each stratum's minimum, or all of a smaller stratum" {
  pupils = [
    Unit { name: "Bo", stratum: "junior" },
    Unit { name: "Cy" },
    Unit { name: "Di" },
    Unit { name: "Ed" },
  ]
  expect refusal_of_pupils(pupils, Stage(1)) == "the strata in Oak need a sample size of at least 2"
  expect refusal_of_pupils(pupils, Stage(2)) == "accepted"
  expect refusal_of_pupils(pupils, Stage(2, 2))
    == "the strata in Oak need a sample size of at least 3"
  expect refusal_of_pupils(pupils, Stage(3, 2)) == "accepted"
}

test "lists below the last stage are ignored" {
  expect check([Unit { name: "Ash", parts: [Unit { name: "Ann", size: 0 }] }], [Stage(1)]) succeeds
}
