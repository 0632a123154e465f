// Adjusted totals and their standard errors, in cases that are worked by hand.

import json
import multistage { Basis, Estimate, Sample, Stage, Unit }
import ../helpers/estimates { error_of, estimate_of, has_variance, is_close, summary }
import ../helpers/responses { adjusted, estimated, factors }
import ../helpers/samples {
  equal_sample, from_first_starts, group, lone_member, numbered, three_firms, three_schools,
}

test "the variance has a part for the drawing and a part for the missing" {
  drawn = equal_sample(5, 20)
  sample = each(drawn, json.decode<Sample>(json.encode(drawn)))
  estimate = estimated(sample, "10 missing 20 out missing")
  expect estimate.total == 240.0 and summary(estimate) == "240.00 ± 80.62 []"
  expect has_variance(estimate, 5700.0 + 800.0)
}

test "a record that answered has to have a finite measurement" {
  adjustment = adjusted(equal_sample(5, 20), "10 missing 20 out missing")
  var measurements = Map<Text, F64>.of_pairs([("0", 10.0)])
  expect adjustment.estimate_total(record => measurements.get(record.name())) fails :unmeasured([
    "8",
  ])
  measurements["8"] = each(0.0 / 0.0, F64.infinity(), -F64.infinity())
  expect adjustment.estimate_total(record => measurements.get(record.name())) fails :not_finite([
    "8",
  ])
}

test "each estimate measures just those who answered, once each and in order" {
  adjustment = adjusted(equal_sample(6, 6), "1 1 missing out 1 1", "even odd")
  for _ in 0..2 {
    var measured = List<Text>()
    _ = adjustment.estimate_total(record => {
      measured.push(record.name())
      1.0
    })

    expect measured == ["0", "1", "4", "5"]
  }
}

test "a sample that's all out of scope has a total and an error of 0" {
  expect estimated(equal_sample(5, 20), "out out out out out")
    == Estimate { total: 0.0, standard_error: 0.0 }
}

test "a census with gaps has the error of a sample of those who answered" {
  estimate = estimated(equal_sample(4, 4), "10 20 missing missing")
  expect summary(estimate) == "60.00 ± 14.14 []"
  expect has_variance(estimate, 200.0)
  expect has_variance(estimated(equal_sample(2, 4), "10 20"), 200.0)
}

test "a school where nobody answered still counts as a pick" {
  refused = estimated(three_schools(), "20 25 missing missing 5 7", "girls boys")
  expect summary(refused) == "240.80 ± 77.64 []"
  closed = estimated(three_schools(), "20 25 out out 5 out", "A A B B D D")
  expect summary(closed) == "116.67 ± 39.69 []"
}

test "if all the pupils answered, the estimate is exactly the unadjusted one" {
  estimate = estimated(three_schools(), "20 25 2 3 5 7", "girls boys")
  expect estimate == estimate_of(three_schools(), [20.0, 25.0, 2.0, 3.0, 5.0, 7.0])
  expect summary(estimate) == "160.00 ± 31.79 []"
}

test "a missing giant is estimated by count or by size" {
  expect summary(estimated(three_firms(), "missing 30 40")) == "183.33 ± 19.52 []"
  by_size = estimated(three_firms(), "missing 30 40", basis: :by_size)
  expect summary(by_size) == "400.00 ± 72.11 [G]" and has_variance(by_size, 3200.0 + 2000.0)
}

fn regions(picks: Int, members: Int) -> Sample {
  units = ["North", "South", "West"].map(name => group(name, 1, 3))
  from_first_starts(units, [Stage(picks), Stage(members)])
}

test "a unit that borrowed its variance is listed, even if it didn't answer" {
  estimate = estimated(regions(3, 1), "10 20 missing")
  expect summary(estimate) == "135.00 ± 41.76 [North, South, West]"
}

test "if the drawing gives no error, there's none" {
  expect estimated(regions(1, 3), "10 20 missing")
    == Estimate { total: 135.0, standard_error: none }
}

test "a total or a variance that overflows is refused" {
  expect estimated(regions(1, 3), "7e307 7e307 missing") fails :too_large
  expect estimated(equal_sample(4, 4), "1e200 2e200 missing missing") fails :too_large
  expect estimated(equal_sample(5, 20), "1e200 missing 1e200 out missing") fails :too_large

  // Each part of this variance fits, but their sum doesn't.
  expect estimated(equal_sample(5, 20), "1.7e153 missing 3.4e153 out missing") fails :too_large
}

test "tiny measurements keep both parts of their error" {
  estimate = estimated(equal_sample(5, 20), "10e-300 missing 20e-300 out missing")
  expect is_close(error_of(estimate) * 1e300, 6500.0.sqrt())
}

test "a factor that rounds to 1 still adds its error" {
  sizes = [("a", 1_000_000_000_000_000_000), ("b", 1_000_000_000_000_000_000), ("c", 2)]
  census = from_first_starts(sizes.map(((name, size)) => Unit { name, size }), [Stage(3)])
  expect has_variance(estimated(census, "1e9 3e9 missing", basis: :by_size), 4.0)
}

// Three members of one size, each picked through `depth` stages that have a chance of about 2^-63.
fn unlikely_members(depth: Size, size: Int) -> Sample {
  var units: List<Unit> = [Unit { name: "member", size }]
  for below in 1..=depth {
    large = Unit { name: "large", size: Int.max_value() - 1, parts: lone_member(below) }
    units = [Unit { name: "small", parts: units }, large]
  }

  tops = ["a", "b", "c"].map(name => Unit { name, parts: units })
  from_first_starts(tops, [Stage(3)] + List.filled(depth + 1, Stage(1)))
}

test "equal sizes give the same error as counts, even if weight times size overflows a float" {
  sample = unlikely_members(16, 1 << 40)
  by_count = estimated(sample, "1e-200 2e-200 missing")
  by_size = estimated(sample, "1e-200 2e-200 missing", basis: :by_size)
  expect is_close(error_of(by_size), error_of(by_count))
}

test "a weight that's too large for a float is refused here too" {
  results = each("0 0 missing", "1 2 missing", "1 2 3", "out out out")
  expect estimated(unlikely_members(17, 1), results, basis: each(Basis.all)) fails :too_large
}

test "an adjusted weight's float is only infinite if the weight is too large for one" {
  near = adjusted(unlikely_members(16, 1), "1 2 missing").respondents[0]
  expect is_close(near.adjusted_weight_float(), 1.5 * 2.0.powi(63 * 16))
  beyond = adjusted(unlikely_members(17, 1), "1 2 missing").respondents[0]
  expect beyond.adjusted_weight_float() == F64.infinity()
}

// The true total is 11,200.
test "a marked firm that answers stands in for the missing, unless it has a class of its own" {
  marked = Unit { name: "M", size: 10, stratum: "F", always_taken: true }
  sample = from_first_starts(numbered("F", 60, 10) + [marked], [Stage(21)])
  results = "{"missing ".repeat(4)} {"20 ".repeat(16)} 10000"
  expect factors(adjusted(sample, results)) == ["all 61/49"]
  expect summary(estimated(sample, results)) == "13644.08 ± 5736.22 []"

  classes = "{"small ".repeat(20)} marked"
  expect factors(adjusted(sample, results, classes)) == ["small 5/4", "marked 1"]
  expect summary(estimated(sample, results, classes)) == "11200.00 ± 0.00 []"
}
