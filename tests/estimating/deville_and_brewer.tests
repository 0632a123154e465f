// The likelier a unit was, the less say it has in its stratum's variance.

import json
import multistage { Sample, Stage }
import random
import ../helpers/estimates { estimate_of, has_variance, is_close, summary }
import ../helpers/samples { five_groups, from_first_starts, group }

test "unequal chances have Deville's variance" {
  estimate = estimate_of(from_first_starts(five_groups(0), [Stage(3)]), [90.0, 10.0, 24.0])
  expect summary(estimate) == "160.00 ± 30.63 []"
  expect has_variance(estimate, 544.0 / 0.58)
}

test "the later stages add to it" {
  sample = from_first_starts(five_groups(4), [Stage(3), Stage(2)])
  estimate = estimate_of(sample, [20.0, 25.0, 2.0, 3.0, 5.0, 7.0])
  expect summary(estimate) == "160.00 ± 31.79 []"
}

test "groups whose own samples give no error have Brewer's" {
  estimate = estimate_of(from_first_starts(five_groups(2), [Stage(3), Stage(1)]), [45.0, 5.0, 12.0])
  expect summary(estimate) == "160.00 ± 72.11 []"
}

// The totals are 100, 20 and 40, so the variance is 3/2 * (0.1 * 140² + 100² + 0.4 * 40²) / 9.
test "one such group is enough for the whole stratum to have Brewer's" {
  var groups = five_groups(1)
  groups[1] = group("B", 5, 2)
  estimate = estimate_of(from_first_starts(groups, [Stage(3), Stage(1)]), [90.0, 5.0, 24.0])
  expect has_variance(estimate, 2100.0)
}

test "chances that round to 1 give a tiny error" {
  units = [group("A", 10.pow(18), 0), group("B", 10.pow(18), 0), group("C", 1, 0)]
  estimate = estimate_of(from_first_starts(units, [Stage(2)]), [10.0, 20.0])
  expect estimate.total == 30.0
  expect estimate.standard_error is some(error) and 0.0 < error < 0.000_001
}

// Deville's variance is also half the sum of the c's, times the mean squared difference of two
// totals, where each pair counts as the product of its c's. That's slow, but loses no digits.
fn variance_by_pairs(cs: [F64], totals: [F64]) -> F64 {
  var squares = 0.0, pairs = 0.0, sum = 0.0
  for i, c in cs {
    sum += c
    for earlier in 0..i {
      squares += c * cs[earlier] * (totals[i] - totals[earlier]).powi(2)
      pairs += c * cs[earlier]
    }
  }

  sum / 2.0 * squares / pairs
}

test "the variance keeps its digits however near to 1 any of the chances are" {
  var rng = random.new(1)
  whole = 10.pow(18)
  for _ in 0..2000 {
    // The last unit makes up the sizes, so each pick's chance is its size over `whole`.
    gaps = List.filled_by(rng.between(2, 5), _ => rng.between(1, 19) * 10.pow(rng.below(17)))
    sizes = gaps.map(gap => whole - gap) + [gaps.sum()]
    units = List.filled_by(sizes.size, i => group("{i}", sizes[i], 0))
    var totals = List<F64>()
    estimate = from_first_starts(units, [Stage(gaps.size)]).estimate_total(record => {
      measurement = 1e6 + rng.normal()
      totals.push(measurement * record.weight().to_float())
      measurement
    })

    expected = variance_by_pairs(gaps.map(gap => F64(gap) / F64(whole)), totals)
    expect estimate.standard_error is some(error) and is_close(error * error / expected, 1.0)
  }
}

test "equal totals have no error, even if only one chance is far from 1" {
  units = [
    group("A", 10.pow(18) - 1, 0),
    group("B", 10.pow(18) / 2, 0),
    group("C", 10.pow(18) / 2 + 1, 0),
  ]
  expect estimate_of(from_first_starts(units, [Stage(2)]), [2e15, 1e15]).standard_error == 0.0
}

// No draw has such a chance, but a file in the earlier form can.
test "a chance that's nearer to 1 than any float is to 0 isn't refused" {
  near = "{"9".repeat(400)}/1{"0".repeat(400)}"
  (other, expected) = each((near[..], "30.00 ± 0.00 []"), ("1/2", "50.00 ± 15.00 []"))
  saved = `[[{"name":"10","stratum":"","size":1,"chance":"NEAR"}],`.replace("NEAR", near)
    + `[{"name":"20","stratum":"","size":1,"chance":"OTHER"}]]`.replace("OTHER", other)
  estimate = json.decode<Sample>(saved).estimate_total(record => record.name().to_float())
  expect summary(estimate) == expected
}
