// Sizes such as populations or turnover have too many starts to try them all.

import multistage { Stage, Unit, draw, draw_with }
import random
import ../helpers/estimates { is_close }
import ../helpers/samples { from_first_starts, magnitudes, one_to_four }

test "a unit is picked from the first to the last of its own starts, and no further" {
  size = each(magnitudes)
  (name, first, end) = each(("1", 0, 1), ("2", 1, 3), ("3", 3, 6), ("4", 6, 10))
  start = each(first * size, end * size - 1)
  var ranges = List<Int>()
  sample = draw_with([Unit { name: "all", parts: one_to_four(size) }], [Stage(1), Stage(1)], n => {
    ranges.push(n)
    if ranges.size == 1 { 0 } else { start }
  })

  expect ranges == [1, 10 * size]
  expect sample.records.map(record => record.name()) == [name]
}

test "strata share a sample by their exact sizes, even if one is larger by only 1" {
  size = each(magnitudes) / 2 + 1
  (extra, first_share) = each((0, 2), (1, 1))
  units = List.filled_by(6, i => Unit {
    name: "{i}",
    size: size + if i == 5 { extra } else { 0 },
    stratum: if i < 3 { "first" } else { "second" },
  })

  records = draw(units, [Stage(3)], 0).records
  expect records.count(record => record.steps[0].stratum == "first") == first_share
}

test "a huge weight counts in full" {
  size = each(magnitudes)
  units = [Unit { name: "small" }, Unit { name: "large", size }]
  sample = from_first_starts(units, [Stage(1)])
  expect sample.estimate_total(_ => 2.0).total == 2.0 * F64(size + 1)
}

test "a unit is certain even if its size times the sample size would overflow" {
  units = [Unit { name: "giant", size: Int.max_value() - 10 }] + one_to_four(1)
  records = from_first_starts(units, [Stage(3)]).records
  expect records.map(record => "{record.name()} {record.chance}") == ["giant 1", "1 1/5", "3 3/5"]
}

// No claim says that a whole draw never panics.
test "a sound list is drawn at the limits of its sizes, its stage and its starts" (seed: Int) {
  var rng = random.new(seed), left = Int.max_value()
  count = rng.between(1, 8)
  units = List.filled_by(count, i => {
    most = left - (count - 1 - i)
    size = [1, rng.between(1, most), most][rng.below(3)]
    left -= size
    Unit { name: "{i}", size, stratum: "{rng.below(2)}" }
  })

  for stage in [Stage(2), Stage(3), Stage(5, 2), Stage(Int.max_value(), Int.max_value())] {
    sample = draw_with(units, [stage], n => [0, n - 1][rng.below(2)])
    expect sample.records.size == min(stage.sample_size, count)

    // Measuring each unit by its size gives the total size, whatever was picked.
    estimate = sample.estimate_total(record => F64(record.steps[0].size))
    expect is_close(estimate.total, F64(Int.max_value() - left))
  }
}
