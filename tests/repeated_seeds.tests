// The chances have to be real even if another draw with the same seed chose the units.

import multistage { Stage, Unit, draw }
import ./helpers { group }

fn pick_one(names: [Text], size: Int, seed: Int) -> Text {
  draw(names.map(name => Unit { name, size }), [Stage(1)], seed).records[0].name()
}

fn has_four_even_shares(times_picked: Map<Text, Int>) -> Bool {
  times_picked.size == 4 and times_picked.values().all(times => 2300 <= times <= 2700)
}

test "one seed can pick a school, and later one of its pupils" {
  var times_picked = Map<Text, Int>()
  for seed in 0..10_000 {
    school = pick_one(["A", "B"], 1, seed)
    times_picked.increment(pick_one(["{school}1", "{school}2"], 1, seed))
  }

  expect has_four_even_shares(times_picked)
}

test "it can even if the schools and the pupils differ only in size" {
  var times_picked = Map<Text, Int>()
  for seed in 0..10_000 {
    times_picked.increment("{pick_one(["1", "2"], 2, seed)} {pick_one(["1", "2"], 1, seed)}")
  }

  expect has_four_even_shares(times_picked)
}

test "one seed can pick ten units, and later one of those ten" {
  units = group("", 1, 100).parts
  var times_picked = Map<Text, Int>()
  for seed in 0..10_000 {
    ten = draw(units, [Stage(10)], seed).records.map(record => copy record.name())
    times_picked.increment(pick_one(ten, 1, seed))
  }

  expect times_picked.size == 100 and times_picked.values().all(times => 50 <= times <= 160)
}
