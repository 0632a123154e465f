// A seed has to give even starts, so that the chances are real, even if it also ordered or chose
// the units.

import multistage { Sample, Stage, Unit, draw, draw_with }
import random
import xxh
import ../helpers/samples { equal_units, magnitudes, one_to_four }

// Whether each of this many units was picked about as often as the others.
fn are_picked_evenly(samples: [Sample], count: Size) -> Bool {
  equal_units(count).all(unit => {
    picked = samples.count(sample => sample.records[0].name() == unit.name)
    (F64(picked) / F64(samples.size) - 1.0 / F64(count)).abs() < 0.03
  })
}

test "chances are real if the draw goes on with the generator that shuffled" {
  samples = List.filled_by(3000, seed => {
    var rng = random.new(seed), units = equal_units(3)
    rng.shuffle(edit units)
    draw_with(units, [Stage(1)], n => rng.below(n))
  })

  expect are_picked_evenly(samples, 3)
}

test "chances are real if the draw is given the seed that shuffled" {
  count = each(2, 3)
  samples = List.filled_by(3000, seed => {
    var rng = random.new(seed), units = equal_units(count)
    rng.shuffle(edit units)
    draw(units, [Stage(1)], seed)
  })

  expect are_picked_evenly(samples, count)
}

// The ways in which a study gets a standard generator from its seed.
type Source = plain | stream(Int) | next_seed | seeded_by_plain

fn Source.generator(self, seed: Int) -> random.Rng {
  var plain = random.new(seed)
  match self {
    :plain => plain
    :stream(index) => random.stream(seed, index)
    :next_seed => random.new(seed + 1)
    :seeded_by_plain => random.new(plain.next())
  }
}

// If they're independent, nothing that a caller does with those numbers can change the chances.
test "no start of a draw is related to a number that the standard generator gives for its seed" {
  source = each(Source.plain, :stream(1), :stream(2), :next_seed, :seeded_by_plain)
  members = List.filled_by(9, i => Unit { name: "{i}", stratum: "{i / 3}" })
  groups = List.filled_by(3, i => Unit { name: "{i}", parts: members })

  // Each start picks one of three units, and each number is one of three, so there are nine pairs.
  var pairs = Map<(Int, Int, Text, Int), Int>()
  draws = 3000
  for seed in 0..draws {
    records = draw(groups, [Stage(1), Stage(3)], seed).records
    picks = [records[0].steps[0].name] + records.map(record => record.steps[1].name)
    var rng = source.generator(seed)
    for turn in 0..8 {
      number = rng.below(3)
      for start, name in picks { pairs.increment((start, turn, name, number)) }
    }
  }

  expect pairs.values().all(times => (F64(times) / F64(draws) - 1.0 / 9.0).abs() < 0.03)
}

test "however large the sizes are, seeds pick each member about as often as its chance says" {
  size = each(magnitudes)
  firms = one_to_four(size, one_to_four(size))
  draws = 3000
  var times_picked = Map<List<Text>, Int>(), chances = Map<List<Text>, F64>()
  for seed in 0..draws {
    for record in draw(firms, [Stage(2), Stage(1)], seed).records {
      times_picked.increment(record.path())
      chances[record.path()] = record.chance.to_float()
    }
  }

  expect chances.size == 16
  for path, chance in chances {
    expected = F64(draws) * chance
    deviation = (expected * (1.0 - chance)).sqrt()
    expect (F64(times_picked[path]) - expected).abs() < 4.0 * deviation
  }
}

// Counting can't see a start that has lost its last digits, or a bias of less than a few percent.
test "a seed's starts are exactly the standard generator's for the hash of its draw" (seed: Int) {
  size = each(magnitudes)
  firms = one_to_four(size, one_to_four(size))
  stages = [Stage(2), Stage(2)]
  parts = firms.map(unit => "1:{unit.name}0:{unit.size};").join("")
  lists = firms.map(unit => "1:{unit.name}0:{unit.size};4:{parts}").join("")
  var rng = random.new(xxh.xxh64("multistage draw {seed},2:2,1;2,1;4:{lists}"))
  expect draw(firms, stages, seed) == draw_with(firms, stages, n => rng.below(n))
}
