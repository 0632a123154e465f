// The chances have to be real even if the draw's seed also ordered or chose the units.

import multistage { Sample, Stage, draw, draw_with }
import random
import ./helpers { group }

// Whether each of this many units was picked about as often as the others.
fn are_picked_evenly(samples: [Sample], count: Size) -> Bool {
  group("", 1, count).parts.all(unit => {
    picked = samples.count(sample => sample.records[0].name() == unit.name)
    (F64(picked) / F64(samples.size) - 1.0 / F64(count)).abs() < 0.03
  })
}

test "chances are real if the draw goes on with the generator that shuffled" {
  samples = List.filled_by(3000, seed => {
    var rng = random.new(seed), units = group("", 1, 3).parts
    rng.shuffle(edit units)
    draw_with(units, [Stage(1)], n => rng.below(n))
  })

  expect are_picked_evenly(samples, 3)
}

test "chances are real if the draw is given the seed that shuffled" {
  count = each(2, 3)
  samples = List.filled_by(3000, seed => {
    var rng = random.new(seed), units = group("", 1, count).parts
    rng.shuffle(edit units)
    draw(units, [Stage(1)], seed)
  })

  expect are_picked_evenly(samples, count)
}
