// The right and the wrong way to shuffle a list before a draw, as README.md gives them.

import multistage { Sample, Stage, draw, draw_with }
import random
import ./helpers { group }

// Whether units 0, 1 and 2 were each picked about this often.
fn has_chances(samples: [Sample], chances: [F64]) -> Bool {
  [0, 1, 2].all(unit => {
    picked = samples.count(sample => sample.records[0].name() == "{unit}")
    (F64(picked) / F64(samples.size) - chances[unit]).abs() < 0.03
  })
}

test "chances are real if the draw goes on with the generator that shuffled" {
  samples = List.filled_by(3000, seed => {
    var rng = random.new(seed), units = group("", 1, 3).parts
    rng.shuffle(edit units)
    draw_with(units, [Stage(1)], n => rng.below(n))
  })

  expect has_chances(samples, [1.0 / 3.0, 1.0 / 3.0, 1.0 / 3.0])
}

test "they aren't if the draw starts again from the shuffle's seed" {
  samples = List.filled_by(3000, seed => {
    var rng = random.new(seed), units = group("", 1, 3).parts
    rng.shuffle(edit units)
    draw(units, [Stage(1)], seed)
  })

  expect has_chances(samples, [1.0 / 6.0, 1.0 / 6.0, 2.0 / 3.0])
}
