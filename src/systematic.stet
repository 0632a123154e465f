// Systematic selection. The units lie end to end on a line, each as long as its chance, and one is
// picked at a random start and at every whole step after it.

import ./proportional { Measure }

part proofs/systematic

// Whether one of the points lands on the unit at this position.
pub spec fn is_hit(lengths: [Measure], step: Int, start: Int, position: Int) -> Bool {
  step >= 1
    and 0 <= position < lengths.size
    and (start - lengths[..position].sum()).floor_mod(step) < lengths[position]
}

// Returns the positions of the units that are picked.
pub fn select(lengths: [Measure], step: Measure, start: Int) -> List<Size> {
  require 0 <= start < step, lengths.all(length => length <= step)
  claim every position in result { position < lengths.size }
  claim every position in 0..lengths.size {
    result.has(position) == is_hit(lengths, step, start, position)
  }

  // No unit is picked twice.
  claim every i in 0..result.size {
    every j in 0..i { result[j] < result[i] }
  }

  // If the line is a whole number of steps long, that's how many units are picked.
  claim -step < result.size * step - lengths.sum() < step
  claim never panics

  // Counting from the current unit keeps the numbers below `step`, however long the line is.
  var picked = List<Size>(), to_next_point = start
  for position, length in lengths {
    // The next point is one step past the start for each unit that has been picked.
    invariant lengths[..position].sum() + to_next_point == start + picked.size * step
    invariant every earlier in picked { earlier < position }
    invariant every earlier in 0..position {
      picked.has(earlier) == is_hit(lengths, step, start, earlier)
    }

    proof remainder_is(start - lengths[..position].sum(), step, -picked.size, to_next_point)
    if to_next_point < length {
      picked.push(position)
      to_next_point += step - length
    } else {
      to_next_point -= length
    }
  }

  picked
}

// A unit is picked from exactly as many of the starts as its length, so if every start is equally
// likely, its chance is `length / step`.
pub proof fn chance_is_exact(lengths: [Measure], step: Measure, position: Size) {
  require position < lengths.size, every length in lengths { length <= step }
  claim range_list(0, step).count(start => is_hit(lengths, step, start, position))
    == lengths[position]

  starts_that_hit(lengths[..position].sum(), lengths[position], step)
}
