// Works out each unit's chance of being in a sample that's drawn in proportion to size.

part proofs/proportional

// A unit's size measure, or the total of several.
pub type Measure = Int where it >= 1

// A unit's chance is `size * rate / whole`, or 1 if that would be more.
pub data Scale { rate: Measure, whole: Measure }

// Returns a unit's chance, as a number of parts out of `whole`.
pub fn Scale.parts(self, size: Measure) -> Measure {
  claim result == min(size * @rate, @whole)

  if @is_certain(size) { @whole } else { size * @rate }
}

fn Scale.is_certain(self, size: Measure) -> Bool { i128(size) * @rate >= @whole }

// The sum of the units' chances at this scale, in parts out of `whole`.
pub spec fn total_parts(sizes: [Measure], rate: Int, whole: Int) -> Int {
  sizes.sum(size => min(size * rate, whole))
}

// Returns the scale at which the units' chances add up to the sample size. Each pass sets aside the
// units that are certain and shares the rest of the sample among the others, which may make more of
// them certain.
pub fn scale_for(sizes: [Measure], sample_size: Int) -> Scale {
  require min(1, sizes.size) <= sample_size <= sizes.size, sizes.sum() <= Int.max_value()
  claim total_parts(sizes, result.rate, result.whole) == sample_size * result.whole
  claim terminates
  claim never panics

  if sample_size == sizes.size { return Scale { rate: 1, whole: 1 } }

  var scale = Scale { rate: sample_size, whole: sizes.sum(size => Int(size)) }
  proof first_pass(sizes, sample_size)
  loop {
    // The chances rise toward the sample size, and never overshoot it.
    invariant total_parts(sizes, scale.rate, scale.whole) <= sample_size * scale.whole
    invariant certain_count(sizes, scale.rate, scale.whole) >= sample_size - scale.rate
    invariant if certain_count(sizes, scale.rate, scale.whole) == sample_size - scale.rate {
      uncertain_size(sizes, scale.rate, scale.whole) == scale.whole
    }

    decreases scale.rate

    proof next_pass(sizes, sample_size, scale.rate, scale.whole)
    rate = sample_size - sizes.count(size => scale.is_certain(size))
    prove rate == sample_size - certain_count(sizes, scale.rate, scale.whole)
    if rate == scale.rate { return scale }
    whole = sizes.sum(size => if scale.is_certain(size) { 0 } else { Int(size) })
    prove whole == uncertain_size(sizes, scale.rate, scale.whole)
    scale = Scale { rate, whole }
  }
}
