// Why the passes of scale_for come to an end, with chances that add up to the sample size.

part of proportional

spec fn certain_count(sizes: [Measure], rate: Int, whole: Int) -> Int {
  sizes.count(size => size * rate >= whole)
}

spec fn uncertain_size(sizes: [Measure], rate: Int, whole: Int) -> Int {
  sizes.sum(size => if size * rate >= whole { 0 } else { Int(size) })
}

proof fn parts_split(sizes: [Measure], rate: Int, whole: Int) {
  claim total_parts(sizes, rate, whole)
    == certain_count(sizes, rate, whole) * whole + uncertain_size(sizes, rate, whole) * rate
  claim 0 <= uncertain_size(sizes, rate, whole) <= sizes.sum()
  claim (uncertain_size(sizes, rate, whole) == 0)
    == (certain_count(sizes, rate, whole) == sizes.size)

  if sizes.size > 0 { parts_split(sizes[..sizes.size - 1], rate, whole) }
}

proof fn first_pass(sizes: [Measure], sample_size: Int) {
  require sample_size >= 1

  spec whole = sizes.sum()
  claim total_parts(sizes, sample_size, whole) <= sample_size * whole
  claim if certain_count(sizes, sample_size, whole) == 0 {
    uncertain_size(sizes, sample_size, whole) == whole
  }

  parts_at_most(sizes, 0, 1, sample_size, whole)
}

// Chances that are worked out for one set of certain units can only be cut by the limit of 1.
proof fn parts_at_most(sizes: [Measure], rate: Int, whole: Int, next_rate: Int, next_whole: Int) {
  claim total_parts(sizes, next_rate, next_whole)
    <= certain_count(sizes, rate, whole) * next_whole
      + uncertain_size(sizes, rate, whole) * next_rate

  if sizes.size > 0 {
    parts_at_most(sizes[..sizes.size - 1], rate, whole, next_rate, next_whole)
  }
}

// A unit that's certain stays certain as the chances grow.
proof fn stays_certain(sizes: [Measure], rate: Int, whole: Int, next_rate: Int, next_whole: Int) {
  require rate >= 1, whole >= 1, next_rate >= 1, next_whole >= 1
  require rate * next_whole <= next_rate * whole
  claim certain_count(sizes, next_rate, next_whole) >= certain_count(sizes, rate, whole)
  claim if certain_count(sizes, next_rate, next_whole) == certain_count(sizes, rate, whole) {
    uncertain_size(sizes, next_rate, next_whole) == uncertain_size(sizes, rate, whole)
  }

  if sizes.last() is some(size) {
    stays_certain(sizes[..sizes.size - 1], rate, whole, next_rate, next_whole)
    prove if size * rate >= whole { size * next_rate >= next_whole }
  }
}

proof fn next_pass(sizes: [Measure], sample_size: Int, rate: Int, whole: Int) {
  require sample_size < sizes.size, rate >= 1, whole >= 1
  require total_parts(sizes, rate, whole) <= sample_size * whole

  spec certain = certain_count(sizes, rate, whole)
  spec next_rate = sample_size - certain
  spec next_whole = uncertain_size(sizes, rate, whole)
  claim next_rate >= 1 and 1 <= next_whole <= sizes.sum()
  claim total_parts(sizes, rate, whole) == certain * whole + next_whole * rate
  claim total_parts(sizes, next_rate, next_whole) <= sample_size * next_whole
  claim certain_count(sizes, next_rate, next_whole) >= certain
  claim if certain_count(sizes, next_rate, next_whole) == certain {
    uncertain_size(sizes, next_rate, next_whole) == next_whole
  }

  parts_split(sizes, rate, whole)
  parts_at_most(sizes, rate, whole, next_rate, next_whole)
  stays_certain(sizes, rate, whole, next_rate, next_whole)
}
