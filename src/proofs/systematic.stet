// Counts the starts from which a unit is picked.

part of systematic

proof fn remainder_is(number: Int, step: Int, quotient: Int, remainder: Int) {
  require 0 <= remainder < step, number == quotient * step + remainder
  claim number.floor_mod(step) == remainder
}

// The starts that hit a unit are one run, which may wrap around from the last start to the first.
spec fn is_in_run(start: Int, first: Int, length: Int, step: Int) -> Bool {
  first <= start < first + length or start < first + length - step
}

proof fn run_size(first: Int, length: Int, step: Int, end: Int) {
  require 0 <= first < step, 0 <= length <= step, 0 <= end <= step
  claim range_list(0, end).count(start => is_in_run(start, first, length, step))
    == min(max(end - first, 0), length) + min(end, max(first + length - step, 0))

  if end > 0 { run_size(first, length, step, end - 1) }
}

proof fn starts_that_hit(offset: Int, length: Int, step: Int) {
  require 1 <= length <= step
  claim range_list(0, step).count(start => (start - offset).floor_mod(step) < length) == length

  spec first = offset.floor_mod(step)
  prove every start in 0..step {
    ((start - offset).floor_mod(step) < length) == is_in_run(start, first, length, step)
  }

  run_size(first, length, step, step)
}
