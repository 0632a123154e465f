// Finds the missing giants of an adjustment by size. One is a missing record for which fewer than
// two who answered in its class have at least half its weight times size, so that the answers can't
// show how far off its stand-in may be.

import ./factor { Case }
import ./fraction { Fraction }
import ./record { Record }

// Returns the paths in `borrowed` and those of the missing giants, each once. Like `borrowed`,
// they're in the hierarchy's order, with a group before its parts.
pub fn added_to(borrowed: [List<Text>], cases: [Case]) -> List<List<Text>> {
  largest = two_largest_answers(cases)
  var paths = List<List<Text>>(), next = 0
  for case in cases {
    while borrowed.get(next) is some(path) and leads_to(path, case.record) {
      paths.push(path)
      next += 1
    }

    if case.outcome == :missing and is_giant(case.record, largest[case.class]) {
      path = case.record.path()
      if paths.last() != path { paths.push(path) }
    }
  }

  paths
}

// Returns the two largest values of weight times size among those who answered, for each class that
// has someone missing.
fn two_largest_answers(cases: [Case]) -> Map<Str, List<Fraction>> {
  var largest = Map<Str, List<Fraction>>()
  for case in cases {
    if case.outcome == :missing { largest[case.class] = [] }
  }

  for case in cases {
    if case.outcome == :answered and edit largest.get(case.class) is some(amounts) {
      amounts.push(weight_times_size(case.record))
      amounts.sort_with((a, b) => is_below(b, a))
      amounts.truncate(2)
    }
  }

  largest
}

fn is_giant(record: Record, largest_answers: [Fraction]) -> Bool {
  half = weight_times_size(record).times(Fraction(1, 2))
  largest_answers.count(amount => not is_below(amount, half)) < 2
}

fn weight_times_size(record: Record) -> Fraction {
  record.weight().times(Fraction(factor.size_of(record, :by_size), 1))
}

fn is_below(a: Fraction, b: Fraction) -> Bool {
  a.numerator.mul(b.denominator).compare(b.numerator.mul(a.denominator)) < 0
}

// Whether this is the path of the record, or of a group above it.
fn leads_to(path: [Text], record: Record) -> Bool { record.path()[..path.size] == path }
