// Finds the missing giants of an adjustment by size. One is a missing record for which fewer than
// two who answered in its class have at least half its weight times size, so that the answers can't
// show how far off its stand-in may be.

import ./case { Case }
import ./fraction { Ratio }
import ./record { Place }

pub fn missing_from(cases: [Case]) -> List<Place> {
  largest = two_largest_answers(cases)
  var giants = List<Place>()
  for i, case in cases {
    if case.outcome == :missing and is_giant(case, largest[case.class]) {
      giants.push(Place { record: i, depth: case.record.steps.size - 1 })
    }
  }

  giants
}

// Returns the two largest values of weight times size among those who answered, for each class that
// has someone missing.
fn two_largest_answers(cases: [Case]) -> Map<Str, List<Ratio>> {
  var largest = Map<Str, List<Ratio>>()
  for case in cases {
    if case.outcome == :missing { largest[case.class] = [] }
  }

  for case in cases {
    if case.outcome == :answered and edit largest.get(case.class) is some(amounts) {
      amounts.push(case.weighted_size(:by_size))
      amounts.sort_with((a, b) => b.is_below(a))
      amounts.truncate(2)
    }
  }

  largest
}

fn is_giant(case: Case, largest_answers: [Ratio]) -> Bool {
  half = case.weighted_size(:by_size).half()
  largest_answers.count(amount => not amount.is_below(half)) < 2
}
