// Estimates a total from just the records that answered.
//
// In the formulas, a record has a weight w, counts for x and measures y, and its class has the
// factor f.

import math
import ./case { Basis, Case }
import ./estimate { Estimate, EstimateError }
import ./fraction { Fraction }
import ./giants
import ./record { Record }
import ./variance { StandardError, Weighted }

// `y` is 0 unless the record answered.
type Row { case: read Case, w: F64, x: F64, y: F64 }

// What the answers say about a class that has someone missing. `excess` is f - 1, and `mean`, or
// m, is their sum of w y over their sum of w x.
type Fit { factor: F64, excess: F64, mean: F64, answers: F64 }

// What one record adds to the total and to the two parts of its error. The drawing's variance is
// that of the whole sample with its gaps filled in, and `filled` is the record as it counts there.
type Part { term: F64, filled: Weighted, gap_error: F64? = none }

// `factors` has the factor of each class that has someone missing.
pub fn total(
  cases: [Case],
  factors: Map<Text, Fraction>,
  basis: Basis,
  measure: fn(Record) -> F64?,
) -> Estimate fails EstimateError {
  rows = rows_of(cases, basis, measure)
  fits = fits_of(rows, factors)
  parts = rows.map(row => part_of(row, fits))
  filled = parts.map(part => part.filled)
  error = variance.standard_error(filled).map(drawing => drawing.plus(StandardError {
    value: error_of_gaps(parts),
    borrowed: if basis == :by_size { giants.missing_from(cases) } else { [] },
  }))

  estimate.with_error(math.exact_sum(parts.map(part => part.term)), error, filled)
}

fn rows_of(cases: [Case], basis: Basis, measure: fn(Record) -> F64?) -> List<Row>
    fails EstimateError {
  cases.map(case => {
    y = if case.outcome == :answered { estimate.measurement_of(case.record, measure) } else { 0.0 }
    Row { case, w: case.record.weight().to_float(), x: F64(case.size(basis)), y }
  })
}

fn fits_of(rows: [Row], factors: Map<Text, Fraction>) -> Map<Text, Fit> {
  var answers = Map.of(factors.keys(), class => (class, List<Row>()))
  for row in rows {
    if row.case.outcome == :answered and edit answers.get(row.case.class) is some(peers) {
      peers.push(row)
    }
  }

  Map.of_pairs(answers.map((class, peers) => (copy class, Fit(peers, factors[class]))))
}

// An answer is filled in as m x + f e, where e is y - m x, and a missing record as m x.
fn part_of(row: Row, fits: Map<Text, Fit>) -> Part {
  unadjusted = Part { term: row.y * row.w, filled: row.as_if_measuring(row.y) }
  fit = fits.get(row.case.class) else return unadjusted
  match row.case.outcome {
    :answered => {
      residual = row.y - fit.mean * row.x
      Part {
        term: row.y * (row.w * fit.factor),
        filled: row.as_if_measuring(row.y + fit.excess * residual),
        gap_error: fit.gap_error(row.w, residual),
      }
    }
    :missing => Part { ..unadjusted, filled: row.as_if_measuring(fit.mean * row.x) }
    :out_of_scope => unadjusted
  }
}

fn Row.as_if_measuring(self, y: F64) -> Weighted {
  Weighted { steps: @case.record.steps, value: y * @w }
}

// Returns the root of the variance that the answers add by standing in for the missing.
fn error_of_gaps(parts: [Part]) -> F64 {
  var error = 0.0
  for part in parts {
    if part.gap_error is some(own) { error = error.hypot(own) }
  }

  error
}

fn Fit.new(answers: [Row], exact: Fraction) -> Fit {
  // This subtracts before it rounds, since a factor near 1 rounds to 1.
  whole = exact.denominator.to_integer()
  excess = exact.numerator.to_integer().sub(whole).divide_to_float(whole) else F64.infinity()

  // The weights are scaled down, since a sum of w x that overflowed would make the mean 0.
  heaviest = answers.max_by(row => row.w) else panic("two answered")
  mean = math.sum_of(answers, row => row.w / heaviest.w * row.y)
    / math.sum_of(answers, row => row.w / heaviest.w * row.x)
  Fit { factor: exact.to_float(), excess, mean, answers: F64(answers.size) }
}

// Returns the root of the variance that one of r answers adds for standing in for the missing,
// which is f (f - 1) r / (r - 1) w e². It never squares e, since a tiny one would become 0.
fn Fit.gap_error(self, w: F64, residual: F64) -> F64 {
  (@factor * w).sqrt() * (@excess * (@answers / (@answers - 1.0))).sqrt() * residual.abs()
}
