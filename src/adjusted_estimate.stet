// Estimates a total from just the records that answered.
//
// In the formulas, a record has a weight w, counts for x and measures y, and its class has the
// factor f.

import math
import ./case { Basis, Case }
import ./estimate { Estimate, EstimateError }
import ./fraction { Fraction }
import ./giants
import ./record { Record }
import ./variance { StandardError, Weighted }

// `y` is 0 unless the record answered.
type Row { case: read Case, w: F64, x: F64, y: F64 }

// What the answers say about a class that has someone missing. `excess` is f - 1, and `mean`, or
// m, is their sum of w y over their sum of w x.
type Fit { factor: F64, excess: F64, mean: F64, answers: F64 }

// `factors` has the factor of each class that has someone missing.
pub fn total(
  cases: [Case],
  factors: Map<Text, Fraction>,
  basis: Basis,
  measure: fn(Record) -> F64?,
) -> Estimate fails EstimateError {
  rows = rows_of(cases, basis, measure)
  fits = fits_of(rows, factors)
  total = math.exact_sum(rows.map(row => row.y * row.adjusted_weight(fits)))
  filled = rows.map(row => row.filled_in(fits))
  error = variance.standard_error(filled).map(drawing => drawing.plus(StandardError {
    value: error_of_gaps(rows, fits),
    borrowed: if basis == :by_size { giants.missing_from(cases) } else { [] },
  }))

  estimate.with_error(total, error, filled)
}

fn rows_of(cases: [Case], basis: Basis, measure: fn(Record) -> F64?) -> List<Row>
    fails EstimateError {
  cases.map(case => {
    y = if case.outcome == :answered { estimate.measurement_of(case.record, measure) } else { 0.0 }
    Row { case, w: case.record.weight().to_float(), x: F64(case.size(basis)), y }
  })
}

fn fits_of(rows: [Row], factors: Map<Text, Fraction>) -> Map<Text, Fit> {
  answers = rows.filter(row => row.has_answered()).group_by(row => row.case.class[..])
  Map.of_pairs(factors.map((class, exact) => (copy class, Fit(answers[class], exact))))
}

fn Row.has_answered(self) -> Bool { @case.outcome == :answered }

fn Row.adjusted_weight(self, fits: Map<Text, Fit>) -> F64 {
  if @has_answered() and fits.get(@case.class) is some(fit) { @w * fit.factor } else { @w }
}

// The drawing's variance is that of the whole sample, with its gaps filled in.
fn Row.filled_in(self, fits: Map<Text, Fit>) -> Weighted {
  y = if fits.get(@case.class) is some(fit) { fit.as_if_measured(self) } else { @y }
  Weighted { steps: @case.record.steps, value: y * @w }
}

// Returns the root of the variance that the answers add by standing in for the missing.
fn error_of_gaps(rows: [Row], fits: Map<Text, Fit>) -> F64 {
  var error = 0.0
  for row in rows {
    if row.has_answered() and fits.get(row.case.class) is some(fit) {
      error = error.hypot(fit.gap_error(row))
    }
  }

  error
}

fn Fit.new(answers: [Row], exact: Fraction) -> Fit {
  // This subtracts before it rounds, since a factor near 1 rounds to 1.
  whole = exact.denominator.to_integer()
  excess = exact.numerator.to_integer().sub(whole).divide_to_float(whole) else F64.infinity()

  // The weights are scaled down, since a sum of w x that overflowed would make the mean 0.
  heaviest = answers.max_by(row => row.w) else panic("two answered")
  mean = math.sum_of(answers, row => row.w / heaviest.w * row.y)
    / math.sum_of(answers, row => row.w / heaviest.w * row.x)
  Fit { factor: exact.to_float(), excess, mean, answers: F64(answers.size) }
}

// Returns how far an answer is from what its class's mean would give it, which the formulas call e.
fn Fit.residual(self, row: Row) -> F64 { row.y - @mean * row.x }

// Returns what a record is taken to measure in the drawing's variance. An answer's is m x + f e.
fn Fit.as_if_measured(self, row: Row) -> F64 {
  match row.case.outcome {
    :answered => row.y + @excess * @residual(row)
    :missing => @mean * row.x
    :out_of_scope => 0.0
  }
}

// Returns the root of the variance that one of r answers adds for standing in for the missing,
// which is f (f - 1) r / (r - 1) w e². It never squares e, since a tiny one would become 0.
fn Fit.gap_error(self, row: Row) -> F64 {
  (@factor * row.w).sqrt() * (@excess * (@answers / (@answers - 1.0))).sqrt() * @residual(row).abs()
}
