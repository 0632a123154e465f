// Estimates a total from just the records that answered.
//
// In the formulas, a record has a weight w, counts for x and measures y, and its class has the
// factor f.

import math
import ./case { Basis, Case }
import ./estimate { Estimate, EstimateError }
import ./fraction { Fraction }
import ./giants
import ./record { Place, Record }
import ./variance { Weighted }

// `y` is 0 unless the record answered.
type Row { case: read Case, w: F64, x: F64, y: F64 }

// What the answers say about a class that has someone missing. `excess` is f - 1, and `mean` is
// their sum of w y over their sum of w x.
type Fit { factor: F64, excess: F64, mean: F64, answers: F64 }

// `factors` has the factor of each class that has someone missing.
pub fn total(
  cases: [Case],
  factors: Map<Text, Fraction>,
  basis: Basis,
  measure: fn(Record) -> F64?,
) -> Estimate fails EstimateError {
  var rows = List<Row>()
  for case in cases {
    y = if case.outcome == :answered { estimate.measurement_of(case.record, measure) } else { 0.0 }
    w = case.record.weight().to_float()
    rows.push(Row { case, w, x: F64(case.size(basis)), y })
  }

  var fits = Map<Str, Fit>()
  answers = rows.filter(row => row.case.outcome == :answered)
  for class, peers in answers.group_by(row => row.case.class[..]) {
    if factors.get(class) is some(exact) { fits[class] = Fit(peers, exact) }
  }

  // The drawing's variance is that of the whole sample, with its gaps filled in.
  var terms = List<F64>(), filled = List<Weighted>(), gap_error = 0.0
  for row in rows {
    var weight = row.w, measurement = row.y
    if fits.get(row.case.class) is some(fit) {
      match row.case.outcome {
        :answered => {
          residual = row.y - fit.mean * row.x
          weight *= fit.factor
          measurement += fit.excess * residual
          gap_error = gap_error.hypot(fit.gap_error(row.w, residual))
        }
        :missing => measurement = fit.mean * row.x
        :out_of_scope => {}
      }
    }

    terms.push(row.y * weight)
    filled.push(Weighted { steps: row.case.record.steps, value: measurement * row.w })
  }

  missing_giants: List<Place> = if basis == :by_size { giants.missing_from(cases) } else { [] }
  estimate.with_error(math.exact_sum(terms), filled, gap_error, missing_giants)
}

fn Fit.new(answers: [Row], exact: Fraction) -> Fit {
  // This subtracts before it rounds, since a factor near 1 rounds to 1.
  whole = exact.denominator.to_integer()
  excess = exact.numerator.to_integer().sub(whole).divide_to_float(whole) else F64.infinity()

  // The weights are scaled down, since a sum of w x that overflowed would make the mean 0.
  heaviest = answers.max_by(row => row.w) else panic("two answered")
  mean = math.sum_of(answers, row => row.w / heaviest.w * row.y)
    / math.sum_of(answers, row => row.w / heaviest.w * row.x)
  Fit { factor: exact.to_float(), excess, mean, answers: F64(answers.size) }
}

// Returns the root of the variance that one of r answers adds for standing in for the missing,
// which is f (f - 1) r / (r - 1) w e². It never squares e, since a tiny one would become 0.
fn Fit.gap_error(self, w: F64, residual: F64) -> F64 {
  (@factor * w).sqrt() * (@excess * (@answers / (@answers - 1.0))).sqrt() * residual.abs()
}
