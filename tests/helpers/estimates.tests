// Short ways to make an estimate and to check it.

import multistage { Estimate, Sample }

pub fn is_close(a: F64, b: F64) -> Bool { (a - b).abs() <= 1e-9 * max(1.0, b.abs()) }

// The measurements are in the order of the records.
pub fn estimate_of(sample: Sample, measurements: [F64]) -> Estimate {
  by_path = Map.of_pairs(
    List.filled_by(measurements.size, i => (sample.records[i].path(), measurements[i]))
  )
  sample.estimate_total(record => by_path.get(record.path()))
}

pub fn error_of(estimate: Estimate) -> F64 { estimate.standard_error else panic("it has an error") }

pub fn has_variance(estimate: Estimate, variance: F64) -> Bool {
  is_close(error_of(estimate).powi(2), variance)
}

// Shows the total, its error and what was borrowed, as in "540.00 ± 44.21 [North, North/1]".
pub fn summary(estimate: Estimate) -> Text {
  error = estimate.standard_error?.to_fixed(2) else "none"
  listed = estimate.borrowed.map(path => path.join("/")).join(", ")
  "{estimate.total.to_fixed(2)} ± {error} [{listed}]"
}
