// A function that takes a closure is only proved for the closures that it's given, so this gives
// `draw_with` and `adjust` ones that may answer anything. That's why it repeats their claims.

import ./multistage {
  Adjustment, AdjustmentError, Basis, DesignError, Response, Sample, Stage, Unit, draw_with,
  is_sample_of,
}
import ./src/design { is_sound }

pub port Starts {
  below(range: Int) -> Int
}

pub fn draw_from_any_starts(units: [Unit], stages: [Stage]) -> Sample fails DesignError {
  claim succeeds == is_sound(units, stages)
  claim if succeeds { is_sample_of(result, units, stages) }

  draw_with(units, stages, range => Starts.below(range))
}

pub port Responses {
  next() -> Response
}

pub fn adjust_for_any_responses(sample: Sample, basis: Basis) -> Adjustment fails AdjustmentError {
  claim if succeeds { result.is_of(sample.records, basis) }

  sample.adjust(_ => Responses.next(), basis)
}
