// An error that rests on borrowed variance has to say where.

import multistage { Estimate, Stage, Unit, draw_with }

// Draws from starts of 0. The measurements are in the order of the records.
fn estimate_from(units: [Unit], stages: [Stage], measurements: [F64]) -> Estimate {
  var left = measurements.reversed()
  draw_with(units, stages, _ => 0).estimate_total(_ => left.pop())
}

fn firms() -> List<Unit> {
  List.filled_by(5, i => Unit { name: "large {i}", size: 5000 })
    + List.filled_by(60, i => Unit { name: "f{i}", size: 10 })
}

test "a borrowed error of 0 can be told from a census's" {
  census = estimate_from([Unit { name: "only" }], [Stage(1)], [51_200.0])
  lone = estimate_from(firms(), [Stage(6)], List.filled(5, 10_000.0) + [20.0])
  expect lone.total == 51_200.0 and lone.standard_error == 0.0
  expect lone != census
}
