// Draws multistage survey samples, and estimates totals from them.

pub module

import random
import ./src/design
import ./src/estimate
import ./src/fraction
import ./src/record
import ./src/sample

pub type Unit = design.Unit
pub type Stage = design.Stage
pub type DesignError = design.DesignError
pub type Sample = sample.Sample
pub type Record = record.Record
pub type Step = record.Step
pub type Fraction = fraction.Fraction
pub type Estimate = estimate.Estimate
pub type EstimateError = estimate.EstimateError

// Picks from `units` at the first stage, from the parts of each unit that was picked at the second,
// and so on. The same seed gives the same sample. Choose it at random and draw once, since the
// chances don't hold for a sample that was kept for its looks.
pub fn draw(units: [Unit], stages: [Stage], seed: Int) -> Sample fails DesignError {
  var rng = random.new(seed)
  draw_with(units, stages, n => rng.below(n))
}

// The same, with your own source of random starts. `start_below(n)` is called for each stratum that
// the draw reaches. It has to return a number from 0 to `n - 1`, each equally likely whatever came
// before, and one outside that range is a panic.
pub fn draw_with(units: [Unit], stages: [Stage], start_below: fn(Int) -> Int) -> Sample
    fails DesignError {
  sample.draw(units, stages, start_below)
}
