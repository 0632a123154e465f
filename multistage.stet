// Draws multistage survey samples, adjusts them for those who didn't answer, and estimates totals.

pub module

import ./src/adjustment
import ./src/case
import ./src/design { is_sound }
import ./src/drawing
import ./src/estimate
import ./src/fraction
import ./src/record
import ./src/rules { are_real_steps, is_whole_draw }
import ./src/sample
import ./src/seeding

pub type Unit = design.Unit
pub type Stage = design.Stage
pub type DesignError = design.DesignError
pub type Sample = sample.Sample
pub type Record = record.Record
pub type Step = record.Step
pub type Fraction = fraction.Fraction
pub type Estimate = estimate.Estimate
pub type EstimateError = estimate.EstimateError
pub type Outcome = case.Outcome
pub type Basis = case.Basis
pub type Response = adjustment.Response
pub type Adjustment = adjustment.Adjustment
pub type Respondent = adjustment.Respondent
pub type Class = adjustment.Class
pub type AdjustmentError = adjustment.AdjustmentError

// Picks from `units` at the first stage, from the parts of each unit that was picked at the second,
// and so on. The same units, stages and seed give the same sample. Choose the seed at random and
// draw once, since the chances don't hold for a sample that was kept for its looks. They do hold if
// the same seed shuffled or chose the units, in the standard generator or in a different draw. Two
// draws that are identical, apart from marks and lists below the last stage, need different seeds.
pub fn draw(units: [Unit], stages: [Stage], seed: Int) -> Sample fails DesignError {
  // These repeat `draw_with`'s, since a caller's proof only sees the claims of what it calls.
  claim succeeds == is_sound(units, stages)
  claim if succeeds { is_sample_of(result, units, stages) }

  var rng = seeding.generator(units, stages, seed)
  draw_with(units, stages, n => rng.below(n))
}

// The same, with your own source of random starts. `start_below(n)` is called for each stratum that
// the draw reaches. It has to return a number from 0 to `n - 1`, each equally likely whatever came
// before, and one outside that range is a panic.
pub fn draw_with(units: [Unit], stages: [Stage], start_below: fn(Int) -> Int) -> Sample
    fails DesignError {
  claim succeeds == is_sound(units, stages)
  claim if succeeds { is_sample_of(result, units, stages) }

  drawing.draw(units, stages, start_below)
}

// Whether no member is there twice, each step's chance is the one that its unit was selected with,
// and each list that was reached gave a whole selection. The first part repeats `Sample`'s own
// claim, so that this says all that a draw promises.
pub spec fn is_sample_of(drawn: Sample, units: [Unit], stages: [Stage]) -> Bool {
  drawn.records.all_distinct(member => record.names(member.steps))
    and every member in drawn.records { are_real_steps(member.steps, units, stages) }
    and is_whole_draw(drawn.records, 0, units, stages)
}
