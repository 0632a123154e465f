// Draws multistage survey samples, and estimates totals from them.

pub module

import ./src/design
import ./src/fraction

pub type Unit = design.Unit
pub type Stage = design.Stage
pub type DesignError = design.DesignError
pub type Fraction = fraction.Fraction
