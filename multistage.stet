// Draws multistage survey samples, and estimates totals from them.

pub module

import ./src/fraction

pub type Fraction = fraction.Fraction
