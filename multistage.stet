// Draws multistage survey samples, and estimates totals from them.

pub module
