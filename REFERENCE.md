# Reference
README.md explains the terms that are used here, and has the warnings.

## Calls
| Name | What it is |
|-|-|
| `Unit { name, size, stratum, parts, always_taken }` | Only the name is required. By default the size is 1, and the unit isn't marked. |
| `Stage(sample_size, minimum_per_stratum)` | The minimum is 1 by default. |
| `draw(units, stages, seed)` | It returns a `Sample`, or fails with a `DesignError`. |
| `draw_with(units, stages, start_below)` | It does the same with your own random numbers, as in `n => Random.below(n)`. |
| `sample.records` | They're in the hierarchy's order. Each has `name()`, `path()`, `chance`, `weight()` and `steps`, which gives each stage's `name`, `stratum`, `size` and `chance`. |
| `Fraction` | It's an exact chance, weight or factor. It prints as `3/40`, and has `numerator`, `denominator` and `to_float()`. |
| `sample.estimate_total(measure)` | It returns the `total`, `standard_error` and `borrowed`, or fails with an `EstimateError`. |
| `sample.adjust(response_of, basis)` | It asks about each record once, in order, and returns an `Adjustment` or fails with an `AdjustmentError`. The basis is `:by_count` by default. |
| `Response { outcome, class }` | The outcome is `:answered`, `:missing` or `:out_of_scope`. The class is any text, and is empty by default. |
| `adjustment.respondents` | They're in the sample's order. Each has its unchanged `record`, its `class`, `adjusted_weight()` and `adjusted_weight_float()`. |
| `adjustment.classes` | They're in the order of their first records. Each has a `name`, a `factor`, and the counts `answered`, `missing` and `out_of_scope`. |
| `adjustment.estimate_total(measure)` | It's like a sample's, but uses the adjusted weights, and only measures those who answered. |

## Formulas
At each stage, a stratum with two or more uncertain picks has Deville's approximation to its variance, or Brewer's if any of them is a group whose own sample gives no error. A certain unit adds only the error of the sample inside it.

In an adjustment, w is a record's weight, y is its measurement, and x is 1 by count or the member's own size by size. A class's factor, f, is the sum of w·x over its answered and missing records, divided by that over its answered ones. An adjusted weight is w·f, and the total is the sum of w·f·y.

Let m be a class's sum of w·y over its sum of w·x, both over its answered records, and let e be y − m·x. The adjusted variance has two parts:
1. The first is the usual variance of the whole sample, as if an answered record measured m·x + f·e, a missing one m·x, and one out of scope 0. If this gives no error, there's none. What it borrowed is listed, even if that unit didn't answer.
2. Each class with anyone missing, and r who answered, adds f·(f − 1)·r/(r − 1) times the sum of w·e² over those r. So a census with gaps has an error.

## How far off a standard error can be
Each figure is the reported error divided by the real one. tests/estimating/rough_errors.tests works them out.

### A sorted list
The ratio is 3.2 for ten picks from the numbers 0 to 99, in order.

### Nearly certain units
These add little real error, and Deville's approximation gives them little say. Take a shuffled list of five firms of size 59 that measure 1,180, and sixty of size 10 that measure from 0 to 40.
- With `Stage(15)`, the ratio is 1.0.
- With `Stage(7)`, and those five firms five times as large, it's about 1.3.
- With `Stage(6)`, and them ten times as large, it's about 5.
- With `Stage(15)`, if each firm has two equal branches and one is picked, Brewer's approximation is used, and it's about 6.

### Lone picks
| When | The error is | Example | Reported ÷ real |
|-|-|-|-:|
| The list's other picks are all certain, and each measures about as much for its size as the small units do on average | too low, by about √(certain units + 1) | `Stage(6)` from five firms of size 5,000 that measure 10,000, and sixty of size 10 that measure from 0 to 40 | 0.4 |
| | | `Stage(100)`, with 99 large firms | 0.1 |
| For their size, they differ from the small units far more than those differ among themselves | too high | The five large firms measure 100,000 | 6.3 |
| | | `Stage(2)` from the sixty small firms, and a marked one of size 10 that measures 10,000 | 604.6 |
| The lone pick's stratum varies more than the others | too low | Eight picks from a stratum that doesn't vary, and one from a stratum that does | 0.2 |
| Each stratum has one pick, and their means differ | too high | Six regions of three districts, where the districts are 100 apart and the regions' means 200 | 3.8 |
| | | The means are 1,000 apart | 18.7 |
| Certain groups have one pick each, and their means differ | too high | All six regions, 200 apart, as a first stage | 4.7 |

Those are ratios of standard errors, averaged as squares over every possible draw, and one sample's can be further off.
