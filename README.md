# multistage
A Stet package that selects groups, then subgroups, then members from a nested list. Every chosen record gets its exact inclusion chance, and a weight for estimating totals.

Add it to your program with `stet add PATH/TO/THIS/FOLDER survey/multistage`.

```stet
import survey/multistage { Stage, Unit }

fn school(name: Str, stratum: Str, pupils: Size) -> Unit {
  parts = List.filled_by(pupils, i => Unit { name: "pupil {i + 1}" })
  Unit { name, stratum, size: pupils, parts }
}

fn main() {
  schools = [
    school("Ash", "town", 600),
    school("Elm", "town", 100),
    school("Fir", "town", 150),
    school("Oak", "town", 50),
    school("Yew", "country", 120),
    school("Bay", "country", 180),
  ]

  // Four schools, and two pupils in each. In a real survey, choose the seed at random.
  sample = multistage.draw(schools, [Stage(4), Stage(2)], 42)
  for record in sample.records {
    Console.print("{record.path().join(", ")}: chance {record.chance}, weight {record.weight()}")
  }

  // Later, look up what was measured for each record.
  answers = [3.0, 5.0, 4.0, 6.0, 2.0, 3.0, 7.0, 4.0]
  books = Map.of_pairs(List.filled_by(answers.size, i => (sample.records[i].path(), answers[i])))
  estimate = sample.estimate_total(record => books.get(record.path()))
  Console.print("{estimate.total.round()} books")
  if estimate.standard_error is some(error) { Console.print("standard error {error.round()}") }
}
```

That prints:

```text
Ash, pupil 205: chance 1/300, weight 300
Ash, pupil 505: chance 1/300, weight 300
Elm, pupil 47: chance 1/75, weight 75
Elm, pupil 97: chance 1/75, weight 75
Fir, pupil 75: chance 1/75, weight 75
Fir, pupil 150: chance 1/75, weight 75
Yew, pupil 47: chance 1/150, weight 150
Yew, pupil 107: chance 1/150, weight 150
5175 books
standard error 753
```

demo/main.stet is a three-stage survey of districts, schools and pupils. Run it with `stet run demo/main.stet`.

## Calls
| Name | What it is |
|-|-|
| `Unit { name, size, stratum, parts }` | A group or a member. Only the name is required, and the size is 1 by default. A `List<Unit>` can be read by `json.decode`. |
| `Stage(sample_size)` | How many units to pick from **each** list that the stage reaches. `Stage(10, minimum_per_stratum: 2)` gives small strata more than the usual 1. |
| `draw(units, stages, seed)` | Returns a `Sample`. The same seed gives the same sample. |
| `draw_with(units, stages, start_below)` | The same, with your own random numbers, as in `n => Random.below(n)`. |
| `sample.records` | The chosen records, in the hierarchy's order. Each has `name()`, `path()`, `chance`, `weight()`, and `steps`, which gives each stage's `name`, `stratum`, `size` and `chance`. |
| `Fraction` | A chance or a weight, exact at any length. It prints as `3/40`, and has `numerator`, `denominator` and `to_float()`. |
| `sample.estimate_total(measure)` | Returns the `total` and its `standard_error`. For a subgroup's total, measure the records outside it as 0. |
| `json.encode(sample)`, `json.decode<Sample>(text)` | Keep a sample until the fieldwork is done. |

`draw` fails with a `DesignError` if there are no stages, a sample size or minimum is below 1, or any list is empty, repeats a name, has a size below 1, has sizes that overflow an Int or has more strata than the sample can cover. It checks every list, so the seed makes no difference. `estimate_total` fails with an `EstimateError` if a measurement is missing or isn't finite. It doesn't adjust for people who didn't answer.

## How it samples
1. A list's sample is shared among its strata in proportion to their total sizes, with each getting at least the minimum. A list that's shorter than the sample size is taken whole.
2. In a stratum, chances are in proportion to size. A unit whose chance would reach 1 is taken with certainty, and the others' are worked out again, until none is too large.
3. Units are picked at even steps from a random start, in the order that you listed them.
4. The next stage does the same in each unit that was picked. The last stage's units are the records.

## How far to trust a standard error
It uses Brewer's approximation at each stage, so a certain unit adds only the error of the sample inside it, and a census has none.
- It treats each list as being in random order. It's usually too high for a list that's sorted by something related to the measurement, and can be far too low for one with a repeating pattern.
- A unit that was picked alone from its stratum is compared with the other picks from its list, which is rougher. A `minimum_per_stratum` of 2 or more makes that rarer.
- It can be none if the first stage picked just one unit, since there's nothing to compare.

## What's proved
These hold for every call that returns.
- Each record's inclusion chance is exactly the product of its stage chances, and its weight is exactly 1 over that. This rests on one check at run time, that reducing a fraction leaves no remainder.
- A stage never picks a unit twice from a list, and picks exactly the sample size, or the whole list if that's shorter. That's proved for `draw`, and not for each source of starts that `draw_with` could be given.
- The strata's shares add up to the sample size, and each is within the limits that it's given.
- The chances in a stratum are above 0, add up to exactly its share, and are in proportion to size except where they stop at 1. Working them out always ends, and can't overflow if the sizes add up to an Int.
- Systematic selection picks each unit from exactly the fraction of the possible starts that its chance says.

## What's only tested
- That those parts are given the right sizes, limits and starts, and are put together correctly across strata and stages. Small surveys are drawn in every possible way, to check that no record comes twice, that every member's reported chance is its real one, and that the estimates average to the true total. With a seed, the starts are only as even as the standard generator makes them.
- That the strata's shares are as near to proportional as their limits allow, and that every stratum is covered.
- Standard errors, against textbook formulas and against the real spread of 2,000 draws.
- Refusals, saving, and that fractions are in lowest terms.
- Size: test/large.stet draws from lists of a million members, which takes under a second for each.
