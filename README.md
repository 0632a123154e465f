# multistage
A Stet package that selects groups, then subgroups, then members from a nested list. Every chosen record gets its exact inclusion chance, and a weight for estimating totals. After the fieldwork, the weights can be adjusted for those who didn't answer.

Add it to your program with `stet add PATH/TO/THIS/FOLDER survey/multistage`.

```stet
import survey/multistage { Stage, Unit }

fn school(name: Str, stratum: Str, pupils: Size) -> Unit {
  parts = List.filled_by(pupils, i => Unit { name: "pupil {i + 1}" })
  Unit { name, stratum, size: pupils, parts }
}

fn main() {
  schools = [
    school("Ash", "town", 600),
    school("Elm", "town", 100),
    school("Fir", "town", 150),
    school("Oak", "town", 50),
    school("Yew", "country", 120),
    school("Bay", "country", 180),
  ]

  // Four schools, and two pupils in each. In a real survey, choose the seed at random.
  sample = multistage.draw(schools, [Stage(4), Stage(2)], 42)
  for record in sample.records {
    Console.print("{record.path().join(", ")}: chance {record.chance}, weight {record.weight()}")
  }

  // Later, look up what was measured for each record.
  answers = [3.0, 5.0, 4.0, 6.0, 2.0, 3.0, 7.0, 4.0]
  books = Map.of_pairs(List.filled_by(answers.size, i => (sample.records[i].path(), answers[i])))
  estimate = sample.estimate_total(record => books.get(record.path()))
  Console.print("{estimate.total.round()} books")
  if estimate.standard_error is some(error) { Console.print("standard error {error.round()}") }
  for path in estimate.borrowed {
    Console.print("The error may be far off, since {path.join(", ")} borrowed its variance.")
  }
}
```

That prints:

```text
Ash, pupil 260: chance 1/300, weight 300
Ash, pupil 560: chance 1/300, weight 300
Elm, pupil 45: chance 1/75, weight 75
Elm, pupil 95: chance 1/75, weight 75
Fir, pupil 11: chance 1/75, weight 75
Fir, pupil 86: chance 1/75, weight 75
Bay, pupil 14: chance 1/150, weight 150
Bay, pupil 104: chance 1/150, weight 150
5175 books
standard error 759
The error may be far off, since Elm borrowed its variance.
The error may be far off, since Bay borrowed its variance.
```

demo/main.stet is a three-stage survey of districts, schools and pupils. Run it with `stet run demo/main.stet`.

## Calls
| Name | What it is |
|-|-|
| `Unit { name, size, stratum, parts, always_taken }` | A group or a member. Only the name is required. By default the size is 1, and it isn't marked as always taken. Read a `List<Unit>` with `json.decode_strict`, since `json.decode` silently skips a misspelled `size`, `stratum` or `always_taken`. |
| `Stage(sample_size)` | How many units to pick from **each** list that the stage reaches. `Stage(10, minimum_per_stratum: 2)` gives small strata more than the usual 1. |
| `draw(units, stages, seed)` | Returns a `Sample`. The same units, stages and seed give the same sample. The chances are real even if that seed also ordered or chose the units, in the standard generator or in a different draw (see "Seeds"). |
| `draw_with(units, stages, start_below)` | The same, with your own random numbers, as in `n => Random.below(n)`. They're used as they are, so they mustn't repeat numbers that ordered or chose the units. |
| `sample.records` | The chosen records, in the hierarchy's order. Each has `name()`, `path()`, `chance`, `weight()`, and `steps`, which gives each stage's `name`, `stratum`, `size` and `chance`. |
| `Fraction` | A chance or a weight, exact at any length. It prints as `3/40`, and has `numerator`, `denominator` and `to_float()`. |
| `sample.estimate_total(measure)` | Returns the `total`, its `standard_error`, and `borrowed`, the paths of any units whose part of that error was borrowed from others (see "A lone pick" below). For a subgroup's total, measure the records outside it as 0. |
| `sample.adjust(response_of, basis)` | Returns an `Adjustment` for those who didn't answer. It asks about each record once, in order. The basis is `:by_count`, which is the default, or `:by_size`. |
| `Response { outcome, class }` | The outcome is `:answered`, `:missing` (it should have answered) or `:out_of_scope` (it doesn't belong). The class is any text, and is empty by default. |
| `adjustment.respondents` | Those who answered, in the sample's order. Each has its unchanged `record`, its `class`, its exact `adjusted_weight()`, and `adjusted_weight_float()`, which is quicker. |
| `adjustment.classes` | The classes, in the order of their first records. Each has a `name`, a `factor`, and the counts `answered`, `missing` and `out_of_scope`. |
| `adjustment.estimate_total(measure)` | The same as a sample's, with the adjusted weights. It only measures the records that answered. By size, `borrowed` also lists any missing giants. |
| `json.encode(sample)`, `json.decode<Sample>(text)` | Keep a sample until the fieldwork is done. A file that's been edited is refused. |

`draw` fails with a `DesignError` if there are no stages, a sample size or minimum is below 1, or any list is empty, repeats a name, has a size below 1, has sizes that overflow an Int or needs more than the sample size to give each stratum the places that it needs (see "How it samples"). It checks every list, so the seed makes no difference. `estimate_total` fails with an `EstimateError` if a measurement is missing or isn't finite. If some didn't answer, adjust the sample first. `adjust` fails with an `AdjustmentError` if a class has someone missing and fewer than two who answered. It names every such class, so that you can merge them with others.

## How it samples
1. A list's sample is shared among its strata in proportion to their total sizes, with each getting at least the places that it needs. That's the minimum or one more than it has marked units, whichever is more, but never more than all its units. A list that's shorter than the sample size is taken whole.
2. In a stratum, each marked unit takes a place, and the others share the rest with chances in proportion to size. A unit whose chance would reach 1 is taken with certainty, and the others' are worked out again, until none is too large.
3. Units are picked at even steps from a random start, in the order that you listed them.
4. The next stage does the same in each unit that was picked. The last stage's units are the records.

## Seeds
One seed can serve a whole study, as when you draw schools now and their pupils later. Draws with one seed are independent if they differ in their stages, or in the name, stratum, size or order of any unit that a stage could pick.
- **Identical draws need different seeds,** or they get the same starts, and their chances are false when taken together. That happens if you pick from two schools in separate draws, and each lists just pupils 1 to 30. Marks, and lists below the last stage, don't count as differences.
- **Editing a list changes its sample,** and that of every other list in the draw, even if you only mend the spelling of a unit that wasn't picked. So save the sample, or keep the hierarchy just as it was.

Earlier versions took their starts from the seed alone, so the same seed gave another sample. To repeat one of those draws, pass its units, stages and seed as below. Don't use this for new draws, since two that share a seed aren't independent.

```stet
import random
import xxh

var rng = random.new(xxh.xxh64("multistage draw {seed}"))
sample = multistage.draw_with(units, stages, n => rng.below(n))
```

## Units that are always taken
To have a unit in the sample however small it is, mark it with `always_taken: true`, or in JSON with `"always_taken": true`. That works at any stage.

```stet
firms = [
  Unit { name: "A", size: 10 },
  Unit { name: "B", size: 20 },
  Unit { name: "C", size: 5, always_taken: true },
  Unit { name: "D", size: 30 },
  Unit { name: "E", size: 40 },
]

// C has a chance of 1, and the other four share two places.
sample = multistage.draw(firms, [Stage(3)], seed)
```

- **A marked unit is only certain once its group has been picked.** Marking a school marks neither its district nor its pupils. To be sure of the school, mark its district too.
- It takes one of its stratum's places and counts toward the minimum, and its size counts toward the stratum's share.
- **A stratum needs a place for each marked unit, and one more if it has any others,** which would otherwise have no chance. Extra places come from the other strata. If the sample size can't cover them, the draw is refused, and says how many the list needs.
- Estimating, adjusting and saving treat it like any other certain unit. Its step has its real size and stratum, and doesn't record the mark.
- If it leaves its stratum just one uncertain pick, the standard error can be far off (see "A lone pick" below).

## Adjusting for those who didn't answer
Records in the same class stand in for each other, across strata and groups. Run this example with `stet run demo/adjusting.stet`.

```stet
import multistage { Outcome, Response, Stage, Unit }

fn main() {
  staff = [400, 30, 80, 20, 60, 50, 10, 40, 70, 40]
  firms = List.filled_by(staff.size, i => Unit { name: "firm {i + 1}", size: staff[i] })
  sample = multistage.draw(firms, [Stage(6)], 43)

  // Firm 3 never answered, and firm 8 has closed.
  sales = Map<Text, F64>.of_pairs([
    ("firm 1", 900.0),
    ("firm 2", 45.0),
    ("firm 5", 150.0),
    ("firm 9", 140.0),
  ])
  adjustment = sample.adjust(record => {
    outcome: Outcome = if sales.has(record.name()) {
      :answered
    } else if record.name() == "firm 8" {
      :out_of_scope
    } else {
      :missing
    }

    Response { outcome, class: "shops" }
  }, :by_size)

  for class in adjustment.classes {
    Console.print("{class.name}: {class.missing} missing, factor {class.factor}")
  }

  for respondent in adjustment.respondents {
    record = respondent.record
    Console.print("{record.name()}: weight {record.weight()}, now {respondent.adjusted_weight()}")
  }

  // One adjustment serves for any number of totals.
  estimate = adjustment.estimate_total(record => sales.get(record.name()))
  Console.print("sales of {estimate.total.round()}")
  if estimate.standard_error is some(error) { Console.print("standard error {error.round()}") }
  for path in estimate.borrowed {
    Console.print("The error may be far off, since {path.join(", ")} borrowed its variance.")
  }
}
```

That prints:

```text
shops: 1 missing, factor 9/8
firm 1: weight 1, now 9/8
firm 2: weight 8/3, now 3
firm 5: weight 4/3, now 3/2
firm 9: weight 8/7, now 9/7
sales of 1553
standard error 112
```

- **An adjusted total is only roughly unbiased, and only if the missing are like those who answered in their class.** The standard error doesn't show that bias.
- **The error can be too low if whole groups refuse,** since it takes each record to go missing by itself. The warnings under "How far to trust a standard error" apply too.
- **If a giant is missing, the error can be many times too low, even 0.** The answers can't settle it. So by size, `borrowed` also lists a missing record if fewer than two who answered in its class have at least half its weight times size. Those are compared exactly, with the unadjusted weights. Nothing is listed if there's no error, and adjusting by count gives no such warning.
- **By size, a class's sizes must be on one scale.** A draw only compares the sizes in one list, but a class may have members of several.

Below, w is a record's weight and y is its measurement. By count, x is 1. By size, it's the member's own size, so that a missing giant isn't replaced by one small firm.

A class's factor, f, is the sum of w·x over its answered and missing records, divided by that over its answered ones. It's 1 if nobody is missing. Records that are out of scope pass on no weight. An adjusted weight is w·f, and the total is the sum of w·f·y.

Factors and adjusted weights are exact, and can have many thousands of digits if the weights all differ, so show a factor with `to_float()`. Such weights are slow to work out exactly, so list them as floats like this. Each is within one part in 10^12 of the exact weight, or is infinity if that's too large for a float:

```stet
weights = adjustment.respondents.map(respondent => respondent.adjusted_weight_float())
```

Let m be a class's sum of w·y over its sum of w·x, both over its answered records, and let e be y − m·x. The variance is the sum of two parts:
1. The usual variance of the whole drawn sample, as if an answered record measured m·x + f·e, a missing one m·x, and one out of scope 0. If this gives no error, there's none. What it borrowed is listed, even if that unit didn't answer.
2. For each class with anyone missing, and r who answered, f·(f − 1)·r/(r − 1) times the sum of w·e² over those r. So a census with gaps has an error.

An adjustment isn't saved, so save the sample and adjust it again. You can keep a factor or a weight in a type of your own, as JSON or as bytes, and it reads back exactly, however long it is. Save the `Fraction` itself, since JSON refuses a bare `numerator` of over 5,000 digits.

**A stranger's vast fraction can stall its reader.** The time to read one grows with the square of its length, to about 8 seconds for 2 MB. So limit the size of a file that you don't trust before you read it.

## Saved samples
A sample's JSON has its records and a checksum. Reading it fails if a record was deleted, added or moved, or if a name, stratum, size or chance was changed. Spacing, escapes and the order of keys make no difference.
- **The checksum guards against accidents, and doesn't stop a forger,** who can work out a new one.
- **A stranger's file with a vast fraction or a vast number of stages can stall or stop its reader.** Neither has a limit. The time to read a record grows with the square of its length, and estimating from one with half a million stages runs out of stack.
- A file from an earlier version, which is a bare list of records, still opens. It has no checksum, so it's only refused if it's malformed or contradicts itself. Save it again to give it one.
- Only JSON has the checksum. A sample that you save in another format, inside a type of your own, has none.

## How far to trust a standard error
At each stage, a stratum with two or more uncertain picks has Deville's approximation, or Brewer's if any of them is a group whose own sample gives no error. A certain unit adds only the error of the sample inside it, and a census without gaps has none. It can be none if the first stage picked just one unit, since there's nothing to compare. **In three cases it can be many times too low or too high,** with no limit either way, and the estimate only warns you of the last. The total stays unbiased in all three.

**A list that's in a telling order.** Each list is treated as being in random order. If it's sorted by something related to the measurement, the error is usually too high: 3.2 times the real one for ten picks from the numbers 0 to 99. If it has a pattern that repeats in step with the picks, the error is too low, and can be 0. Shuffling the list before you draw avoids both. One seed will do for the shuffle and the draw, since `draw` scrambles it:

```stet
var rng = random.new(seed)
rng.shuffle(edit schools)
sample = multistage.draw(schools, [Stage(4), Stage(2)], seed)
```

**Units that are nearly certain.** They add little real error, and Deville's approximation gives them little say. So the error is 1.0 times the real one for `Stage(15)` from a shuffled list of five firms of size 59 that measure 1,180, and sixty of size 10 that measure from 0 to 40.

But where they measure much more or less for their size, it's still too high if only one or two other units are picked: about 1.3 times for `Stage(7)` with those five firms five times as large, and about 5 times for `Stage(6)` with them ten times as large. So it is where Brewer's is used: about 6 times if each firm in the first case has two equal branches, and one is picked. Giving the large units a stratum of their own avoids that, so long as the design then borrows no variance (see below).

**A lone pick.** That's the only pick in its stratum whose chance is below 1, at any stage, even if certain units were picked beside it. It has nothing of its own kind to be compared with, so it's taken to vary as much, for its size, as all the picks in its list do, including the certain ones. So is a certain group whose own sample gives no error, as when it has one pick.

`estimate.borrowed` lists the path of each such unit whose borrowed variance counts in the error, in the hierarchy's order, with a group before its parts. After adjusting by size, any missing giants are among them, and no unit is there twice. It's empty if nothing was borrowed, or if there's no error. **Look at it before you quote an error,** since a borrowed one can even be 0, as if from a census.

| When | The error is | Example | Reported ÷ real |
|-|-|-|-:|
| The list's other picks are all certain, and each measures about as much for its size as the small units do on average | too low, by about √(certain units + 1) | `Stage(6)` from five firms of size 5,000 that measure 10,000, and sixty of size 10 that measure from 0 to 40 | 0.4 |
| | | `Stage(100)`, with 99 large firms | 0.1 |
| For their size, they differ from the small units far more than those differ among themselves | too high | The five large firms measure 100,000 | 6.3 |
| | | `Stage(2)` from the sixty small firms, and a marked one of size 10 that measures 10,000 | 604.6 |
| The lone pick's stratum varies more than the others | too low | Eight picks from a stratum that doesn't vary, and one from a stratum that does | 0.2 |
| Each stratum has one pick, and their means differ | too high | Six regions of three districts, where the districts are 100 apart and the regions' means 200 | 3.8 |
| | | The means are 1,000 apart | 18.7 |
| Certain groups have one pick each, and their means differ | too high | All six regions, 200 apart, as a first stage | 4.7 |

Those are ratios of standard errors, averaged as squares over every possible draw, and one sample's can be further off. A lone pick matters most at the first stage, or inside a certain group.

### Finding lone picks before the fieldwork
What's borrowed doesn't depend on the measurements, so estimate from zeros:

```stet
check = sample.estimate_total(_ => 0.0)
for path in check.borrowed { Console.print("{path.join(", ")} will borrow its variance.") }
if check.standard_error is none { Console.print("There will be no standard error.") }
```

That lists the lone picks and certain groups whose borrowed variance will count in the error. It leaves out a lone pick that's the only pick in its list, and anything below that one, since the stage above accounts for them, or else there's no error. It can't foresee a missing giant. Mend what it finds by changing the design, and not by trying seeds until one passes, which makes the chances false.

### Avoiding lone picks
A stratum has no lone pick if all its units are marked, or if it has two or more places and no certain unit. To get there, put the list in its final order, and then:
1. Set `minimum_per_stratum` to 2 or more. Whenever a draw is refused as too small, raise the sample size to what it asks for.
2. Draw from the list, and see which units have a chance of 1. **Mark them all, and move them to a stratum that has only marked units.** A stratum of their own isn't enough, since unmarked large units can lose their certainty there.
3. Repeat step 2 until it finds no more, since taking some units out can make others certain.

That works for any list, but here's where it stops:
- **It can need a larger sample,** with a place for each marked unit and two for each other stratum. If you can't afford that, merge strata and start again, or accept a lone pick.
- **It covers one list, at one sample size.** Do it for every list of every stage, by drawing from that list alone with its stage, and then no variance is borrowed. Do it again if you change a list or its stage. Even a shuffle can move a place between strata that tie for it.

## What's proved
**Drawing.** These hold for `draw` and `draw_with`, whatever the seed or the random starts. The claims are in multistage.stet and src/rules.stet.
- **No member is in a sample twice,** even in one that's read from JSON. A member is known by its path, so someone who's listed in two groups counts as two members.
- **Each record's steps match the hierarchy.** They give the name, stratum and size of the member and of each group above it.
- **A step's chance is exact.** Of all the starts that its stratum could have had, it's the fraction that pick that unit.
- **A record's inclusion chance is exactly the product of its stage chances,** and its weight is exactly 1 over that.
- **Each list that's reached gives exactly the sample size,** or all its units if it's shorter. In each stratum they're the units that a single start picks.
- **A marked unit is picked every time that its list is reached,** and its step's chance is 1.
- **A design is refused exactly when it has one of the faults listed under Calls,** in any list at any stage.

**Within a list.** The claims are in src/plan.stet and src/stage.stet.
- **Every stratum gets the places that it needs,** as "How it samples" gives them, and together they get the whole sample. That the other places are shared in proportion to size is only tested.
- **Every unit has some chance, and none is above 1.** In a stratum, the chances add up to its places, and are in proportion to size except for the units that are marked or too large. Working them out can't overflow.
- **Each stratum asks for a start of its own,** and its picks follow that start.

**Adjusting.** These hold whenever `adjust` returns an adjustment. The claims are in src/adjustment.stet and src/factor.stet.
- **No weight is lost or invented.** A class's factor, times the sum of w·x over those who answered, is exactly that sum over the answered and missing. Each adjusted weight is exactly the record's weight times its own class's factor.
- **No chance is changed, and no weight is lowered.** The respondents are just the records that answered, in order and as they were drawn.
- **A class with nobody missing has a factor of 1,** so it keeps its weights.
- **Every record's class is listed,** with the right counts.

The check that `adjust` makes is proved to fail exactly when a class has someone missing and fewer than two who answered. That `adjust` refuses just then, and uses the outcomes and classes that you gave, is only tested.

**Where the proofs stop.**
- **They don't cover the randomness.** A reported chance is the real one only if every start is equally likely, whatever came before it. That a seed gives such starts, and that a draw uses your own unchanged, is only tested.
- **They cover one draw at a time.** That different draws with one seed are independent is only tested.
- **Totals and standard errors are only tested.** So are reading a hierarchy from JSON, turning a `Fraction` into text or a float and reading it back, and an adjusted weight's float.
- They don't rule out a panic, and they take the claims of Stet's own libraries as given.

## What's checked at run time
Each of these is a panic if it fails.
- A start is within its range.
- Reducing a fraction leaves no remainder. The proofs that chances, factors and adjusted weights are exact rest on this.

## What's only tested
- That every member's reported chance is its real one, and that the estimates average to the true total. Small surveys of two to four stages, with and without minimums, are drawn in every possible way, and so are ones of two stages with marks.
- That `draw` passes on the generator's starts unchanged, and picks members about as often as their chances say, with sizes that add up to as much as 3/4 of the largest Int.
- That `draw`'s starts are unrelated to the numbers that the standard generator gives for the same seed, and to those of a different draw with that seed. Each kind of difference is tried at each of three stages.
- That the strata's shares are as near to proportional as their limits allow, and that records are in the hierarchy's order. Draws of up to four stages, or three with marks, are compared with a slow model.
- That a seed keeps its sample, and that the way under "Seeds" repeats an earlier version's. Each is checked for 500 seeds.
- That a draw doesn't panic at the limits of its sizes, stages and starts.
- Which fault a `DesignError` names, where, and how many places it says are needed.
- All of `estimate_total`, including its refusals. The list of what was borrowed is compared with a slow model. Standard errors are compared with textbook formulas, a slow model, cases worked by hand and the real spread of 2,000 draws. tests/rough_errors.tests works out each figure in the section on them above.
- That the way to avoid lone picks works, which is tried on 2,000 uneven lists, and that the check before the fieldwork finds what will be borrowed.
- That `adjusted_weight_float()` is within one part in 10^12 of the exact weight.
- That `adjust` asks about each record once and in order, the order of its classes, and which of them a refusal names.
- All of an adjustment's `estimate_total`, including which missing giants it lists, and that it's exactly the sample's own if everyone answered. It's compared with a slow model, cases worked by hand and the real spread of 300 surveys.
- That a saved sample reads back as it was, in either form, that one is refused if it was edited, splits a group or disagrees about one, and that fractions are in lowest terms.
- That a fraction reads back from JSON and from bytes, at lengths from 3 digits to over 100,000.
- Size: test/large_draws.stet draws from lists of a million members, which takes under a second for each. test/long_chances.stet times the reading of saved samples that have thousands of stages or digits. test/large_adjustments.stet adjusts 10,000 records whose weights all differ, and estimates from them, in under a second. That time grows with the square of the factor's length, to about 3 seconds for four stages whose sizes have 14 digits. From 200,000 records, it also lists the adjusted weights as floats, and saves the factor and reads it back, each in under a second.
