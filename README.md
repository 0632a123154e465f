# multistage
This Stet package draws survey samples in stages, such as a few districts, then schools in those districts, then pupils in those schools. It gives everyone that it picks an exact chance and a weight. After the fieldwork, it adjusts the weights for those who didn't answer, and estimates totals with standard errors.

This page starts with what a first survey needs. [REFERENCE.md](REFERENCE.md) has every call, and the formulas.

## A first survey
Add the package to your program with `stet add PATH/TO/THIS/FOLDER survey/multistage`. You describe a survey with three things:
- A **unit** is a group, such as a school, or a member, such as a pupil. A group's `parts` are the list of units inside it. The larger a unit's `size`, the likelier it is to be picked.
- A **stratum** is a division of a list that's sampled apart from the rest, such as the town schools or the country ones. Every stratum gets at least one pick. If you name no strata, the whole list is one.
- A **stage** says how many units to pick from each list that it reaches. The units that the last stage picks are the sample's **records**.

Save this program as src/main.stet, and run it with `stet run src/main.stet`.

```stet
import survey/multistage { Stage, Unit }

fn school(name: Str, stratum: Str, pupils: Size) -> Unit {
  parts = List.filled_by(pupils, i => Unit { name: "pupil {i + 1}" })
  Unit { name, stratum, size: pupils, parts }
}

fn main() {
  schools = [
    school("Ash", "town", 600),
    school("Elm", "town", 100),
    school("Fir", "town", 150),
    school("Oak", "town", 50),
    school("Yew", "country", 120),
    school("Bay", "country", 180),
  ]

  // Four schools, and two pupils in each. In a real survey, choose the seed at random.
  sample = multistage.draw(schools, [Stage(4), Stage(2)], 42)
  for record in sample.records {
    Console.print("{record.path().join(", ")}: chance {record.chance}, weight {record.weight()}")
  }

  // Later, look up what was measured for each record.
  answers = [3.0, 5.0, 4.0, 6.0, 2.0, 3.0, 7.0, 4.0]
  books = Map.of_pairs(List.filled_by(answers.size, i => (sample.records[i].path(), answers[i])))
  estimate = sample.estimate_total(record => books.get(record.path()))
  Console.print("{estimate.total.round()} books")
  if estimate.standard_error is some(error) { Console.print("standard error {error.round()}") }
  for path in estimate.borrowed {
    Console.print("The error may be far off, since {path.join(", ")} borrowed its variance.")
  }
}
```

That prints:

```text
Ash, pupil 260: chance 1/300, weight 300
Ash, pupil 560: chance 1/300, weight 300
Elm, pupil 45: chance 1/75, weight 75
Elm, pupil 95: chance 1/75, weight 75
Fir, pupil 11: chance 1/75, weight 75
Fir, pupil 86: chance 1/75, weight 75
Bay, pupil 14: chance 1/150, weight 150
Bay, pupil 104: chance 1/150, weight 150
5175 books
standard error 759
The error may be far off, since Elm borrowed its variance.
The error may be far off, since Bay borrowed its variance.
```

A record's weight is 1 over its chance, and is how many members it stands for. For a subgroup's total, measure the records outside it as 0. demo/main.stet is a larger survey, with three stages.

Before you run a real survey:
1. **Choose the seed at random, and draw once.** Trying seeds until you like the sample makes the chances false.
2. **Shuffle a list that's sorted or has a pattern,** or the standard error can be far off (see "How far to trust a standard error").
3. **Look at `estimate.borrowed` before you quote an error.** If it lists any unit, the error can be many times too high or too low, and can even be 0. You can find and avoid that before the fieldwork (see "Lone picks").
4. **Save the sample** with `json.encode(sample)`, and read it back with `json.decode<Sample>(text)`. Any edit to your lists changes what the seed picks.
5. **Read a hierarchy with `json.decode_strict<List<Unit>>`,** since `json.decode` silently skips a misspelled `size`, `stratum` or `always_taken`.

## Adjusting for those who didn't answer
An estimate is refused if a measurement is missing or isn't finite, so if some didn't answer, adjust the sample first. You give each record an outcome and a **class**, and those who answered stand in for the missing in their class, across strata and groups. Their weights are multiplied by the class's **factor**. A record that doesn't belong in the survey is out of scope, and passes on no weight.

Adjusting `:by_count` treats all members alike. Adjusting `:by_size` goes by each member's own size, so that a missing giant isn't replaced by one small firm.

```stet
import survey/multistage { Outcome, Response, Stage, Unit }

fn main() {
  staff = [400, 30, 80, 20, 60, 50, 10, 40, 70, 40]
  firms = List.filled_by(staff.size, i => Unit { name: "firm {i + 1}", size: staff[i] })
  sample = multistage.draw(firms, [Stage(6)], 43)

  // Firm 3 never answered, and firm 8 has closed.
  sales = Map<Text, F64>.of_pairs([
    ("firm 1", 900.0),
    ("firm 2", 45.0),
    ("firm 5", 150.0),
    ("firm 9", 140.0),
  ])
  adjustment = sample.adjust(record => {
    outcome: Outcome = if sales.has(record.name()) {
      :answered
    } else if record.name() == "firm 8" {
      :out_of_scope
    } else {
      :missing
    }

    Response { outcome, class: "shops" }
  }, :by_size)

  for class in adjustment.classes {
    Console.print("{class.name}: {class.missing} missing, factor {class.factor}")
  }

  for respondent in adjustment.respondents {
    record = respondent.record
    Console.print("{record.name()}: weight {record.weight()}, now {respondent.adjusted_weight()}")
  }

  // One adjustment serves for any number of totals.
  estimate = adjustment.estimate_total(record => sales.get(record.name()))
  Console.print("sales of {estimate.total.round()}")
  if estimate.standard_error is some(error) { Console.print("standard error {error.round()}") }
  for path in estimate.borrowed {
    Console.print("The error may be far off, since {path.join(", ")} borrowed its variance.")
  }
}
```

That prints:

```text
shops: 1 missing, factor 9/8
firm 1: weight 1, now 9/8
firm 2: weight 8/3, now 3
firm 5: weight 4/3, now 3/2
firm 9: weight 8/7, now 9/7
sales of 1553
standard error 112
```

A class with anyone missing needs two who answered. Otherwise `adjust` fails, and names every such class so that you can merge it with another.

- **An adjusted total is only roughly unbiased, and only if the missing are like those who answered in their class.** The standard error doesn't show that bias.
- **A unit that's marked as always taken stands in for the missing in its class, like any other that answers.** If it's unusual, give it a class of its own. With four small firms missing, one marked firm that measures 10,000 raised a true total of 11,200 to 13,644.
- **The error can be too low if whole groups refuse,** since it takes each record to go missing by itself. The warnings under "How far to trust a standard error" apply too.
- **If a giant is missing, the error can be many times too low, even 0.** So by size, `borrowed` also lists a missing record if fewer than two who answered in its class have at least half its unadjusted weight times size. Nothing is listed if there's no error, and adjusting by count gives no such warning.
- **By size, a class's sizes must be on one scale,** even if its members come from several lists.
- **Exact factors and adjusted weights can have many thousands of digits,** and such weights are slow to work out. So show a factor with `to_float()`, and list the weights with `adjusted_weight_float()`. Each of those weights is within one part in 10^12 of the exact one, or is infinity if that's too large for a float.

## How it samples
1. A list's sample is shared among its strata in proportion to their total sizes. Each gets at least the places that it needs, which is the stage's minimum or one more than it has marked units, whichever is more, but never more than all its units. A list that's shorter than the sample size is taken whole.
2. In a stratum, each marked unit takes a place, and the others share the rest with chances in proportion to size. A unit whose chance would reach 1 is **certain**, and the others' chances are worked out again, until none is too large.
3. In each stratum, units are picked at even steps from a random start, in the order that you listed them.
4. The next stage does the same in each unit that was picked.

**A certain giant wins places for its stratum's small units,** since its whole size counts toward the stratum's share. Say that the north and the south each have 100 firms of size 10, and the north also has one of size 50,000. Picking 51 takes the giant, 49 small northern firms and just one southern firm. Give the giant a stratum of its own, and the others get 25 each.

A draw is refused if it has no stages, or a sample size or minimum below 1. It's also refused if a list that a stage could pick from is empty, repeats a name, has a size below 1, has sizes that overflow an Int, or has strata that need more places than the sample size. Every such list is checked, so the seed makes no difference.

### Units that are always taken
To have a unit in the sample however small it is, **mark** it, as in `Unit { name: "C", size: 5, always_taken: true }`. That works at any stage.
- **A marked unit is only certain once its group has been picked.** Marking a school marks neither its district nor its pupils. To be sure of the school, mark its district too.
- **A stratum needs a place for each marked unit, and one more if it has any others,** which would otherwise have no chance. Extra places come from the other strata. If the sample size can't cover them, the refusal says how many the list needs.
- A marked unit counts toward its stratum's minimum, and its size counts toward the stratum's share. Estimating, adjusting and saving treat it like any other certain unit, and its record doesn't show the mark.
- If it leaves its stratum just one uncertain pick, the standard error can be far off (see "Lone picks").

### Seeds
The same units, stages and seed give the same sample. One seed can serve a whole study, as when you shuffle a list, draw schools now and draw their pupils later. Draws with one seed are independent if they differ in their stages, or in the name, stratum, size or order of any unit that a stage could pick.
- **Identical draws need different seeds,** or their chances are false when taken together. That happens if you pick from two schools in separate draws, and each lists just pupils 1 to 30. Marks, and lists below the last stage, don't count as differences.
- **Editing one list changes the sample of every list in the draw,** even if you only mend the spelling of a unit that wasn't picked.
- **`draw_with` uses your own random numbers as they are,** so they mustn't repeat numbers that ordered or chose the units.

## Saving
A sample's JSON has its records and a checksum. Reading it fails if a record was deleted, added or moved, or if a name, stratum, size or chance was changed. Spacing, escapes and the order of keys make no difference.
- **The checksum guards against accidents, and doesn't stop a forger,** who can work out a new one.
- **Only JSON has the checksum.** A sample that you save in another format, inside a type of your own, has none.
- **An adjustment isn't saved,** so save the sample and adjust it again. A factor or a weight in a type of your own reads back exactly, from JSON or bytes. Save the `Fraction` itself, since JSON refuses a bare `numerator` of over 5,000 digits.
- **A stranger's file can stall or stop its reader,** so limit the size of one that you don't trust. Neither a fraction's length nor the number of stages has a limit. The time to read a fraction or a record grows with the square of its length, to about 8 seconds for a fraction of 2 MB, and estimating from more than about 400,000 stages runs out of stack.

## How far to trust a standard error
A standard error is approximate. A census without gaps has an error of 0, and there may be none at all if the first stage picked just one unit. **In three cases it can be many times too low or too high,** with no limit either way, and the estimate only warns you of the last. The total stays unbiased in all three. REFERENCE.md has figures for each.

**The list is in a telling order.** Each list is treated as being in random order. If it's sorted by something related to the measurement, the error is usually too high. If it has a pattern that repeats in step with the picks, the error is too low, and can be 0. Shuffling the list avoids both:

```stet
var rng = random.new(seed)
rng.shuffle(edit schools)
sample = multistage.draw(schools, [Stage(4), Stage(2)], seed)
```

**Some units are nearly certain.** That's usually harmless. But if they measure much more or less for their size than the rest, the error is too high when only one or two other units are picked, or when they're groups whose own samples give no error. Giving them a stratum of their own avoids that, so long as the design then borrows no variance.

**The sample has a lone pick.** The next section is about those.

## Lone picks
A **lone pick** is the only pick in its stratum whose chance is below 1, at any stage. It has nothing of its own kind to be compared with, so it **borrows** its variance. That is, it's taken to vary as much, for its size, as all the picks in its list do, including the certain ones. A certain group borrows in the same way if its own sample gives no error, as when it has one pick.

`estimate.borrowed` lists the path of each unit whose borrowed variance counts in the error, along with any missing giants. Each is there once, in the hierarchy's order, with a group before its parts. The list is empty if there's no error.

A borrowed error is too low if the list's other picks are all certain and measure about as much for their size, or if the lone pick's stratum varies more than the others. **It can even be 0,** as if from a census. It's too high if the list's picks differ greatly for their size, and was 600 times the real one beside a small marked firm that measured a lot. It's also too high if strata or certain groups have one pick each, and their means differ. A lone pick matters most at the first stage, or inside a certain group.

### Finding them before the fieldwork
What's borrowed doesn't depend on the measurements, so estimate from zeros:

```stet
check = sample.estimate_total(_ => 0.0)
for path in check.borrowed { Console.print("{path.join(", ")} will borrow its variance.") }
if check.standard_error is none { Console.print("There will be no standard error.") }
```

That leaves out a lone pick that's the only pick in its list, and anything below that one, since the stage above accounts for them, or else there's no error. It can't foresee a missing giant. Mend what it finds by changing the design, and never by trying other seeds.

### Avoiding them
A stratum has no lone pick if all its units are marked, or if it has two or more places and no certain unit. To get there, put the list in its final order, and then:
1. Set the stage's `minimum_per_stratum` to 2 or more. Whenever a draw is refused as too small, raise the sample size to what it asks for.
2. Draw from the list, and see which units have a chance of 1. **Mark them all, and move them to a stratum that has only marked units.** A stratum of their own isn't enough, since unmarked large units can lose their certainty there.
3. Repeat step 2 until it finds no more, since taking some units out can make others certain.

That works for any list, but it has two limits:
- **It can need a larger sample,** with a place for each marked unit and two for each other stratum. If you can't afford that, merge strata and start again, or accept a lone pick.
- **It covers one list, at one sample size.** Do it for every list of every stage, by drawing from that list alone with its stage, and then no variance is borrowed. Do it again if you change a list or its stage. Even a shuffle can move a place between strata that tie for it.

## Earlier versions
**Their saved samples still open, but have no checksum.** Such a file is a bare list of records, and is only refused if it's malformed, repeats a record, splits a group's records or disagrees with itself about a group. Save it again to give it a checksum.

**Their seeds gave other samples,** since they took their starts from the seed alone. To repeat one of those draws, pass its units, stages and seed as below. Don't use this for new draws, since two that share a seed aren't independent.

```stet
import random
import xxh

var rng = random.new(xxh.xxh64("multistage draw {seed}"))
sample = multistage.draw_with(units, stages, n => rng.below(n))
```

## What's proved
**Drawing.** These hold for `draw` and `draw_with`, whatever the seed or the random starts. The claims are in multistage.stet and src/rules.stet.
- **No member is in a sample twice,** even in one that's read from JSON. A member is known by its path, so someone who's listed in two groups counts as two members.
- **Each record's steps match the hierarchy,** in the name, stratum and size of the member and of each group above it.
- **A step's chance is exact.** Of all the starts that its stratum could have had, it's the fraction that pick that unit.
- **A record's chance is exactly the product of its stage chances,** and its weight is exactly 1 over that.
- **Each list that's reached gives exactly the sample size,** or all its units if it's shorter. In each stratum they're the units that a single start picks.
- **A marked unit is picked every time that its list is reached,** and its step's chance is 1.
- **A design is refused exactly when it has one of the faults under "How it samples".**

**Within a list.** The claims are in src/plan.stet and src/stage.stet.
- **Every stratum gets the places that it needs,** and together they get the whole sample.
- **Every unit has some chance, and none is above 1.** In a stratum, the chances add up to its places, and are in proportion to size except for the units that are marked or too large. Working them out can't overflow.
- **Each stratum asks for a start of its own,** and its picks follow that start.

**Adjusting.** These hold whenever `adjust` returns an adjustment. The claims are in src/adjustment.stet and src/factor.stet.
- **No weight is lost or invented.** A class's factor, times the weight of those who answered, is exactly the weight of its answered and missing. By size, each weight there is multiplied by its member's size. Each adjusted weight is exactly the record's weight times its own class's factor.
- **No chance is changed, and no weight is lowered.** The respondents are just the records that answered, in order and as they were drawn.
- **Every record's class is listed,** with the right counts, and one with nobody missing has a factor of 1.

The check that `adjust` makes is proved to fail exactly when a class has someone missing and fewer than two who answered. That `adjust` refuses just then, and uses the outcomes and classes that you gave, is only tested.

The proofs cover one draw at a time, and don't cover the randomness. A reported chance is the real one only if every start is equally likely, whatever came before it. The proofs don't rule out a panic, and they take the claims of Stet's own libraries as given.

Two rules are checked on every call, and a panic follows if either fails. A start has to be within its range, and reducing a fraction has to leave no remainder. The proofs that chances, factors and adjusted weights are exact rest on the second.

## What's only tested
`stet test --scripts` runs the tests. Each subject below has a folder in tests/, and the scripts in test/ time large inputs and run the two programs on this page.
- **Drawing.** Small surveys of up to four stages are drawn in every possible way, to check that each reported chance is the real one. A slow model checks that the strata's shares are in proportion to size, and that records are in the hierarchy's order. Other tests cover what a `DesignError` says, that your own starts are used unchanged, and that a draw doesn't panic at the limits of its sizes, stages and starts.
- **Seeds.** The tests check that a seed's starts are even, and that they're unrelated to those of a different draw or of the standard generator. For 500 seeds, they check that each keeps its sample, and that an earlier version's draw can be repeated.
- **Estimating.** Nothing about totals or standard errors is proved. Over every possible draw of small surveys, the totals average to the true one. Errors are compared with textbook formulas, a slow model and the real spread of 2,000 draws, and what's borrowed is compared with that model. The tests also cover refused measurements, work out each ratio in REFERENCE.md, and try the advice on lone picks on 2,000 uneven lists.
- **Adjusting.** Adjusted totals, their errors and the missing giants are compared with a slow model and with cases worked by hand, and the totals and errors with the real spread of 300 surveys. If everyone answered, the estimate is exactly the sample's own. The tests also cover the weights' floats, the order of the questions and classes, and which classes a refusal names.
- **Saving.** The tests check that samples, hierarchies and earlier versions' files read back, that edited samples are refused, and that fractions of over 100,000 digits read back. A fraction's text, its float and its being in lowest terms are only tested too.
- **Speed.** Each of these takes about a second or less: drawing from a million members, adjusting 10,000 records whose weights all differ and estimating from them, listing the adjusted weights of 200,000 records as floats, and saving their factor and reading it back. The time to adjust grows with the square of the factor's length, to about 3 seconds for 10,000 records from four stages whose sizes have 14 digits.
