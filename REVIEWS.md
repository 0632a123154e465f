# Reviews

## 2027-01-07, at c08cd5f
One bug was found.

### What was tried
- 12,000 random designs of up to three stages, with marks, minimums, ties, odd text and sizes up to 10^18, against a separate model in exact fractions. The refusals, chances, saved samples and adjusted weights agreed. So did the estimates, except in 313 designs, each with a size above 10^9 and a chance within 10^-8 of 1. Those weren't counted as a bug.
- Malformed and deeply nested hierarchies, saved samples that were cut short, doubled or nested, and README.md's first example from another project.
- Lists of a million, with many strata, marks and classes. Drawing, saving, reading and estimating each took about a second or less.
- Each gap that README.md and NOTES.md name. Those that could hurt a user are below.

### Bug: two draws with one seed give false chances and a biased total
A surveyor picks schools, gets their pupil lists, and then picks pupils, with one seed for the whole study.

**Input.** For each seed from 0 to 9,999, call `draw` with `[Stage(1)]` on equal schools A and B. With the same seed, call it on that school's equal pupils, which are A1 and A2, or B1 and B2. A2 measures 100, and the others 10. Weight the pupil by the product of the two weights.

**Right answer.** Each draw reports a chance of 1/2, so each pupil should come up in a quarter of the seeds, and the totals should average 130. They do (129.2) if the second seed is 1,000,000 higher. Rule 2 in NOTES.md says that a reported chance is the real one. README.md says that's so even if the seed "in the standard generator, also ordered or chose the units", and the ticket in 5f308dc calls one seed for a whole study ordinary practice. Neither the Calls table nor `draw`'s comment makes an exception for units that an earlier `draw` chose.

**What it did.** It picked A1 4,913 times and B2 5,087 times, and never A2 or B1. Every total was 40, with no warning. Subsampling is the same: picking 10 of the equal units 0 to 99, and then 1 of those, only ever gave 0, 11, 22 and so on to 99.

NOTES.md also promises that a seed keeps its sample from one version to the next, so the owner may have to choose between the two rules.

### For the owner to decide
These follow the tickets or are documented, but could hurt a user. "The small firms" are sixty of size 10.
1. **An adjusted error can be 0 when a giant is missing.** Pick 22 from the small firms, measuring 20, and two of size 5,000, measuring 10,000 and 15,000. With the last one missing, adjusting by size gives 21,200 with an error of 0 and nothing borrowed. The true total is 26,200.
2. **A marked firm that answers stands in for the missing in its class.** Pick 21 from the small firms, measuring 20, and a marked one of size 10 that measures 10,000. With four small ones missing from the one class, the total is 13,644 for a true 11,200. README.md doesn't suggest giving marked units a class of their own.
3. **A marked firm inflates the error of a lone pick in any stratum.** Give that firm a stratum of its own, split the small firms, measuring 0 to 40, into strata of 29, 28 and 3, and pick 20. The error is 44 times the real one, against 1.0 for 19 picks without that firm. `borrowed` says so, but README.md's section on marking only warns of the firm's own stratum. Its figure of about 600 for that case holds.
4. **Other errors are far off, as README.md says.** With nothing in `borrowed`, the error was 0 for a pattern in step with the picks (a total of 100, for a true 450), a third of the real one when whole schools refused, and 5 times the real one beside nearly certain units. A borrowed error can be 0 too.
5. **Only the new JSON form notices an edit.** Two of four units that measure 10 should total 40. An earlier version's file with a record deleted gave 20, and a caller's bytes with each 1/2 changed to 1/9 gave 180.
6. **`json.decode` drops a misspelled mark,** such as `"alwaysTaken": true`, so the unit may be left out. Only `decode_strict` refuses it.
7. **Listing adjusted weights is slow for one large class whose weights all differ.** Calling `adjusted_weight().to_float()` for each respondent took 0.4 s for 10,000 records, 29 s for 100,000 and 95 s for 200,000. Adjusting and estimating those 200,000 took under 4 s.
8. **A saved sample with 500,000 stages** (24 MB) opens, and estimating from it stops the program.
9. **Picking one from a marked A and an unmarked B is refused,** though the ticket would allow it. That's the open question in NOTES.md. Refusing looks right, since B would have no chance.

## 2027-01-07, at 9fe5b5b
One small bug was found, in a recipe that README.md gives. The code hasn't changed since the review above, so its bug is still open.

### What was tried
This looked where the review above didn't, from a separate project that added the package.
- Errors against the real spread, for 900 shuffled designs of up to three stages, drawn 1,500 times each. No unadjusted total was biased. In the 268 that had any spread and never borrowed, the error was 0.72 to 1.13 times the real one, and 0.73 to 1.07 after adjusting for a quarter missing at random.
- 400 samples saved as JSON, and as bytes with their hierarchies, by each of 74cd88c and 9914d88. All opened, and matched today's draws from the same starts. Unmarked draws of five shapes are as quick as at 9914d88.
- Factors and adjusted weights of up to 7,700 digits, against Python's fractions. They agreed, and so did their floats. A JavaScript build printed just the same.
- Null, repeated, fractional and mistyped fields in a hierarchy, and edited samples inside a caller's optional, list and map. Each harmful one was refused.
- Lopsided samples of up to 800,000 records, such as one huge group before 300,000 tiny ones, or 300,000 lone picks. No call took a second.
- That project's `stet release` and `stet prove deps`, which passed.

### Bug: following README.md's way to avoid lone picks can create one
README.md says: "To avoid lone picks, put the units that are marked or large enough to be certain in a stratum of their own, and set `minimum_per_stratum` to 2 or more, with a sample size to match."

**Input.** Sixty small firms have a size of 10, and measure 0, 10, 20, 30 and 40 in turn. M1 and M2 are marked, have a size of 10 and measure 10,000. L1 and L2 have a size of 100 and measure 200. With `[Stage(10, 2)]` and no strata, all four of those are certain. So, as advised, give the four the stratum "big". Then shuffle, draw and estimate, for each seed from 0 to 19,999.

**Right answer.** No lone pick, since that's what the recipe is for, and so an error near the real one. With no strata, nothing is borrowed and the error is 331, for a real 330. It's the same if the marked firms have one stratum and the large ones another.

**What it did.** "big" got three places, so L1 and L2 fell from certainty to 1/2, and one of them was a lone pick in every draw. The error was 59,510 for a real 302, on a total of 21,600. Sample sizes of 11 to 13 have the lone pick too, and so does a minimum of 3. The total stays unbiased and `borrowed` names the firm, but a surveyor who trusts the recipe only sees that after the fieldwork. The shares and the error are those that the tickets ask for, so it's README.md's promise that's wrong.

### For the owner to decide
1. **A certain giant wins its stratum places that its small neighbors then get.** The north and the south each have 100 firms of size 10, measuring 0 to 40, and the north also has one of size 50,000 that measures 100,000. Picking 51 takes the giant, 49 small firms in the north and one in the south. The real error is 1,429, against 349 if the giant has a stratum of its own. The shares follow README.md, but SPEC.md's "the others' chances are recalculated" could mean across strata too.
2. **An adjusted weight can be saved and then not read back.** Pick 5,000 from firms of sizes 1 to 25,000, with every fourth missing, and adjust by count. A caller's own type that holds an adjusted weight is written as JSON or bytes with no complaint, and is refused on reading. With 4,000 from 20,000 it reads back. README.md gives the limit of 5,000 digits, but not that so ordinary a survey reaches it.
