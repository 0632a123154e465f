# Notes

## Open questions about the spec
- **Should a sample that's saved in a format other than JSON have a checksum too?** "Saved" is taken to mean JSON, the only way that the package offers. A caller can also put a sample in a type of their own and save that as bytes. That's unchanged and unchecked, since giving it the new form would stop their old files from opening.

## Rules that must always hold
1. No unit is picked twice.
2. The chance that's reported for a record is its real chance of being picked, even if I used the same seed to shuffle the list, and is exactly the product of its stage chances.
3. Everybody has some chance, and no chance is above 1. A unit that's too large is taken with certainty, and the others in its stratum have chances in proportion to their sizes.
4. I get as many units as I asked for from each list, or all of them if there are fewer.
5. Averaged over every possible sample, the estimated total is the true total.
6. A list or a measurement that would spoil the estimate is refused, and whether a list is refused doesn't depend on luck.
7. A newly saved sample reads back exactly as it was drawn, or is refused. One that an earlier version saved still opens.
8. An error that rests on borrowed variance always says where.

## Other rules
- A later stage's sample size is for each chosen group, so 4, 2 and 5 mean four districts, two schools in each, and five pupils in each school.
- Every stratum gets at least one unit, however small it is.
- A list that's shorter than its sample size is taken whole, and the shortfall isn't made up elsewhere.
- A size of 0 is refused, and so is an empty group that a stage would pick from.
- The number of stages has no limit.
- A lone pick still gets an error, from the variance that it borrows. It's listed even if that variance comes to 0.
- A chance very near 1 never causes an estimate to be refused.
- A stratum belongs to its list, so the same label in two lists names two strata.
- Shares are rounded by Webster's method, and a tie goes to the stratum that's listed first. A stratum that's full passes the rest of its share to the others.
- Units are selected in the order given, and each stratum has a random start of its own.
- A seed keeps giving the same sample from one version to the next, so the way that `draw` scrambles it mustn't change.
- The sizes in one list have to add up to no more than the largest Int.
- An estimate whose total or variance overflows a float is refused.
- A saved sample is refused if it repeats a record, splits a group's records or disagrees with itself about a group.
- A saved chance that's respelled, such as 2/4 for 1/2, is no edit, since it reads back the same.
