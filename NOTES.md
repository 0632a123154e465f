# Notes

## Open questions about the spec
None.

## Rules that must always hold
1. No unit is picked twice.
2. The chance that's reported for a record is its real chance of being picked, even if I used the same seed to shuffle the list or a different draw with the same seed chose the units, and is exactly the product of its stage chances.
3. Everybody has some chance, and no chance is above 1. A unit that's too large or marked as always taken is taken with certainty, and the others in its stratum have chances in proportion to their sizes.
4. I get as many units as I asked for from each list, or all of them if there are fewer.
5. Averaged over every possible sample, the estimated total is the true total, if nobody is missing.
6. A list or a measurement that would spoil the estimate is refused, and whether a list is refused doesn't depend on luck.
7. A newly saved sample reads back exactly as it was drawn, or is refused. One that an earlier version saved still opens.
8. An error that rests on borrowed variance always says where.
9. Adjusting loses and invents no weight. In each class, adjusted weight times x, summed over those who answered, is exactly weight times x summed over the answered and missing. Here x is 1 by count, and the member's own size by size.
10. Adjusting never changes a chance or lowers the weight of anyone who answered.
11. If everyone answered, the weights and the estimate are exactly the unadjusted ones, whatever the classes.
12. A marked unit is picked every time that its list is reached.
13. A hierarchy with no marks gives exactly the sample that it did before there were marks, from the same starts. A million members draw in about a second.
14. Draws with one seed are independent if they differ in their stages, or in the name, stratum, size or order of any unit that a stage could pick. Marks, and lists below the last stage, are no difference.
15. A missing giant is always listed as borrowed beside an error by size. That's a missing record for which fewer than two who answered in its class have at least half its unadjusted weight times size.
16. A weight or a factor that I save reads back exactly, however long it is.
17. An adjusted weight's float is within one part in 10^12 of the exact weight, and listing those of 200,000 records takes a few seconds at most.

## Other rules
- A later stage's sample size is for each chosen group, so 4, 2 and 5 mean four districts, two schools in each, and five pupils in each school.
- Every stratum gets at least one unit, however small it is.
- A stratum with both marked and unmarked units needs one more place than it has marked ones, so picking one from a marked A and an unmarked B is refused.
- A list that's shorter than its sample size is taken whole, and the shortfall isn't made up elsewhere.
- A size of 0 is refused, even for a marked unit, and so is an empty group that a stage would pick from.
- A mark below the last stage is ignored, like the rest of that list.
- The number of stages has no limit.
- A lone pick still gets an error, from the variance that it borrows. It's listed even if that variance comes to 0.
- A chance very near 1 never causes an estimate to be refused.
- A stratum belongs to its list, so the same label in two lists names two strata.
- Shares are rounded by Webster's method, and a tie goes to the stratum that's listed first. A stratum that's full passes the rest of its share to the others.
- Units are selected in the order given, and each stratum has a random start of its own.
- The same units, stages and seed keep giving the same sample from one version to the next, so the way that `draw` hashes them mustn't change.
- The sizes in one list have to add up to no more than the largest Int.
- An estimate whose total or variance overflows a float is refused.
- A saved sample is refused if it repeats a record, splits a group's records or disagrees with itself about a group.
- A saved chance that's respelled, such as 2/4 for 1/2, is no edit, since it reads back the same.
- Only JSON has the checksum. A sample that's saved in another format, inside a caller's own type, has none.
- Two classes are the same only if their texts match byte for byte, and the empty text is a class like any other.
- A class whose records are all out of scope is still listed.
- The size that an adjustment goes by is the one at the record's last stage.
