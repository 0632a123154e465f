# Notes

## Rules that must always hold
1. No unit is picked twice.
2. The chance that's reported for a record is its real chance of being picked, and is exactly the product of its stage chances. That holds even if the same seed shuffled the list or chose the units in a different draw, since draws with one seed are independent if they differ in their stages, or in the name, stratum, size or order of any unit that a stage could pick. Marks, and lists below the last stage, are no difference.
3. Everybody has some chance, and no chance is above 1. A unit that's too large or marked as always taken is picked every time that its list is reached, and the others in its stratum have chances in proportion to their sizes.
4. I get as many units as I asked for from each list, or all of them if there are fewer.
5. Averaged over every possible sample, the estimated total is the true total, if nobody is missing.
6. A list or a measurement that would spoil the estimate is refused, and whether a list is refused doesn't depend on luck.
7. What I save reads back exactly. A newly saved sample is as it was drawn, or is refused, and a weight or a factor reads back however long it is. A sample that an earlier version saved still opens.
8. An error that rests on borrowed variance always says where. Beside an error by size, that includes every missing giant, which is a missing record for which fewer than two who answered in its class have at least half its unadjusted weight times size.
9. Adjusting loses and invents no weight. In each class, adjusted weight times x, summed over those who answered, is exactly weight times x summed over the answered and missing. Here x is 1 by count, and the member's own size by size.
10. Adjusting never changes a chance or lowers the weight of anyone who answered. If everyone answered, the weights and the estimate are exactly the unadjusted ones, whatever the classes.
11. The same starts keep giving the same sample, and a million members draw in about a second.
12. An adjusted weight's float is within one part in 10^12 of the exact weight, and listing those of 200,000 records takes a few seconds at most.

## Other rules
- If a list is shorter than its sample size, the shortfall isn't made up elsewhere.
- A list below the last stage is ignored, along with its marks and its faults.
- A stratum belongs to its list, so the same label in two lists names two strata.
- Shares are rounded by Webster's method, and a tie goes to the stratum that's listed first. A stratum that's full passes the rest of its share to the others.
- The same units, stages and seed keep giving the same sample from one version to the next, so the way that `draw` hashes them mustn't change.
- A chance very near 1 never causes an estimate to be refused.
- An estimate whose total or variance overflows a float is refused.
- A saved chance that's respelled, such as 2/4 for 1/2, is no edit, since it reads back the same.
- Two classes are the same only if their texts match byte for byte, and the empty text is a class like any other.
- The size that an adjustment goes by is the one at the record's last stage.
