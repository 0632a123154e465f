# Notes

## Open questions about the spec
- **Is a later stage's sample size for each chosen group, or for the whole survey?** It's taken to be for each group, so 4, 2 and 5 mean four districts, two schools in each, and five pupils in each school.
- **How is a sample shared among strata?** In proportion to their total sizes, but every stratum gets at least one unit, since its members would otherwise have no chance.
- **What if a group has fewer units than the sample size?** All of them are taken, and the shortfall isn't made up elsewhere, since that would make one group's chances depend on which others were chosen.
- **May a unit have a size of 0, or a group have nothing in it?** Both are refused, since either could silently leave people out of every total.
- **May the number of stages be limited?** The spec gives no limit, so there's none. But the time to read a saved record grows with the square of its length, and estimating from one of half a million stages, a file of 24 MB, runs out of stack. That only matters if samples come from strangers.

## Rules that must always hold
1. No unit is picked twice.
2. The chance that's reported for a record is its real chance of being picked, even if I used the same seed to shuffle the list, and is exactly the product of its stage chances.
3. Everybody has some chance, and no chance is above 1. A unit that's too large is taken with certainty, and the others in its stratum have chances in proportion to their sizes.
4. I get as many units as I asked for from each list, or all of them if there are fewer.
5. Averaged over every possible sample, the estimated total is the true total.
6. A list or a measurement that would spoil the estimate is refused, and whether a list is refused doesn't depend on luck.
7. A newly saved sample reads back exactly as it was drawn, or is refused. One that an earlier version saved still opens.
8. An error that rests on borrowed variance always says where.

## Other rules
- A stratum belongs to its list, so the same label in two lists names two strata.
- Shares are rounded by Webster's method, and a tie goes to the stratum that's listed first. A stratum that's full passes the rest of its share to the others.
- Units are selected in the order given, and each stratum has a random start of its own.
- A seed keeps giving the same sample from one version to the next, so the way that `draw` scrambles it mustn't change.
- The sizes in one list have to add up to no more than the largest Int.
- An estimate whose total or variance overflows a float is refused.
- A saved sample is refused if it repeats a record, splits a group's records or disagrees with itself about a group.
- A saved chance that's respelled, such as 2/4 for 1/2, is no edit, since it reads back the same.
