# multistage
A Stet package that selects groups, then subgroups, then members from a nested list. Every chosen record gets its exact inclusion chance, and a weight for estimating totals.
