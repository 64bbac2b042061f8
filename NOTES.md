# Notes

## Open questions about the spec
- **What's an ordinary network, in rule 5?** We take it to be one of up to a few hundred steps, with trips that the Learner suggests or that are picked at random. Hand-picked paths that only just fix the other totals multiply the rounding past 0.01, as README.md says. Their exact fit can put other paths far beyond 1e14, where an F64 can't hold a hundredth.

## Rules that must always hold
1. Every suggestion is a connected path from start to finish that avoids closed steps.
2. I get a suggestion whenever there is such a path.
3. Outside exploration, every open path has an estimate, and none is lower than that of the one I'm given.
4. The exploring set spans every open path, and never holds more paths than the graph has steps.
5. Estimates are the least-squares fit of all that I've reported, and no total that's accepted lets rounding spoil the others. On an ordinary network, one total at the limit leaves every estimate within 0.01 of the exact fit.
6. Steps are listed together exactly when they were on the same trips.
7. A call that's refused changes nothing.
8. An exploring suggestion is in the exploring set, and either lacks `min_trips` of evidence or is a revisit that's due.
9. Closing and reopening steps never lowers `min_trips`, ends the revisits or starts their count again.
10. A total is accepted just when it's a number within ±1e12 and its path is a path.
11. A path that my reports say too little about gets no estimate, by the margins that README.md gives, however many trips I've reported.

## Other rules
- Costs are taken to be steady, so an old trip counts as much as a new one.
- `report` takes every total as a real one, including a timeout. A trip that's never reported teaches nothing.
- Two choices that no trips compare, such as gateways that have never shared a backend, aren't listed as inseparable.
- A step that's on no path from start to finish is accepted, and never suggested. A cycle is refused even if no trip could reach it, and so is a start that's also the finish.
- A trip may be reported after one of its steps has closed, and `estimate` answers for closed paths too.
- An open path that's on the very edge of being spanned may gain an estimate when `next_path` finds that exploration is over, and lose it from a `close` or `reopen` until it finds that again.
- Revisits are counted by suggestions, and not by reports. The round is the number of revisits so far divided by the size of the current set, so it can move either way when the set changes.
- Closing or reopening one step can pick a wholly new exploring set, and each of its paths may need new trips, even if it has an estimate.
- Closing a closed step or reopening an open one does nothing. Closing the last open path is allowed.
- The steps that no trip has taken have no fitted cost, and are listed as one inseparable group if there are several.
- Where many step costs fit equally well, `step_costs` gives those with the least sum of squares, so inseparable steps share their cost evenly.
- `step_costs` and each inseparable group list steps in the order of travel, and not in the order that they were given.
- Among paths with the same estimated total, any one may be suggested. The same calls always get the same one.
