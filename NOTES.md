# Notes

## Open questions about the spec
- **Which steps can't the totals tell apart?** We list the groups of steps that were on exactly the same reported trips. The spec could also mean every step whose own cost the totals don't fix, but that's nearly all of them: adding 5 to every gateway and taking 5 from every relay changes no total. So that's a flag beside each fitted cost.
- **When does exploration end?** One unlucky trip could hide the best path for good, so by default it only gets rarer. An option ends it once the exploring set is known.
- **Can costs change over time?** We take it that they don't. An old trip counts as much as a new one.

## Rules that must always hold
1. Every suggestion is a connected path from start to finish that avoids closed steps.
2. I get a suggestion whenever there is such a path.
3. Outside exploration, every open path has an estimate, and none is lower than that of the one I'm given.
4. The exploring set spans every open path, and never holds more paths than the graph has steps.
5. Estimates are the least-squares fit of all that I've reported, and a path that my reports say too little about gets no estimate.
6. Steps are listed together exactly when they were on the same trips.
7. A call that's refused changes nothing.
8. An exploring suggestion is in the exploring set, and either lacks `min_trips` of evidence or is a revisit that's due.
9. Closing and reopening steps never lowers `min_trips`, ends the revisits or starts their count again.

## Other rules
- A step that's on no path from start to finish is accepted, and never suggested. A cycle is refused even if no trip could reach it, and so is a start that's also the finish.
- Totals may be negative. The limit of ±1e100 only keeps the fit's sums from overflowing.
- A trip may be reported after one of its steps has closed, and `estimate` answers for closed paths too.
- An open path that's on the very edge of being spanned may gain an estimate when `next_path` finds that exploration is over, and lose it from a `close` or `reopen` until it finds that again.
- Revisits are counted by suggestions, and not by reports. The round is the number of revisits so far divided by the size of the current set, so it can move either way when the set changes.
- Closing a closed step or reopening an open one does nothing. Closing the last open path is allowed.
- The steps that no trip has taken are listed as one inseparable group, and have no fitted cost.
- Where many step costs fit equally well, `step_costs` gives those with the least sum of squares, so inseparable steps share their cost evenly.
- `step_costs` and each inseparable group list steps in the order of travel, and not in the order that they were given.
- Among paths with the same estimated total, any one may be suggested. The same calls always get the same one.
