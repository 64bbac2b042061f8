# Notes

## Open questions about the spec
- Is it all right that 0.01 has an exception on three stages of three choices? It's meant to hold whatever the trips, but **rare ones put an estimate off by up to 0.015,** on paths with under a tenth of a trip's evidence. The last test in tests/exact.tests has such trips. A million runs of random trips stayed within 0.006. Only a more exact fit would mend it, and that would change the answers of programs that report no failures, so the fit stays as it is.
- Is it all right that rule 5's bound also grows as an estimate's evidence shrinks? The size of the network and of the estimates aren't enough: on ten stages, random trips have put an estimate off by 14 while none was beyond 2e12. A bound without evidence would have to allow for that on every path.

## Rules that must always hold
A path is *open* if it has no closed step, and *usable* if it has no resting step either. A total is *remembered* from when it's accepted until its batch is forgotten.

1. Every suggestion is a connected path from start to finish that avoids closed steps. Only a retry takes a resting step.
2. I get a suggestion whenever there is an open path, whatever has failed.
3. Outside exploration, every usable path has an estimate, and none is lower than that of the one I'm given.
4. The exploring set spans every usable path, and never holds more paths than the graph has steps.
5. Estimates are the least-squares fit of the remembered totals, each counting as much as any other, and no total that's accepted lets rounding spoil the others. With one total as large as the limit, an estimate is within 0.05 × (1 + S / 1e12) / √e of the exact fit. S is the sum of the fitted step costs, ignoring signs, and e is the estimate's evidence, or 1 if it has more. That covers up to a few hundred steps, with trips that the Learner suggests or that are picked at random. On README.md's network, and on three stages of three choices, it's within 0.01 whatever the trips, but for the exception above. Paths that I pick myself on a very long network can be off by as much as the noise, even with ordinary totals.
6. Steps are listed together exactly when they were on the same trips with remembered totals.
7. A call that's refused changes nothing.
8. An exploring suggestion that isn't a retry is in the exploring set, and either lacks `min_trips` of evidence or is a revisit that's due.
9. Closing, reopening, resting and forgetting never lower `min_trips`, end the revisits or start their count again. A retry neither advances nor restarts that count.
10. A total is accepted just when it's a number within ±1e12 and its path is a path. A failure is accepted just when its path is a path.
11. A path that the remembered totals say too little about gets no estimate, by the margins that README.md gives, however many trips I've reported.
12. Failures never change what was learned from totals.
13. While I report every trip and some open path keeps working, I'm never left on failing paths for good. While no path is usable, at least one retry in every four takes the path of my latest accepted total, if that's open, and with n open paths, any 4n of these retries take them all.
14. Closing and reopening change no strikes, rests or waits, and the end of a rest never reopens a step that I closed.
15. The same calls always get the same answers.
16. With no batch size, nothing is forgotten. With a size of n, accepted totals are counted off in batches of n, and the one that fills a batch forgets the batch before it. So my latest n totals always count.
17. Once it's forgotten, a total has no effect on any estimated total, evidence or step cost, however large it was.
18. Forgetting changes no strikes, rests or waits, and opens or closes no step.
19. Memory and the time for a trip don't grow with the number of trips, or with the batch size.
20. A step's first retry, and at least every second one after that, takes as few other resting steps as it can.
21. While a step keeps resting, no open path through it goes untried for good, whatever else rests.

## Other rules
- `report` takes every total as a real one, including a timeout. A trip that's never reported teaches nothing, and gives no strike.
- A closed step gets strikes like any other, and one that's resting still explains a failure.
- Reports count in the order that they arrive, so a late total ends a rest that began after its trip did.
- A wait is counted in suggestions, retries included, since the rest began or since the step's last retry. A `next_path` that returns none isn't a suggestion.
- A retry that's due comes before any other exploring.
- Only a step's 10th, 12th, 14th and later even retries may take more resting steps than they have to. With the default waits, the first of them comes about 780 suggestions into its rest.
- A retry for one step changes no other step's wait, even if it takes that step too.
- A retry that's made because no path is usable isn't any step's first or last retry. The count of one in four carries on from one outage to the next, so an outage's first retry needn't take the latest total's path.
- Two choices that no trips compare, such as gateways that have never shared a backend, aren't listed as inseparable.
- A step that's on no path from start to finish is accepted, and never suggested. A cycle is refused even if no trip could reach it, and so is a start that's also the finish.
- A trip may be reported after one of its steps has closed, and `estimate` answers for closed paths too.
- A usable path that's on the very edge of being spanned may gain an estimate when `next_path` finds that exploration is over, and lose it from a change to which steps are closed or resting, or from forgetting, until it finds that again.
- Revisits are counted by suggestions, and not by reports. The round is the number of revisits so far divided by the size of the current set, so it can move either way when the set changes.
- Closing or reopening one step can pick a wholly new exploring set, and so can the start or end of a rest. Each of its paths may need new trips, even if it has an estimate. The set stays as it is if the step is still closed or still resting.
- Forgetting keeps the exploring set. Paths that were waiting to be explored keep their turns, ahead of those that it leaves short of evidence.
- Closing a closed step or reopening an open one does nothing. Closing the last open path is allowed.
- The steps that no trip with a remembered total has taken have no fitted cost, and are listed as one inseparable group if there are several.
- Where many step costs fit equally well, `step_costs` gives those with the least sum of squares, so inseparable steps share their cost evenly.
- `step_costs` and each inseparable group list steps in the order of travel, and not in the order that they were given.
- Among paths with the same estimated total, any one may be suggested. The same calls always get the same one.
