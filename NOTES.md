# Notes

## Rules that must always hold
A path is *open* if it has no closed step, and *usable* if it has no resting step either. A total is *remembered* from when it's accepted until its batch is forgotten.

1. I get a suggestion whenever there's an open path, whatever has failed. It's a connected path from start to finish that avoids closed steps, and only a retry takes a resting step.
2. Outside exploration, every usable path has an estimate, and none is lower than that of the one I'm given.
3. The exploring set spans every usable path, and never holds more paths than the graph has steps.
4. An exploring suggestion that isn't a retry is in that set, and either lacks `min_trips` of evidence or is a revisit that's due. Nothing lowers `min_trips`, ends the revisits or restarts their count, and a retry doesn't advance it.
5. What's learned comes from the remembered totals alone, so a failure or a forgotten total has no effect on it. Estimates are their least-squares fit, in which each counts as much as any other. A path that they say too little about gets no estimate, by README.md's margins, however many trips I've reported. Steps are listed together exactly when they were on the same remembered trips.
6. No total that's accepted lets rounding spoil the others, beyond the bounds and exceptions under "Rounding" in README.md.
7. With no batch size, nothing is forgotten. With a size of n, accepted totals are counted off in batches of n, and the one that fills a batch forgets the batch before it. So my latest n totals always count.
8. A failure is accepted just when its path is a path, and a total just when it's also a number within ±1e12. A call that's refused changes nothing.
9. Only I close and reopen steps. Neither that nor forgetting changes any strikes, rests or waits.
10. A step's first retry, and at least every second one after that, is *careful*: it takes as few other resting steps as it can. Yet while the step keeps resting, no open path through it goes untried for good, whatever else rests.
11. While I report every trip and some open path keeps working, I'm never left on failing paths for good. While no path is usable, at least one retry in every four takes the path of my latest accepted total, if that's open, and with n open paths, any 4n of these retries take them all.
12. The same calls always get the same answers.
13. Memory and the time for a trip don't grow with the number of trips, or with the batch size.

## Other rules
**The network**
- A step that's on no path from start to finish is accepted, and never suggested. A cycle is refused even if no trip could reach it, and so is a start that's also the finish.
- Closing a closed step or reopening an open one does nothing. Closing the last open path is allowed.
- A closed path can still be reported and estimated. Its steps get strikes like any other, and one that's resting still explains a failure.

**Exploring**
- Among paths with the same estimated total, any one may be suggested.
- Revisits are counted by suggestions, and not by reports. The round is the number of revisits so far divided by the size of the current set, so it can move either way when the set changes.
- A change to one step can pick a wholly new exploring set. Each of its paths may need new trips, even if it has an estimate.
- After forgetting, paths that were waiting to be explored keep their turns, ahead of those that it leaves short of evidence.

**Failures**
- Reports count in the order that they arrive, so a late total ends a rest that began after its trip did. A trip that's never reported teaches nothing, and gives no strike.
- A wait is counted in suggestions, retries included, since the rest began or since the step's last retry. A `next_path` that returns none isn't a suggestion.
- A retry counts as just one step's, even if it takes other resting steps. One that's made because no path is usable counts as no step's.
- Only a step's 10th, 12th, 14th and later even retries are *free*, and may take any open path through it. With the default waits, the first of them comes about 780 suggestions into its rest.
- The count of one retry in four carries on from one outage to the next, so an outage's first retry needn't take the latest total's path.

**What's learned**
- A usable path that's on the very edge of being spanned may gain an estimate when `next_path` finds that exploration is over. It may lose it after forgetting or a change to the usable steps, until `next_path` finds that again.
- Where many step costs fit equally well, `step_costs` gives those with the least sum of squares, so inseparable steps share their cost evenly.
- The steps that no remembered trip has taken are listed as one inseparable group, if there are several. Two choices that no trips compare, such as gateways that have never shared a backend, aren't listed as inseparable.
- `step_costs` and each inseparable group list steps in the order of travel, and not in the order that they were given.
