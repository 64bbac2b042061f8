# Reviews

## 2027-01-09, at 3f62abe
One bug, which is small in size: the bound on rounding also fails on the Learner's own trips.

**Tried,** through a caller that isn't committed:
- About 6,000 small random networks and a million calls, against a separate model in exact fractions. They mixed ties, negative totals, late reports, refused reports, failures, closing and batch sizes from 1. Everything matched.
- 500 networks of up to 200 steps with known costs, closed and reopened often. Each best path that was checked was the true best.
- One total at the limit among the Learner's own trips, on about 1,300 networks of up to 300 steps.
- Cycles, empty and repeated names, the largest options, and times on up to 2,000 steps.

### Bug: one total at the limit moves an estimate more than 0.01, on trips that the Learner suggests
README.md and rule 5 in NOTES.md promise 0.01 for such trips on up to a few hundred steps, and README.md says that the most measured on 300 steps is 0.002. The open question in NOTES.md only excepts random trips. In both cases below, a float has digits to spare for the right answer.

Use the default options, and 100 stages of three choices. For i from 0 to 99, and within that j from 0 to 2, the step `i:j` goes from `pi` to `p(i+1)`. A path's true total is 100 plus the sum of its j's. Run 202 trips, each a `next_path` and then a `report` of its true total, except as follows. The right answers are the least-squares fit in exact fractions.

| Input | Estimate of | Right answer | It gave |
|-|-|-:|-:|
| Report 1e12 for trip 2. | The path that takes `i:2` in every stage | -249,999,999,674.75 | -249,999,999,674.76276 |
| Report 1e12 for trip 1. Before trips 3, 6, 9 and so on, reopen the step that was closed last, and close the next of `0:0`, `7:0`, `14:0`, …, counting stages modulo 100. | Trip 126's path, which was reported at 201 | 201 | 200.986572265625 |

In the second case the worst path that I found is off by 0.1. With the same closing, 30 stages and 62 trips, it's off by 0.016.

### Known gaps that could hurt, for the owner to decide
README.md or NOTES.md names each of these. "Three stages" is the network of the ticket's cases 6 and 7.
- **Random trips break the same bound by far more.** With 61 of them on 30 stages of three choices, and one total of 1e12, 35 runs in 50 missed 0.01, the worst by 51.
- **One step going down can stall a long network for minutes.** On 400 stages of five choices, the Learner spent 13 minutes, over about 600 trips, before only that step of the best path was resting. It took 56 s on 200 stages of five, and 0.2 s on 100 stages of three.
- **Two steps that only fail together keep being suggested.** On three stages, with the best gateway and the best relay as the pair, 33% of 20,000 trips failed, or 48% with reports 100 suggestions late. A best relay that failed half the time failed 22% of all trips.
- **A batch size that's too small is accepted without warning.** On three stages, sizes of 1 and 3 explored on every trip, 4 on 88% and 7 on 51%.
- **Overlapping trips need a larger batch than README.md's advice gives.** On three stages, its "20 times" is 140. That explored on 4% of trips with prompt reports, 11% with 10 trips under way, and 63% with 100.
- **A failure that's never reported is suggested again and again.** With one relay of three stages down, it got 994 of the first 1,000 trips.
