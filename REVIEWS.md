# Reviews

## 2027-01-09, at 3f62abe
One bug, which is small in size: the bound on rounding also fails on the Learner's own trips.

**Tried,** through a caller that isn't committed:
- About 6,000 small random networks and a million calls, against a separate model in exact fractions. They mixed ties, negative totals, late reports, refused reports, failures, closing and batch sizes from 1. Everything matched.
- 500 networks of up to 200 steps with known costs, closed and reopened often. Each best path that was checked was the true best.
- One total at the limit among the Learner's own trips, on about 1,300 networks of up to 300 steps.
- Cycles, empty and repeated names, the largest options, and times on up to 2,000 steps.

### Bug: one total at the limit moves an estimate more than 0.01, on trips that the Learner suggests
README.md and rule 5 in NOTES.md promise 0.01 for such trips on up to a few hundred steps, and README.md says that the most measured on 300 steps is 0.002. The open question in NOTES.md only excepts random trips. In both cases below, a float has digits to spare for the right answer.

Use the default options, and 100 stages of three choices. For i from 0 to 99, and within that j from 0 to 2, the step `i:j` goes from `pi` to `p(i+1)`. A path's true total is 100 plus the sum of its j's. Run 202 trips, each a `next_path` and then a `report` of its true total, except as follows. The right answers are the least-squares fit in exact fractions.

| Input | Estimate of | Right answer | It gave |
|-|-|-:|-:|
| Report 1e12 for trip 2. | The path that takes `i:2` in every stage | -249,999,999,674.75 | -249,999,999,674.76276 |
| Report 1e12 for trip 1. Before trips 3, 6, 9 and so on, reopen the step that was closed last, and close the next of `0:0`, `7:0`, `14:0`, …, counting stages modulo 100. | Trip 126's path, which was reported at 201 | 201 | 200.986572265625 |

In the second case the worst path that I found is off by 0.1. With the same closing, 30 stages and 62 trips, it's off by 0.016.

### Known gaps that could hurt, for the owner to decide
README.md or NOTES.md names each of these. "Three stages" is the network of the ticket's cases 6 and 7.
- **Random trips break the same bound by far more.** With 61 of them on 30 stages of three choices, and one total of 1e12, 35 runs in 50 missed 0.01, the worst by 51.
- **One step going down can stall a long network for minutes.** On 400 stages of five choices, the Learner spent 13 minutes, over about 600 trips, before only that step of the best path was resting. It took 56 s on 200 stages of five, and 0.2 s on 100 stages of three.
- **Two steps that only fail together keep being suggested.** On three stages, with the best gateway and the best relay as the pair, 33% of 20,000 trips failed, or 48% with reports 100 suggestions late. A best relay that failed half the time failed 22% of all trips.
- **A batch size that's too small is accepted without warning.** On three stages, sizes of 1 and 3 explored on every trip, 4 on 88% and 7 on 51%.
- **Overlapping trips need a larger batch than README.md's advice gives.** On three stages, its "20 times" is 140. That explored on 4% of trips with prompt reports, 11% with 10 trips under way, and 63% with 100.
- **A failure that's never reported is suggested again and again.** With one relay of three stages down, it got 994 of the first 1,000 trips.

## 2027-01-09, at d9413ac
One new bug: a path that works can be lost for good. The bug above is still open.

**Tried,** through callers that aren't committed, where the review above didn't look:
- 21 regular shapes of network, such as grids, ladders, meshes and hypercubes, of about 300 and 1,500 steps, in order and shuffled. The exploring set's size, the estimates and the best path all matched the known costs.
- About 1,900 networks of those shapes with up to 320 steps, mixing outages, lost trips, closing, random reports and batch sizes. None of 258,000 estimates was off by a billionth.
- Recovery from outages, with other steps still down, and with choices that only work in certain pairs.
- Time and memory over 1.7 million trips, which stayed flat, and README.md's "20 times" advice with `min_trips` up to 20, which held with prompt reports.
- Use from another project: `stet add`, README.md's example, 50 tasks sharing a Learner, a test and a release. Also the errors' messages, and the same calls in separate runs.

### Bug: steps that only work together never come back, so the best path is lost for good
README.md says in bold that a step that fails "only beside a certain other step, keeps coming back", and that you have to close it to keep it out. Here two such steps stay out for good, though the path through both works and is the cheapest. A real case is a gateway that can only reach its own region's backend.

Use README.md's network and the default options. north > old takes 40 and south > new takes 24, while north > new and south > old always fail. Each trip is a `next_path` and then a `report` or `report_failure`.

| Input | What it did |
|-|-|
| From a new Learner, run 200,000 trips. | It never suggested south > new. `south` and `new` rested from trip 8 on, and all 1,570 retries after that took a path that fails. |
| Run 1,000 trips in which all four paths work, and 1,000 as above, of which 967 take south > new. Report three failures on south > new, as for a short outage. Run 200,000 more. | It never suggested south > new again, though it still estimated it at 24. It gave north > old, at 40, as the best. |

The right answer is that south > new is tried sooner or later, and is then the best path. Closing and reopening the two steps didn't help, but reporting one total for that path by hand did. README.md also says that a retry "takes no other resting step if it can", and the program keeps that rule, so the two statements conflict here.

### More known gaps that could hurt, for the owner to decide
README.md or NOTES.md names each of these, or the rule that leads to it. Medians are of 15 runs, with the steps that are down picked at random.
- **Three stray failures can become a long outage, if other steps are down.** Put one step that every path takes before ten stages of three choices, with two down in each stage. After 10,000 trips, fail three in a row. The path that had been working still works, but a median of 28,000 trips in a row failed before it was tried again, and at worst 99,000. With just one down in each stage, the median was 98 on ten stages, and 187,000 on 30.
- **A repaired branch of two steps is slow to come back, if other steps are down.** Before ten stages of three with one down in each, it took a median of 13,000 trips, where a branch of one step took 200 at most. With 20 stages, 11 runs in 15 were still waiting after a million trips.
- **One timeout that's reported as a total can cost a million trips.** On three stages, after 1,000 trips, I reported 30,000 once for the path of 12, 24 and 35. The next million trips averaged 73, where the best path takes 66.
- **With revisits off, noise often hides the best path for good.** On three stages, with noise of 5 and the default `min_trips`, 64 runs in 200 were on a worse path after 10,000 trips. With revisits on, none was.
- **One server that's down fails trips for as long as it's down, once for each resting link.** In bench/main.stet's network of 840 steps, 7% of trips were still failing after the first 10,000.
- **A short outage stalls a wide network too.** With the bench's 2,112 steps, 100 failed trips and the 100 after them took 80 s, where 200 trips usually take 1 or 2.
- **Hand-picked trips can miss the exact fit with ordinary totals.** On 400 stages of two choices, I reported one base path, and for each stage a path that leaves it there and at random in the next 11. The exact fit gives each path its own total. With noise of 5, one was off by 8.5. Up to 100 stages, none was off by a millionth.
