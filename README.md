# routes
This Stet package finds the cheapest path through a network when you only see each trip's total cost. For example, a request may pass through a choice of gateway, relay and backend, while its sender sees only the total delay. The package also routes around steps that fail.

Paths share steps, so a few trips tell you what they all cost. Ten stages of three choices have 59,049 paths, and the totals of 21 are enough to work out the rest.

It's proved that every suggestion is a real path that avoids the steps you've closed, and that outside exploration it has the lowest estimate of any usable path. That the estimates are right is only tested. [The last section](#whats-proved-and-whats-tested) has the details.

## Getting started
Add the package to your project with `stet add DIR local/routes`, where DIR is this folder. Then save this as src/main.stet, and run it with `stet run`.

```stet
import local/routes { Learner, Step }

// Stands in for sending a request, and timing it. From the fifth trip on, `new` is down.
fn send(path: [Text], trip: Int) -> F64? {
  if trip >= 5 and path.has("new") { return none }
  (if path.has("south") { 4.0 } else { 10.0 }) + (if path.has("new") { 20.0 } else { 30.0 })
}

fn main() {
  steps = [
    Step { name: "north", from: "client", to: "hub" },
    Step { name: "south", from: "client", to: "hub" },
    Step { name: "old", from: "hub", to: "done" },
    Step { name: "new", from: "hub", to: "done" },
  ]
  var learner = Learner.new("client", "done", steps)

  for trip in 1..=13 {
    next = learner.next_path() else break  // Every path is closed.
    why = if next.is_retry { "retry" } else if next.is_exploring { "exploring" } else { "best" }
    if send(next.path, trip) is some(total) {
      learner.report(next.path, total)
      Console.print("{next.path.join(" > ")} ({why}) took {total}")
    } else {
      learner.report_failure(next.path)
      Console.print("{next.path.join(" > ")} ({why}) failed")
    }
  }

  Console.print("resting: {learner.resting_steps().join(", ")}")
}
```
```text
north > old (exploring) took 40
south > old (exploring) took 34
north > new (exploring) took 30
south > new (best) took 24
north > old (exploring) took 40
south > new (best) failed
south > old (exploring) took 34
south > new (best) failed
north > new (exploring) failed
south > old (best) took 34
north > new (retry) failed
south > old (best) took 34
south > old (exploring) took 34
resting: new
```
You describe the network as *steps*, each of which leads from one place to another. For each trip, you ask a `Learner` for a path, which is a list of steps' names, and then report how the trip went. Above, it explores three paths and works out that the fourth is best. When `new` keeps failing, it *rests* that step, and only retries it now and then.

If a cost belongs to a server, make the server a step, as above. If it belongs to the link between two servers, make the link a step, as bench/main.stet does. demo/main.stet is a longer example, with noisy delays and an outage.

## What every user should know
- **Report every trip that fails,** with `report_failure`. If you report nothing, a path that's down may soon be the only one that's suggested. Don't report your timeout as a total, since that skews the estimates.
- **Keep any penalty near your real totals.** Totals are averaged, so a large one takes a long time to wear off, unless it's forgotten. It can skew other paths too, even after you close its step.
- **Totals go from -1e12 to 1e12,** both included, because of [rounding](#rounding). Any other is refused as a `BadTotal`, and none is capped or rescaled. Pick your unit to fit, since 1e12 nanoseconds is under 17 minutes.
- **Nothing is forgotten by default,** so after many trips, a change in costs takes many more to show. If your costs change, set a [batch size](#when-costs-change).
- **Compare paths, and not steps.** Totals rarely determine one step's cost, since adding 5 to every gateway and taking 5 from every relay changes none of them. To compare two gateways, `estimate` two paths that differ only there. Their `step_costs` can only be compared if there are two such estimates.

A Learner is a plain value that does no input or output, and the same calls always get the same answers. To use one from several tasks, keep it in a shared type.

## Calls and options
A path is *open* if you've closed none of its steps. It's *usable* if none of them is resting either.

| Call | What it does |
|-|-|
| `Learner.new(start, finish, steps, options)` | Makes a Learner. It fails if two steps share a name, or there's a cycle, or no path. |
| `next_path()` | Suggests a path, or returns none if no path is open. Trips may overlap. |
| `report(path, total)` | Records a trip's total. |
| `report_failure(path)` | Records that a trip failed. |
| `close(steps)`, `reopen(steps)` | Keep steps out of suggestions, and let them back in. What was learned is kept. |
| `estimate(path)` | Returns a path's estimated total, and its *evidence*, which is how many trips' worth is behind it. It returns none if the totals so far leave that unknown. |
| `step_costs()` | Returns the fitted cost of each step that has been taken, and whether the totals determine it. |
| `inseparable_steps()` | Groups the steps that the totals can't tell apart, because they were on exactly the same trips. |
| `resting_steps()` | Lists the resting steps, closed or not, in the order of travel. |
| `exploring_set()` | Returns the paths that exploration takes. |

You may report any path from start to finish, whether or not it was suggested. Anything else is refused, and a refused call changes nothing.

The options may be left out. To set some, import `Options`, and pass a value such as `Options { batch_size: 1000 }`. Each number has to be at least 1.

| Option | Default | What it sets |
|-|-|-|
| `min_trips` | 1 | How much evidence each path of the exploring set needs. |
| `keeps_exploring` | true | Whether those paths are revisited after that. |
| `strikes_to_rest` | 3 | How many failures put a step to rest. |
| `longest_wait` | 256 | The longest wait between a resting step's retries. |
| `batch_size` | none | How soon totals are forgotten. |

## How it explores
The *exploring set* is a smallest set of usable paths of which every usable path is a weighted sum. No weight is beyond ±2, which limits how far noise is multiplied. A new set is picked only when the usable steps change.

The set's paths are suggested in turn until each has `min_trips` of evidence. After that you get the path with the lowest estimate, apart from *revisits* to the set. In the kth round of revisits, one is due after every k suggestions of the best path. So with d paths in the set, n trips include about √(2nd) revisits.

- **With revisits off, noise can hide the best path for good.** So only set `keeps_exploring: false` if your totals have little noise.
- **Each change to the usable steps restarts the turn through the set.** If a step closes or reopens before every suggestion, and no totals come in, you may get the same path every time.

## When trips fail
A failure changes nothing that was learned from totals. It gives each of its steps a *strike*, unless one of them is already resting, which explains it. A step with `strikes_to_rest` strikes rests, and counts as closed for the best path, the exploring set and estimates. A total clears its steps' strikes, and ends their rests.

Closing stays your decision. It changes no strikes, rests or waits, and the end of a rest never reopens a step.

### Retries
Only a *retry* takes a resting step. It's marked with both `is_exploring` and `is_retry`, and you report it like any other trip. Retries go on when revisits are off, and don't count toward them.

- A resting step is due for a retry after a wait of 1 suggestion. Each retry for it doubles the wait, up to `longest_wait`, whether or not you report that trip.
- A retry that's due comes before any other suggestion, but never straight after another retry. The step that's been due longest goes first. One that's on no open path is passed over, and stays due.
- A step's first retry, and at least every second one after that, is *careful*: it takes as few other resting steps as it can. The others are *free* to take any. So a repaired step may need two waits to come back when others rest too.
- While a step keeps resting, its retries sooner or later take every open path through it. That can take very long if there are many.
- If no path is usable, every suggestion is a retry, and doubles no wait. At least one in four takes the path of your latest accepted total, if that's open. With n open paths, any 4n of these retries take them all.

### What failures still cost
- **Each step that's down fails about one trip in `longest_wait`.** Where links are the steps, one dead relay failed 4%, 8% and 15% of trips on the bench's 60, 220 and 840 steps.
- **If no path is usable and the latest total's path is down too, finding one that works can be slow.** On 20 stages with a step down in each, thousands of trips in a row sometimes failed.
- **A step that fails only sometimes, or only beside a certain other step, keeps coming back,** since one total clears it. To keep it out, close it.
- **If some paths always fail though their steps work, the Learner may never settle on the best one.** Say that in the first example, `north` can only reach `old`, and `south` only `new`. Exploring the crossed paths keeps putting good steps to rest. With the default options about 3% of trips fail, and nearly all the others may take the worse path. To avoid that, give each region a place of its own, such as "north hub" and "south hub", so that the crossed choices aren't paths at all.

## When costs change
With a `batch_size`, accepted totals are counted off in batches, whatever their paths. Failures, refused reports and suggestions aren't counted. The report that fills a batch forgets the batch before it. So with a size of 1,000, the 2,000th total leaves just totals 1,001 to 2,000, and those count until the 3,000th. Every total that's *remembered* counts as much as any other.

A forgotten total leaves no trace in estimates, evidence, step costs or inseparable steps, so `estimate` may go back to none. A path of the exploring set that's left with less than `min_trips` of evidence is explored again, even with revisits off, until its totals are in. Forgetting changes no strikes, rests or waits, opens or closes no step, and keeps the count toward revisits.

A smaller size follows a change sooner, but explores more and gives noisier estimates. On three stages of three choices with noisy totals, a size of 100 found a new best path in about 150 trips, and 4% of trips explored. A size of 1,000 took 860 trips, and 1% explored.

- With a size of n, your latest n totals always count, and everything from before a change is gone within 2n. So start with half the number of trips that you can bear to spend on the wrong path.
- Make it at least **20 × (`exploring_set().size` × `min_trips` + trips under way)**. Then exploring takes up to 5% of your trips, besides revisits. For trips under way, count the most suggestions that you ask for while you wait for one total. With 7 paths in the set and 10 trips under way, the default `min_trips` gives 340.
- A size that's too small is accepted. **At half of `exploring_set().size` × `min_trips` or less, the Learner's own trips never give it enough evidence, and it explores for good.**
- If your totals are noisy, raise `min_trips` too. As revisits get rare, paths other than the best have little more evidence than that.

## Rounding
Rounding spreads a little of each total to other paths, even once its step is closed. With one total as large as the limit, and any number of ordinary ones, an estimate differs from the exact least-squares fit by at most

**0.05 × (1 + S / 1e12) / √e**

S is the sum of the `step_costs`, ignoring their signs. e is the estimate's evidence, or 1 if it has more. This general bound covers up to a few hundred steps, with trips that the Learner suggests or that are picked at random. It's measured, and not proved.

- **The bound can be large.** Trips that only just fix the totals can multiply a huge one thousands of times. On ten stages, 21 random trips gave an error of 20,000, among estimates of up to 5e15.
- **On the first example's network, and on three stages of three choices, the error is within 0.01,** whatever the trips. The one known exception is on three stages, where rare trips put a path with under a tenth of a trip's evidence off by up to 0.015.
- **Outside those cases, rounding can be far worse, even with ordinary totals.** Paths that you pick yourself can be so nearly mixes of each other that even a reported one is off by as much as the noise. On 400 stages, noise of 5 put such estimates off by up to 9. Several huge totals add their errors, and larger networks may have more.

A path is *spanned* if the remembered totals fix its total. One that misses that by less than about a millionth counts as spanned, and gets an estimate. After ten million trips that margin grows, up to a thousandth. Once the exploring set has its evidence, every usable path gets an estimate, and may add up several such differences.

## Speed
Memory, and the time for a trip, grow with the square of the number of steps, and not with the number of paths or trips. `new`, `close`, `reopen`, the first `next_path` after those two, and `step_costs` grow with its cube at worst. These times are from bench/main.stet, whose paths have four steps:

| Steps | `next_path` and `report` | `new` | `step_costs` |
|-:|-:|-:|-:|
| 60 | 5 µs | 0.3 ms | 0.1 ms |
| 220 | 17 µs | 1 ms | 2 ms |
| 840 | 0.3 ms | 15 ms | 0.2 s |
| 2,112 | 7 ms | 0.1 s | 9 s |

- Long paths make `new`, `close` and `reopen` slower. With 2,000 steps in 400 stages, each takes about 3 s.
- A report that begins or ends a rest costs as much as a `close`, including the slow `next_path` after it. One step going down can cost that once for each step of a path, since they may rest together and come back one at a time.
- A batch size, however large, doubles the memory, and makes a trip take two or three times as long. The first `next_path` after forgetting can be as slow as the first after a `close`.

## What's proved and what's tested
The proofs cover every call that returns. They share one gap: **the arithmetic of the least-squares fit is only tested.** That gives each path's estimate and evidence, and finds whether it's spanned.

**These are proved.**
- You get a suggestion just when there's an open path, and it's always an open path from start to finish. It's a retry just when it takes a resting step, and every retry is marked as exploring.
- Outside exploration, every usable path has an estimate, and none is lower than the suggestion's.
- The exploring set holds only usable paths, at least one if there are any, and never more than the graph has steps. It only changes when the usable steps do.
- Apart from retries, the Learner explores only paths of that set. It does so until it has found `min_trips` of evidence on each, to within a millionth of a trip, and after that just when a revisit is due. It checks the evidence again after forgetting, and after a change to the usable steps.
- No call changes the options. No retry, report, closing or reopening changes the count toward revisits.
- Strikes are given and cleared as described above, and in no other way. `resting_steps` lists just the steps that have enough.
- While there's a usable path, a retry comes just when a step on an open path is due and the last suggestion wasn't a retry. It takes a step that's due. While there's none, at most three retries in a row pass over the latest total's path, if that's open.
- A total changes no strikes, rests or waits but those of its own steps. Closing and reopening change none. They open and close just the steps that you name, and no other call does.
- The two reports accept just the paths and totals described above. A refused call changes nothing, and only `report` changes what's learned.
- Totals are forgotten just as described above. Estimated totals and step costs come from a fit that is, to the last bit, what a new Learner's would be after just the remembered totals.
- `estimate` answers just for the paths that the fit finds to be spanned, and for every usable path once `next_path` has found enough evidence on the whole set.
- `step_costs` lists just the steps that a remembered trip has taken. `inseparable_steps` lists two steps together just when each such trip has taken both or neither, and lists no step twice or alone.

**These are checked at run time,** with a panic if one is ever false.
- The exploring set takes every step that's on a usable path. Given that, it's proved that a step with no remembered total never counts as costing nothing. No path through it has an estimate, and exploration goes on while it's on a usable path.
- The Learner's numbering of places and steps matches your description.
- The costs that estimates are added up from are finite. Those that `step_costs` returns aren't checked.
- A step that's picked for a retry is on an open path.

**These are only tested,** mostly on random networks against a list of every path and trip.
- Estimates, evidence and step costs are the least-squares ones. A path has an estimate, and a step's cost is determined, just when the totals fix it.
- The bounds on rounding hold against a fit in exact arithmetic, on up to 300 steps, and to a million trips on the first example's network. Past a million trips, the tests of the margins add the rounding by hand.
- The exploring set spans the usable paths, with weights within ±2, and has none to spare. Its paths are explored and revisited in turn, and exploring ends if enough trips are remembered.
- A change in costs is followed as soon as described, and few trips explore at the advised batch size.
- Waits are counted and grow as described, and the step that's been due longest goes first. Its first retry and at least every second one are careful, and retries leave no open path untried for good.
- You're never left on failing paths for good, so long as you report every trip and some open path keeps working.
- `new` refuses the right networks, and `resting_steps` is in the right order.

Time, memory and the figures on what failures cost are only measured. If you're changing the package, start with NOTES.md and tests/README.md.
