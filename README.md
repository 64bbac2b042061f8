# routes
A Stet package that learns the cheapest path through a network of stages when only each trip's total cost is seen. A request may pass through a choice of gateway, relay and backend, while its sender sees only the total delay. Paths share steps, so a few trips say what all the paths cost: ten stages of three choices have 59,049 paths, and 21 of them fix the totals of the rest.

Add it to your project with `stet add DIR local/routes`, where DIR is this folder.

```stet
import local/routes { Learner, Step }

// Stands in for sending a request, and timing it. From the fifth trip on, `new` is down.
fn send(path: [Text], trip: Int) -> F64? {
  if trip >= 5 and path.has("new") { return none }
  (if path.has("south") { 4.0 } else { 10.0 }) + (if path.has("new") { 20.0 } else { 30.0 })
}

fn main() {
  steps = [
    Step { name: "north", from: "client", to: "hub" },
    Step { name: "south", from: "client", to: "hub" },
    Step { name: "old", from: "hub", to: "done" },
    Step { name: "new", from: "hub", to: "done" },
  ]
  var learner = Learner.new("client", "done", steps)

  for trip in 1..=13 {
    next = learner.next_path() else break  // Every path is closed.
    why = if next.is_retry { "retry" } else if next.is_exploring { "exploring" } else { "best" }
    if send(next.path, trip) is some(total) {
      learner.report(next.path, total)
      Console.print("{next.path.join(" > ")} ({why}) took {total}")
    } else {
      learner.report_failure(next.path)
      Console.print("{next.path.join(" > ")} ({why}) failed")
    }
  }

  Console.print("resting: {learner.resting_steps().join(", ")}")
}
```
```text
north > old (exploring) took 40
south > old (exploring) took 34
north > new (exploring) took 30
south > new (best) took 24
north > old (exploring) took 40
south > new (best) failed
south > old (exploring) took 34
south > new (best) failed
north > new (exploring) failed
south > old (best) took 34
north > new (retry) failed
south > old (best) took 34
south > old (exploring) took 34
resting: new
```
demo/main.stet is a longer program, with noisy delays and an outage.

## Calls
A step leads from one place to another, and the steps may not form a cycle. A path is a list of steps' names. It's *open* if it has no closed step, and *usable* if it has no resting step either. If a cost belongs to a server, make the server a step, as above. If it belongs to the link between two servers, make them places and the link a step, as bench/main.stet does.

| Call | What it does |
|-|-|
| `Learner.new(start, finish, steps, options)` | Fails if two steps share a name, or there's a cycle, or no path. The options may be left out. |
| `next_path()` | Returns a path, whether it's exploring and whether it's a retry, or none if every path is closed. Trips may overlap. |
| `report(path, total)` | Records a trip along any path, suggested or not. Fails if that isn't a path, or the total isn't a number from -1e12 to 1e12. |
| `report_failure(path)` | Records that a trip failed, on any path, suggested or not. Fails if that isn't a path. |
| `resting_steps()` | Lists the steps that failures have put to rest, closed or not, in the order of travel. |
| `close(steps)`, `reopen(steps)` | Keep steps out of suggestions, and let them back in. What was learned is kept. |
| `estimate(path)` | Returns a path's estimated total and how many trips' worth of evidence is behind it, or none if the totals leave it open. |
| `inseparable_steps()` | Lists the steps that the totals can't tell apart, in groups that were on exactly the same trips. |
| `step_costs()` | Returns the fitted cost of each step that has been taken, and whether the totals determine it. |
| `exploring_set()` | Returns the paths that exploration takes. |

**Report every trip that fails,** with `report_failure`, and the Learner routes around a step that's down. Don't report your timeout as a total, since that skews the estimates. And if you report nothing, a path that's down may soon be the only one that's suggested.

**Keep a penalty near your real totals.** Totals are averaged, so a large one takes a long time to wear off, unless a [batch size](#when-costs-change) has it forgotten. Closing its step doesn't take it out of the fit, where it can still skew the paths that it was compared with.

**Totals go from -1e12 to 1e12,** both included. Any other is refused as a `BadTotal`, and nothing is capped or rescaled. Larger totals need a coarser unit: 1e12 nanoseconds is under 17 minutes. The limit is there because of [rounding](#rounding).

**A single step's cost is rarely determined,** even if it's in no group. Adding 5 to every gateway and taking 5 from every relay changes no total. To compare two gateways, compare the `estimate`s of two paths that differ only there. The difference between their `step_costs` only means something if there are two such estimates.

A Learner is a plain value that does no input or output and the same calls always get the same answers. To use one from several tasks, keep it in a shared type.

## How it explores
The exploring set is a smallest set of usable paths of which every usable path is a weighted sum. It's picked so that no weight is beyond ±2, which limits how far noise is multiplied, and it's picked again when the usable steps change.

Its paths are suggested in turn until each has `min_trips` trips' worth of evidence (1 by default). After that you get the path with the lowest estimated total, apart from revisits to the set that get rarer: with d paths in it, n trips include about √(2nd). `Options { min_trips: 20, keeps_exploring: false }` explores harder at first, and makes no revisits.

## When costs change
By default nothing is forgotten, so after many trips a change takes many more to show. To have only recent totals count, set a batch size of 1 or more, with `Options` in your import:

```stet
var learner = Learner.new("client", "done", steps, Options { batch_size: 1000 })
```
Accepted totals are counted off in batches of that size, whatever their paths. Failures, refused reports and suggestions aren't counted. The report that fills a batch forgets the batch before it, so here the 2,000th total leaves just totals 1,001 to 2,000, and those count until the 3,000th. Every total that's remembered counts as much as any other.

Estimates, their evidence, step costs and inseparable steps are as if a forgotten trip had never been reported. So `estimate` may go back to none, and a wrong total leaves no trace. Forgetting changes no strikes, rests or waits, opens or closes no step, and leaves the count toward revisits as it was.

A path of the exploring set that's left with less than `min_trips` of evidence is explored again, even with revisits off. If trips overlap, the suggestions explore until those totals are in.

**Picking a size.** A smaller one follows a change sooner, and gives noisier estimates.
- With a size of n, your latest n totals always count, and everything from before a change is gone within 2n. So start with half the number of trips that you can bear to spend on the wrong path.
- Make it at least **20 × (`exploring_set().size` × `min_trips` + trips under way)**, since each batch may spend the number in parentheses exploring. Then that takes up to 5% of your trips, besides revisits. For trips under way, count the most suggestions that you ask for while you wait for one total. With 7 paths in the set and the default `min_trips`, that gives 140 if you report at once, 340 with 10 under way, and 2,140 with 100.
- A size that's too small is accepted. **At half of `exploring_set().size` × `min_trips` or less, the Learner's own trips never give it enough evidence, and it explores for good.**
- Most totals are for the best path. As revisits get rare, the others rest on little more than `min_trips` trips each, so if your totals are noisy, raise that too.

We measured these on three stages of three choices, whose exploring set has 7 paths, with noise of 5 ms in each total, and each reported at once. They're averages over 40 runs, after the first 20,000 trips. Some 50,000 trips in, a relay became the best by 10 ms.

| `batch_size` | Trips until it's suggested as best | Error in the second best path's estimate | Trips that explore |
|-:|-:|-:|-:|
| 30 | 30 | 3.5 ms | 12% |
| 100 | 150 | 3.3 ms | 4% |
| 1,000 | 860 | 2.6 ms | 1% |
| 10,000 | 9,600 | 0.9 ms | 1% |
| none | over 20,000 | 0.4 ms | 1% |

## When trips fail
A failure changes nothing that was learned from totals. It gives each of its steps a strike, unless one of them is already resting, which explains it. A step rests once it has 3 strikes, and then counts as closed for the best path, the exploring set and estimates. A total on any path clears its steps' strikes, and ends their rests.

Only a retry takes a resting step. It's marked with both `is_exploring` and `is_retry`, and you report it like any other trip.
- A resting step is due for a retry after a wait of 1 suggestion. Each retry for it doubles the wait, up to 256, whether or not you report that trip.
- The step that's been due longest goes first, but never straight after another retry. One whose every path has a closed step is passed over, and stays due.
- A step's first retry, and at least every second one after that, is *careful*: it takes as few other resting steps as it can. A *free* retry may take any open path through its step. So a repaired step may need two waits to come back when others rest too.
- A step's retries vary their other steps. While it keeps resting, they sooner or later take every open path through it, whatever else rests. That can be a very long time if there are many.
- If no open path is usable, every suggestion is a retry, and doubles no wait. At least one in every four of these takes the path of your latest accepted total, if that's open. With n open paths, any 4n of them take them all.
- Retries go on when revisits are off, and don't affect the count toward revisits.

`Options { strikes_to_rest: 1, longest_wait: 16 }` gives up on a step sooner, and notices sooner that it's back. Each has to be at least 1.

Closing stays your decision. It changes no strikes, rests or waits, and the end of a rest never reopens a step.

**A step that fails only sometimes, or only beside a certain other step, keeps coming back,** since one total clears it. To keep it out, close it.

**If some paths always fail though their steps work, the Learner may never settle on the best one.** Say that in the first example, `north` can only reach `old`, and `south` only `new`. The two crossed paths may never get an estimate, so they're explored until steps rest, and those may be the best path's. A retry brings them back, and it starts over. With the default options about 3% of trips fail, and nearly all the others may take the worse path.

So describe such a network in a way that makes the crossed choices not paths at all. Give each region a place of its own:

```stet
steps = [
  Step { name: "north", from: "client", to: "north hub" },
  Step { name: "old", from: "north hub", to: "done" },
  Step { name: "south", from: "client", to: "south hub" },
  Step { name: "new", from: "south hub", to: "done" },
]
```

## Rounding
Rounding spreads a little of each total to other paths, even once its step is closed. With one total as large as the limit, and any number of ordinary ones, an estimate differs from the exact least-squares fit by at most

**0.05 × (1 + S / 1e12) / √e**

S is the sum of the costs that `step_costs` returns, ignoring their signs. e is the estimate's `evidence`, or 1 if it has more than that.

**That covers networks of up to a few hundred steps, with trips that the Learner suggests or that are picked at random.** It's measured, and not proved. In over 2 million runs on up to 495 steps, the worst error was a third of the bound.

If S is 1e12, the bound is 0.1 for a path that has had a trip. But trips that only just fix the totals leave some paths with very little evidence, and can multiply a total at the limit thousands of times. On ten stages, 21 random trips gave an error of 20,000, among estimates of up to 5e15.

**On the first example's network, and on three stages of three choices, it's within 0.01,** whatever the trips. We know of one exception, on three stages. Trips that were searched out to leave a path with under a tenth of a trip's evidence have put its estimate off by as much as 0.015.

**Outside those, rounding can be far worse, even with ordinary totals.** Paths that you pick yourself can come so close to being mixes of each other that the fit can't tell, and then even a path that you reported can be off by as much as the noise. On 400 stages of two choices, where each trip left one base path in a window that slid along, noise of 5 put estimates off by up to 9. Several huge totals add their errors, and larger networks may have more.

## Speed
Memory, and the time for a trip, grow with the square of the number of steps, and not with the number of paths or trips. `new`, `close`, `reopen`, the first `next_path` after those two, and `step_costs` grow with its cube at worst. These times are from bench/main.stet, whose paths have four steps:

| Steps | `next_path` and `report` | `new` | `step_costs` |
|-:|-:|-:|-:|
| 60 | 5 µs | 0.3 ms | 0.1 ms |
| 220 | 17 µs | 1 ms | 2 ms |
| 840 | 0.3 ms | 15 ms | 0.2 s |
| 2,112 | 7 ms | 0.1 s | 9 s |

A batch size doubles the memory, and makes a trip take two or three times as long, however large the size is. The first `next_path` after forgetting can take as long as the first after a `close`.

Long paths make `new`, `close` and `reopen` slower: with 2,000 steps in 400 stages, each takes about 3 s.

A report that begins or ends a rest takes as long as a `close`, and slows the next `next_path` as much. All the steps of a failing path may rest together and come back one at a time, so one step going down can cost that once for each step of a path.

## What's proved
These hold for every call that returns.

They share one gap: **the arithmetic of the least-squares fit is only tested.** That gives each path's estimated total and its evidence, and finds whether the path is *spanned*, which means that the remembered totals fix its total. So it's proved that you get the path with the lowest estimate, but not that the estimates are right.

**Suggestions**
- Every suggestion is a connected path from start to finish that avoids closed steps, and there's a suggestion whenever there's such a path, whatever has failed.
- A suggestion is a retry just when it takes a resting step, and every retry is marked as exploring.
- Outside exploration, `estimate` answers for every usable path, and none has a lower total than the suggestion, to the last bit.
- An exploring suggestion that isn't a retry is in the exploring set. Either it has less than `min_trips` of evidence, or it's a revisit.
- After `new`, after each change to which steps are usable, and after forgetting, it explores until it has found `min_trips` of evidence on every path of the set, to within a millionth of a trip.
- After that, apart from retries, it explores just when a revisit is due. In the kth round of revisits to the set, one is due after every k suggestions of the best path. None is if `keeps_exploring` is off.
- No retry, `close`, `reopen`, `report` or `report_failure` changes the options or the count toward revisits.
- The exploring set holds only usable paths, at least one if there are any, and never more than the graph has steps.

**Failures**
- `report_failure` accepts every path from start to finish, and nothing else. It gives each step of the path one strike, or none if one of them is resting. An accepted total clears its steps' strikes. Nothing else changes any strikes.
- `resting_steps` lists just the steps that have `strikes_to_rest` strikes. Their order is only tested.
- While there's a usable path, retries never come in a row, and each takes a step that's due. If an open path has a step that's due, the next suggestion is a retry, unless the last one was. Counting the waits that make a step due is only tested.
- While no path is usable and the path of your latest accepted total is open, at most three retries in a row take another.
- `close` and `reopen` change no strikes, rests or waits.

**What's learned**

Here a trip only counts if its total is remembered, so one that failed or was forgotten doesn't.
- `estimate` answers just for the paths that the fit finds to be spanned, and for every usable path once `next_path` has found enough evidence on the whole exploring set. That the totals really fix all of those is only tested.
- `step_costs` lists just the steps that some trip has taken.
- `inseparable_steps` lists two steps together exactly when each trip has taken both or neither. It lists no step twice, and none alone.

**Forgetting**
- With no batch size, every accepted total is remembered. With a size of n, a batch is forgotten just when the next one fills, so the latest n totals are always remembered, and fewer than 2n in all.
- A forgotten total has no effect on any estimated total or step cost. They're worked out from a fit that is, to the last bit, what a new Learner's would be after just the remembered totals.
- Whether or not it forgets, a report changes no strikes, rests or waits but those of its own steps. It only picks a new exploring set if the usable steps change.

**Changes**
- `close` and `reopen` change which steps are open exactly as you ask, and no other call changes that.
- `report` accepts exactly the paths with a total from -1e12 to 1e12, and no other call changes the fit or which steps are inseparable. A refused `report`, `report_failure`, `close` or `reopen` changes nothing.

**Checked at run time,** with a panic if it's ever false:
- The exploring set takes every step that's on a usable path. Given that, it's proved that a step with no remembered total never counts as costing nothing: no path through it has an estimate, and exploration goes on while it's on a usable path.
- `new`'s numbering of places and steps matches your description.
- The costs that estimates are added up from are finite. Those that `step_costs` returns aren't checked.
- A step that's picked for a retry is on an open path.

**Only tested,** mostly on random networks against a list of every path and trip:
- The estimates, their evidence and the step costs are the least-squares ones. A path has an estimate just when the trips span it, and a step's cost is determined just when they fix it.
- The [bound on rounding](#rounding), against a fit in exact arithmetic. The tests go up to 300 steps, and on the first example's network, to a million trips.
- The fit uses floats, so a path that differs from a spanned one by less than about a millionth counts as spanned. After ten million trips that margin grows with the trips, up to a thousandth. Once the exploring set has its evidence, any usable path counts as spanned, and may add up several such differences.
- Those margins, and that the fit survives billions of trips, are tested past a million trips by adding their rounding by hand.
- The exploring set spans the usable paths, with weights within ±2, and has none to spare.
- A path's evidence grows with its trips, so exploring ends if enough of them are remembered.
- How soon a change in costs is followed, and how many trips explore at the advised batch size.
- The order in which the set's paths are explored and revisited.
- How the waits grow, that the step that's been due longest goes first, and which of its retries take as few other resting steps as they can.
- How retries vary, that no open path through a resting step goes untried for good, and that you're never left on failing paths for good while you report every trip and some open path keeps working.
- Which networks `new` refuses.

Time and memory are only measured.
