# routes
A Stet package that learns the cheapest path through a network of stages when only each trip's total cost is seen. A request may pass through a choice of gateway, relay and backend, while its sender sees only the total delay. Paths share steps, so a few trips say what all the paths cost: ten stages of three choices have 59,049 paths, and 21 of them fix the totals of the rest.

Add it to your project with `stet add DIR local/routes`, where DIR is this folder.

```stet
import local/routes { Learner, Step }

// Stands in for sending a request, and timing it.
fn send(path: [Text]) -> F64 {
  (if path.has("south") { 4.0 } else { 10.0 }) + (if path.has("new") { 20.0 } else { 30.0 })
}

fn main() {
  steps = [
    Step { name: "north", from: "client", to: "hub" },
    Step { name: "south", from: "client", to: "hub" },
    Step { name: "old", from: "hub", to: "done" },
    Step { name: "new", from: "hub", to: "done" },
  ]
  var learner = Learner.new("client", "done", steps)

  for _ in 0..4 {
    next = learner.next_path() else break  // Every path is closed.
    learner.report(next.path, send(next.path))
    why = if next.is_exploring { "exploring" } else { "best" }
    Console.print("{next.path.join(" > ")} ({why})")
  }
}
```
```text
north > old (exploring)
south > old (exploring)
north > new (exploring)
south > new (best)
```
demo/main.stet is a longer program, with noisy delays and an outage.

## Calls
A step leads from one place to another, and the steps may not form a cycle. A path is a list of steps' names. If a cost belongs to a server, make the server a step, as above. If it belongs to the link between two servers, make them places and the link a step, as bench/main.stet does.

| Call | What it does |
|-|-|
| `Learner.new(start, finish, steps, options)` | Fails if two steps share a name, or there's a cycle, or no path. The options may be left out. |
| `next_path()` | Returns a path and whether it's exploring, or none if every path is closed. Trips may overlap. |
| `report(path, total)` | Records a trip along any path, suggested or not. Fails if that isn't a path, or the total isn't a number from -1e12 to 1e12. |
| `close(steps)`, `reopen(steps)` | Keep steps out of suggestions, and let them back in. What was learned is kept. |
| `estimate(path)` | Returns a path's estimated total and how many trips' worth of evidence is behind it, or none if the totals leave it open. |
| `inseparable_steps()` | Lists the steps that the totals can't tell apart, in groups that were on exactly the same trips. |
| `step_costs()` | Returns the fitted cost of each step that has been taken, and whether the totals determine it. |
| `exploring_set()` | Returns the paths that exploration takes. |

**Close a step that's down.** If a path of the exploring set never gets a total, it's soon the only one that's suggested. If you can't tell which step failed, report your timeout. But a timeout isn't a sum of step costs, so a step that keeps failing skews the others, and the Learner may settle on a slower path.

**Keep a penalty near your real totals.** Totals are averaged, so a large one takes a long time to wear off. Closing its step doesn't take it out of the fit, where it can still skew the paths that it was compared with.

**Totals go from -1e12 to 1e12,** both included. Any other is refused as a `BadTotal`, and nothing is capped or rescaled. Larger totals need a coarser unit: 1e12 nanoseconds is under 17 minutes.

The limit is there because rounding spreads a little of each total to other paths, even once its step is closed. On an ordinary network, one total at the limit moves no estimate more than 0.01 from the exact fit, however many trips come before or after it. The most that we've measured is about 0.0003 on the network above, and 0.002 on those of up to 300 steps. It can be more if you pick the paths yourself, and they only just fix the other totals: with one pattern of choices sliding along 30 stages, and no other trips, it reached 15.

**A single step's cost is rarely determined,** even if it's in no group. Adding 5 to every gateway and taking 5 from every relay changes no total. To compare two gateways, compare the `estimate`s of two paths that differ only there. The difference between their `step_costs` only means something if there are two such estimates.

A Learner is a plain value that does no input or output and uses no random numbers. To use one from several tasks, keep it in a shared type.

## How it explores
The exploring set is a smallest set of open paths of which every open path is a weighted sum. It's picked so that no weight is beyond ±2, which limits how far noise is multiplied, and it's picked again when steps close or reopen.

Its paths are suggested in turn until each has `min_trips` trips' worth of evidence (1 by default). After that you get the path with the lowest estimated total, apart from revisits to the set that get rarer: with d paths in it, n trips include about √(2nd). `Options { min_trips: 20, keeps_exploring: false }` explores harder at first, and makes no revisits.

## Speed
Memory, and the time for a trip, grow with the square of the number of steps, and not with the number of paths or trips. `new`, `close`, `reopen`, the first `next_path` after those two, and `step_costs` grow with its cube at worst. These times are from bench/main.stet, whose paths have four steps:

| Steps | `next_path` and `report` | `new` | `step_costs` |
|-:|-:|-:|-:|
| 60 | 5 µs | 0.3 ms | 0.1 ms |
| 220 | 17 µs | 1 ms | 2 ms |
| 840 | 0.3 ms | 15 ms | 0.2 s |
| 2,112 | 7 ms | 0.1 s | 9 s |

Long paths make `new`, `close` and `reopen` slower: with 2,000 steps in 400 stages, each takes about 3 s.

## What's proved
These hold for every call that returns.

**Suggestions**
- Every suggestion is a connected path from start to finish that avoids closed steps, and there's a suggestion whenever there's such a path.
- Outside exploration, `estimate` answers for every open path, and none has a lower total than the suggestion, to the last bit. That holds because `estimate` trusts the exploring set by then. That the trips really fix those totals is only tested.
- An exploring suggestion is in the exploring set. Either it has less than `min_trips` of evidence, or it's a revisit.
- After `new`, and after each change to which steps are open, it explores until it has found `min_trips` of evidence on every path of the set, to within a millionth of a trip. Working out the evidence is only tested.
- After that, it explores just when a revisit is due. That's after k trips on the best path in round k, or never if `keeps_exploring` is off. No `close`, `reopen` or `report` changes the options or the count toward revisits.
- The exploring set holds only open paths, at least one if there are any, and never more than the graph has steps.

**What's learned**
- `estimate` answers for a path just when the fit finds that the trips span it, or the path is open and the exploring set has its evidence. Finding which paths are spanned is only tested.
- `step_costs` lists just the steps that some trip has taken.
- `inseparable_steps` lists two steps together exactly when each trip has taken both or neither. It lists no step twice, and none alone.

**Changes**
- `close` and `reopen` change which steps are open exactly as you ask, and `next_path` and `report` don't change that.
- `report` accepts exactly the paths with a total from -1e12 to 1e12, and no other call changes the fit or the groups. A refused `report`, `close` or `reopen` changes nothing.

**Checked at run time,** with a panic if it's ever false:
- The exploring set takes every step that's on an open path. Given that, it's proved that no path with an untried step has an estimate, and that exploration goes on while an open path has one. So an untried step never counts as costing nothing.
- `new`'s numbering of places and steps matches your description.
- Each fitted cost is finite.

**Only tested,** mostly on random networks against a list of every path and trip:
- The estimates, their evidence and the step costs are the least-squares ones. A path has an estimate just when the trips span it, and a step's cost is determined just when they fix it.
- One total at the limit leaves them within 0.01 of a fit in exact arithmetic. The tests go up to 60 steps, and on the network above, to a million trips.
- Those use floats, so a path that differs from a spanned one by less than about a millionth counts as spanned. After ten million trips that margin grows with the trips, up to a thousandth. Once the exploring set has its evidence, any open path counts as spanned, and may add up several such differences.
- Those margins, and that the fit survives billions of trips, are tested past a million trips by adding their rounding by hand.
- The exploring set spans the open paths, with weights within ±2, and has none to spare.
- A path's evidence grows with its trips, so the first exploration ends.
- The order in which the set's paths are explored and revisited.
- Which networks `new` refuses.
