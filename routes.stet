// Learns the cheapest path through a network of stages when only each trip's total cost is seen.
//
// Describe the network as a list of Steps. Then, for each trip, ask a Learner for its `next_path`,
// and `report` what that trip cost. A path is a list of the names of its steps.

pub module

import ./core/dag
import ./core/explorer { Explorer }
import ./core/fit { Fit }
import ./core/groups { Groups }
import ./core/network { Network }
import ./core/spanner

pub type TripCount = explorer.TripCount

pub type Step = network.Step
pub type Options = explorer.Options
pub type NetworkError = network.NetworkError
pub type PathError = network.PathError

// Totals have to stay far enough below the largest F64 that the fit's sums can't overflow.
pub const max_total = 1e100

// A total that's NaN, infinite, or farther from 0 than `max_total`.
pub data BadTotal { total: F64 }

BadTotal is Shown {
  fn text(self) -> Text {
    "a total has to be from {-max_total} to {max_total}, and not {@total}"
  }
}

// If `is_exploring` is false, no open path has a lower estimated total than this one.
pub data Suggestion { path: List<Text>, is_exploring: Bool }

// `evidence` is the number of trips along the path itself that would give as good an estimate. So
// the standard error of `total` is that of one trip, divided by the square root of `evidence`.
pub data Estimate { total: F64, evidence: F64 }

// A step's fitted cost. `is_determined` says whether the totals allow only that one, which is rare:
// adding 5 to every step into a place and taking 5 from every step out of it changes no total.
// Otherwise, rely only on sums along paths, and on differences between ways from one place to
// another.
pub data StepCost { step: Text, cost: F64, is_determined: Bool }

pub type Learner {
  network: Network,
  is_open: List<Bool>,
  explorer: Explorer,
  fit: Fit,
  groups: Groups,
}

// Steps may come in any order. One that's on no path from `start` to `finish` is never suggested.
pub fn Learner.new(start: Str, finish: Str, steps: [Step], options: Options = Options {}) -> Learner
    fails NetworkError {
  net = Network.new(start, finish, steps)
  is_open = List.filled(net.steps.size, true)
  paths = spanner.spanning_paths(net.dag, is_open)
  Learner {
    explorer: Explorer.new(options, paths),
    fit: Fit.new(is_open.size),
    groups: Groups.new(is_open.size),
    is_open,
    network: net,
  }
}

// Returns the path for the next trip, or none if every path has a closed step. You needn't wait for
// one trip's total before you ask again.
pub fn Learner.next_path(edit self) -> Suggestion? {
  if @explorer.next(@fit) is some(path) {
    return Suggestion { path: @network.names_of(path), is_exploring: true }
  }

  best = try @network.dag.cheapest_path(@is_open, @fit.costs)
  Suggestion { path: @network.names_of(best), is_exploring: false }
}

// Records a trip's total. It may have taken any path from the start to the finish, whether or not
// that was suggested, and even if one of its steps has been closed since.
pub fn Learner.report(edit self, path: [Text], total: F64) fails PathError | BadTotal {
  steps = @network.path_of(path)
  if not total.abs() <= max_total { fail BadTotal { total } }
  @fit.add(steps, total)
  @groups.split_by(steps)
}

// Returns what a path is expected to cost, even if no trip has taken it, or none if the totals so
// far leave that open.
pub fn Learner.estimate(self, path: [Text]) -> Estimate? fails PathError {
  steps = @network.path_of(path)
  evidence = @fit.evidence(steps)
  if evidence == 0.0 { return none }
  Estimate { total: dag.total_cost(@fit.costs, steps), evidence }
}

// Returns the least-squares cost of each step that some trip has taken. Where many fits are equally
// good, it's the one whose costs have the least sum of squares.
pub fn Learner.step_costs(self) -> List<StepCost> {
  var costs = List<StepCost>()
  for number, cost in @fit.smallest_costs() {
    if not @fit.has_seen(number) { continue }
    step = @network.steps[number].name
    costs.push(StepCost { step, cost, is_determined: @fit.evidence([number]) > 0.0 })
  }

  costs
}

// Lists the steps that the totals can't tell apart, in groups that have been on exactly the same
// trips. Steps that no trip has taken make one such group.
pub fn Learner.inseparable_steps(self) -> List<List<Text>> {
  @groups.list().map(group => @network.names_of(group))
}

// The paths that exploration takes. Their totals fix the total of every open path.
pub fn Learner.exploring_set(self) -> List<List<Text>> {
  @explorer.paths.map(path => @network.names_of(path))
}

// Keeps these steps out of suggestions. What was learned about them is kept. A change picks a new
// exploring set, so close steps that go down together in one call.
pub fn Learner.close(edit self, steps: [Text]) fails PathError { @set_open(steps, false) }

pub fn Learner.reopen(edit self, steps: [Text]) fails PathError { @set_open(steps, true) }

fn Learner.set_open(edit self, names: [Text], is_open: Bool) fails PathError {
  steps = @network.numbers_of(names)
  if steps.all(step => @is_open[step] == is_open) { return }

  for step in steps { @is_open[step] = is_open }
  @explorer.replace_paths(spanner.spanning_paths(@network.dag, @is_open))
}
