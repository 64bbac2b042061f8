// Learns the cheapest path through a network of stages when only each trip's total cost is seen.
//
// Describe the network as a list of Steps. Then, for each trip, ask a Learner for its `next_path`,
// and `report` what that trip cost, or `report_failure`. A path is a list of its steps' names.
//
// A path is open if it has no closed step, and usable if it has no resting step either.

pub module

import ./core/dag
import ./core/explorer { Explorer }
import ./core/fallback { Fallback }
import ./core/memory { Memory, Trip }
import ./core/network { Network }
import ./core/options
import ./core/rests { Rests }
import ./core/strikes { Strikes }

// These are described where they're defined, in core/.
pub type Step = network.Step
pub type Options = options.Options
pub type TripCount = options.TripCount
pub type NetworkError = network.NetworkError
pub type PathError = network.PathError

// Rounding spreads a little of each total to other paths, so a larger one could spoil their
// estimates.
pub const max_total = 1e12

// A total that's NaN, infinite, or farther from 0 than `max_total`.
pub data BadTotal { total: F64 }

BadTotal is Shown {
  fn text(self) -> Text {
    "a total has to be from {-max_total} to {max_total}, and not {@total}"
  }
}

// If `is_exploring` is false, no usable path has a lower estimated total than this one. Only a
// retry takes a resting step, and it's marked as exploring too.
pub data Suggestion { path: List<Text>, is_exploring: Bool, is_retry: Bool = false }

// `evidence` is the number of trips along the path itself that would give as good an estimate. So
// the standard error of `total` is that of one trip, divided by the square root of `evidence`.
pub data Estimate { total: F64, evidence: F64 }

// A step's fitted cost. `is_determined` says whether the totals allow only that one, which is rare:
// adding 5 to every step into a place and taking 5 from every step out of it changes no total.
// Otherwise, rely only on sums along paths that have an estimate, and on differences between those.
pub data StepCost { step: Text, cost: F64, is_determined: Bool }

pub type Learner {
  network: Network,
  options: Options,
  is_open: List<Bool>,
  strikes: Strikes,
  rests: Rests,
  fallback: Fallback,
  explorer: Explorer,
  memory: Memory,
}
  // The parts agree with the network and the options.
  claim @is_open.size == @network.steps.size and @explorer.is_usable.size == @network.steps.size
  claim @strikes.counts.size == @network.steps.size
    and @memory.fit.costs.size == @network.steps.size
  claim @strikes.limit == @options.strikes_to_rest and @rests.longest_wait == @options.longest_wait
  claim @explorer.options == @options and @memory.batch_size() == @options.batch_size
  claim if @fallback.latest is some(path) { @network.dag.leads_to_finish(@network.dag.start, path) }
  // They agree with each other on which steps are resting, usable and explored.
  claim every step: Size { @rests.has(step) == @strikes.is_resting(step) }
  claim every step, is_usable in @explorer.is_usable {
    is_usable == (@is_open[step] and not @strikes.is_resting(step))
  }
  claim @explorer.is_planned_for(@network.dag)
  claim every at, path in @explorer.paths {
    @explorer.is_unsure_of(at) or every step in path { @memory.fit.has_seen(step) }
  }
  // Which calls may change each part.
  claim every method {
    identical(@network, old @network) and @options == old @options
  }
  claim every pub method except [close, reopen] { @is_open == old @is_open }
  claim every pub method except [report] {
    identical(@memory, old @memory) and @fallback.latest == old @fallback.latest
  }
  claim every pub method except [report, report_failure] { @strikes.counts == old @strikes.counts }
  claim every pub method except [next_path, report, report_failure] {
    identical(@rests, old @rests)
  }
  claim every pub method except [next_path, report] { identical(@fallback, old @fallback) }
  claim every pub method except [next_path] {
    @rests.was_retry == old @rests.was_retry
      and @fallback.turns_until_latest == old @fallback.turns_until_latest
      and @explorer.revisits == old @explorer.revisits
      and @explorer.trips_since_revisit == old @explorer.trips_since_revisit
  }
  // The set is only picked again when the usable steps change, and then all of it is looked at.
  // `report` has its own claim, since it may also forget.
  claim every pub method except [next_path, report] {
    if @explorer.is_usable == old @explorer.is_usable {
      identical(@explorer, old @explorer)
    } else {
      @explorer.is_unsure_of_all()
    }
  }

// Steps may come in any order. One that's on no path from `start` to `finish` is never suggested.
pub fn Learner.new(start: Str, finish: Str, steps: [Step], options: Options = Options {}) -> Learner
    fails NetworkError {
  claim if succeeds {
    result.network.start == start
      and result.network.finish == finish
      and is_permutation(result.network.steps, steps)
      and every name: Text { result.can_take(name) == result.network.has_step(name) }
  }

  claim if succeeds {
    every a in 0..steps.size {
      every b in 0..steps.size { result.memory.groups.are_together(a, b) }
    }
  }

  claim if succeeds {
    result.options == options
      and result.explorer.is_unsure_of_all()
      and result.explorer.revisits == 0
      and result.explorer.trips_since_revisit == 0
  }

  claim if succeeds { result.memory.trips.size == 0 }
  claim if succeeds {
    every name: Text { not result.was_taken(name) and result.strikes_on(name) == 0 }
  }

  net = Network.new(start, finish, steps)
  is_open = List.filled(net.steps.size, true)
  Learner {
    strikes: Strikes.new(is_open.size, options.strikes_to_rest),
    rests: Rests.new(options.longest_wait),
    fallback: Fallback.new(),
    explorer: Explorer.new(options, net.dag, is_open),
    memory: Memory.new(is_open.size, options.batch_size),
    is_open,
    network: net,
    options,
  }
}

// Returns the path for the next trip, or none if every path has a closed step. You needn't wait for
// one trip's total before you ask again.
pub fn Learner.next_path(edit self) -> Suggestion? {
  // There's a suggestion just when there's an open path. Only a retry takes a resting step.
  claim (result is not none) == any path: List<Text> { @is_open_path(path) }
  claim if result is some(next) {
    @is_open_path(next.path) and next.is_retry == not @is_usable_path(next.path)
  }

  // When it retries. While there's a usable path, that's just when a retry is due.
  claim @rests.was_retry == if result is some(next) { next.is_retry } else { old @rests.was_retry }
  claim if result is some(next) and next.is_retry and @has_usable_path() {
    (old self).is_retry_due_on(next.path)
  }

  claim every other: List<Text> {
    if @is_open_path(other) and (old self).is_retry_due_on(other) {
      result is some(next) and next.is_retry
    }
  }

  // While there's none, the latest total's path gets its turn.
  claim (result is some(next) and @is_latest(next.path)) or @has_counted_down_to_latest(old self)

  // When it explores. A retry does, but takes no turn of the explorer's.
  claim if result is some(retry) and retry.is_retry {
    retry.is_exploring and identical(@explorer, old @explorer)
  } else {
    @explorer.follows(old @explorer, @memory.fit, result is some(next) and next.is_exploring)
  }

  // What it explores. No trip is wasted on a path that's well known, except by a revisit.
  claim @explorer.paths == old @explorer.paths
  claim if result is some(next) and next.is_exploring and not next.is_retry {
    @is_in_exploring_set(next.path) and (@lacks_evidence(next.path) or @is_after_revisit(old self))
  }

  // Outside exploration, `estimate` answers for every usable path, and bears the suggestion out.
  // By `estimate`'s own claims, no path then wins or loses by a step that no trip has taken.
  claim every other: List<Text> {
    if result is some(next) and not next.is_exploring and @is_usable_path(other) {
      @estimate(next.path) is some(best)
        and @estimate(other) is some(rival)
        and best.total <= rival.total
    }
  }

  if @next_retry() is some(path) {
    return Suggestion { path, is_exploring: true, is_retry: true }
  }

  proof paths_agree(self)

  // If the exploring set has a path, there's a usable one to suggest.
  prove if @has_usable_path() {
    @network.dag.is_allowed_path(@explorer.is_usable, @explorer.paths[0])
  }

  if @explorer.next(@memory.fit) is some(path) {
    return Suggestion { path: @names_of_open(path), is_exploring: true }
  }

  best = @network.dag.cheapest_path(@explorer.is_usable, @memory.fit.costs)
  Suggestion { path: @names_of_open(try best), is_exploring: false }
}

// Returns the next suggestion's path, if that has to be a retry.
fn Learner.next_retry(edit self) -> List<Text>? {
  claim identical(self, Learner { ..old self, rests: @rests, fallback: @fallback })
  claim @fallback.latest == old @fallback.latest
  claim if result is some(path) { @is_open_path(path) and not @is_usable_path(path) }
  claim @rests.was_retry
    == (result is not none or (not @has_usable_path() and old @rests.was_retry))
  claim every other: List<Text> {
    if @is_open_path(other) and not @has_usable_path() { result is not none }
  }

  claim if result is some(path) and @has_usable_path() { (old self).is_retry_due_on(path) }
  claim every other: List<Text> {
    if @is_open_path(other) and (old self).is_retry_due_on(other) { result is not none }
  }

  claim (result is some(path) and @is_latest(path)) or @has_counted_down_to_latest(old self)

  proof paths_agree(self)

  if @has_usable_path() {
    return @names_of_open(try @rests.next(@network.dag, @is_open))
  }

  path = try @fallback.next(@network.dag, @is_open)
  @rests.count_suggestion(is_retry: true)
  @names_of_open(path)
}

// Records a trip's total. It may have taken any path from the start to the finish, whether or not
// that was suggested, and even if one of its steps has been closed since. It clears the strikes of
// its steps, and ends their rests. If it fills a batch, the batch before that is forgotten.
pub fn Learner.report(edit self, path: [Text], total: F64) fails PathError | BadTotal {
  // The limit is written out, so that a change to `max_total` can't change the rule with it.
  claim succeeds == (@network.is_path(path) and -1e12 <= total <= 1e12)
  claim if fails { identical(self, old self) } else { @is_latest(path) }

  // The total is remembered, and if it fills a batch, the batch before that is forgotten.
  spec forgotten = (old @memory).next_forgets()
  claim if succeeds {
    identical(
      @memory.trips,
      (old @memory.trips)[forgotten..] + [Trip { path: @network.numbered(path), total }],
    )
  }

  // Nothing is forgotten unless the caller asked, and never one of the latest n totals. Nor does a
  // total go on counting after 2n more.
  claim if succeeds {
    match @options.batch_size {
      none => @memory.trips.size == old @memory.trips.size + 1
      some(n) => min(old @memory.trips.size + 1, n) <= @memory.trips.size < 2 * n
    }
  }

  claim if @explorer.is_usable == old @explorer.is_usable { @explorer.paths == old @explorer.paths }
  claim if @explorer.is_usable == old @explorer.is_usable and (fails or forgotten == 0) {
    identical(@explorer, old @explorer)
  } else {
    @explorer.is_unsure_of_all()
  }

  // After forgetting, Memory's claims say which steps are together, and which were taken.
  claim if succeeds and forgotten == 0 {
    every a, first in @network.steps {
      every b, second in @network.steps {
        @memory.groups.are_together(a, b)
          == ((old @memory.groups).are_together(a, b)
            and path.has(first.name) == path.has(second.name))
      }
    }
  }

  claim if succeeds and forgotten == 0 {
    every name: Text {
      @was_taken(name) == ((old self).was_taken(name) or path.has(name))
    }
  }

  claim if succeeds {
    every name: Text {
      @strikes_on(name) == if path.has(name) { 0 } else { (old self).strikes_on(name) }
    }
  }

  claim every number, step in @network.steps {
    path.has(step.name) or @rests.has_same_wait(old @rests, number)
  }

  steps = @network.path_of(path)
  prove every number, step in @network.steps { steps.has(number) == path.has(step.name) }

  if not total.abs() <= max_total { fail BadTotal { total } }
  if @memory.add(steps, total) { @explorer.doubt_all() }
  @fallback.set_latest(steps)
  if @strikes.clear(steps) {
    @rests.end(steps)
    @explorer.replan(@network.dag, @strikes.usable(@is_open))
  }
}

// Records that a trip failed, on any path that `report` would take. That says nothing about costs.
// Each of its steps gets a strike, unless one of them is already resting.
pub fn Learner.report_failure(edit self, path: [Text]) fails PathError {
  claim succeeds == @network.is_path(path)
  claim if fails { identical(self, old self) }

  spec is_explained = any name in path { (old self).is_resting(name) }
  claim if succeeds {
    every name: Text {
      @strikes_on(name) == (old self).strikes_on(name) + Int(path.has(name) and not is_explained)
    }
  }

  steps = @network.path_of(path)
  prove every number, step in @network.steps { steps.has(number) == path.has(step.name) }
  proof network.names_and_numbers_agree(@network, path)
  proof dag.steps_go_forward(@network.dag, @network.dag.start, steps)

  put_to_rest = @strikes.add(steps)
  if not put_to_rest.is_empty() {
    @rests.begin(put_to_rest)
    @explorer.replan(@network.dag, @strikes.usable(@is_open))
  }
}

// Lists the steps that are resting, closed or not, in the order of travel.
pub fn Learner.resting_steps(self) -> List<Text> {
  claim every name: Text { result.has(name) == @is_resting(name) }

  @network.names_of(@rests.list())
}

// Returns what a path is expected to cost, even if no trip has taken it, or none if the totals that
// are remembered leave that open.
pub fn Learner.estimate(self, path: [Text]) -> Estimate? fails PathError {
  // `next_path`'s claim on estimates would say nothing of a path for which this didn't return.
  claim never panics
  claim terminates

  claim succeeds == @network.is_path(path)
  claim if succeeds and result is some(estimate) {
    identical(estimate.total, @estimated_total(path)) and every name in path { @was_taken(name) }
  }

  claim if succeeds {
    (result is not none) == (@is_spanned(path) or (@explorer.is_sure() and @is_usable_path(path)))
  }

  claim if succeeds and @is_spanned(path) {
    result is some(estimate) and identical(estimate.evidence, @evidence_on(path))
  }

  steps = @network.path_of(path)
  proof network.names_and_numbers_agree(@network, path)

  // The exploring set's totals fix those of all usable paths. The fit alone can miss that, since a
  // sum of paths that are each within its margin for rounding may be outside it.
  is_explored = @explorer.is_sure() and steps.all(step => @explorer.is_usable[step])
  support = @memory.fit.support(steps)
  if not (support.is_spanned or is_explored) { return none }
  Estimate { total: dag.total_cost(@memory.fit.costs, steps), evidence: support.evidence }
}

// Returns the least-squares cost of each step that a remembered trip has taken. Where many fits are
// equally good, it's the one whose costs have the least sum of squares.
pub fn Learner.step_costs(self) -> List<StepCost> {
  claim every name: Text { result.any(each => each.step == name) == @was_taken(name) }
  claim every each in result {
    identical(some(each.cost), @memory.fit.smallest_costs().get(@network.number(each.step)))
  }

  var costs = List<StepCost>()
  for number, cost in @memory.fit.smallest_costs() {
    invariant every each in costs { @was_taken(each.step) }
    invariant every each in costs {
      identical(some(each.cost), @memory.fit.smallest_costs().get(@network.number(each.step)))
    }

    invariant every earlier in 0..number {
      if @memory.fit.has_seen(earlier) {
        any each in costs { each.step == @network.steps[earlier].name }
      }
    }

    if not @memory.fit.has_seen(number) { continue }
    step = @network.steps[number].name
    costs.push(StepCost { step, cost, is_determined: @memory.fit.evidence([number]) > 0.0 })
  }

  costs
}

// Lists the steps that the totals can't tell apart, in groups that have been on exactly the same
// remembered trips. Steps that none of those has taken make one such group.
pub fn Learner.inseparable_steps(self) -> List<List<Text>> {
  claim every group in result {
    group.size > 1 and every name in group { @network.has_step(name) }
  }

  claim every a, first in @network.steps {
    every b, second in @network.steps {
      if a != b {
        @memory.groups.are_together(a, b)
          == any group in result { group.has(first.name) and group.has(second.name) }
      }
    }
  }

  // No step is listed twice, in one group or in two.
  claim every j, group in result {
    (every k in 0..group.size { not group[..k].has(group[k]) }) and every i in 0..j {
      every name in group { not result[i].has(name) }
    }
  }

  numbered = @memory.groups.list()
  named = numbered.map(group => @network.names_of(group))
  prove every at, group in numbered {
    named[at].size == group.size
      and every k in 0..group.size { named[at][k] == @network.steps[group[k]].name }
  }

  prove every at, group in numbered {
    every number, step in @network.steps { named[at].has(step.name) == group.has(number) }
  }

  named
}

// The paths that exploration takes. Their totals fix the total of every usable path.
pub fn Learner.exploring_set(self) -> List<List<Text>> {
  claim result.size <= @network.steps.size
  claim every path in result { @is_usable_path(path) }
  claim every path: List<Text> { result.has(path) == @is_in_exploring_set(path) }
  claim every other: List<Text> {
    if @is_usable_path(other) { result.size > 0 }
  }

  proof paths_agree(self)

  @explorer.paths.map(path => @names_of_open(path))
}

// Keeps these steps out of suggestions. What was learned about them is kept. A change picks a new
// exploring set, so close steps that go down together in one call.
pub fn Learner.close(edit self, steps: [Text]) fails PathError {
  claim succeeds == every name in steps { @network.has_step(name) }
  claim if fails { identical(self, old self) }
  claim if succeeds {
    every name: Text {
      @can_take(name) == ((old self).can_take(name) and not steps.has(name))
    }
  }

  @set_open(steps, false)
}

pub fn Learner.reopen(edit self, steps: [Text]) fails PathError {
  claim succeeds == every name in steps { @network.has_step(name) }
  claim if fails { identical(self, old self) }
  claim if succeeds {
    every name: Text {
      @can_take(name) == ((old self).can_take(name) or steps.has(name))
    }
  }

  @set_open(steps, true)
}

fn Learner.set_open(edit self, names: [Text], is_open: Bool) fails PathError {
  claim succeeds == every name in names { @network.has_step(name) }
  claim if fails { identical(self, old self) }
  claim if succeeds {
    every name: Text {
      @can_take(name) == if names.has(name) { is_open } else { (old self).can_take(name) }
    }
  }

  claim identical(self, Learner { ..old self, is_open: @is_open, explorer: @explorer })
  claim if @is_open == old @is_open { identical(self, old self) }
  claim if @explorer.is_usable == old @explorer.is_usable {
    identical(@explorer, old @explorer)
  } else {
    @explorer.is_unsure_of_all()
  }

  steps = @network.numbers_of(names)
  prove every number, step in @network.steps { steps.has(number) == names.has(step.name) }

  if steps.all(step => @is_open[step] == is_open) { return }

  for at, step in steps {
    invariant every i in 0..@is_open.size {
      @is_open[i] == if steps[..at].has(i) { is_open } else { (old @is_open)[i] }
    }

    @is_open[step] = is_open
  }

  @explorer.replan(@network.dag, @strikes.usable(@is_open))
}

// Whether some path is usable. If none is, every suggestion is a retry.
fn Learner.has_usable_path(self) -> Bool {
  claim result == any path: List<Text> { @is_usable_path(path) }

  proof paths_agree(self)
  prove if not @explorer.paths.is_empty() { @is_usable_path(@names_of_open(@explorer.paths[0])) }

  not @explorer.paths.is_empty()
}

fn Learner.names_of_open(self, path: [Size]) -> List<Text> {
  proved require @network.dag.is_allowed_path(@is_open, path)
  claim @is_open_path(result) and @network.numbered(result) == path
  claim @is_usable_path(result) == @network.dag.is_allowed_path(@explorer.is_usable, path)

  @network.names_of(path)
}

// The claims above are written in these terms, which are never compiled.

// Whether there's a step of this name, and it's open.
pub spec fn Learner.can_take(self, name: Text) -> Bool {
  @network.has_step(name) and @is_open[@network.number(name)]
}

// Whether a remembered trip has taken the step of this name.
pub spec fn Learner.was_taken(self, name: Text) -> Bool {
  @network.has_step(name) and @memory.fit.has_seen(@network.number(name))
}

pub spec fn Learner.is_open_path(self, path: [Text]) -> Bool {
  @network.is_path(path) and every name in path { @can_take(name) }
}

pub spec fn Learner.strikes_on(self, name: Text) -> Int {
  if @network.has_step(name) { @strikes.counts[@network.number(name)] } else { 0 }
}

pub spec fn Learner.is_resting(self, name: Text) -> Bool {
  @strikes_on(name) >= @options.strikes_to_rest
}

pub spec fn Learner.is_due(self, name: Text) -> Bool {
  @network.has_step(name) and @rests.is_due(@network.number(name))
}

// Whether one of these steps is due, and the last suggestion wasn't a retry too.
pub spec fn Learner.is_retry_due_on(self, path: [Text]) -> Bool {
  not @rests.was_retry and any name in path { @is_due(name) }
}

pub spec fn Learner.is_usable_path(self, path: [Text]) -> Bool {
  @is_open_path(path) and every name in path { not @is_resting(name) }
}

// Whether the latest total that was accepted is for this path.
pub spec fn Learner.is_latest(self, path: [Text]) -> Bool {
  @fallback.latest == some(@network.numbered(path))
}

// Each retry that passes over the latest total's open path, while no path is usable, counts down
// from at most 3. Only taking that path may put the count up again.
pub spec fn Learner.has_counted_down_to_latest(self, before: Learner) -> Bool {
  has_passed_over = not @has_usable_path() and @fallback.is_latest_open(@is_open)
  @fallback.turns_until_latest <= before.fallback.turns_until_latest - Int(has_passed_over)
}

pub spec fn Learner.estimated_total(self, path: [Text]) -> F64 {
  dag.sum_along(@memory.fit.costs, @network.numbered(path))
}

pub spec fn Learner.is_in_exploring_set(self, path: [Text]) -> Bool {
  (every name in path { @network.has_step(name) })
    and any known in @explorer.paths { known == @network.numbered(path) }
}

// Whether the fit finds that this path is a weighted sum of those that are remembered.
pub spec fn Learner.is_spanned(self, path: [Text]) -> Bool {
  @memory.fit.support(@network.numbered(path)).is_spanned
}

pub spec fn Learner.evidence_on(self, path: [Text]) -> F64 {
  @memory.fit.evidence(@network.numbered(path))
}

pub spec fn Learner.lacks_evidence(self, path: [Text]) -> Bool {
  @evidence_on(path) < F64(@options.min_trips)
}

// Whether a revisit has just been made. The caller allowed those, and there are never two in a row.
pub spec fn Learner.is_after_revisit(self, before: Learner) -> Bool {
  @options.keeps_exploring
    and before.explorer.trips_since_revisit > 0
    and @explorer.trips_since_revisit == 0
}

// A path that's open or usable by its names is so by its numbers too.
proof fn paths_agree(learner: Learner) {
  claim every path: List<Text> {
    if learner.is_open_path(path) {
      learner.network.dag.is_allowed_path(learner.is_open, learner.network.numbered(path))
    }
  } by {
    // A step is open by name just when it is by number, so only the connections need a reason.
    network.names_and_numbers_agree(learner.network, path)
  }

  claim every path: List<Text> {
    if learner.is_usable_path(path) {
      learner.network.dag.is_allowed_path(
        learner.explorer.is_usable,
        learner.network.numbered(path),
      )
    }
  } by {
    network.names_and_numbers_agree(learner.network, path)
  }
}
