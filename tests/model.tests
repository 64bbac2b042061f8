// Drives a Learner through its public calls, on random networks, and checks each answer against a
// list of every path and every trip that's remembered.
import random
import routes { Learner, Options, Suggestion, TripCount }
import ../core/dag { Dag }
import ../core/samples { all_paths, allowed_paths, random_dag, rank }
import ./learners { random_options }
import ./networks { named, numbered, shuffled_network }

test "every rule holds as trips overlap and steps close and reopen" (seed: u32) {
  set_time_limit(120s)
  expect_every_rule(seed, failure_rate: 0.0)
}

test "every rule holds when some of those trips fail" (seed: u32) {
  set_time_limit(120s)
  expect_every_rule(seed, failure_rate: [0.15, 0.4, 0.8][seed % 3])
}

test "every rule holds when old totals are forgotten" (seed: u32) {
  set_time_limit(120s)
  expect_every_rule(seed, failure_rate: [0.0, 0.15, 0.4][seed % 3], batch_size: 1 + seed % 20)
}

fn expect_every_rule(seed: u32, failure_rate: F64, batch_size: TripCount? = none) {
  var rng = random.new(seed), under_way = List<List<Size>>()
  graph = random_dag(edit rng)
  network = shuffled_network(graph, edit rng)
  options = random_options(edit rng, batch_size)
  var model = Model.new(graph, options)
  var learner = network.learner(options) catch e {
    expect e is :no_path and model.every_path.is_empty()
    return
  }

  for _ in 0..rng.between(1, 120) {
    if rng.chance(0.2) {
      model.set_open(edit learner, rng.below(model.size()), rng.chance(0.6))
    }

    model.expect_resting_steps(learner)
    model.expect_exploring_set(learner)
    if model.next_path(edit learner) is some(path) { under_way.push(path) }

    // Some trips weren't suggested, and they all end in any order.
    if rng.chance(0.1) and rng.choice(model.every_path) is some(path) { under_way.push(path) }
    while not under_way.is_empty() and rng.chance(0.5) {
      trip = Trip { path: under_way.remove(rng.below(under_way.size)), total: 50.0 * rng.normal() }
      if rng.chance(failure_rate) {
        model.report_failure(edit learner, trip.path)
      } else {
        model.report(edit learner, trip)
      }
    }
  }

  model.expect_fit(learner)
  model.expect_groups(learner)
}

data Trip { path: List<Size>, total: F64 }

// What a Learner should know. `trips` has the totals that it should remember. A method that edits
// the Learner makes one call on it, and keeps the model in step.
type Model {
  graph: Dag,
  options: Options,
  every_path: List<List<Size>>,
  is_open: List<Bool>,
  trips: List<Trip> = [],
  schedule: Schedule,
  blame: Blame,
}

fn Model.new(graph: Dag, options: Options) -> Model {
  Model {
    graph,
    options,
    every_path: all_paths(graph),
    is_open: List.filled(graph.links.size, true),
    schedule: Schedule { options },
    blame: Blame.new(options, graph.links.size),
  }
}

fn Model.size(self) -> Size { @graph.links.size }

fn Model.usable_paths(self) -> List<List<Size>> {
  allowed_paths(@graph, @is_open).filter(path => @blame.resting_among(path).is_empty())
}

// Whether the remembered totals fix the total of each of these lists of steps.
fn Model.spans(self, paths: [List<Size>]) -> Bool {
  taken = Set.of(@trips.map(trip => trip.path)).keys()
  rank(@size(), taken + paths) == rank(@size(), taken)
}

fn Model.set_open(edit self, edit learner: Learner, step: Size, is_open: Bool) {
  if is_open { learner.reopen(named([step])) } else { learner.close(named([step])) }
  @is_open[step] = is_open
}

fn Model.next_path(edit self, edit learner: Learner) -> List<Size>? {
  open = allowed_paths(@graph, @is_open)
  before = learner
  suggestion = learner.next_path()
  expect (suggestion is none) == open.is_empty()

  next = try suggestion
  path = numbered(next.path)
  expect open.has(path)
  expect @usable_paths().has(path) == not next.is_retry
  @blame.expect_fits(next, open)

  // A retry takes no turn in the schedule.
  to_explore = if next.is_retry { [] } else { @schedule.take_turn(before) }
  expect next.is_exploring == (next.is_retry or not to_explore.is_empty())
  if next.is_retry {
    expect learner.exploring_set() == before.exploring_set()
  } else if next.is_exploring {
    expect before.exploring_set().has(next.path) and to_explore.has(next.path)
  } else {
    @expect_best(learner, path)
  }

  path
}

fn Model.report(edit self, edit learner: Learner, trip: Trip) {
  learner.report(named(trip.path), trip.total)
  @blame.record_total(trip.path)
  @trips.push(trip)

  // `trips` begins where a batch does, so this total has filled the next one.
  if @options.batch_size is some(count) and @trips.size == 2 * count {
    @trips.remove_range(0, count)
    @expect_fit(learner)
    @expect_groups(learner)
  }
}

fn Model.report_failure(edit self, edit learner: Learner, path: [Size]) {
  learner.report_failure(named(path))
  @blame.record_failure(path)
}

// Along any path, they have to be listed in the order of travel.
fn Model.expect_resting_steps(self, learner: Learner) {
  listed = numbered(learner.resting_steps())
  expect listed.sorted() == @blame.resting_among(List<Size>.filled_by(@size(), step => step))
  for path in @every_path {
    expect listed.filter(step => path.has(step)) == @blame.resting_among(path)
  }
}

fn Model.expect_exploring_set(self, learner: Learner) {
  usable = @usable_paths()
  exploring_set = learner.exploring_set().map(path => numbered(path))
  expect exploring_set.size <= @size() and exploring_set.all(path => usable.has(path))
  expect rank(@size(), exploring_set) == rank(@size(), usable)
}

fn Model.expect_best(self, learner: Learner, path: [Size]) {
  usable = @usable_paths()
  expect usable.all(other => learner.expected_total(path) <= learner.expected_total(other))

  // Here `estimate` trusts the exploring set, so check that the trips span the usable paths.
  expect @spans(usable)
}

fn Model.expect_fit(self, learner: Learner) {
  // In a least-squares fit, the errors of the trips that took any one step cancel out.
  for step in 0..@size() {
    through = @trips.filter(trip => trip.path.has(step))
    expect through.sum(trip => learner.expected_total(trip.path) - trip.total).abs() < 1e-9
  }

  for each in learner.step_costs() { expect each.is_determined == @spans([numbered([each.step])]) }

  costs = Map.of(learner.step_costs(), each => (each.step, each.cost))
  for path in @every_path {
    estimate = learner.estimate(named(path))
    expect (estimate is not none) == @spans([path])
    if estimate is some(known) {
      expect named(path).sum(name => costs[name]).is_near(known.total, 1e-9)
    }
  }
}

fn Model.expect_groups(self, learner: Learner) {
  groups = learner.inseparable_steps().map(group => numbered(group))
  for a in 0..@size() {
    for b in 0..a {
      same_trips = @trips.all(trip => trip.path.has(a) == trip.path.has(b))
      expect groups.any(group => group.has(a) and group.has(b)) == same_trips
    }
  }
}

fn Learner.expected_total(self, path: [Size]) -> F64 {
  @estimate(named(path))?.total else panic("{path} should have an estimate")
}

// When to explore, as README.md gives it. It knows nothing of closing and reopening, which only
// change the set that it's given.
type Schedule { options: Options, revisits: Int = 0, trips_on_best: Int = 0 }

// The paths that this turn may explore. If there are none, it has to take the best path.
fn Schedule.take_turn(edit self, learner: Learner) -> List<List<Text>> {
  set = learner.exploring_set()
  lacking = set.filter(path => {
    (learner.estimate(path)?.evidence else 0.0) < F64(@options.min_trips) - 1e-6
  })

  if not lacking.is_empty() or set.is_empty() or not @options.keeps_exploring { return lacking }

  // In round k, each revisit follows k trips on the best path.
  if @trips_on_best <= @revisits / set.size {
    @trips_on_best += 1
    return []
  }

  due = set[@revisits % set.size]
  @revisits += 1
  @trips_on_best = 0
  [due]
}

// A step's wait, how many suggestions it has waited, and whether its last retry was careful. They
// only matter while it rests.
data Timer { wait: Int = 1, waited: Int = 0, was_careful: Bool = false }

// Strikes, rests and retries, as README.md gives them. After a tie, a retry's path may not show
// which step it was for, so `guesses` has each list of timers that fits what's been seen.
// `misses` counts the retries in a row that could have fallen back on the latest total's path.
type Blame {
  options: Options,
  strikes: List<Int>,
  guesses: List<List<Timer>>,
  was_retry: Bool = false,
  latest: List<Size> = [],
  misses: Int = 0,
}

fn Blame.new(options: Options, size: Size) -> Blame {
  Blame { options, strikes: List.filled(size, 0), guesses: [List.filled(size, Timer {})] }
}

fn Blame.resting_among(self, steps: [Size]) -> List<Size> {
  steps.filter(step => @strikes[step] >= @options.strikes_to_rest)
}

fn Blame.record_failure(edit self, path: [Size]) {
  if not @resting_among(path).is_empty() { return }
  for step in path {
    @strikes[step] += 1
    for edit timers in @guesses { timers[step] = Timer {} }
  }
}

fn Blame.record_total(edit self, path: [Size]) {
  for step in path { @strikes[step] = 0 }
  if path != @latest { @misses = 0 }
  @latest = path
}

fn Blame.expect_fits(edit self, next: Suggestion, open: [List<Size>]) {
  path = numbered(next.path)
  is_blocked = open.all(other => not @resting_among(other).is_empty())
  if is_blocked and open.has(@latest) {
    @misses = if path == @latest { 0 } else { @misses + 1 }
  }

  expect @misses < 4

  reachable = @resting_among(open.flat_map(other => other))
  var guesses = Set<List<Timer>>()
  for timers in @guesses {
    due = reachable.filter(step => timers[step].waited >= timers[step].wait)
    later = timers.map(timer => Timer { ..timer, waited: timer.waited + 1 })
    if is_blocked or @was_retry or due.is_empty() {
      if next.is_retry == is_blocked { guesses.add(later) }
      continue
    }

    longest = due.map(step => timers[step].waited - timers[step].wait).max()
    for step in due {
      if not next.is_retry or not path.has(step) { continue }
      if timers[step].waited - timers[step].wait != longest { continue }

      // A careful retry takes as few resting steps as it can. A free one has to follow one of
      // those.
      through = open.filter(other => other.has(step))
      is_careful = through.all(other => @resting_among(path).size <= @resting_among(other).size)
      if not (is_careful or timers[step].was_careful) { continue }

      var retried = copy later
      retried[step] = Timer {
        wait: min(2 * timers[step].wait, @options.longest_wait),
        was_careful: is_careful,
      }

      guesses.add(retried)
    }
  }

  expect not guesses.is_empty()
  @guesses = guesses.keys()
  @was_retry = next.is_retry
}
