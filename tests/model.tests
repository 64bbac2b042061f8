// Drives a Learner through its public calls, on random networks, and checks each answer against a
// list of every path and every trip that's remembered.
import random
import routes { Learner, Options, Suggestion, TripCount }
import ../core/samples { open_paths, random_dag, rank }
import ./learners { random_options }
import ./networks { named, numbered, shuffled_network }

data Trip { path: List<Size>, total: F64 }

fn Learner.expected_total(self, path: [Size]) -> F64 {
  @estimate(named(path))?.total else panic("{path} should have an estimate")
}

// When to explore, as README.md gives it. It knows nothing of closing and reopening, which only
// change the set that it's given.
type Schedule { options: Options, revisits: Int = 0, trips_on_best: Int = 0 }

// The paths that this turn may explore. If there are none, it has to take the best path.
fn Schedule.take_turn(edit self, learner: Learner) -> List<List<Text>> {
  set = learner.exploring_set()
  lacking = set.filter(path => {
    (learner.estimate(path)?.evidence else 0.0) < F64(@options.min_trips) - 1e-6
  })

  if not lacking.is_empty() or set.is_empty() or not @options.keeps_exploring { return lacking }

  // In round k, each revisit follows k trips on the best path.
  if @trips_on_best <= @revisits / set.size {
    @trips_on_best += 1
    return []
  }

  due = set[@revisits % set.size]
  @revisits += 1
  @trips_on_best = 0
  [due]
}

// A step's wait, how many suggestions it has waited, and whether its last retry took as few resting
// steps as it could. They only matter while it rests.
data Timer { wait: Int = 1, waited: Int = 0, took_fewest: Bool = false }

// Strikes, rests and retries, as README.md gives them. After a tie, a retry's path may not show
// which step it was for, so `guesses` has each list of timers that fits what's been seen.
// `misses` counts the retries in a row that could have fallen back on the latest total's path.
type Blame {
  options: Options,
  strikes: List<Int>,
  guesses: List<List<Timer>>,
  was_retry: Bool = false,
  latest: List<Size> = [],
  misses: Int = 0,
}

fn Blame.new(options: Options, size: Size) -> Blame {
  Blame { options, strikes: List.filled(size, 0), guesses: [List.filled(size, Timer {})] }
}

fn Blame.resting_among(self, steps: [Size]) -> List<Size> {
  steps.filter(step => @strikes[step] >= @options.strikes_to_rest)
}

fn Blame.record_failure(edit self, path: [Size]) {
  if not @resting_among(path).is_empty() { return }
  for step in path {
    @strikes[step] += 1
    for edit timers in @guesses { timers[step] = Timer {} }
  }
}

fn Blame.record_total(edit self, path: [Size]) {
  for step in path { @strikes[step] = 0 }
  if path != @latest { @misses = 0 }
  @latest = path
}

fn Blame.expect_fits(edit self, next: Suggestion, open: [List<Size>]) {
  path = numbered(next.path)
  is_blocked = open.all(other => not @resting_among(other).is_empty())
  if is_blocked and open.has(@latest) {
    @misses = if path == @latest { 0 } else { @misses + 1 }
  }

  expect @misses < 4

  reachable = @resting_among(open.flat_map(other => other))
  var guesses = Set<List<Timer>>()
  for timers in @guesses {
    due = reachable.filter(step => timers[step].waited >= timers[step].wait)
    later = timers.map(timer => Timer { ..timer, waited: timer.waited + 1 })
    if is_blocked or @was_retry or due.is_empty() {
      if next.is_retry == is_blocked { guesses.add(later) }
      continue
    }

    longest = due.map(step => timers[step].waited - timers[step].wait).max()
    for step in due {
      if not next.is_retry or not path.has(step) { continue }
      if timers[step].waited - timers[step].wait != longest { continue }

      through = open.filter(other => other.has(step))
      took_fewest = through.all(other => @resting_among(path).size <= @resting_among(other).size)
      if not (took_fewest or timers[step].took_fewest) { continue }

      var retried = copy later
      retried[step] = Timer { wait: min(2 * timers[step].wait, @options.longest_wait), took_fewest }
      guesses.add(retried)
    }
  }

  expect not guesses.is_empty()
  @guesses = guesses.keys()
  @was_retry = next.is_retry
}

test "every rule holds as trips overlap and steps close and reopen" (seed: u32) {
  set_time_limit(120s)
  expect_every_rule(seed, failure_rate: 0.0)
}

test "every rule holds when some of those trips fail" (seed: u32) {
  set_time_limit(120s)
  expect_every_rule(seed, failure_rate: [0.15, 0.4, 0.8][seed % 3])
}

test "every rule holds when old totals are forgotten" (seed: u32) {
  set_time_limit(120s)
  expect_every_rule(seed, failure_rate: [0.0, 0.15, 0.4][seed % 3], batch_size: 1 + seed % 20)
}

fn expect_every_rule(seed: u32, failure_rate: F64, batch_size: TripCount? = none) {
  var rng = random.new(seed)
  graph = random_dag(edit rng)
  size = graph.links.size
  network = shuffled_network(graph, edit rng)

  var is_open = List.filled(size, true), under_way = List<List<Size>>(), trips = List<Trip>()
  every_path = open_paths(graph, is_open)
  options = random_options(edit rng, batch_size)
  var learner = network.learner(options) catch e {
    expect e is :no_path and every_path.is_empty()
    return
  }

  var schedule = Schedule { options }, blame = Blame.new(options, size)
  for _ in 0..rng.between(1, 120) {
    if rng.chance(0.2) {
      step = rng.below(size)
      is_open[step] = rng.chance(0.6)
      if is_open[step] { learner.reopen(["{step}"]) } else { learner.close(["{step}"]) }
    }

    resting = blame.resting_among(List<Size>.filled_by(size, step => step))
    listed = numbered(learner.resting_steps())
    expect listed.sorted() == resting
    expect every_path.all(
      path => listed.filter(step => path.has(step)) == blame.resting_among(path)
    )

    open = open_paths(graph, is_open)
    usable = open.filter(path => blame.resting_among(path).is_empty())
    exploring_set = learner.exploring_set().map(path => numbered(path))
    expect exploring_set.size <= size and exploring_set.all(path => usable.has(path))
    expect rank(size, exploring_set) == rank(size, usable)

    before = learner
    suggestion = learner.next_path()
    expect (suggestion is none) == open.is_empty()
    if suggestion is some(next) {
      path = numbered(next.path)
      expect open.has(path)
      blame.expect_fits(next, open)

      // A retry takes no turn in the schedule.
      to_explore = if next.is_retry { [] } else { schedule.take_turn(before) }
      expect next.is_exploring == (next.is_retry or not to_explore.is_empty())
      expect usable.has(path) == not next.is_retry
      if next.is_retry {
        expect learner.exploring_set() == before.exploring_set()
      } else if next.is_exploring {
        expect exploring_set.has(path) and to_explore.has(next.path)
      } else {
        expect usable.all(other => learner.expected_total(path) <= learner.expected_total(other))

        // Here `estimate` trusts the exploring set, so check that the trips span the usable paths.
        taken = Set.of(trips.map(trip => trip.path)).keys()
        expect rank(size, taken + usable) == rank(size, taken)
      }

      under_way.push(path)
    }

    if rng.chance(0.1) and rng.choice(every_path) is some(path) { under_way.push(path) }
    while not under_way.is_empty() and rng.chance(0.5) {
      trip = Trip { path: under_way.remove(rng.below(under_way.size)), total: 50.0 * rng.normal() }
      if rng.chance(failure_rate) {
        learner.report_failure(named(trip.path))
        blame.record_failure(trip.path)
      } else {
        learner.report(named(trip.path), trip.total)
        blame.record_total(trip.path)
        trips.push(trip)

        // `trips` begins where a batch does, so this total has filled the next one.
        if batch_size is some(count) and trips.size == 2 * count {
          trips.remove_range(0, count)
          expect_fit(learner, size, every_path, trips)
          expect_groups(learner, size, trips)
        }
      }
    }
  }

  expect_fit(learner, size, every_path, trips)
  expect_groups(learner, size, trips)
}

fn expect_fit(learner: Learner, size: Size, every_path: [List<Size>], trips: [Trip]) {
  // In a least-squares fit, the errors of the trips that took any one step cancel out.
  for step in 0..size {
    through = trips.filter(trip => trip.path.has(step))
    expect through.sum(trip => learner.expected_total(trip.path) - trip.total).abs() < 1e-9
  }

  taken = trips.map(trip => trip.path)
  for each in learner.step_costs() {
    alone = numbered([each.step])
    expect each.is_determined == (rank(size, taken + [alone]) == rank(size, taken))
  }

  costs = Map.of(learner.step_costs(), each => (each.step, each.cost))
  for path in every_path {
    estimate = learner.estimate(named(path))
    expect (estimate is not none) == (rank(size, taken + [path]) == rank(size, taken))
    if estimate is some(known) {
      expect named(path).sum(name => costs[name]).is_near(known.total, 1e-9)
    }
  }
}

fn expect_groups(learner: Learner, size: Size, trips: [Trip]) {
  groups = learner.inseparable_steps().map(group => numbered(group))
  for a in 0..size {
    for b in 0..a {
      same_trips = trips.all(trip => trip.path.has(a) == trip.path.has(b))
      expect groups.any(group => group.has(a) and group.has(b)) == same_trips
    }
  }
}
