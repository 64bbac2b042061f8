// Drives a Learner through its public calls, on random networks, and checks each answer against a
// list of every path and every trip.
import random
import routes { Learner, Options, Step }
import ../core/samples { open_paths, random_dag, rank }

data Trip { path: List<Size>, total: F64 }

// Steps are named by their numbers here, and the Learner gets them in a shuffled order.
fn named(path: [Size]) -> List<Text> { path.map(step => "{step}") }

fn numbered(path: [Text]) -> List<Size> {
  path.map(name => Size(name.to_int() else panic("names are numbers")))
}

fn Learner.expected_total(self, path: [Size]) -> F64 {
  @estimate(named(path))?.total else panic("{path} should have an estimate")
}

// When to explore, as README.md gives it. It knows nothing of closing and reopening, which only
// change the set that it's given.
type Schedule { options: Options, revisits: Int = 0, trips_on_best: Int = 0 }

// The paths that this turn may explore. If there are none, it has to take the best path.
fn Schedule.take_turn(edit self, learner: Learner) -> List<List<Text>> {
  set = learner.exploring_set()
  lacking = set.filter(path => {
    (learner.estimate(path)?.evidence else 0.0) < F64(@options.min_trips) - 1e-6
  })

  if not lacking.is_empty() or set.is_empty() or not @options.keeps_exploring { return lacking }

  // In round k, each revisit follows k trips on the best path.
  if @trips_on_best <= @revisits / set.size {
    @trips_on_best += 1
    return []
  }

  due = set[@revisits % set.size]
  @revisits += 1
  @trips_on_best = 0
  [due]
}

test "every rule holds as trips overlap and steps close and reopen" (seed: u32) {
  set_time_limit(120s)
  var rng = random.new(seed)
  graph = random_dag(edit rng)
  size = graph.links.size
  var steps = List.filled_by(size, i => Step {
    name: "{i}",
    from: "p{graph.links[i].from}",
    to: "p{graph.links[i].to}",
  })

  rng.shuffle(edit steps)

  var is_open = List.filled(size, true), under_way = List<List<Size>>(), trips = List<Trip>()
  every_path = open_paths(graph, is_open)
  options = Options { min_trips: rng.between(1, 4), keeps_exploring: rng.chance(0.5) }
  var learner = Learner.new("p{graph.start}", "p{graph.finish}", steps, options) catch e {
    expect e is :no_path and every_path.is_empty()
    return
  }

  var schedule = Schedule { options }
  for _ in 0..rng.between(1, 120) {
    if rng.chance(0.2) {
      step = rng.below(size)
      is_open[step] = rng.chance(0.6)
      if is_open[step] { learner.reopen(["{step}"]) } else { learner.close(["{step}"]) }
    }

    open = open_paths(graph, is_open)
    exploring_set = learner.exploring_set().map(path => numbered(path))
    expect exploring_set.size <= size and exploring_set.all(path => open.has(path))
    expect rank(size, exploring_set) == rank(size, open)

    to_explore = schedule.take_turn(learner)
    suggestion = learner.next_path()
    expect (suggestion is none) == open.is_empty()
    if suggestion is some(next) {
      path = numbered(next.path)
      expect open.has(path)
      expect next.is_exploring == not to_explore.is_empty()
      if next.is_exploring {
        expect exploring_set.has(path) and to_explore.has(next.path)
      } else {
        expect open.all(other => learner.expected_total(path) <= learner.expected_total(other))

        // Here `estimate` trusts the exploring set, so check that the trips span the open paths.
        taken = Set.of(trips.map(trip => trip.path)).keys()
        expect rank(size, taken + open) == rank(size, taken)
      }

      under_way.push(path)
    }

    if rng.chance(0.1) and rng.choice(every_path) is some(path) { under_way.push(path) }
    while not under_way.is_empty() and rng.chance(0.5) {
      trip = Trip { path: under_way.remove(rng.below(under_way.size)), total: 50.0 * rng.normal() }
      learner.report(named(trip.path), trip.total)
      trips.push(trip)
    }
  }

  expect_fit(learner, size, every_path, trips)
  expect_groups(learner, size, trips)
}

fn expect_fit(learner: Learner, size: Size, every_path: [List<Size>], trips: [Trip]) {
  // In a least-squares fit, the errors of the trips that took any one step cancel out.
  for step in 0..size {
    through = trips.filter(trip => trip.path.has(step))
    expect through.sum(trip => learner.expected_total(trip.path) - trip.total).abs() < 1e-9
  }

  taken = trips.map(trip => trip.path)
  for each in learner.step_costs() {
    alone = numbered([each.step])
    expect each.is_determined == (rank(size, taken + [alone]) == rank(size, taken))
  }

  costs = Map.of(learner.step_costs(), each => (each.step, each.cost))
  for path in every_path {
    estimate = learner.estimate(named(path))
    expect (estimate is not none) == (rank(size, taken + [path]) == rank(size, taken))
    if estimate is some(known) {
      expect named(path).sum(name => costs[name]).is_near(known.total, 1e-9)
    }
  }
}

fn expect_groups(learner: Learner, size: Size, trips: [Trip]) {
  groups = learner.inseparable_steps().map(group => numbered(group))
  for a in 0..size {
    for b in 0..a {
      same_trips = trips.all(trip => trip.path.has(a) == trip.path.has(b))
      expect groups.any(group => group.has(a) and group.has(b)) == same_trips
    }
  }
}
