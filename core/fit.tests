import random
import ./dag { total_cost }
import ./samples { all_paths, nearly_spanning_turns, random_dag, rank, turning_at }

data Trip { path: List<Size>, total: F64 }

fn fitted(step_count: Size, trips: [Trip]) -> Fit {
  var fit = Fit.new(step_count)
  for trip in trips { fit.add(trip.path, trip.total) }
  fit
}

// The sum of squared errors is least exactly when, for each step, the errors of the trips that took
// it cancel out.
fn is_least_squares(costs: [Cost], trips: [Trip], tolerance: F64) -> Bool {
  var errors = List.filled(costs.size, 0.0)
  for trip in trips {
    error = total_cost(costs, trip.path) - trip.total
    for step in trip.path { errors[step] += error }
  }

  errors.all(error => error.abs() <= tolerance)
}

fn random_trips(edit rng: random.Rng, paths: [List<Size>]) -> List<Trip> {
  var trips = List<Trip>()
  for _ in 0..rng.below(12) {
    if rng.choice(paths) is some(path) { trips.push(Trip { path, total: 100.0 * rng.normal() }) }
  }

  trips
}

test "a path's estimate is the mean of its totals" {
  fit = fitted(2, [10.0, 20.0, 60.0].map(total => Trip { path: [0, 1], total }))
  expect total_cost(fit.costs, [0, 1]).is_near(30.0, 1e-12)
  expect fit.evidence([0, 1]).is_near(3.0, 1e-12)
}

test "three paths through two stages give away the fourth" {
  var fit = Fit.new(4)
  fit.add([0, 2], 11.0)
  fit.add([0, 3], 21.0)
  expect fit.evidence([1, 3]) == 0.0

  fit.add([1, 2], 12.0)
  expect total_cost(fit.costs, [1, 3]).is_near(22.0, 1e-12)
  expect fit.evidence([1, 3]).is_near(1.0 / 3.0, 1e-12)  // It has the noise of all three trips.
}

test "the fit is least squares, and has evidence on just the paths that are spanned" (seed: u32) {
  var rng = random.new(seed)
  graph = random_dag(edit rng)
  size = graph.links.size
  paths = all_paths(graph)
  trips = random_trips(edit rng, paths)
  fit = fitted(size, trips)
  expect is_least_squares(fit.costs, trips, 1e-9)

  taken = trips.map(trip => trip.path)
  for path in paths {
    expect (fit.evidence(path) > 0.0) == (rank(size, taken + [path]) == rank(size, taken))
    expect fit.evidence(path) >= F64(taken.count(other => other == path)) - 1e-9
  }
}

test "one trip isn't drowned by many on another path" {
  var fit = Fit.new(4), rng = random.new(1)
  fit.add([1, 3], 5.0)
  for _ in 0..100_000 { fit.add([rng.below(2), 2], 1000.0 + rng.normal()) }
  expect fit.equations.size == 3
  expect total_cost(fit.costs, [1, 3]).is_near(5.0, 1e-8)
}

// Stands in for reporting these trips again and again, since billions would take too long. Each
// trip may round a weight by up to 1e-16 of it. This takes the worst case, in which those errors
// all go the same way, and no carry makes up for them.
fn aged(step_count: Size, trips: [Trip], rounds: Size, edit rng: random.Rng) -> Fit {
  var fit = fitted(step_count, trips)
  scale = F64(rounds).sqrt()
  fit.trip_count *= rounds
  drift = 1e-16 * F64(fit.trip_count)
  for edit equation in fit.equations {
    equation.total *= scale
    for edit weight in equation.weights {
      weight *= scale * (1.0 + drift * (2.0 * rng.float() - 1.0))
    }
  }

  fit
}

test "after billions of trips, rounding isn't taken for a new kind of path" {
  var rng = random.new(each(0..5))
  trips = [
    Trip { path: [0, 2], total: 40.0 },
    Trip { path: [1, 2], total: 34.0 },
    Trip { path: [0, 3], total: 30.0 },
  ]

  var fit = aged(4, trips, 2_000_000_000, edit rng)
  fit.add([1, 3], 25.0)
  expect fit.smallest_costs().map(cost => cost.to_fixed(2)) == ["19.00", "13.00", "21.00", "11.00"]
}

test "at any age, a fit knows just what its trips span, and goes on learning" (seed: u32) {
  set_time_limit(120s)
  var rng = random.new(seed)
  graph = random_dag(edit rng)
  size = graph.links.size
  paths = all_paths(graph)
  early = random_trips(edit rng, paths)
  late = random_trips(edit rng, paths)
  var fit = aged(size, early, 10.pow(rng.between(0, 10)), edit rng)
  var taken = early.map(trip => trip.path)
  for trip in late {
    fit.add(trip.path, trip.total)
    taken.push(trip.path)
    for steps in rng.sample(paths, 5) + [[rng.below(size)]] {
      expect (fit.evidence(steps) > 0.0) == (rank(size, taken + [steps]) == rank(size, taken))
    }

    // The totals are in the hundreds.
    expect fit.smallest_costs().all(cost => cost.abs() < 10_000.0)
  }
}

// With a sliding pattern of turns, each path is nearly a mix of the others: the exact solution
// multiplies the noise by about 1.47 for each stage.
test "the fit recovers from a history that's close to singular" {
  set_time_limit(120s)
  stage_count = each(30, 60, 120)
  direction = each(-1, 1)
  is_reversed = each(false, true)
  var rng = random.new(1), paths: List<List<Size>> = [turning_at(stage_count, [])]
  for at in 0..stage_count {
    paths.push(turning_at(stage_count, [at, at + direction, at + 3 * direction]))
  }

  if is_reversed { paths.reverse() }
  for at in 0..stage_count { paths.push(turning_at(stage_count, [at])) }

  trips = paths.map(path => Trip { path, total: 100.0 + rng.normal() })
  patterned = trips[..stage_count + 1]
  early = fitted(2 * stage_count, patterned)
  for trip in patterned {
    expect early.evidence(trip.path) >= 1.0 - 1e-6
    expect total_cost(early.costs, trip.path).is_near(100.0, 4.0)
  }

  fit = fitted(2 * stage_count, trips)
  expect fit.equations.size == stage_count + 1
  expect is_least_squares(fit.costs, trips, 1e-5)
}

// The margin is about a millionth until ten million trips, and never more than a thousandth. The
// path that turns in just one stage misses being spanned by 2^-19 from stage 4, and 2^-9 from 24.
test "at any age, a path that misses being spanned by twice the margin has no evidence" {
  (rounds, first_stage) = each((1, 4), (10_000_000 / 44, 4), (250_000_000, 24), (2_500_000_000, 24))

  var rng = random.new(each(0..5))
  paths = nearly_spanning_turns(44).map(turns => turning_at(44, turns))
  fit = aged(88, paths.map(path => Trip { path, total: 100.0 }), rounds, edit rng)
  for path in paths { expect fit.evidence(path) > 0.0 }
  for stage in first_stage..44 { expect fit.evidence(turning_at(44, [stage])) == 0.0 }
}

// Gradient descent from 0 never leaves the span of the trips, so it ends at the smallest best fit.
fn descended(step_count: Size, trips: [Trip]) -> List<F64> {
  var costs = List.filled(step_count, 0.0)
  rate = 1.0 / F64(1 + trips.sum(trip => trip.path.size))
  loop {
    errors = trips.map(trip => trip.path.sum(step => costs[step]) - trip.total)
    var slopes = List.filled(step_count, 0.0)
    for at, trip in trips {
      for step in trip.path { slopes[step] += errors[at] }
    }

    if slopes.all(slope => slope.abs() < 1e-9) { return costs }
    for step, slope in slopes { costs[step] -= rate * slope }
  }
}

test "the smallest costs are those that gradient descent finds" (seed: u32) {
  var rng = random.new(seed)
  graph = random_dag(edit rng)
  size = graph.links.size
  trips = random_trips(edit rng, all_paths(graph))
  fit = fitted(size, trips)
  expected = descended(size, trips)

  taken = trips.map(trip => trip.path)
  for step, cost in fit.smallest_costs() {
    expect cost.is_near(expected[step], 1e-6)
    expect fit.has_seen(step) == taken.any(path => path.has(step))
    expect (fit.evidence([step]) > 0.0) == (rank(size, taken + [[step]]) == rank(size, taken))
  }
}

// The best estimate is the mix of the trips that makes up the path with the least sum of squares,
// which is its variance. Finding that is a fit too, with the roles of steps and trips swapped.
test "a path's evidence is one over the variance of its estimate" (seed: u32) {
  set_time_limit(120s)
  var rng = random.new(seed)
  graph = random_dag(edit rng)
  size = graph.links.size
  paths = all_paths(graph)
  trips = random_trips(edit rng, paths)
  taken = trips.map(trip => trip.path)
  spanned = paths.filter(path => rank(size, taken + [path]) == rank(size, taken))
  path = rng.choice(spanned) else return

  numbers: List<Size> = List.filled_by(trips.size, at => at)
  swapped = List.filled_by(size, step => Trip {
    path: numbers.filter(at => taken[at].has(step)),
    total: if path.has(step) { 1.0 } else { 0.0 },
  })

  variance = descended(trips.size, swapped).sum(share => share * share)
  expect (fitted(size, trips).evidence(path) * variance).is_near(1.0, 1e-6)
}
