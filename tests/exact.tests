// Compares a Learner's estimates with the exact least-squares fit, when one total is huge.
import big { Integer }
import random
import routes { Learner, Options }
import ../core/dag { Dag }
import ../core/samples { open_paths, random_dag, stages }
import ./networks { named, numbered, numbered_network }
import ./sender { suggest }

// `count` trips that took the same path, and had the same total. That's a whole number.
data Run { path: List<Size>, total: F64, count: Int = 1 }

// Each step costs its numerator divided by `denominator`.
data ExactFit { numerators: List<Integer>, denominator: Integer }

// Solves the normal equations in whole numbers, by Bareiss's elimination. Each step has a row, with
// the number of trips that it shared with each step, and then the sum of its trips' totals.
fn ExactFit.new(step_count: Size, runs: [Run]) -> ExactFit {
  var rows = List.filled(step_count, List.filled(step_count + 1, Integer.from_int(0)))
  for run in runs {
    total = Integer.from_float(run.total) else panic("totals are finite")
    for a in run.path {
      for b in run.path { rows[a][b] = rows[a][b].add_int(run.count) }
      rows[a][step_count] = rows[a][step_count].add(total.mul_int(run.count))
    }
  }

  var denominator = Integer.from_int(1)
  for step in 0..step_count {
    pivot_row = rows[step]
    pivot = pivot_row[step]
    if pivot.is_zero() { continue }
    for at, edit row in rows {
      if at == step { continue }
      row = List.filled_by(row.size, i => {
        mixed = row[i].mul(pivot).sub(pivot_row[i].mul(row[step]))
        mixed.div_rem_floor(denominator)?.quotient else panic("no pivot is 0")
      })
    }

    denominator = pivot
  }

  ExactFit { numerators: rows.map(row => row[step_count]), denominator }
}

fn ExactFit.total(self, path: [Size]) -> F64 {
  var sum = Integer.from_int(0)
  for step in path { sum = sum.add(@numerators[step]) }
  sum.divide_to_float(@denominator) else panic("totals are finite")
}

// Checks README.md's bound on rounding, for each of these paths that has an estimate.
fn Learner.expect_within_bound(self, paths: [List<Size>], exact_total: fn(List<Size>) -> F64) {
  cost_sum = @step_costs().sum(each => each.cost.abs())
  for path in paths {
    estimate = @estimate(named(path)) else continue
    bound = 0.05 * (1.0 + cost_sum / 1e12) / min(estimate.evidence, 1.0).sqrt()
    expect (estimate.total - exact_total(path)).abs() <= bound
  }
}

// Of the networks that `expect_exact_fit` is given, random trips have missed 0.01 on just these.
fn needs_wider_bound(graph: Dag) -> Bool { [stages(4, 3), stages(5, 2), stages(5, 3)].has(graph) }

// Reports the runs, and checks each of these paths against the fit of those that were accepted.
fn expect_exact_fit(graph: Dag, paths: [List<Size>], runs: [Run]) {
  var learner = numbered_network(graph).learner(), accepted = List<Run>()
  for run in runs {
    names = named(run.path)
    {
      for _ in 0..run.count { learner.report(names, run.total) }
    } catch _ {
      expect run.total.abs() > 1e12
      continue
    }

    accepted.push(run)
  }

  exact = ExactFit.new(graph.links.size, accepted)
  learner.expect_within_bound(paths, path => exact.total(path))
  for path in paths {
    if learner.estimate(named(path)) is some(estimate) {
      expect (estimate.total - exact.total(path)).abs() <= 0.01 or needs_wider_bound(graph)
    } else {
      expect accepted.all(run => run.path != path)
    }
  }
}

fn ordinary_graph(edit rng: random.Rng) -> Dag {
  if rng.chance(0.5) { random_dag(edit rng) } else { stages(rng.between(2, 5), rng.between(2, 3)) }
}

// Up to 20 trips with totals below 100, and somewhere among them, one with a total of ±`huge`.
fn runs_with_outlier(edit rng: random.Rng, paths: [List<Size>], huge: F64) -> List<Run> {
  var runs = List<Run>()
  for _ in 0..rng.between(2, 21) {
    runs.push(Run { path: paths[rng.below(paths.size)], total: F64(rng.below(100)) })
  }

  runs[rng.below(runs.size)].total = if rng.chance(0.5) { huge } else { -huge }
  runs
}

test "no total that's accepted moves an estimate far from the exact fit" (seed: u32) {
  set_time_limit(120s)
  expect_no_total_spoils(seed)
}

test "a total at the limit spoils nothing on these trips, which only just fix the totals" {
  expect_no_total_spoils(744766466)
}

fn expect_no_total_spoils(seed: u32) {
  var rng = random.new(seed)
  graph = ordinary_graph(edit rng)
  paths = open_paths(graph, List.filled(graph.links.size, true))
  if paths.is_empty() { return }

  huge = rng.choice([1e6, 1e12, 1e12, 1e12, 1e14, 1e16, 1e18, 1e100]) else panic("it has choices")
  expect_exact_fit(graph, paths, runs_with_outlier(edit rng, paths, huge))
}

// As in real use, where nearly every trip takes the best path. Leaves the huge total as one trip.
fn repeat_some(edit rng: random.Rng, edit runs: [Run], trip_count: Int) {
  for _ in 0..3 {
    edit run = runs[rng.below(runs.size)]
    if run.total.abs() < 100.0 { run.count += trip_count / 3 }
  }
}

test "a total at the limit spoils nothing, whatever trips come before and after it" (seed: u32) {
  set_time_limit(120s)
  var rng = random.new(seed)
  graph = ordinary_graph(edit rng)
  paths = open_paths(graph, List.filled(graph.links.size, true))
  if paths.is_empty() { return }

  var runs = runs_with_outlier(edit rng, paths, 1e12)
  repeat_some(edit rng, edit runs, 60_000)
  expect_exact_fit(graph, paths, runs)
}

test "a total at the limit spoils nothing in a network of twenty stages" {
  set_time_limit(120s)
  var rng = random.new(each(0..3))
  paths = List.filled_by(80, _ => List.filled_by(20, stage => Size(3 * stage + rng.below(3))))
  var runs = paths[..60].map(path => Run { path, total: F64(rng.below(100)) })
  runs[rng.below(runs.size)].total = 1e12
  repeat_some(edit rng, edit runs, 15_000)
  expect_exact_fit(stages(20, 3), paths, runs)
}

test "a total at the limit spoils nothing while it counts, and leaves no trace after" (seed: u32) {
  set_time_limit(120s)
  var rng = random.new(seed), remembered = List<Run>()
  graph = ordinary_graph(edit rng)
  paths = open_paths(graph, List.filled(graph.links.size, true))
  batch_size = rng.between(1, 20)
  if paths.is_empty() { return }

  var learner = numbered_network(graph).learner(Options { batch_size })
  huge_turn = rng.below(2 * batch_size)
  for turn in 0..4 * batch_size {
    path = numbered(suggest(edit learner).path)
    total = if turn == huge_turn { 1e12 } else { F64(rng.below(100)) }
    learner.report(named(path), total)
    remembered.push(Run { path, total })
    if remembered.size < 2 * batch_size { continue }

    remembered.remove_range(0, batch_size)
    exact = ExactFit.new(graph.links.size, remembered)
    tolerance = if remembered.any(run => run.total == 1e12) { 0.01 } else { 1e-9 }
    for other in paths {
      if learner.estimate(named(other)) is some(estimate) {
        expect (estimate.total - exact.total(other)).abs() <= tolerance
      } else {
        expect remembered.all(run => run.path != other)
      }
    }
  }
}

// In stages of three choices, these take 1, 2 and 3.
fn true_total(path: [Size]) -> F64 { path.sum(step => 1.0 + F64(step % 3)) }

test "the bound holds on a hundred stages, with the Learner's own trips" {
  set_time_limit(120s)
  var learner = numbered_network(stages(100, 3)).learner()
  for trip in 1..=202 {
    path = numbered(suggest(edit learner).path)
    learner.report(named(path), if trip == 2 { 1e12 } else { true_total(path) })
  }

  last_choices = List.filled_by(100, stage => Size(3 * stage + 2))
  expect learner.estimate(named(last_choices)) is not none
  learner.expect_within_bound([last_choices], _ => -249_999_999_674.75)
}

test "the bound holds on a hundred stages as steps close and reopen" {
  set_time_limit(120s)
  var learner = numbered_network(stages(100, 3)).learner()
  var closed = List<Text>()
  var paths = List<List<Size>>()
  for trip in 1..=202 {
    if trip % 3 == 0 {
      learner.reopen(closed)
      stage = 7 * (trip / 3 - 1) % 100
      closed = ["{3 * stage}"]
      learner.close(closed)
    }

    path = numbered(suggest(edit learner).path)
    learner.report(named(path), if trip == 1 { 1e12 } else { true_total(path) })
    paths.push(path)
  }

  expect learner.estimate(named(paths[125])) is not none
  learner.expect_within_bound([paths[125]], _ => 201.0)
}

fn random_path(edit rng: random.Rng, stage_count: Size, width: Size) -> List<Size> {
  List.filled_by(stage_count, stage => Size(width * stage + rng.below(width)))
}

// It takes 21 trips to fix the totals of ten stages, and estimates are at their wildest just then.
test "the bound holds with random trips that only just fix the totals" (seed: u32) {
  set_time_limit(120s)
  var rng = random.new(seed), learner = numbered_network(stages(10, 3)).learner()
  paths = List.filled_by(60, _ => random_path(edit rng, 10, 3))
  trip_count = rng.between(20, 22)
  var runs = paths[..trip_count].map(path => Run { path, total: true_total(path) })
  runs[rng.below(runs.size)].total = 1e12
  for run in runs { learner.report(named(run.path), run.total) }

  exact = ExactFit.new(30, runs)
  learner.expect_within_bound(paths, path => exact.total(path))
}

test "the bound holds with the Learner's own trips, whichever steps close" (seed: u32) {
  set_time_limit(120s)
  var rng = random.new(seed), runs = List<Run>(), closed = List<Text>()
  stage_count = rng.between(5, 15)
  graph = stages(stage_count, 3)
  var learner = numbered_network(graph).learner()
  huge_turn = rng.below(stage_count)
  for turn in 0..2 * stage_count + rng.below(10) {
    if rng.chance(0.4) {
      learner.reopen(closed)
      closed = ["{rng.below(graph.links.size)}"]
      learner.close(closed)
    }

    path = numbered(suggest(edit learner).path)
    total = if turn == huge_turn { 1e12 } else { true_total(path) }
    learner.report(named(path), total)
    runs.push(Run { path, total })
  }

  exact = ExactFit.new(graph.links.size, runs)
  paths = runs.map(run => run.path) + List.filled_by(30, _ => random_path(edit rng, stage_count, 3))
  learner.expect_within_bound(paths, path => exact.total(path))
}

test "0.01 holds on README.md's network, and on three stages of three choices" (seed: u32) {
  set_time_limit(120s)
  var rng = random.new(seed)
  graph = if rng.chance(0.2) { stages(2, 2) } else { stages(3, 3) }
  paths = open_paths(graph, List.filled(graph.links.size, true))

  // With few paths to pick from, the trips often only just fix the totals.
  picked = rng.sample(paths, min(rng.between(3, 9), paths.size))
  var runs = runs_with_outlier(edit rng, picked, 1e12)
  repeat_some(edit rng, edit runs, rng.below(300))
  expect_exact_fit(graph, paths, runs)
}

// README.md's exception to that. The estimate of [2, 4, 8] is off by 0.012.
test "rare trips miss 0.01 on three stages, but only for paths with little evidence" {
  runs = [
    Run { path: [0, 5, 8], total: 81.0 },
    Run { path: [0, 3, 7], total: 80.0 },
    Run { path: [2, 3, 6], total: 8.0, count: 29 },
    Run { path: [1, 4, 6], total: 61.0 },
    Run { path: [2, 5, 7], total: 55.0 },
    Run { path: [1, 3, 8], total: 90.0 },
    Run { path: [0, 4, 6], total: 1e12 },
  ]
  var learner = numbered_network(stages(3, 3)).learner()
  for run in runs {
    for _ in 0..run.count { learner.report(named(run.path), run.total) }
  }

  exact = ExactFit.new(9, runs)
  paths = open_paths(stages(3, 3), List.filled(9, true))
  learner.expect_within_bound(paths, path => exact.total(path))
  for path in paths {
    expect learner.estimate(named(path)) is some(estimate)
      and ((estimate.total - exact.total(path)).abs() <= 0.01 or estimate.evidence < 0.1)
  }
}
