// README.md's two bounds on rounding, against the exact fit, when one total is huge. The general
// bound is the formula, which covers every network here. The other is 0.01, which README.md only
// promises on two small networks. It's also tested on others where it has always held.
import random
import routes { Learner, Options }
import ../core/dag { Dag }
import ../core/samples { all_paths, random_dag, stages }
import ./exact_fit { ExactFit, Run }
import ./networks { named, numbered, numbered_network }
import ./sender { suggest }

// A Learner, and the exact fit of the totals that it remembers.
type Comparison { learner: Learner, exact: ExactFit }

// The bounds skip a path that has no estimate, so this checks that each reported one has.
fn Comparison.new(graph: Dag, take learner: Learner, remembered: [Run]) -> Comparison {
  for run in remembered { expect learner.estimate(named(run.path)) is not none }
  Comparison { learner, exact: ExactFit.new(graph.links.size, remembered) }
}

// Reports the runs to a new Learner, which may only refuse a total that's beyond the limit.
fn compare_after(graph: Dag, runs: [Run]) -> Comparison {
  var learner = numbered_network(graph).learner(), accepted = List<Run>()
  for run in runs {
    names = named(run.path)
    {
      for _ in 0..run.count { learner.report(names, run.total) }
    } catch _ {
      expect run.total.abs() > 1e12
      continue
    }

    accepted.push(run)
  }

  Comparison.new(graph, learner, accepted)
}

fn Learner.expect_general_bound(self, paths: [List<Size>], exact_total: fn(List<Size>) -> F64) {
  cost_sum = @step_costs().sum(each => each.cost.abs())
  for path in paths {
    estimate = @estimate(named(path)) else continue
    bound = 0.05 * (1.0 + cost_sum / 1e12) / min(estimate.evidence, 1.0).sqrt()
    expect (estimate.total - exact_total(path)).abs() <= bound
  }
}

fn Comparison.expect_general_bound(self, paths: [List<Size>]) {
  @learner.expect_general_bound(paths, path => @exact.total(path))
}

fn Comparison.expect_within(self, tolerance: F64, paths: [List<Size>]) {
  for path in paths {
    estimate = @learner.estimate(named(path)) else continue
    expect (estimate.total - @exact.total(path)).abs() <= tolerance
  }
}

// A random graph, or up to five stages.
fn ordinary_graph(edit rng: random.Rng) -> Dag {
  if rng.chance(0.5) { random_dag(edit rng) } else { stages(rng.between(2, 5), rng.between(2, 3)) }
}

// A random graph, or stages with up to nine steps in all. On more, random trips can miss 0.01.
fn small_graph(edit rng: random.Rng) -> Dag {
  if rng.chance(0.5) { return random_dag(edit rng) }

  width = rng.between(2, 3)
  stages(rng.between(2, 9 / width), width)
}

fn random_path(edit rng: random.Rng, stage_count: Size, width: Size) -> List<Size> {
  List.filled_by(stage_count, stage => Size(width * stage + rng.below(width)))
}

// In stages of three choices, these take 1, 2 and 3.
fn true_total(path: [Size]) -> F64 { path.sum(step => 1.0 + F64(step % 3)) }

// Up to 20 trips with totals below 100, and somewhere among them, one with a total of ±`huge`.
fn runs_with_outlier(edit rng: random.Rng, paths: [List<Size>], huge: F64) -> List<Run> {
  var runs = List<Run>()
  for _ in 0..rng.between(2, 21) {
    runs.push(Run { path: paths[rng.below(paths.size)], total: F64(rng.below(100)) })
  }

  runs[rng.below(runs.size)].total = if rng.chance(0.5) { huge } else { -huge }
  runs
}

// As in real use, where nearly every trip takes the best path. Leaves the huge total as one trip.
fn repeat_some(edit rng: random.Rng, edit runs: [Run], trip_count: Int) {
  for _ in 0..3 {
    edit run = runs[rng.below(runs.size)]
    if run.total.abs() < 100.0 { run.count += trip_count / 3 }
  }
}

// The huge total may be below the limit, at it or beyond it.
fn runs_with_any_outlier(edit rng: random.Rng, paths: [List<Size>]) -> List<Run> {
  huge = rng.choice([1e6, 1e12, 1e12, 1e12, 1e14, 1e16, 1e18, 1e100]) else panic("it has choices")
  runs_with_outlier(edit rng, paths, huge)
}

fn many_runs_with_outlier(edit rng: random.Rng, paths: [List<Size>]) -> List<Run> {
  var runs = runs_with_outlier(edit rng, paths, 1e12)
  repeat_some(edit rng, edit runs, 60_000)
  runs
}

test "the general bound holds for any total that's accepted" (seed: u32) {
  set_time_limit(120s)
  expect_general_bound_for_any_total(seed)
}

test "the general bound holds on these trips, which only just fix the totals" {
  expect_general_bound_for_any_total(744766466)
}

fn expect_general_bound_for_any_total(seed: u32) {
  var rng = random.new(seed)
  graph = ordinary_graph(edit rng)
  paths = all_paths(graph)
  if paths.is_empty() { return }

  compare_after(graph, runs_with_any_outlier(edit rng, paths)).expect_general_bound(paths)
}

test "the general bound holds however many trips come before and after the huge one" (seed: u32) {
  set_time_limit(120s)
  var rng = random.new(seed)
  graph = ordinary_graph(edit rng)
  paths = all_paths(graph)
  if paths.is_empty() { return }

  compare_after(graph, many_runs_with_outlier(edit rng, paths)).expect_general_bound(paths)
}

// It takes 21 trips to fix the totals of ten stages, and estimates are at their wildest just then.
test "the general bound holds with random trips that only just fix the totals" (seed: u32) {
  set_time_limit(120s)
  var rng = random.new(seed)
  paths = List.filled_by(60, _ => random_path(edit rng, 10, 3))
  trip_count = rng.between(20, 22)
  var runs = paths[..trip_count].map(path => Run { path, total: true_total(path) })
  runs[rng.below(runs.size)].total = 1e12
  compare_after(stages(10, 3), runs).expect_general_bound(paths)
}

test "the general bound holds with the Learner's own trips, whichever steps close" (seed: u32) {
  set_time_limit(120s)
  var rng = random.new(seed), runs = List<Run>(), closed = List<Text>()
  stage_count = rng.between(5, 15)
  graph = stages(stage_count, 3)
  var learner = numbered_network(graph).learner()
  huge_turn = rng.below(stage_count)
  for turn in 0..2 * stage_count + rng.below(10) {
    if rng.chance(0.4) {
      learner.reopen(closed)
      closed = ["{rng.below(graph.links.size)}"]
      learner.close(closed)
    }

    path = numbered(suggest(edit learner).path)
    total = if turn == huge_turn { 1e12 } else { true_total(path) }
    learner.report(named(path), total)
    runs.push(Run { path, total })
  }

  exact = ExactFit.new(graph.links.size, runs)
  paths = runs.map(run => run.path) + List.filled_by(30, _ => random_path(edit rng, stage_count, 3))
  learner.expect_general_bound(paths, path => exact.total(path))
}

test "the general bound holds on a hundred stages, with the Learner's own trips" {
  set_time_limit(120s)
  var learner = numbered_network(stages(100, 3)).learner()
  for trip in 1..=202 {
    path = numbered(suggest(edit learner).path)
    learner.report(named(path), if trip == 2 { 1e12 } else { true_total(path) })
  }

  last_choices = List.filled_by(100, stage => Size(3 * stage + 2))
  expect learner.estimate(named(last_choices)) is not none
  learner.expect_general_bound([last_choices], _ => -249_999_999_674.75)
}

test "the general bound holds on a hundred stages as steps close and reopen" {
  set_time_limit(120s)
  var learner = numbered_network(stages(100, 3)).learner()
  var closed = List<Text>()
  var paths = List<List<Size>>()
  for trip in 1..=202 {
    if trip % 3 == 0 {
      learner.reopen(closed)
      stage = 7 * (trip / 3 - 1) % 100
      closed = ["{3 * stage}"]
      learner.close(closed)
    }

    path = numbered(suggest(edit learner).path)
    learner.report(named(path), if trip == 1 { 1e12 } else { true_total(path) })
    paths.push(path)
  }

  expect learner.estimate(named(paths[125])) is not none
  learner.expect_general_bound([paths[125]], _ => 201.0)
}

test "both bounds hold on README.md's network, and on three stages of three choices" (seed: u32) {
  set_time_limit(120s)
  var rng = random.new(seed)
  graph = if rng.chance(0.2) { stages(2, 2) } else { stages(3, 3) }
  paths = all_paths(graph)

  // With few paths to pick from, the trips often only just fix the totals.
  picked = rng.sample(paths, min(rng.between(3, 9), paths.size))
  var runs = runs_with_outlier(edit rng, picked, 1e12)
  repeat_some(edit rng, edit runs, rng.below(300))
  comparison = compare_after(graph, runs)
  comparison.expect_general_bound(paths)
  comparison.expect_within(0.01, paths)
}

// README.md's exception to that. The estimate of [2, 4, 8] is off by 0.012.
test "rare trips miss 0.01 on three stages, but only for paths with little evidence" {
  runs = [
    Run { path: [0, 5, 8], total: 81.0 },
    Run { path: [0, 3, 7], total: 80.0 },
    Run { path: [2, 3, 6], total: 8.0, count: 29 },
    Run { path: [1, 4, 6], total: 61.0 },
    Run { path: [2, 5, 7], total: 55.0 },
    Run { path: [1, 3, 8], total: 90.0 },
    Run { path: [0, 4, 6], total: 1e12 },
  ]
  paths = all_paths(stages(3, 3))
  comparison = compare_after(stages(3, 3), runs)
  comparison.expect_general_bound(paths)
  for path in paths {
    expect comparison.learner.estimate(named(path)) is some(estimate)
      and ((estimate.total - comparison.exact.total(path)).abs() <= 0.01 or estimate.evidence < 0.1)
  }
}

test "0.01 holds on small networks for any total that's accepted" (seed: u32) {
  set_time_limit(120s)
  var rng = random.new(seed)
  graph = small_graph(edit rng)
  paths = all_paths(graph)
  if paths.is_empty() { return }

  compare_after(graph, runs_with_any_outlier(edit rng, paths)).expect_within(0.01, paths)
}

test "0.01 holds on small networks however many trips come before and after" (seed: u32) {
  set_time_limit(120s)
  var rng = random.new(seed)
  graph = small_graph(edit rng)
  paths = all_paths(graph)
  if paths.is_empty() { return }

  compare_after(graph, many_runs_with_outlier(edit rng, paths)).expect_within(0.01, paths)
}

test "both bounds hold on twenty stages, with trips to spare" {
  set_time_limit(120s)
  var rng = random.new(each(0..3))
  paths = List.filled_by(80, _ => random_path(edit rng, 20, 3))
  var runs = paths[..60].map(path => Run { path, total: F64(rng.below(100)) })
  runs[rng.below(runs.size)].total = 1e12
  repeat_some(edit rng, edit runs, 15_000)
  comparison = compare_after(stages(20, 3), runs)
  comparison.expect_general_bound(paths)
  comparison.expect_within(0.01, paths)
}

test "0.01 holds on the Learner's own trips, and 1e-9 once the huge one is forgotten" (seed: u32) {
  set_time_limit(120s)
  var rng = random.new(seed), remembered = List<Run>()
  graph = ordinary_graph(edit rng)
  paths = all_paths(graph)
  batch_size = rng.between(1, 20)
  if paths.is_empty() { return }

  var learner = numbered_network(graph).learner(Options { batch_size })
  huge_turn = rng.below(2 * batch_size)
  for turn in 0..4 * batch_size {
    path = numbered(suggest(edit learner).path)
    total = if turn == huge_turn { 1e12 } else { F64(rng.below(100)) }
    learner.report(named(path), total)
    remembered.push(Run { path, total })
    if remembered.size < 2 * batch_size { continue }

    remembered.remove_range(0, batch_size)
    tolerance = if remembered.any(run => run.total == 1e12) { 0.01 } else { 1e-9 }
    Comparison.new(graph, learner, remembered).expect_within(tolerance, paths)
  }
}
