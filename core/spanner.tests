import random
import ./dag { Link }
import ./fit { Fit }
import ./samples { allowed_paths, random_dag, rank, stages }

test "ten stages of three steps have 59,049 paths, and 21 span them" {
  paths = spanning_paths(stages(10, 3), List.filled(30, true))
  expect paths.size == 21 and rank(30, paths) == 21
}

test "there's nothing to explore if no path is allowed" {
  expect spanning_paths(stages(2, 2), [true, true, false, false]).is_empty()
}

test "the last check notices a step that's left out, unless no allowed path takes it" {
  graph = stages(2, 2)
  expect not leaves_out_a_step(graph, [true, true, true, true], [[0, 2], [1, 3]])
  expect leaves_out_a_step(graph, [true, true, true, true], [[0, 2], [1, 2]])
  expect not leaves_out_a_step(graph, [true, true, true, false], [[0, 2], [1, 2]])
  expect leaves_out_a_step(graph, [true, false, true, false], [])
  expect not leaves_out_a_step(graph, [true, true, false, false], [])
}

test "the paths are allowed, span every allowed path, and have none to spare" (seed: u32) {
  var rng = random.new(seed)
  graph = random_dag(edit rng)
  size = graph.links.size
  is_allowed = graph.links.map(_ => rng.chance(0.85))
  all = allowed_paths(graph, is_allowed)

  picked = spanning_paths(graph, is_allowed)
  expect picked.all(path => all.has(path))
  expect rank(size, picked) == picked.size
  expect rank(size, all) == picked.size
}

// With one trip on each picked path, the variance of an estimate is the sum of its shares' squares.
// The obvious basis, a path and each single change to it, reaches 40 + 39² here.
test "shares stay small, so noise isn't multiplied" (seed: u8) {
  var rng = random.new(seed), fit = Fit.new(80)
  picked = spanning_paths(stages(40, 2), List.filled(80, true))
  for path in picked { fit.add(path, 0.0) }

  for chance in [0.0, rng.float(), 1.0] {
    path: List<Size> = List.filled_by(40, stage => 2 * stage + Int(rng.chance(chance)))
    expect 1.0 / fit.evidence(path) <= F64(picked.size) * 2.0 * 2.0
  }
}

// Three steps lead on from each place, and none goes more than `reach` places ahead.
fn ladder(length: Size, reach: Size, seed: Size) -> Dag {
  var rng = random.new(seed), links = List<Link>()
  for from in 0..length {
    for _ in 0..3 {
      links.push(Link { from, to: min(from + rng.between(1, reach), length) })
    }
  }

  Dag { place_count: length + 1, start: 0, finish: length, links }
}

// A fit to a total of 1 on one picked path, and 0 on the rest, gives each path's share of that one.
fn largest_share(graph: Dag) -> F64 {
  is_allowed = graph.links.map(_ => true)
  picked = spanning_paths(graph, is_allowed)
  var largest = 0.0
  for chosen in picked {
    for sign in [1.0, -1.0] {
      var fit = Fit.new(graph.links.size)
      for path in picked {
        fit.add(path, if path == chosen { sign } else { 0.0 })
      }

      lowest = graph.cheapest_path(is_allowed, fit.costs) else panic("every step is allowed")
      largest = max(largest, -total_cost(fit.costs, lowest))
    }
  }

  largest
}

// One swap for a large share tends to settle a long ladder. It's the short ones, and those with a
// long reach, that are left with a share a little above 2 if the swapping stops too soon.
test "no path has a share above 2" (seed: u8) {
  set_time_limit(120s)
  for (length, reach) in [(6, 2), (10, 3), (12, 4), (15, 2)] {
    expect largest_share(ladder(length, reach, seed)) <= 2.0 + 1e-9
  }
}

// If only shares above 3 were swapped away, these would be left with 3, 2.5, 2.25, 2.11 and 2.05.
test "a share that's only just above 2 is swapped away too" {
  (length, reach, seed) = each((4, 2, 40), (10, 3, 284), (15, 4, 173), (20, 4, 245), (30, 4, 93))
  expect largest_share(ladder(length, reach, seed)) <= 2.0 + 1e-9
}
