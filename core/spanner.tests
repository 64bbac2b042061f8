import random
import ./dag { Link }
import ./fit { Fit }
import ./samples { open_paths, random_dag, rank, stages }

test "ten stages of three steps have 59,049 paths, and 21 span them" {
  paths = spanning_paths(stages(10, 3), List.filled(30, true))
  expect paths.size == 21 and rank(30, paths) == 21
}

test "there's nothing to explore if every path is closed" {
  expect spanning_paths(stages(2, 2), [true, true, false, false]).is_empty()
}

test "the paths are open, span every open path, and have none to spare" (seed: u32) {
  var rng = random.new(seed)
  graph = random_dag(edit rng)
  size = graph.links.size
  is_open = graph.links.map(_ => rng.chance(0.85))
  all = open_paths(graph, is_open)

  picked = spanning_paths(graph, is_open)
  expect picked.all(path => all.has(path))
  expect rank(size, picked) == picked.size
  expect rank(size, all) == picked.size
}

// With one trip on each picked path, the variance of an estimate is the sum of its shares' squares.
// The obvious basis, a path and each single change to it, reaches 40 + 39² here.
test "shares stay small, so noise isn't multiplied" (seed: u8) {
  var rng = random.new(seed), fit = Fit.new(80)
  picked = spanning_paths(stages(40, 2), List.filled(80, true))
  for path in picked { fit.add(path, 0.0) }

  for chance in [0.0, rng.float(), 1.0] {
    path: List<Size> = List.filled_by(40, stage => 2 * stage + Int(rng.chance(chance)))
    expect 1.0 / fit.evidence(path) <= F64(picked.size) * 2.0 * 2.0
  }
}

// A fit to a total of 1 on one picked path, and 0 on the rest, gives each path's share of that one.
test "no path has a share above 2" (seed: u8) {
  var rng = random.new(seed), links = List<Link>()
  for from in 0..15 {
    for _ in 0..3 {
      links.push(Link { from, to: min(from + rng.between(1, 2), 15) })
    }
  }

  graph = Dag { place_count: 16, start: 0, finish: 15, links }
  is_open = links.map(_ => true)
  picked = spanning_paths(graph, is_open)
  for chosen in picked {
    for sign in [1.0, -1.0] {
      var fit = Fit.new(links.size)
      for path in picked {
        fit.add(path, if path == chosen { sign } else { 0.0 })
      }

      expect graph.cheapest_path(is_open, fit.costs) is some(lowest)
        and total_cost(fit.costs, lowest) >= -2.0 - 1e-9
    }
  }
}
