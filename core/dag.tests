import random
import ./samples { allowed_paths, random_dag, stages }

test "the cheapest path goes around a step that isn't allowed" {
  graph = stages(2, 2)
  costs: List<Cost> = [1.0, 2.0, 7.0, -3.0]
  expect graph.cheapest_path([true, true, true, true], costs) == [0, 3]
  expect graph.cheapest_path([false, true, true, true], costs) == [1, 3]
  expect graph.cheapest_path([true, true, false, false], costs) is none
}

test "no path is cheaper than the one that's found" (seed: u32) {
  var rng = random.new(seed)
  graph = random_dag(edit rng)
  is_allowed = graph.links.map(_ => rng.chance(0.85))
  costs = graph.links.map(_ => Cost(F64(rng.between(-20, 20)) / 10.0))
  paths = allowed_paths(graph, is_allowed)

  found = graph.cheapest_path(is_allowed, costs)
  expect (found is none) == paths.is_empty()
  if found is some(best) {
    expect paths.has(best)
    expect paths.all(path => total_cost(costs, best) <= total_cost(costs, path))
  }
}

test "with whole costs, the paths that are left as cheapest are all those that tie" (seed: u32) {
  var rng = random.new(seed)
  graph = random_dag(edit rng)
  is_allowed = graph.links.map(_ => rng.chance(0.85))
  costs = graph.links.map(_ => Cost(F64(rng.between(-1, 1))))
  paths = allowed_paths(graph, is_allowed)
  expect allowed_paths(graph, graph.only_cheapest(is_allowed, costs))
    == paths.filter(path => paths.all(other => total_cost(costs, path) <= total_cost(costs, other)))
}

test "a step is on a path just when an allowed path takes it" (seed: u32) {
  var rng = random.new(seed)
  graph = random_dag(edit rng)
  is_allowed = graph.links.map(_ => rng.chance(0.85))
  paths = allowed_paths(graph, is_allowed)
  expect graph.steps_on_paths(is_allowed)
    == List.filled_by(graph.links.size, step => paths.any(path => path.has(step)))
}

test "the paths that are left through a step are the allowed ones that take it" (seed: u32) {
  var rng = random.new(seed)
  graph = random_dag(edit rng)
  is_allowed = graph.links.map(_ => rng.chance(0.85))
  paths = allowed_paths(graph, is_allowed)
  for step in Set.of(paths.flat_map(path => path)) {
    expect allowed_paths(graph, graph.only_through(is_allowed, step))
      == paths.filter(path => path.has(step))
  }
}
