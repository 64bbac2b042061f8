import random
import ./samples { all_paths, random_dag }

test "the total that fills a batch forgets the batch before it" {
  var memory = Memory.new(1, 3), forgetting = List<Int>(), counts = List<Int>()
  for turn in 1..=10 {
    if memory.add([0], 1.0) { forgetting.push(turn) }
    counts.push(memory.fit.trip_count)
  }

  expect forgetting == [6, 9]
  expect counts == [1, 2, 3, 4, 5, 3, 4, 5, 3, 4]
}

test "to the last bit, it's as if the forgotten totals had never come" (seed: u32) {
  var rng = random.new(seed), remembered = List<(List<Size>, F64)>()
  graph = random_dag(edit rng)
  size = graph.links.size
  paths = all_paths(graph)
  batch_size = rng.between(1, 6)
  var memory = Memory.new(size, batch_size)
  for _ in 0..30 {
    path = rng.choice(paths) else return
    total = if rng.chance(0.2) { 1e12 } else { rng.normal() }
    remembered.push((path, total))
    forgets = remembered.size == 2 * batch_size
    if forgets { remembered.remove_range(0, batch_size) }
    expect memory.add(path, total) == forgets

    var fresh = Memory.new(size, none)
    for trip in remembered { expect not fresh.add(trip.0, trip.1) }
    expect memory.fit == fresh.fit and memory.groups == fresh.groups
  }
}
