import random
import ./dag { Link }
import ./samples { all_paths, allowed_paths, random_dag, stages }

fn Tour.next_few(edit self, graph: Dag, is_allowed: [Bool], count: Size) -> List<List<Size>> {
  List.filled_by(count, _ => @next(graph, is_allowed) else panic("some path is allowed"))
}

test "any three turns for each allowed path take them all, and no other" (seed: u32) {
  var rng = random.new(seed), tour = Tour.new(seed)
  graph = random_dag(edit rng)
  for _ in 0..3 {
    is_allowed = graph.links.map(_ => rng.chance(0.85))
    paths = allowed_paths(graph, is_allowed)
    if paths.is_empty() { expect tour.next(graph, is_allowed) is none }
    expect Set.of(tour.next_few(graph, is_allowed, 3 * paths.size)) == Set.of(paths)
  }
}

test "a path that stays allowed isn't missed, however the others come and go" (seed: u32) {
  var rng = random.new(seed), tour = Tour.new(seed)
  graph = random_dag(edit rng)
  paths = all_paths(graph)
  kept = rng.choice(paths) else return
  taken = List.filled_by(3 * paths.size, _ => {
    is_allowed = List.filled_by(graph.links.size, step => kept.has(step) or rng.chance(0.5))
    tour.next(graph, is_allowed)
  })

  expect taken.has(kept)
}

// Chance alone would reach the last rung once in 2^40 turns.
test "a path behind many turnings is reached as soon as any other" {
  var links = List<Link>(), tour = Tour.new(0)
  for from in 0..40 {
    links.extend([Link { from, to: 40 }, Link { from, to: from + 1 }])
  }

  graph = Dag { place_count: 41, start: 0, finish: 40, links }
  expect Set.of(tour.next_few(graph, links.map(_ => true), 3 * 41)).size == 41
}

test "in stages, the first two of every three turns share no step" (seed: u8) {
  width = each(2, 3)
  var tour = Tour.new(seed)
  paths = tour.next_few(stages(10, width), List.filled(10 * width, true), 12)
  for turns in paths.chunks(3) { expect turns[0].all(step => not turns[1].has(step)) }
}

test "any two choices soon meet, among a billion paths" {
  var tour = Tour.new(0)
  paths = tour.next_few(stages(30, 2), List.filled(60, true), 150)
  for a in 0..60 {
    for b in 0..a {
      if a / 2 != b / 2 { expect paths.any(path => path.has(a) and path.has(b)) }
    }
  }
}
