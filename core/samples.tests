// Graphs for tests, and a slow, plain way to list their paths.
import random
import ./dag { Dag, Link }

// A graph of up to 6 places and 12 steps. It often has parallel steps and dead ends, places before
// the start or after the finish, and sometimes no path at all.
pub fn random_dag(edit rng: random.Rng) -> Dag {
  place_count = rng.between(2, 6)
  var links = List<Link>()
  for _ in 0..rng.between(1, 12) {
    from = rng.below(place_count - 1)
    links.push(Link { from, to: rng.between(from + 1, min(from + 2, place_count - 1)) })
  }

  links.sort_by(link => link.from)
  margin = if place_count > 3 and rng.chance(0.2) { 1 } else { 0 }
  Dag { place_count, start: margin, finish: place_count - 1 - margin, links }
}

// Stages in a row, each with a choice of `width` steps.
pub fn stages(count: Size, width: Size) -> Dag {
  links = List.filled_by(count * width, i => Link { from: i / width, to: i / width + 1 })
  Dag { place_count: count + 1, start: 0, finish: count, links }
}

// A path through stages of two steps each, which takes the second step in the given stages.
pub fn turning_at(stage_count: Size, turns: [Int]) -> List<Size> {
  List.filled_by(stage_count, stage => 2 * stage + Int(turns.has(stage)))
}

// Paths through stages of two steps each, as the stages in which each takes the second step. They
// leave one cost open. Its weight is 1 in the last pair of stages, and halves in each earlier pair.
pub fn nearly_spanning_turns(stage_count: Size) -> List<List<Int>> {
  var paths: List<List<Int>> = [[], [0]]
  for first in 0..stage_count - 2 by 2 {
    paths.push([first, first + 1, first + 2])
    paths.push([first, first + 1, first + 3])
  }

  paths
}

pub fn all_paths(graph: Dag) -> List<List<Size>> {
  allowed_paths(graph, graph.links.map(_ => true))
}

pub fn allowed_paths(graph: Dag, is_allowed: [Bool]) -> List<List<Size>> {
  paths_from(graph, is_allowed, graph.start)
}

fn paths_from(graph: Dag, is_allowed: [Bool], place: Size) -> List<List<Size>> {
  if place == graph.finish { return [[]] }

  var paths = List<List<Size>>()
  for step, link in graph.links {
    if link.from != place or not is_allowed[step] { continue }
    for rest in paths_from(graph, is_allowed, link.to) { paths.push([step] + rest) }
  }

  paths
}

// How many of the paths are linearly independent, by elimination in whole numbers.
pub fn rank(step_count: Size, paths: [List<Size>]) -> Int {
  var rows = paths.map(path => List.filled_by(step_count, step => Int(path.has(step)))), count = 0
  while rows.pop() is some(row) {
    pivot = row.find_where(x => x != 0) else continue
    count += 1
    for edit other in rows {
      mixed = List.filled_by(step_count, i => other[i] * row[pivot] - row[i] * other[pivot])
      var divisor = 0
      for x in mixed { divisor = divisor.gcd(x) }
      other = mixed.map(x => if x == 0 { 0 } else { x / divisor })
    }
  }

  count
}
