// Gives retries a different path each time, without listing the paths.
import random
import ./dag { Cost, Dag }

// A Tour takes turns among three ways to pick a path, since each alone has a blind spot.
// - `in_order` goes through every path, so none is missed for good. But it's slow to change its
//   first steps.
// - `apart` turns away from that path wherever it can, which gets around one bad step at once.
// - `scattered` makes each choice by chance, which soon gets around several.
type Way = in_order | apart | scattered

pub type Tour { rng: random.Rng, way: Way = :in_order, last_in_order: List<Size> = [] }

// The same seed always gives the same tour.
pub fn Tour.new(seed: Int) -> Tour { Tour { rng: random.new(seed) } }

// Returns a path that takes only allowed steps, which may be different ones on each call.
pub fn Tour.next(edit self, graph: Dag, is_allowed: [Bool]) -> List<Size>? {
  require is_allowed.size == graph.links.size

  claim if result is some(path) { graph.is_allowed_path(is_allowed, path) }
  claim every other: List<Size> {
    if graph.is_allowed_path(is_allowed, other) { result is not none }
  }

  var exits = List.filled(graph.place_count, List<Size>())
  for step, is_on_path in graph.steps_on_paths(is_allowed) {
    if is_on_path { exits[graph.links[step].from].push(step) }
  }

  // One step is chosen out of each place, and the only path that costs nothing follows those.
  var costs = List<Cost>.filled(graph.links.size, 1.0)
  for step in @choose(graph, exits) { costs[step] = 0.0 }
  path = try graph.cheapest_path(is_allowed, costs)

  if @way is :in_order { @last_in_order = path }
  @way = Way.all[(Int(@way) + 1) % Way.all.size]
  path
}

// Picks one step for each place that has any.
fn Tour.choose(edit self, graph: Dag, exits: [List<Size>]) -> List<Size> {
  match @way {
    :in_order => {
      var chosen = exits.map(steps => steps.first())
      for step in next_beginning(graph, exits, @last_in_order) {
        chosen[graph.links[step].from] = step
      }

      chosen.filter_map(step => step)
    }
    :apart => {
      taken = Set.of(@last_in_order)
      exits.filter_map(steps => {
        @rng.choice(steps.filter(step => not taken.has(step))) else steps.first()
      })
    }
    :scattered => exits.filter_map(steps => @rng.choice(steps))
  }
}

// How the next path after `last` begins, in dictionary order, up to the step where the two part.
// It's empty if it's time to start again. Some of `last`'s steps may no longer be allowed.
fn next_beginning(graph: Dag, exits: [List<Size>], last: [Size]) -> List<Size> {
  var turn: (Size, Size)? = none
  for at, step in last {
    choices = exits[graph.links[step].from]
    if choices.first_where(other => other > step) is some(later) { turn = (at, later) }
    if not choices.has(step) { break }
  }

  (at, step) = turn else return []
  last[..at] + [step]
}
