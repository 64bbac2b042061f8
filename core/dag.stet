// A graph without cycles whose places and steps are numbered, and the cheapest path through it.
//
// `is_allowed` says which steps a search may take, and a path is allowed if all of its steps are.
// A caller may allow the open steps, the usable ones, or any others.

part dag_proofs

pub data Link { from: Size, to: Size }

// Places are numbered in the order of travel, and steps in the order of the places that they leave.
// A step's number is its index in `links`, and a path is a list of those numbers.
pub data Dag { place_count: Size, start: Size, finish: Size, links: List<Link> }
  where start < finish < place_count,
    every link in links { link.from < link.to < place_count },
    every j in 0..links.size {
      every i in 0..j { links[i].from <= links[j].from }
    }

pub type Cost = F64 where it.is_finite()

// Whether these steps lead from `place` to the finish, each beginning where the last one ended.
pub spec fn Dag.leads_to_finish(self, place: Int, path: [Size]) -> Bool {
  (every step in path { step < @links.size })
    and if path.size == 0 {
      place == @finish
    } else {
      @links[path[0]].from == place
        and @links[path[path.size - 1]].to == @finish
        and every i in 1..path.size { @links[path[i - 1]].to == @links[path[i]].from }
    }
}

pub spec fn Dag.is_allowed_path(self, is_allowed: [Bool], path: [Size]) -> Bool {
  @leads_to_finish(@start, path)
    and every step in path { step < is_allowed.size and is_allowed[step] }
}

// The sum of a path's costs. Floats round, so the order of the additions is part of the definition.
pub spec fn sum_along(costs: [Cost], path: [Size]) -> F64 {
  if path.size == 0 { 0.0 } else { (costs.get(path[0]) else 0.0) + sum_along(costs, path[1..]) }
}

// Adds from the finish backward, as `cheapest_path` does, so that the two round alike.
pub fn total_cost(costs: [Cost], path: [Size]) -> F64 {
  require every step in path { step < costs.size }

  claim identical(result, sum_along(costs, path))

  var total = 0.0
  for step in reverse path { total = costs[step] + total }

  total
}

// The best that can be done from some place: the cost of reaching the finish, and the step to take
// first. The finish itself has no step.
data Onward { cost: F64, step: Size? }

// Returns the cheapest path that takes only allowed steps. Costs may be negative.
pub fn Dag.cheapest_path(self, is_allowed: [Bool], costs: [Cost]) -> List<Size>? {
  require is_allowed.size == @links.size, costs.size == @links.size

  claim if result is some(path) { @is_allowed_path(is_allowed, path) }
  claim every other: List<Size> {
    if @is_allowed_path(is_allowed, other) {
      result is some(path) and sum_along(costs, path) <= sum_along(costs, other)
    }
  }

  best = @best_onward(is_allowed, costs)
  prove every other: List<Size> {
    if @is_allowed_path(is_allowed, other) {
      best[@start] is some(onward) and onward.cost <= sum_along(costs, other)
    }
  } by {
    no_path_is_cheaper(self, is_allowed, costs, best, @start, other)
  }

  if best[@start] is none { return none }
  proof following_is_a_path(self, is_allowed, costs, best, @start)

  var path = List<Size>(), place = @start
  while best[place]?.step is some(step) {
    invariant path + @followed(best, place) == @followed(best, @start)
    decreases @place_count - place

    path.push(step)
    place = @links[step].to
  }

  path
}

// Returns the best way on from each place, or none for a place that's cut off from the finish.
fn Dag.best_onward(self, is_allowed: [Bool], costs: [Cost]) -> List<Onward?> {
  require is_allowed.size == @links.size, costs.size == @links.size

  claim @is_best(is_allowed, costs, result, 0)

  var best = List<Onward?>.filled(@place_count, none)
  best[@finish] = Onward { cost: 0.0, step: none }
  for step, link in reverse @links {
    invariant @is_best(is_allowed, costs, best, step)

    if not is_allowed[step] { continue }
    rest = best[link.to] else continue
    cost = costs[step] + rest.cost
    if best[link.from] is some(known) and known.cost < cost { continue }
    best[link.from] = Onward { cost, step }
  }

  best
}

// Rules out each step that isn't a best way on from its place, so that the paths left are the
// cheapest ones. Rounding can break a tie, unless the costs are whole numbers.
pub fn Dag.only_cheapest(self, is_allowed: [Bool], costs: [Cost]) -> List<Bool> {
  require is_allowed.size == @links.size, costs.size == @links.size

  claim result.size == @links.size
  claim every step in 0..@links.size {
    if result[step] { is_allowed[step] }
  }

  best = @best_onward(is_allowed, costs)
  List.filled_by(@links.size, step => {
    is_allowed[step]
      and best[@links[step].from] is some(onward)
      and best[@links[step].to] is some(rest)
      and onward.cost == costs[step] + rest.cost
  })
}

// Says of each step whether some allowed path takes it.
pub fn Dag.steps_on_paths(self, is_allowed: [Bool]) -> List<Bool> {
  require is_allowed.size == @links.size

  claim result.size == @links.size
  claim every step, link in @links {
    if result[step] { @start <= link.from < @finish }
  }

  claim every path: List<Size> {
    if @is_allowed_path(is_allowed, path) {
      every step in path { result[step] }
    }
  }

  costs = List<Cost>.filled(@links.size, 0.0)
  best = @best_onward(is_allowed, costs)
  var is_reached = List.filled(@place_count, false), is_on_path = List.filled(@links.size, false)
  is_reached[@start] = true
  for step, link in @links {
    // One pass is enough, since the steps into a place all come before the steps out of it.
    invariant @is_marked(is_allowed, best, is_reached, is_on_path, step)

    if is_allowed[step] and is_reached[link.from] and best[link.to] is not none {
      is_on_path[step] = true
      is_reached[link.to] = true
    }
  }

  prove every path: List<Size> {
    if @is_allowed_path(is_allowed, path) {
      every step in path { is_on_path[step] }
    }
  } by {
    no_step_is_missed(self, is_allowed, costs, best, is_reached, is_on_path, @start, path)
  }

  is_on_path
}

// Rules out the steps that go around one which is on some path, so that every path left takes it.
// Each path has just one step that leaves or skips that step's place.
pub fn Dag.only_through(self, is_allowed: [Bool], step: Size) -> List<Bool> {
  require is_allowed.size == @links.size, step < @links.size

  claim result.size == @links.size
  claim every other in 0..@links.size {
    if result[other] { is_allowed[other] }
  }

  claim every path: List<Size> {
    if @start <= @links[step].from < @finish {
      @is_allowed_path(result, path) == (@is_allowed_path(is_allowed, path) and path.has(step))
    }
  } by {
    if @leads_to_finish(@start, path) { steps_go_forward(self, @start, path) }
  }

  place = @links[step].from
  List.filled_by(@links.size, other => {
    is_allowed[other] and (other == step or not (@links[other].from <= place < @links[other].to))
  })
}
