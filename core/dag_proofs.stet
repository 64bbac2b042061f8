// Why `cheapest_path`, `steps_on_paths` and `only_through` are right. Nothing here is compiled.
part of dag

// Whether `best` is right for the graph that has only the steps from `first` on: each entry can be
// had by taking its step, and no step does better.
spec fn Dag.is_best(self, is_allowed: [Bool], costs: [Cost], best: [Onward?], first: Int) -> Bool {
  best.size == @place_count
    and is_allowed.size == @links.size
    and costs.size == @links.size
    and 0 <= first
    and (best[@finish] is some(end) and end.step is none and identical(end.cost, 0.0))
    and (every place in 0..best.size {
      if best[place] is some(onward) {
        place <= @finish
          and not onward.cost.is_nan()
          and if onward.step is some(step) {
            first <= step < @links.size
              and is_allowed[step]
              and @links[step].from == place
              and best[@links[step].to] is some(rest)
              and identical(onward.cost, costs[step] + rest.cost)
          } else {
            place == @finish
          }
      }
    })
    and every step in first..@links.size {
      if is_allowed[step] and best[@links[step].to] is some(rest) {
        best[@links[step].from] is some(onward) and onward.cost <= costs[step] + rest.cost
      }
    }
}

// The steps that `best` says to take from a place.
spec fn Dag.followed(self, best: [Onward?], place: Int) -> [Size] {
  decreases @place_count - place

  onward = best.get(place) else return []
  step = onward?.step else return []
  link = @links.get(step) else return []
  if place < link.to < @place_count { [step] + @followed(best, link.to) } else { [] }
}

proof fn following_is_a_path(
  graph: Dag,
  is_allowed: [Bool],
  costs: [Cost],
  best: [Onward?],
  place: Int,
) {
  require graph.is_best(is_allowed, costs, best, 0), 0 <= place < best.size, best[place] is not none
  decreases graph.place_count - place

  claim graph.leads_to_finish(place, graph.followed(best, place))
  claim every step in graph.followed(best, place) { is_allowed[step] }
  claim best[place] is some(onward)
    and identical(onward.cost, sum_along(costs, graph.followed(best, place)))

  if best[place]?.step is some(step) {
    following_is_a_path(graph, is_allowed, costs, best, graph.links[step].to)
  }
}

proof fn no_path_is_cheaper(
  graph: Dag,
  is_allowed: [Bool],
  costs: [Cost],
  best: [Onward?],
  place: Int,
  path: [Size],
) {
  require graph.is_best(is_allowed, costs, best, 0), graph.leads_to_finish(place, path)
  require every step in path { is_allowed[step] }
  decreases path.size

  claim best[place] is some(onward) and onward.cost <= sum_along(costs, path)

  if path.size > 0 {
    next = graph.links[path[0]].to
    no_path_is_cheaper(graph, is_allowed, costs, best, next, path[1..])
    if best[next] is some(rest) {
      rounding_keeps_order(costs[path[0]], rest.cost, sum_along(costs, path[1..]))
    }
  }
}

proof fn rounding_keeps_order(cost: Cost, low: F64, high: F64) {
  require low <= high

  claim cost + low <= cost + high
}

// Whether `steps_on_paths` has marked all that it should among the steps before `end`.
spec fn Dag.is_marked(
  self,
  is_allowed: [Bool],
  best: [Onward?],
  is_reached: [Bool],
  is_on_path: [Bool],
  end: Int,
) -> Bool {
  is_allowed.size == @links.size
    and is_on_path.size == @links.size
    and best.size == @place_count
    and is_reached.size == @place_count
    and end <= @links.size
    and is_reached[@start]
    and (every place in 0..@start { not is_reached[place] })
    and (every step, link in @links {
      if is_on_path[step] { @start <= link.from < @finish }
    })
    and every step in 0..end {
      if is_allowed[step] and is_reached[@links[step].from] and best[@links[step].to] is not none {
        is_on_path[step] and is_reached[@links[step].to]
      }
    }
}

proof fn no_step_is_missed(
  graph: Dag,
  is_allowed: [Bool],
  costs: [Cost],
  best: [Onward?],
  is_reached: [Bool],
  is_on_path: [Bool],
  place: Int,
  path: [Size],
) {
  require graph.is_best(is_allowed, costs, best, 0), graph.leads_to_finish(place, path)
  require graph.is_marked(is_allowed, best, is_reached, is_on_path, graph.links.size)
  require is_reached[place], every step in path { is_allowed[step] }
  decreases path.size

  claim every step in path { is_on_path[step] }

  if path.size > 0 {
    next = graph.links[path[0]].to
    no_path_is_cheaper(graph, is_allowed, costs, best, next, path[1..])
    no_step_is_missed(graph, is_allowed, costs, best, is_reached, is_on_path, next, path[1..])
  }
}

// So no path takes a step twice, or two steps that overlap.
pub proof fn steps_go_forward(graph: Dag, place: Int, path: [Size]) {
  require graph.leads_to_finish(place, path)
  decreases path.size

  claim every step in path { place <= graph.links[step].from }
  claim every j in 0..path.size {
    every i in 0..j { graph.links[path[i]].to <= graph.links[path[j]].from }
  }

  if path.size > 0 { steps_go_forward(graph, graph.links[path[0]].to, path[1..]) }
}
