// Why `pick_paths` finds a path if there is one: until it does, each slot still stands for its
// own step alone, so the slot of any allowed path's first step gets filled. None of this is
// compiled.
part of spanner

spec fn are_allowed(graph: Dag, is_allowed: [Bool], slots: [Slot]) -> Bool {
  every slot in slots {
    if slot.path is some(path) { graph.is_allowed_path(is_allowed, path) }
  }
}

// Whether a slot's shares are as they began, with 1 for its own step and 0 for the others.
spec fn is_unmixed(shares: [F64], size: Int, own: Int) -> Bool {
  shares.size == size and 0 <= own < size and every step in 0..size {
    shares[step] == if step == own { 1.0 } else { 0.0 }
  }
}

proof fn only_one_step_counts(costs: [Cost], own: Size, path: [Size]) {
  require own < costs.size, every step in 0..costs.size { step == own or costs[step] == 0.0 }
  decreases path.size

  claim if not path.has(own) { dag.sum_along(costs, path) == 0.0 }
  claim if path.has(own) and costs[own] == 1.0 { dag.sum_along(costs, path) >= 1.0 }
  claim if path.has(own) and costs[own] == -1.0 { dag.sum_along(costs, path) <= -1.0 }

  if path.size > 0 { only_one_step_counts(costs, own, path[1..]) }
}

proof fn nothing_cancels_out(costs: [Cost], path: [Size]) {
  require every step in path {
    step < costs.size and (costs[step] == 0.0 or costs[step] == -1.0)
  }

  decreases path.size

  claim if any step in path { costs[step] < 0.0 } {
    dag.sum_along(costs, path) <= -1.0
  } else {
    dag.sum_along(costs, path) == 0.0
  }

  if path.size > 0 { nothing_cancels_out(costs, path[1..]) }
}
