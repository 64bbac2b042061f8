// Picks the exploring set: a few allowed paths such that every allowed path is a mix of them.
//
// Any basis would fix every total, but a poor one needs large shares, which multiply the noise. So
// this finds what Awerbuch and Kleinberg call a barycentric spanner, in which no share is above 2.
//
// It starts from a basis with one slot for each step, and swaps paths into the slots. A path's
// share of a slot is a sum over the path's steps, so a search for the cheapest path finds the one
// with the largest share, without listing the paths.

part spanner_proofs

import ./dag { Cost, Dag, total_cost }
import ./vector

// Each swap for a larger share than this at least doubles the volume that the paths enclose, so
// there can't be many.
const max_share = 2.0

// Slots are first filled in the Dag's order. By then either no path has a share in a slot, or two
// paths that part at its step have shares that differ by 1. This is midway between 0 and 1/2.
const min_share = 0.25

// `shares` has what each step adds to a path's share of this slot.
type Slot { path: List<Size>?, shares: List<F64> }

pub fn spanning_paths(graph: Dag, is_allowed: [Bool]) -> List<List<Size>> {
  require is_allowed.size == graph.links.size

  claim result.size <= graph.links.size
  claim every path in result { graph.is_allowed_path(is_allowed, path) }
  claim covers(graph, is_allowed, result)

  // Paths that span the others take every step that those do, but no proof can follow the swaps'
  // rounding. A step that was left out would never be explored, and would count as costing nothing.
  paths = pick_paths(graph, is_allowed)
  if leaves_out_a_step(graph, is_allowed, paths) { panic("the exploring set leaves out a step") }
  paths
}

// Whether each step of every allowed path is on one of these paths.
pub spec fn covers(graph: Dag, is_allowed: [Bool], paths: [List<Size>]) -> Bool {
  every other: List<Size> {
    if graph.is_allowed_path(is_allowed, other) {
      every step in other {
        any path in paths { path.has(step) }
      }
    }
  }
}

fn leaves_out_a_step(graph: Dag, is_allowed: [Bool], paths: [List<Size>]) -> Bool {
  require is_allowed.size == graph.links.size

  claim result == not covers(graph, is_allowed, paths)

  var costs = List<Cost>.filled(graph.links.size, -1.0)
  for at, path in paths {
    invariant every step in 0..costs.size {
      costs[step] == if paths[..at].any(done => done.has(step)) { 0.0 } else { -1.0 }
    }

    for step in path { costs[step] = 0.0 }
  }

  lowest = graph.cheapest_path(is_allowed, costs) else return false
  prove every other: List<Size> {
    if graph.is_allowed_path(is_allowed, other) {
      (dag.sum_along(costs, other) < 0.0) == any step in other { costs[step] < 0.0 }
    }
  } by {
    nothing_cancels_out(costs, other)
  }

  total_cost(costs, lowest) < 0.0
}

fn pick_paths(graph: Dag, is_allowed: [Bool]) -> List<List<Size>> {
  require is_allowed.size == graph.links.size

  claim result.size <= graph.links.size
  claim every path in result { graph.is_allowed_path(is_allowed, path) }
  claim every other: List<Size> {
    if graph.is_allowed_path(is_allowed, other) { result.size > 0 }
  }

  size = graph.links.size
  var slots =
    List.filled_by(size, step => Slot { path: none, shares: vector.indicator(size, [step]) })
  var at = 0
  while at < slots.size {
    invariant 0 <= at <= slots.size <= size and are_allowed(graph, is_allowed, slots)
    invariant every i in 0..at { slots[i].path is not none }
    invariant if at == 0 {
      every i in 0..slots.size { is_unmixed(slots[i].shares, size, size - slots.size + i) }
    }

    invariant every other: List<Size> {
      if at == 0 and graph.is_allowed_path(is_allowed, other) { other[0] >= size - slots.size }
    }

    decreases slots.size - at

    if improve(graph, is_allowed, edit slots, at, min_share) {
      at += 1
    } else {
      _ = slots.remove(at)
    }
  }

  var is_settled = false
  while not is_settled {
    invariant slots.size == at and at <= size and are_allowed(graph, is_allowed, slots)
    invariant every slot in slots { slot.path is not none }

    is_settled = true
    for slot in 0..slots.size {
      if improve(graph, is_allowed, edit slots, slot, max_share) { is_settled = false }
    }
  }

  slots.filter_map(slot => slot.path)
}

// Swaps in the allowed path with the largest share of a slot, if that's above the threshold.
fn improve(graph: Dag, is_allowed: [Bool], edit slots: [Slot], at: Size, threshold: F64) -> Bool {
  require is_allowed.size == graph.links.size, at < slots.size

  claim slots.size == old slots.size
  claim if are_allowed(graph, is_allowed, old slots) { are_allowed(graph, is_allowed, slots) }
  claim if result { slots[at].path is not none } else { identical(slots, old slots) }
  claim every i in 0..slots.size { i == at or slots[i].path == (old slots)[i].path }
  claim every other: List<Size> {
    if graph.is_allowed_path(is_allowed, other)
        and is_unmixed((old slots)[at].shares, graph.links.size, other[0])
        and threshold < 1.0 {
      result
    }
  }

  path = extreme_path(graph, is_allowed, slots[at].shares) else return false
  share = slots[at].share_of(path)
  if share.abs() <= threshold { return false }

  // The new path has to have a share of 1 in its own slot, and 0 in the others.
  shares = slots[at].shares.map(x => x / share)
  for edit slot in slots {
    other_share = slot.share_of(path)
    if other_share != 0.0 { vector.add_multiple(edit slot.shares, -other_share, shares) }
  }

  slots[at] = Slot { path, shares }
  true
}

fn Slot.share_of(self, path: [Size]) -> F64 {
  claim every own in path {
    if is_unmixed(@shares, @shares.size, own) { result >= 1.0 }
  }

  var share = 0.0
  for at, step in path {
    invariant every own in 0..@shares.size {
      if is_unmixed(@shares, @shares.size, own) {
        share >= if path[..at].has(own) { 1.0 } else { 0.0 }
      }
    }

    share += @shares[step]
  }

  share
}

// Returns the allowed path whose sum is farthest from 0, in either direction.
fn extreme_path(graph: Dag, is_allowed: [Bool], values: [F64]) -> List<Size>? {
  require is_allowed.size == graph.links.size

  claim if result is some(path) { graph.is_allowed_path(is_allowed, path) }
  claim every other: List<Size> {
    if graph.is_allowed_path(is_allowed, other) and is_unmixed(values, graph.links.size, other[0]) {
      result is some(path) and path.has(other[0])
    }
  }

  costs = values.map(x => Cost(x))
  negated = values.map(x => Cost(-x))
  lowest = try graph.cheapest_path(is_allowed, costs)
  highest = try graph.cheapest_path(is_allowed, negated)
  prove every other: List<Size> {
    if graph.is_allowed_path(is_allowed, other) and is_unmixed(values, graph.links.size, other[0]) {
      highest.has(other[0])
        and dag.sum_along(costs, highest) >= 1.0
        and (lowest.has(other[0]) or dag.sum_along(costs, lowest) == 0.0)
    }
  } by {
    only_one_step_counts(negated, other[0], other)
    only_one_step_counts(negated, other[0], highest)
    only_one_step_counts(costs, other[0], highest)
    only_one_step_counts(costs, other[0], lowest)
  }

  if total_cost(costs, highest) > -total_cost(costs, lowest) { highest } else { lowest }
}
