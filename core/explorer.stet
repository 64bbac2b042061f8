// Keeps the exploring set, and decides when to explore and which of its paths to try.
import ./dag { Dag }
import ./fit { Fit }
import ./options { Options }
import ./spanner

// Evidence is rounded, so that one trip can come to a hair under 1. This is a part of one trip, and
// not of `min_trips`, or a large enough `min_trips` would be let off whole trips.
const rounding_margin = 1e-6

// `paths` is the exploring set, which was picked for the steps in `is_usable`. `unsure` has the
// positions of the paths that may still lack evidence, in the order to try them.
pub type Explorer {
  pub readonly options: Options,
  pub readonly is_usable: List<Bool>,
  pub readonly paths: List<List<Size>>,
  unsure: Deque<Size>,
  pub readonly revisits: Size = 0,
  pub readonly trips_since_revisit: Size = 0,
}
  claim every at in @unsure { at < @paths.size }
  claim every method { @options == old @options }
  claim every pub method except [replan] { @is_usable == old @is_usable and @paths == old @paths }

pub fn Explorer.new(options: Options, graph: Dag, take is_usable: List<Bool>) -> Explorer {
  require is_usable.size == graph.links.size

  claim result.options == options and result.is_usable == old is_usable
  claim result.is_planned_for(graph) and result.is_unsure_of_all()
  claim result.revisits == 0 and result.trips_since_revisit == 0

  var explorer = Explorer { options, is_usable, paths: [], unsure: Deque() }
  explorer.pick_paths(graph)
  explorer
}

// Picks a new exploring set, unless the usable steps are the same, as when a resting one is closed.
pub fn Explorer.replan(edit self, graph: Dag, take is_usable: List<Bool>) {
  require is_usable.size == graph.links.size

  claim @is_usable == old is_usable
  claim @revisits == old @revisits and @trips_since_revisit == old @trips_since_revisit
  claim if @is_usable == old @is_usable {
    identical(self, old self)
  } else {
    @is_planned_for(graph) and @is_unsure_of_all()
  }

  if is_usable == @is_usable { return }

  @is_usable = is_usable
  @pick_paths(graph)
}

// The count of revisits carries over, so that a step which often closes and reopens doesn't keep
// exploring at its early rate.
fn Explorer.pick_paths(edit self, graph: Dag) {
  require @is_usable.size == graph.links.size

  claim identical(self, Explorer { ..old self, paths: @paths, unsure: @unsure })
  claim @is_planned_for(graph) and @is_unsure_of_all()

  @paths = spanner.spanning_paths(graph, @is_usable)
  @unsure = Deque.of(List.filled_by(@paths.size, at => at))
}

// Has every path's evidence looked at again, since some of it was forgotten. Those that are waiting
// keep their turns, or with small batches the set's last paths would never get one.
pub fn Explorer.doubt_all(edit self) {
  claim identical(self, Explorer { ..old self, unsure: @unsure }) and @is_unsure_of_all()

  waiting = Set.of(@unsure.into_list())
  for at in 0..@paths.size {
    if not waiting.has(at) { @unsure.push_back(at) }
  }
}

// Returns the path to explore now, or none if this trip should take the best one.
pub fn Explorer.next(edit self, fit: Fit) -> List<Size>? {
  claim if result is some(path) { @paths.has(path) }
  claim @follows(old self, fit, result is not none)
  claim if result is some(path) and not @is_sure() { fit.evidence(path) < F64(@options.min_trips) }
  claim every at, path in @paths {
    if (old self).is_unsure_of(at) and not @is_unsure_of(at) {
      every step in path { fit.has_seen(step) }
    }
  }

  at = try (@next_unsure(fit) else @next_revisit())
  @paths[at]
}

// Whether every path of the set has been found to have enough evidence.
pub fn Explorer.is_sure(self) -> Bool { @unsure.is_empty() }

// Evidence only grows until totals are forgotten, so a path that has enough leaves the queue. One
// that hasn't goes to the back, so that trips which are under way together take different paths.
fn Explorer.next_unsure(edit self, fit: Fit) -> Size? {
  claim identical(self, Explorer { ..old self, unsure: @unsure })
  claim if result is some(at) { @is_unsure_of(at) and @lacks_evidence(fit, at) } else { @is_sure() }
  claim every at in 0..@paths.size {
    if @is_unsure_of(at) { (old self).is_unsure_of(at) }
  }

  claim every at in 0..@paths.size {
    if (old self).is_unsure_of(at) and @lacks_evidence(fit, at) { @is_unsure_of(at) }
  }

  while @unsure.pop_front() is some(at) {
    if fit.evidence(@paths[at]) < F64(@options.min_trips) - rounding_margin {
      @unsure.push_back(at)
      return at
    }
  }

  none
}

// Revisits go through the set in rounds, and in round k each one follows k trips on the best path.
// So n trips include about sqrt(2 n d) revisits to a set of d paths. It counts suggestions and not
// reports, so that a total which is late or lost doesn't cause more exploring.
fn Explorer.next_revisit(edit self) -> Size? {
  if not @options.keeps_exploring or @paths.is_empty() { return none }

  round = @revisits / @paths.size + 1
  if @trips_since_revisit < round {
    @trips_since_revisit += 1
    return none
  }

  at = @revisits % @paths.size
  @revisits += 1
  @trips_since_revisit = 0
  at
}

// The claims above are written in these terms, which are never compiled.

// Whether the set has only usable paths, no more than the graph has steps, and misses no step.
pub spec fn Explorer.is_planned_for(self, graph: Dag) -> Bool {
  @paths.size <= graph.links.size
    and (every path in @paths { graph.is_allowed_path(@is_usable, path) })
    and spanner.covers(graph, @is_usable, @paths)
}

pub spec fn Explorer.is_unsure_of(self, at: Int) -> Bool { @unsure.items().has(at) }

pub spec fn Explorer.is_unsure_of_all(self) -> Bool {
  every at in 0..@paths.size { @is_unsure_of(at) }
}

// The margin is written out, so that a change to `rounding_margin` can't change the rule with it.
pub spec fn Explorer.lacks_evidence(self, fit: Fit, at: Int) -> Bool {
  0 <= at < @paths.size and fit.evidence(@paths[at]) < F64(@options.min_trips) - 0.000001
}

// In round k, a revisit is due after k trips on the best path.
pub spec fn Explorer.is_revisit_due(self) -> Bool {
  @options.keeps_exploring and @paths.size > 0 and @trips_since_revisit > @revisits / @paths.size
}

// Whether this is the right state after one more suggestion, and that was right to explore or not.
pub spec fn Explorer.follows(self, before: Explorer, fit: Fit, did_explore: Bool) -> Bool {
  is_lacking = any at in 0..before.paths.size {
    before.is_unsure_of(at) and before.lacks_evidence(fit, at)
  }

  is_revisit = not is_lacking and before.is_revisit_due()
  is_counted = not is_lacking and before.options.keeps_exploring and before.paths.size > 0

  did_explore == (is_lacking or is_revisit)
    and @is_sure() == not is_lacking
    and (every at in 0..before.paths.size {
      if before.is_unsure_of(at) and before.lacks_evidence(fit, at) { @is_unsure_of(at) }
    })
    and @revisits == before.revisits + Int(is_revisit)
    and @trips_since_revisit
      == if is_revisit { 0 } else { before.trips_since_revisit + Int(is_counted) }
}
