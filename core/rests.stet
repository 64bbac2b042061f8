// Decides when to retry each resting step, and on which path, while some path is usable.
//
// A careful retry takes as few other resting steps as it can, so it's less likely to fail by the
// fault of one that's already known to be down. But some steps only work together, so a free retry
// may take any open path through its step.
import ./dag { Cost, Dag }
import ./options { TripCount }
import ./tour { Tour }

// Each rest has its own tours, or steps whose retries alternate could each get the same neighbors
// every time. If its careful and free retries shared one, that could skip a path for good.
type Rest {
  // The count of suggestions when the rest began, or after its last retry.
  since: Size,
  wait: TripCount = 1,
  retries: Size = 0,
  careful_tour: Tour,
  free_tour: Tour,
}

// The two seeds differ, so that one tour doesn't repeat the other.
fn Rest.new(since: Size) -> Rest {
  Rest { since, careful_tour: Tour.new(since), free_tour: Tour.new(-1 - since) }
}

fn Rest.due_at(self) -> Int { @since + @wait }

// Every second retry is free, from this one on. If steps only work together, a free retry ends
// their rests, and then their other paths fail until they rest again, with waits of 1. That costs
// dozens of failures, so it's put off until the default waits have reached their longest.
const first_free_retry = 10

fn is_free(retry: Size) -> Bool { retry >= first_free_retry and retry % 2 == 0 }

// `by_step` has each resting step. `was_retry` is about the latest of the `suggestions` so far.
pub type Rests {
  pub readonly longest_wait: TripCount,
  by_step: Map<Size, Rest> = Map(),
  suggestions: Size = 0,
  pub readonly was_retry: Bool = false,
}
  claim every method { @longest_wait == old @longest_wait }
  claim every method except [begin, end] {
    every step: Size { @has(step) == (old self).has(step) }
  }

pub fn Rests.new(longest_wait: TripCount) -> Rests {
  claim result.longest_wait == longest_wait
  claim every step: Size { not result.has(step) }

  Rests { longest_wait }
}

pub fn Rests.has(self, step: Size) -> Bool { @by_step.has(step) }

pub fn Rests.list(self) -> List<Size> {
  claim every step: Size { result.has(step) == @has(step) }

  @by_step.keys().sorted()
}

pub fn Rests.begin(edit self, steps: [Size]) {
  claim every step: Size { @has(step) == ((old self).has(step) or steps.has(step)) }

  for step in steps { @by_step[step] = Rest.new(@suggestions) }
}

// Ends the rests of those steps that have one.
pub fn Rests.end(edit self, steps: [Size]) {
  claim every step: Size { @has(step) == ((old self).has(step) and not steps.has(step)) }
  claim every step: Size { steps.has(step) or @has_same_wait(old self, step) }

  for step in steps { @by_step.swap_remove(step) }
}

// Counts one suggestion, and returns its path if it has to be a step's retry.
pub fn Rests.next(edit self, graph: Dag, is_open: [Bool]) -> List<Size>? {
  require is_open.size == graph.links.size

  claim @was_retry == (result is not none)
  claim if result is some(path) {
    graph.is_allowed_path(is_open, path)
      and not old @was_retry
      and any step in path { (old self).is_due(step) }
  }

  claim every other: List<Size> {
    if graph.is_allowed_path(is_open, other)
        and not old @was_retry
        and any step in other { (old self).is_due(step) } {
      result is not none
    }
  }

  var retry: List<Size>? = none
  if not @was_retry and @longest_due(graph, is_open) is some(step) {
    retry = @retry_for(graph, is_open, step)
  }

  @count_suggestion(is_retry: retry is not none)
  retry
}

// Every suggestion counts toward the waits, even a retry that's for no step.
pub fn Rests.count_suggestion(edit self, is_retry: Bool) {
  claim @was_retry == is_retry

  @suggestions += 1
  @was_retry = is_retry
}

// The step that's been due longest, of those that an open path takes.
fn Rests.longest_due(self, graph: Dag, is_open: [Bool]) -> Size? {
  require is_open.size == graph.links.size

  claim if result is some(step) {
    @is_due(step) and graph.start <= graph.links[step].from < graph.finish
  }

  claim every other: List<Size> {
    if graph.is_allowed_path(is_open, other) and any step in other { @is_due(step) } {
      result is not none
    }
  }

  due = @by_step.keys().filter(step => @by_step[step].due_at() <= @suggestions)
  if due.is_empty() { return none }

  is_on_path = graph.steps_on_paths(is_open)
  due.filter(step => is_on_path[step]).min_by(step => @by_step[step].due_at())
}

// Picks a path through a resting step, and starts its next wait.
fn Rests.retry_for(edit self, graph: Dag, is_open: [Bool], step: Size) -> List<Size> {
  require is_open.size == graph.links.size, step < graph.links.size
  proved require graph.start <= graph.links[step].from < graph.finish

  claim graph.is_allowed_path(is_open, result) and result.has(step)

  through = graph.only_through(is_open, step)
  costs = List<Cost>.filled_by(through.size, other => if @has(other) { 1.0 } else { 0.0 })

  edit rest = @by_step[step]
  rest.since = @suggestions + 1
  rest.wait = min(2 * rest.wait, @longest_wait)
  rest.retries += 1
  path = if is_free(rest.retries) {
    rest.free_tour.next(graph, through)
  } else {
    rest.careful_tour.next(graph, graph.only_cheapest(through, costs))
  }

  path else panic("an open path takes the step")
}

// Whether a step is resting, and has waited out its wait. It's only for claims.
pub spec fn Rests.is_due(self, step: Size) -> Bool {
  @by_step.get(step) is some(rest) and @suggestions - rest.since >= rest.wait
}

// Whether a step's rest, or lack of one, is just as it was before. It's only for claims.
pub spec fn Rests.has_same_wait(self, before: Rests, step: Size) -> Bool {
  @suggestions == before.suggestions and identical(@by_step.get(step), before.by_step.get(step))
}
