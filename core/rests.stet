// Keeps count of the failures that each step has been in, and rests the steps that have too many.
// Decides when to retry those, and on which path.
import ./dag { Dag }
import ./explorer { Options, TripCount }
import ./tour { Tour }

// `since` is the count of suggestions when the rest began, or after its last retry. Each rest has
// its own tour, or steps whose retries alternate could each get the same neighbors every time.
type Rest { since: Size, wait: TripCount = 1, tour: Tour }

fn Rest.due_at(self) -> Int { @since + @wait }

// `tour` is for the retries that are for no one step.
pub type Rests {
  options: Options,
  strikes: List<Size>,
  by_step: Map<Size, Rest> = Map(),
  suggestions: Size = 0,
  was_retry: Bool = false,
  tour: Tour = Tour.new(0),
}

pub fn Rests.new(options: Options, step_count: Size) -> Rests {
  Rests { options, strikes: List.filled(step_count, 0) }
}

pub fn Rests.is_resting(self, step: Size) -> Bool { @by_step.has(step) }

pub fn Rests.list(self) -> List<Size> { @by_step.keys().sorted() }

// Says of each step whether it's open and isn't resting.
pub fn Rests.usable(self, is_open: [Bool]) -> List<Bool> {
  List.filled_by(is_open.size, step => is_open[step] and not @is_resting(step))
}

// Gives each step of a failed trip a strike, unless one that's resting explains the failure.
// Returns whether any rest began.
pub fn Rests.strike(edit self, path: [Size]) -> Bool {
  if @has_resting(path) { return false }

  for step in path {
    @strikes[step] += 1
    if @strikes[step] >= @options.strikes_to_rest {
      @by_step[step] = Rest { since: @suggestions, tour: Tour.new(@suggestions) }
    }
  }

  @has_resting(path)
}

// Clears the strikes and ends the rests of a trip's steps. Returns whether any rest ended.
pub fn Rests.clear(edit self, path: [Size]) -> Bool {
  had_resting = @has_resting(path)
  for step in path {
    @strikes[step] = 0
    @by_step.swap_remove(step)
  }

  had_resting
}

fn Rests.has_resting(self, path: [Size]) -> Bool { path.any(step => @is_resting(step)) }

// Counts one suggestion, if there's an open path, and returns its path if it has to be a retry.
// `is_blocked` says that there's no usable path.
pub fn Rests.next(edit self, graph: Dag, is_open: [Bool], is_blocked: Bool) -> List<Size>? {
  var retry: List<Size>? = none
  if is_blocked {
    retry = try @tour.next(graph, is_open)
  } else if not @was_retry and @longest_due(graph, is_open) is some(step) {
    retry = @retry_for(graph, is_open, step)
  }

  @suggestions += 1
  @was_retry = retry is not none
  retry
}

// The step that's been due longest, of those that an open path takes.
fn Rests.longest_due(self, graph: Dag, is_open: [Bool]) -> Size? {
  if not @by_step.any((_, rest) => rest.due_at() <= @suggestions) { return none }

  is_on_path = graph.steps_on_paths(is_open)
  var longest: Size? = none, earliest = @suggestions + 1
  for step, rest in @by_step {
    if is_on_path[step] and rest.due_at() < earliest {
      longest = step
      earliest = rest.due_at()
    }
  }

  longest
}

// Picks a path through a resting step, and starts its next wait. With no other resting step on the
// path, a failure can't be the fault of one that's already known to be down.
fn Rests.retry_for(edit self, graph: Dag, is_open: [Bool], step: Size) -> List<Size> {
  through = graph.only_through(is_open, step)
  var alone = @usable(through)
  alone[step] = through[step]

  edit rest = @by_step[step]
  rest.since = @suggestions + 1
  rest.wait = min(2 * rest.wait, @options.longest_wait)
  rest.tour.next(graph, alone)
    else rest.tour.next(graph, through)
    else panic("an open path takes the step")
}
