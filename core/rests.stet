// Keeps count of the failures that each step has been in, and rests the steps that have too many.
// Decides when to retry those, and on which path.
import ./dag { Dag }
import ./explorer { Options }
import ./tour { Tour }

type Standing = strikes(Size) | resting

// `tour` is for the retries that are for no one step.
pub type Rests { options: Options, standings: List<Standing>, tour: Tour = Tour.new(0) }

pub fn Rests.new(options: Options, step_count: Size) -> Rests {
  Rests { options, standings: List.filled(step_count, :strikes(0)) }
}

pub fn Rests.is_resting(self, step: Size) -> Bool { @standings.get(step) is some(:resting) }

pub fn Rests.list(self) -> List<Size> {
  List<Size>.filled_by(@standings.size, step => step).filter(step => @is_resting(step))
}

// Says of each step whether it's open and isn't resting.
pub fn Rests.usable(self, is_open: [Bool]) -> List<Bool> {
  List.filled_by(is_open.size, step => is_open[step] and not @is_resting(step))
}

// Gives each step of a failed trip a strike, unless one that's resting explains the failure.
// Returns whether any rest began.
pub fn Rests.strike(edit self, path: [Size]) -> Bool {
  if @has_resting(path) { return false }

  for step in path {
    :strikes(count) = @standings[step] else continue
    is_out = count + 1 >= @options.strikes_to_rest
    @standings[step] = if is_out { :resting } else { :strikes(count + 1) }
  }

  @has_resting(path)
}

// Clears the strikes and ends the rests of a trip's steps. Returns whether any rest ended.
pub fn Rests.clear(edit self, path: [Size]) -> Bool {
  had_resting = @has_resting(path)
  for step in path { @standings[step] = :strikes(0) }
  had_resting
}

fn Rests.has_resting(self, path: [Size]) -> Bool { path.any(step => @is_resting(step)) }

// Returns the path for a retry, or none if the next suggestion shouldn't be one. `is_blocked` says
// that every open path has a resting step.
pub fn Rests.next(edit self, graph: Dag, is_open: [Bool], is_blocked: Bool) -> List<Size>? {
  if is_blocked { @tour.next(graph, is_open) } else { none }
}
