// Decides when to explore, and which path of the exploring set to try.
import ./fit { Fit }

pub type TripCount = Int where it >= 1

// How much to explore.
pub data Options {
  // A path of the exploring set is tried until its total is known as well as this many trips along
  // it would tell. Trips along other paths count, so far as they share its steps.
  min_trips: TripCount = 1,
  // Whether to go on revisiting the exploring set after that, more and more rarely. Without it, a
  // few unlucky trips can hide the best path for good.
  keeps_exploring: Bool = true,
}

// Evidence is rounded, so that one trip can come to a hair under 1. This is a part of one trip, and
// not of `min_trips`, or a large enough `min_trips` would be let off whole trips.
const rounding_margin = 1e-6

// `unsure` has the positions of the paths that may still lack evidence, in the order to try them.
pub type Explorer {
  options: Options,
  pub readonly paths: List<List<Size>>,
  unsure: Deque<Size>,
  revisits: Size = 0,
  trips_since_revisit: Size = 0,
}

pub fn Explorer.new(options: Options, take paths: List<List<Size>>) -> Explorer {
  claim result.paths == old paths

  var explorer = Explorer { options, paths: [], unsure: Deque() }
  explorer.replace_paths(paths)
  explorer
}

// The count of revisits carries over, so that a step which often closes and reopens doesn't keep
// exploring at its early rate.
pub fn Explorer.replace_paths(edit self, take paths: List<List<Size>>) {
  claim @paths == old paths

  @unsure = Deque()
  for at in 0..paths.size { @unsure.push_back(at) }
  @paths = paths
}

// Returns the path to explore now, or none if this trip should take the best one.
pub fn Explorer.next(edit self, fit: Fit) -> List<Size>? {
  claim @paths == old @paths
  claim if result is some(path) { @paths.has(path) }

  at = try (@next_unsure(fit) else @next_revisit())
  @paths[at]
}

// Evidence only grows, so a path that has enough leaves the queue for good. One that hasn't goes to
// the back, so that trips which are under way together take different paths.
fn Explorer.next_unsure(edit self, fit: Fit) -> Size? {
  while @unsure.pop_front() is some(at) {
    if fit.evidence(@paths[at]) < F64(@options.min_trips) - rounding_margin {
      @unsure.push_back(at)
      return at
    }
  }

  none
}

// Revisits go through the set in rounds, and in round k each one follows k trips on the best path.
// So n trips include about sqrt(2 n d) revisits to a set of d paths. It counts suggestions and not
// reports, so that a total which is late or lost doesn't cause more exploring.
fn Explorer.next_revisit(edit self) -> Size? {
  if not @options.keeps_exploring or @paths.is_empty() { return none }

  round = @revisits / @paths.size + 1
  if @trips_since_revisit < round {
    @trips_since_revisit += 1
    return none
  }

  at = @revisits % @paths.size
  @revisits += 1
  @trips_since_revisit = 0
  at
}
