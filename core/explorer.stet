// Decides when to explore, and which path of the exploring set to try.
import ./fit { Fit }

pub type TripCount = Int where it >= 1

// How much to explore.
pub data Options {
  // A path of the exploring set is tried until its total is known as well as this many trips along
  // it would tell. Trips along other paths count, so far as they share its steps.
  min_trips: TripCount = 1,
}

// Evidence is rounded, so that one trip can come to a hair under 1.
const rounding_margin = 1e-6

// `unsure` has the positions of the paths that may still lack evidence, in the order to try them.
pub type Explorer { options: Options, pub readonly paths: List<List<Size>>, unsure: Deque<Size> }

pub fn Explorer.new(options: Options, take paths: List<List<Size>>) -> Explorer {
  var unsure = Deque<Size>()
  for at in 0..paths.size { unsure.push_back(at) }
  Explorer { options, paths, unsure }
}

// Returns the path to explore now, or none if this trip should take the best one.
pub fn Explorer.next(edit self, fit: Fit) -> List<Size>? {
  // Evidence only grows, so a path that has enough leaves the queue for good. One that hasn't goes
  // to the back, so that trips which are under way together take different paths.
  while @unsure.pop_front() is some(at) {
    if fit.evidence(@paths[at]) < F64(@options.min_trips) * (1.0 - rounding_margin) {
      @unsure.push_back(at)
      return @paths[at]
    }
  }

  none
}
