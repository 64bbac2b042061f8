// Picks the path of each retry while no path is usable. Those retries are for no one step.
import ./dag { Dag }
import ./tour { Tour }

// The path that worked last is the likeliest to work again, and the tour alone could take as many
// turns to reach it as there are paths. So retries take turns between the two.
pub type Fallback {
  // The path of the latest total.
  pub readonly latest: List<Size>? = none,
  // How many more turns the tour has before a retry takes `latest` again.
  pub readonly turns_until_latest: Size = 0,
  // It goes through every open path.
  tour: Tour,
}
  // The limit is written out, so that a change to `tour_turns` can't change the rule with it.
  claim @turns_until_latest <= 3
  claim every pub method except [set_latest] { @latest == old @latest }
  claim every pub method except [next] { @turns_until_latest == old @turns_until_latest }

// The tour has this many turns after each retry of the latest total's path.
const tour_turns = 3

pub fn Fallback.new() -> Fallback {
  claim result.latest is none

  Fallback { tour: Tour.new(0) }
}

pub fn Fallback.set_latest(edit self, path: [Size]) {
  claim @latest is some(kept) and kept == path

  @latest = path
}

// Returns the path of the next retry, or none if no path is open.
pub fn Fallback.next(edit self, graph: Dag, is_open: [Bool]) -> List<Size>? {
  require is_open.size == graph.links.size
  proved require if @latest is some(path) { graph.leads_to_finish(graph.start, path) }

  claim if result is some(path) { graph.is_allowed_path(is_open, path) }
  claim every other: List<Size> {
    if graph.is_allowed_path(is_open, other) { result is not none }
  }

  claim (result is not none and result == @latest)
    or @turns_until_latest <= old @turns_until_latest - Int(@is_latest_open(is_open))

  if @turns_until_latest == 0 and @latest is some(path) and path.all(step => is_open[step]) {
    @turns_until_latest = tour_turns
    return path
  }

  path = try @tour.next(graph, is_open)
  if @turns_until_latest > 0 { @turns_until_latest -= 1 }
  path
}

// Whether there's been a total, and the latest one's path is open. It's only for claims.
pub spec fn Fallback.is_latest_open(self, is_open: [Bool]) -> Bool {
  @latest is some(path) and every step in path { step < is_open.size and is_open[step] }
}
