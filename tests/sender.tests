// Stands in for a program that uses a Learner: it asks for paths, and reports how each trip went.
import routes { Learner, Options, Suggestion }
import ./networks { TestNetwork }

// A trip that failed has no total.
pub data Trip { path: List<Text>, total: F64? }

// `under_way` has the trips that aren't reported yet, by the turn at whose end they will be.
pub data Sender {
  network: TestNetwork,
  learner: Learner,
  turn: Int = 0,
  under_way: Map<Int, List<Trip>> = Map(),
}

pub fn Sender.new(take network: TestNetwork, options: Options = Options {}) -> Sender {
  Sender { learner: network.learner(options), network }
}

// Runs trips, and returns their suggestions. A path that `works` is reported with its true total,
// and any other as a failure. That comes `lag` suggestions later, which may be in a later run.
pub fn Sender.run(
  edit self,
  count: Size,
  works: fn(List<Text>) -> Bool = always_works,
  lag: fn(List<Text>) -> Int = no_lag,
) -> List<Suggestion> {
  List.filled_by(count, _ => {
    next = suggest(edit @learner)
    total: F64? = if works(next.path) { @network.true_total(next.path) } else { none }
    @under_way.get_or_insert(@turn + lag(next.path), []).push(Trip { path: next.path, total })
    for trip in @under_way.swap_remove(@turn) else [] { report(edit @learner, trip) }
    @turn += 1
    next
  })
}

pub fn always_works(_path: List<Text>) -> Bool { true }

pub fn no_lag(_path: List<Text>) -> Int { 0 }

fn report(edit learner: Learner, trip: Trip) {
  match trip.total {
    some(total) => learner.report(trip.path, total)
    none => learner.report_failure(trip.path)
  }
}

// Has just this step rest, of all those on a path that takes it in place of `path[at]`.
pub fn Sender.rest_beside(edit self, path: [Text], at: Size, step: Text) {
  report_failures(edit @learner, path[..at] + [step] + path[at + 1..], 3)
  @learner.report(path, @network.true_total(path))
}

pub fn suggest(edit learner: Learner) -> Suggestion {
  learner.next_path() else panic("some path is open")
}

pub fn report_failures(edit learner: Learner, path: [Text], count: Int) {
  for _ in 0..count { learner.report_failure(path) }
}

// Which of these suggestions are retries, counting from 1.
pub fn retries_among(trips: [Suggestion]) -> List<Int> {
  List.filled_by(trips.size, at => at + 1).filter(turn => trips[turn - 1].is_retry)
}
