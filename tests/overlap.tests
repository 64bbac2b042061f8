// README.md's advice on batch sizes, when totals come in late.
import random
import routes { Learner, Options }
import ../core/samples { random_dag }
import ./networks { numbered_network, three_stages }

// `lag` is the most suggestions that are made while one trip is under way.
fn advised_batch_size(set_size: Int, min_trips: Int, lag: Int) -> Int {
  20 * (set_size * min_trips + lag)
}

// Runs trips that work, and returns which of them explored. `next_lag` gives each trip's lag.
fn Learner.run(
  edit self,
  count: Size,
  next_lag: fn() -> Int,
  total_of: fn(List<Text>) -> F64,
) -> List<Bool> {
  var due = Map<Int, List<List<Text>>>()
  List.filled_by(count, turn => {
    next = @next_path() else panic("no step is closed")
    due.get_or_insert(turn + next_lag(), []).push(next.path)
    for path in due.swap_remove(turn) else [] { @report(path, total_of(path)) }
    next.is_exploring
  })
}

test "at the advised batch size, few trips explore on three stages, however late their totals" {
  set_time_limit(120s)
  lag = each(0, 10, 100)
  network = three_stages()
  var learner = network.learner(Options { batch_size: advised_batch_size(7, 1, lag) })
  expect learner.exploring_set().size == 7

  trips = learner.run(100_000, () => lag, path => network.true_total(path))
  expect trips[50_000..].count(is_exploring => is_exploring) <= 3000
}

test "at that size, at most 5% explore besides revisits, on any network" (seed: u32) {
  set_time_limit(120s)
  var rng = random.new(seed)
  network = numbered_network(random_dag(edit rng))
  plain = network.learner() catch :no_path { return }
  min_trips = rng.between(1, 4)
  lag = rng.below(40)
  batch_size = advised_batch_size(plain.exploring_set().size, min_trips, lag)
  var learner = network.learner(Options { min_trips, keeps_exploring: false, batch_size })

  // Unless every trip takes the longest, totals come in out of order.
  shortest = if rng.chance(0.5) { lag } else { 0 }
  trips =
    learner.run(6 * batch_size, () => rng.between(shortest, lag), path => network.true_total(path))
  expect 20 * trips.count(is_exploring => is_exploring) <= trips.size
}
