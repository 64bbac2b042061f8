// README.md's advice on batch sizes, when totals come in late.
import random
import routes { Options }
import ../core/samples { random_dag }
import ./networks { numbered_network, three_stages }
import ./sender { Sender }

// `lag` is the most suggestions that are made while one trip is under way.
fn advised_batch_size(set_size: Int, min_trips: Int, lag: Int) -> Int {
  20 * (set_size * min_trips + lag)
}

test "at the advised batch size, few trips explore on three stages, however late their totals" {
  set_time_limit(120s)
  lag = each(0, 10, 100)
  var sender = Sender.new(three_stages(), Options { batch_size: advised_batch_size(7, 1, lag) })
  expect sender.learner.exploring_set().size == 7

  trips = sender.run(100_000, lag: _ => lag)
  expect trips[50_000..].count(trip => trip.is_exploring) <= 3000
}

test "at that size, at most 5% explore besides revisits, on any network" (seed: u32) {
  set_time_limit(120s)
  var rng = random.new(seed)
  network = numbered_network(random_dag(edit rng))
  plain = network.learner() catch :no_path { return }
  min_trips = rng.between(1, 4)
  lag = rng.below(40)
  batch_size = advised_batch_size(plain.exploring_set().size, min_trips, lag)
  var sender = Sender.new(network, Options { min_trips, keeps_exploring: false, batch_size })

  // Unless every trip takes the longest, totals come in out of order.
  shortest = if rng.chance(0.5) { lag } else { 0 }
  trips = sender.run(6 * batch_size, lag: _ => rng.between(shortest, lag))
  expect 20 * trips.count(trip => trip.is_exploring) <= trips.size
}
