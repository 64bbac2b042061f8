// What the choice of a batch size does: how soon a change is followed, and how many trips explore.
import random
import routes { Options }
import ../core/samples { random_dag }
import ./networks { numbered_network, three_stages }
import ./sender { Sender }

fn settled_sender(options: Options) -> Sender {
  var sender = Sender.new(three_stages(), options)
  _ = sender.run(10_000)
  sender
}

// Runs trips, and returns the true totals of those that weren't exploring.
fn Sender.best_totals(edit self, count: Size) -> List<F64> {
  trips = @run(count).filter(trip => not trip.is_exploring)
  trips.map(trip => @network.true_total(trip.path))
}

test "the best relay is left within a batch of its slowing down" {
  var sender = settled_sender(Options { batch_size: 1000 })
  sender.network.delays["1:2"] = 61.0
  _ = sender.run(1000)
  totals = sender.best_totals(2000)
  expect totals.size >= 1900 and totals.all(total => total == 73.0)
}

test "a relay that becomes the best is found within a batch" {
  var sender = settled_sender(Options { batch_size: 1000 })
  sender.network.delays["1:1"] = 14.0
  _ = sender.run(1000)
  totals = sender.best_totals(2000)
  expect totals.size >= 1900 and totals.all(total => total == 56.0)
}

test "with no batch size, that relay goes unnoticed" {
  var sender = settled_sender(Options {})
  sender.network.delays["1:1"] = 14.0
  expect not sender.best_totals(3000).has(56.0)
}

// By now a batch of 50 has one revisit at most, so it's forgetting that brings the others back.
test "a change at any point in a batch is followed within two, with or without revisits" {
  set_time_limit(120s)
  var settled = settled_sender(Options { batch_size: 50, keeps_exploring: each(true, false) })
  for _ in 0..100 {
    _ = settled.run(1)
    var sender = copy settled
    sender.network.delays["1:1"] = 14.0
    _ = sender.run(99)
    totals = sender.best_totals(100)
    expect totals.size >= 85 and totals.all(total => total == 56.0)
  }
}

test "at half the size of the exploring set or less, every trip explores" {
  (batch_size, exploring_count) = each((3, 1000), (4, 904))
  var sender = Sender.new(three_stages(), Options { batch_size })
  expect sender.run(1000).count(trip => trip.is_exploring) == exploring_count
}

// README.md's advice. `lag` is the most suggestions that are made while one trip is under way.
fn advised_batch_size(set_size: Int, min_trips: Int, lag: Int) -> Int {
  20 * (set_size * min_trips + lag)
}

test "at the advised batch size, few trips explore on three stages, however late their totals" {
  set_time_limit(120s)
  lag = each(0, 10, 100)
  var sender = Sender.new(three_stages(), Options { batch_size: advised_batch_size(7, 1, lag) })
  expect sender.learner.exploring_set().size == 7

  trips = sender.run(100_000, lag: _ => lag)
  expect trips[50_000..].count(trip => trip.is_exploring) <= 3000
}

test "at that size, at most 5% explore besides revisits, on any network" (seed: u32) {
  set_time_limit(120s)
  var rng = random.new(seed)
  network = numbered_network(random_dag(edit rng))
  plain = network.learner() catch :no_path { return }
  min_trips = rng.between(1, 4)
  lag = rng.below(40)
  batch_size = advised_batch_size(plain.exploring_set().size, min_trips, lag)
  var sender = Sender.new(network, Options { min_trips, keeps_exploring: false, batch_size })

  // Unless every trip takes the longest, totals come in out of order.
  shortest = if rng.chance(0.5) { lag } else { 0 }
  trips = sender.run(6 * batch_size, lag: _ => rng.between(shortest, lag))
  expect 20 * trips.count(trip => trip.is_exploring) <= trips.size
}
