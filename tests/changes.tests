// Delays that change after 10,000 trips, on three stages.
import routes { Options }
import ./networks { three_stages }
import ./sender { Sender }

fn settled_sender(options: Options) -> Sender {
  var sender = Sender.new(three_stages(), options)
  _ = sender.run(10_000)
  sender
}

// Runs trips, and returns the true totals of those that weren't exploring.
fn Sender.best_totals(edit self, count: Size) -> List<F64> {
  trips = @run(count).filter(trip => not trip.is_exploring)
  trips.map(trip => @network.true_total(trip.path))
}

test "the best relay is left within a batch of its slowing down" {
  var sender = settled_sender(Options { batch_size: 1000 })
  sender.network.delays["1:2"] = 61.0
  _ = sender.run(1000)
  totals = sender.best_totals(2000)
  expect totals.size >= 1900 and totals.all(total => total == 73.0)
}

test "a relay that becomes the best is found within a batch" {
  var sender = settled_sender(Options { batch_size: 1000 })
  sender.network.delays["1:1"] = 14.0
  _ = sender.run(1000)
  totals = sender.best_totals(2000)
  expect totals.size >= 1900 and totals.all(total => total == 56.0)
}

test "with no batch size, that relay goes unnoticed" {
  var sender = settled_sender(Options {})
  sender.network.delays["1:1"] = 14.0
  expect not sender.best_totals(3000).has(56.0)
}

// By now a batch of 50 has one revisit at most, so it's forgetting that brings the others back.
test "a change at any point in a batch is followed within two, with or without revisits" {
  set_time_limit(120s)
  var settled = settled_sender(Options { batch_size: 50, keeps_exploring: each(true, false) })
  for _ in 0..100 {
    _ = settled.run(1)
    var sender = copy settled
    sender.network.delays["1:1"] = 14.0
    _ = sender.run(99)
    totals = sender.best_totals(100)
    expect totals.size >= 85 and totals.all(total => total == 56.0)
  }
}
