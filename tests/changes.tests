// Delays that change after 10,000 trips, on three stages.
import routes { Learner, Options }
import ./networks { TestNetwork, three_stages }

type Sender { network: TestNetwork, learner: Learner }

fn Sender.settled(options: Options) -> Sender {
  var sender = Sender { network: three_stages(), learner: three_stages().learner(options) }
  _ = sender.run(10_000)
  sender
}

// Runs trips, and returns the true totals of those that weren't exploring.
fn Sender.run(edit self, count: Size) -> List<F64> {
  var totals = List<F64>()
  for _ in 0..count {
    next = @learner.next_path() else panic("no step is closed")
    total = @network.true_total(next.path)
    @learner.report(next.path, total)
    if not next.is_exploring { totals.push(total) }
  }

  totals
}

test "the best relay is left within a batch of its slowing down" {
  var sender = Sender.settled(Options { batch_size: 1000 })
  sender.network.delays["1:2"] = 61.0
  _ = sender.run(1000)
  totals = sender.run(2000)
  expect totals.size >= 1900 and totals.all(total => total == 73.0)
}

test "a relay that becomes the best is found within a batch" {
  var sender = Sender.settled(Options { batch_size: 1000 })
  sender.network.delays["1:1"] = 14.0
  _ = sender.run(1000)
  totals = sender.run(2000)
  expect totals.size >= 1900 and totals.all(total => total == 56.0)
}

test "with no batch size, that relay goes unnoticed" {
  var sender = Sender.settled(Options {})
  sender.network.delays["1:1"] = 14.0
  expect not sender.run(3000).has(56.0)
}

// By now a batch of 50 has one revisit at most, so it's forgetting that brings the others back.
test "a change at any point in a batch is followed within two, with or without revisits" {
  set_time_limit(120s)
  var settled = Sender.settled(Options { batch_size: 50, keeps_exploring: each(true, false) })
  for _ in 0..100 {
    _ = settled.run(1)
    var sender = copy settled
    sender.network.delays["1:1"] = 14.0
    _ = sender.run(99)
    totals = sender.run(100)
    expect totals.size >= 85 and totals.all(total => total == 56.0)
  }
}
