// Delays that change after 10,000 trips, on three stages.
import routes { Learner, Options, Step }

// The step "2:0" is the first choice in the third stage.
type Sender {
  learner: Learner,
  delays: List<List<F64>> = [[12.0, 7.0, 19.0], [31.0, 40.0, 24.0], [35.0, 50.0, 43.0]],
}

fn Sender.settled(options: Options) -> Sender {
  steps =
    List.filled_by(9, i => Step { name: "{i / 3}:{i % 3}", from: "{i / 3}", to: "{i / 3 + 1}" })

  var sender = Sender { learner: Learner.new("0", "3", steps, options) }
  _ = sender.run(10_000)
  sender
}

// Runs trips, and returns the true totals of those that weren't exploring.
fn Sender.run(edit self, count: Size) -> List<F64> {
  var totals = List<F64>()
  for _ in 0..count {
    next = @learner.next_path() else panic("no step is closed")
    total = next.path.sum(name => @delays[Int(name[0] - '0')][Int(name[2] - '0')])
    @learner.report(next.path, total)
    if not next.is_exploring { totals.push(total) }
  }

  totals
}

test "the best relay is left within a batch of its slowing down" {
  var sender = Sender.settled(Options { batch_size: 1000 })
  sender.delays[1][2] = 61.0
  _ = sender.run(1000)
  totals = sender.run(2000)
  expect totals.size >= 1900 and totals.all(total => total == 73.0)
}

test "a relay that becomes the best is found within a batch" {
  var sender = Sender.settled(Options { batch_size: 1000 })
  sender.delays[1][1] = 14.0
  _ = sender.run(1000)
  totals = sender.run(2000)
  expect totals.size >= 1900 and totals.all(total => total == 56.0)
}

test "with no batch size, that relay goes unnoticed" {
  var sender = Sender.settled(Options {})
  sender.delays[1][1] = 14.0
  expect not sender.run(3000).has(56.0)
}

// By now a batch of 50 has one revisit at most, so it's forgetting that brings the others back.
test "a change at any point in a batch is followed within two, with or without revisits" {
  set_time_limit(120s)
  var settled = Sender.settled(Options { batch_size: 50, keeps_exploring: each(true, false) })
  for _ in 0..100 {
    _ = settled.run(1)
    var sender = copy settled
    sender.delays[1][1] = 14.0
    _ = sender.run(99)
    totals = sender.run(100)
    expect totals.size >= 85 and totals.all(total => total == 56.0)
  }
}
