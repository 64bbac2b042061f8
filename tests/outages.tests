// Outages in networks of several stages, with the default options.
import routes { Learner, Suggestion }
import ./networks { many_stages, three_stages }

const network = three_stages()

// A Learner on three stages, which hears of each failure `lag` suggestions late.
type Sender {
  learner: Learner = network.learner(),
  lag: Int = 0,
  turn: Int = 0,
  unreported: Deque<(Int, List<Text>)> = Deque(),
}

fn Sender.run(edit self, count: Size, is_down: fn(List<Text>) -> Bool) -> List<Suggestion> {
  List.filled_by(count, _ => {
    next = @learner.next_path() else panic("no step is closed")
    @turn += 1
    if is_down(next.path) {
      @unreported.push_back((@turn + @lag, next.path))
    } else {
      @learner.report(next.path, network.true_total(next.path))
    }

    if @unreported.first() is some((turn, path)) and turn == @turn {
      @learner.report_failure(path)
      @unreported.pop_front()
    }

    next
  })
}

test "few trips fail while the best relay is down, and it's used again once it works" {
  (lag, most_failures) = each((0, 30), (100, 130))
  var sender = Sender { lag }
  _ = sender.run(1000, _ => false)

  trips = sender.run(3000, path => path.has("1:2"))
  expect trips.count(trip => trip.path.has("1:2")) <= most_failures
  expect sender.learner.resting_steps() == ["1:2"]
  expect trips[200..].all(trip => trip.is_exploring or network.true_total(trip.path) == 73.0)

  after = sender.run(300, _ => false)
  expect sender.learner.resting_steps().is_empty()
  expect after.last_where(trip => not trip.is_exploring) is some(best)
    and network.true_total(best.path) == 66.0
}

test "a failure now and then rests nothing" {
  var sender = Sender {}
  _ = sender.run(1000, _ => false)
  for _ in 0..50 {
    trips = sender.run(99, _ => false) + sender.run(1, _ => true)
    expect trips.all(trip => not trip.is_retry)
    expect trips.all(trip => trip.is_exploring or network.true_total(trip.path) == 66.0)
  }
}

test "one bad neighbor doesn't keep a good step out" {
  var sender = Sender {}
  _ = sender.run(100, _ => false)
  for _ in 0..3 { sender.learner.report_failure(["0:0", "1:1", "2:0"]) }
  sender.learner.report(["0:0", "1:0", "2:0"], 78.0)
  expect sender.learner.resting_steps() == ["1:1"]

  // The relay that's resting explains these failures, so the neighbor never rests.
  neighbor = "{each(0, 2)}:{each(0..3)}"
  _ = sender.run(5, path => path.has("1:1") and path.has(neighbor))
  expect sender.learner.resting_steps().is_empty()
}

// How many trips in a row fail, up to `limit`, when a path works just if it takes all of `needed`.
fn Learner.failures_until(edit self, needed: [Text], limit: Int) -> Int {
  for count in 0..limit {
    next = @next_path() else panic("no step is closed")
    if needed.all(step => next.path.has(step)) { return count }
    @report_failure(next.path)
  }

  limit
}

test "after everything has failed, the one path that works is found" {
  var learner = network.learner()
  expect learner.failures_until(["no such step"], 200) == 200
  working: List<Text> = ["0:{each(0..3)}", "1:{each(0..3)}", "2:{each(0..3)}"]
  expect learner.failures_until(working, 500) < 108
}

test "so is a way through ten stages, with one choice working in the first and one in the last" {
  var learner = many_stages(10).learner()
  expect learner.failures_until(["no such step"], 200) == 200
  expect learner.failures_until(["0:{each(0..3)}", "9:{each(0..3)}"], 500) < 500
}
