// Outages in networks of several stages, with the default options.
import routes { Learner }
import ./networks { many_stages, three_stages }
import ./sender { Sender, report_failures, suggest }

const network = three_stages()

test "few trips fail while the best relay is down, and it's used again once it works" {
  (lag, most_failures) = each((0, 30), (100, 130))
  var sender = Sender.new(network)
  _ = sender.run(1000)

  // Totals come at once, but a failure only shows when its timeout runs out.
  trips = sender.run(3000, works: path => not path.has("1:2"), lag: path => if path.has("1:2") {
    lag
  } else {
    0
  })

  expect trips.count(trip => trip.path.has("1:2")) <= most_failures
  expect sender.learner.resting_steps() == ["1:2"]
  expect trips[200..].all(trip => trip.is_exploring or network.true_total(trip.path) == 73.0)

  after = sender.run(300)
  expect sender.learner.resting_steps().is_empty()
  expect after.last_where(trip => not trip.is_exploring) is some(best)
    and network.true_total(best.path) == 66.0
}

test "a failure now and then rests nothing" {
  var sender = Sender.new(network)
  _ = sender.run(1000)
  for _ in 0..50 {
    trips = sender.run(99) + sender.run(1, works: _ => false)
    expect trips.all(trip => not trip.is_retry)
    expect trips.all(trip => trip.is_exploring or network.true_total(trip.path) == 66.0)
  }
}

test "one bad neighbor doesn't keep a good step out" {
  var sender = Sender.new(network)
  _ = sender.run(100)
  report_failures(edit sender.learner, ["0:0", "1:1", "2:0"], 3)
  sender.learner.report(["0:0", "1:0", "2:0"], 78.0)
  expect sender.learner.resting_steps() == ["1:1"]

  // The relay that's resting explains these failures, so the neighbor never rests.
  neighbor = "{each(0, 2)}:{each(0..3)}"
  _ = sender.run(5, works: path => not (path.has("1:1") and path.has(neighbor)))
  expect sender.learner.resting_steps().is_empty()
}

// How many trips in a row fail, up to `limit`, when a path works just if it takes all of `needed`.
fn Learner.failures_until(edit self, needed: [Text], limit: Int) -> Int {
  for count in 0..limit {
    next = suggest(edit self)
    if needed.all(step => next.path.has(step)) { return count }
    @report_failure(next.path)
  }

  limit
}

test "after everything has failed, the one path that works is found" {
  var learner = network.learner()
  expect learner.failures_until(["no such step"], 200) == 200
  working: List<Text> = ["0:{each(0..3)}", "1:{each(0..3)}", "2:{each(0..3)}"]
  expect learner.failures_until(working, 500) < 108
}

test "so is a way through ten stages, with one choice working in the first and one in the last" {
  var learner = many_stages(10).learner()
  expect learner.failures_until(["no such step"], 200) == 200
  expect learner.failures_until(["0:{each(0..3)}", "9:{each(0..3)}"], 500) < 500
}
