// Totals at the limit and beyond it, on README.md's network.
import routes { BadTotal, Learner }
import ./learners { has_estimate }
import ./networks { readme_network }
import ./sender { Sender }

const network = readme_network()

// Closes `old`, makes trips with their true totals, and checks what's learned of the other paths.
fn expect_recovery(take learner: Learner, trip_count: Size, tolerance: F64) {
  learner.close(["old"])
  var sender = Sender { network, learner }
  expect sender.run(trip_count).all(trip => trip.is_exploring or trip.path == ["south", "new"])
  expect sender.learner.estimate(["north", "new"]) is some(north)
    and north.total.is_near(30.0, tolerance)
  expect sender.learner.estimate(["south", "new"]) is some(south)
    and south.total.is_near(24.0, tolerance)
}

test "a clock's nanoseconds are refused as a total, and leave the estimates exact" {
  var learner = network.learner()
  expect learner.next_path() is some(first) and first.path == ["north", "old"]
  expect learner.report(["north", "old"], 1e18) fails BadTotal { .. }
  expect_recovery(learner, 10_000, 1e-6)
}

test "a total at the limit is accepted, and with its step closed the others are within 0.001" {
  var learner = network.learner()
  expect learner.next_path() is some(first) and first.path == ["north", "old"]
  learner.report(["north", "old"], each(1e12, -1e12))
  expect_recovery(learner, 10_000, 0.001)
}

test "totals beyond the limit change no estimate" {
  var learner = network.learner()
  learner.report(["north", "old"], 40.0)
  learner.report(["south", "old"], 34.0)
  learner.report(["north", "new"], 30.0)
  for total in [1_000_000_000_001.0, -1_000_000_000_001.0, 1.8e12, 1e100] {
    expect learner.report(["south", "new"], total) fails BadTotal { .. }
  }

  expect has_estimate(learner, ["south", "new"], 24.0, 1.0 / 3.0)
}

test "a total beyond the limit tells no steps apart" {
  var learner = network.learner()
  learner.report(["north", "old"], 40.0)
  learner.report(["south", "new"], 24.0)
  expect learner.inseparable_steps() == [["north", "old"], ["south", "new"]]
  expect learner.estimate(["north", "new"]) is none

  expect learner.report(["north", "new"], 1e13) fails BadTotal { .. }
  expect learner.inseparable_steps() == [["north", "old"], ["south", "new"]]
  expect learner.estimate(["north", "new"]) is none
}

// The two gateways differ by 6 with `old`, and by about 1e12 with `new`. Least squares shares that
// conflict among the four paths, each in inverse proportion to its trips.
test "the rounding from a total at the limit doesn't grow with the trips" {
  set_time_limit(120s)
  var learner = network.learner()
  trip_count = each(1_000, 100_000, 1_000_000)
  learner.report(["north", "old"], 40.0)
  learner.report(["south", "old"], 34.0)
  learner.report(["north", "new"], 30.0)
  learner.report(["south", "new"], 1e12)
  for _ in 1..trip_count { learner.report(["south", "old"], 34.0) }

  share = (1e12 - 24.0) / (3.0 + 1.0 / F64(trip_count))
  expect learner.estimate(["north", "old"]) is some(north)
    and (north.total - (40.0 - share)).abs() <= 0.01

  expect learner.estimate(["south", "old"]) is some(south)
    and (south.total - (34.0 + share / F64(trip_count))).abs() <= 0.01
}
