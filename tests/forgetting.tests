// Which totals a batch size forgets, and what else that does and doesn't change.
import routes { BadTotal, Options, PathError, Suggestion }
import ./learners { has_estimate }
import ./networks { readme_network }
import ./sender { Sender, report_failures }

const network = readme_network()

test "a path's estimate is the mean of its remembered totals" {
  (options, means, counts) = each(
    (Options { batch_size: 2 }, [10, 15, 20, 35, 40, 55], [1, 2, 3, 2, 3, 2]),
    (Options { batch_size: 1 }, [10, 20, 30, 40, 50, 60], [1, 1, 1, 1, 1, 1]),
    (Options { batch_size: Int.max_value() }, [10, 15, 20, 25, 30, 35], [1, 2, 3, 4, 5, 6]),
    (Options {}, [10, 15, 20, 25, 30, 35], [1, 2, 3, 4, 5, 6]),
  )

  var learner = network.learner(options)
  for at, total in [10.0, 20.0, 30.0, 40.0, 50.0, 60.0] {
    learner.report(["north", "old"], total)
    expect has_estimate(learner, ["north", "old"], F64(means[at]), F64(counts[at]))
  }
}

test "batches are counted across paths, and what's left is shared among them" {
  var learner = network.learner(Options { batch_size: 3 })
  learner.report(["north", "old"], 40.0)
  learner.report(["south", "old"], 34.0)
  learner.report(["north", "new"], 30.0)
  learner.report(["south", "new"], 31.0)
  learner.report(["south", "old"], 34.0)
  expect has_estimate(learner, ["north", "old"], 38.0, 1.4)
  expect has_estimate(learner, ["south", "new"], 29.0, 1.4)

  learner.report(["north", "new"], 30.0)
  expect has_estimate(learner, ["north", "old"], 33.0, 1.0 / 3.0)
  expect has_estimate(learner, ["south", "new"], 31.0, 1.0)
}

test "steps whose trips are forgotten have no cost, and are inseparable again" {
  var learner = network.learner(Options { batch_size: 2 })
  learner.report(["north", "old"], 40.0)
  learner.report(["north", "new"], 30.0)
  learner.report(["south", "old"], 34.0)
  learner.report(["south", "old"], 34.0)
  expect has_estimate(learner, ["south", "old"], 34.0, 2.0)

  costs = learner.step_costs()
  expect costs.map(each => each.step) == ["south", "old"]
  expect costs.all(each => each.cost.is_near(17.0, 1e-9) and not each.is_determined)
  expect learner.inseparable_steps() == [["north", "new"], ["south", "old"]]
}

test "failures and refused reports aren't counted, and forgetting ends no rest" {
  var learner = network.learner(Options { batch_size: 2 })
  for total in [10.0, 20.0, 30.0] { learner.report(["north", "old"], total) }
  report_failures(edit learner, ["south", "new"], 3)
  expect learner.report(["north", "old"], 1e13) fails BadTotal { .. }
  expect learner.report(["north"], 10.0) fails PathError.unfinished("hub")
  expect has_estimate(learner, ["north", "old"], 20.0, 3.0)

  learner.close(["north"])
  learner.report(["north", "old"], 40.0)
  expect has_estimate(learner, ["north", "old"], 35.0, 2.0)
  expect learner.resting_steps() == ["south", "new"]
  expect learner.next_path() is some(next) and next.is_retry and next.path.has("south")
}

test "strikes that a forgotten total cleared stay cleared" {
  var learner = network.learner(Options { batch_size: 1 })
  report_failures(edit learner, ["south", "new"], 2)
  learner.report(["south", "old"], 34.0)
  learner.report(["north", "old"], 40.0)
  learner.report_failure(["south", "new"])
  expect learner.resting_steps() == ["new"]
}

test "a total at the limit leaves no trace once it's forgotten" {
  paths: List<List<Text>> = [["north", "old"], ["south", "old"], ["north", "new"], ["south", "new"]]
  var learner = network.learner(Options { batch_size: 100 })
  learner.report(paths[0], 1e12)
  for at in 1..199 {
    learner.report(paths[at % 4], network.true_total(paths[at % 4]))
  }

  expect learner.estimate(paths[0]) is some(spoiled) and spoiled.total > 1e9

  learner.report(paths[3], 24.0)
  for path in paths {
    expect learner.estimate(path) is some(estimate)
      and (estimate.total - network.true_total(path)).abs() <= 1e-6
  }
}

test "paths whose totals are forgotten are explored again, even with revisits off" {
  min_trips = each(1, 3)
  var sender = Sender.new(network, Options { batch_size: 20, min_trips, keeps_exploring: false })
  _ = sender.run(40)
  expect sender.learner.estimate(["north", "old"]) is none

  trips = sender.run(20)
  expect trips[0].is_exploring and trips.count(trip => trip.is_exploring) <= 3 * min_trips
  expect trips.all(trip => trip.is_exploring or trip.path == ["south", "new"])
  for path in sender.learner.exploring_set() {
    expect sender.learner.estimate(path) is some(estimate)
      and estimate.evidence >= F64(min_trips) - 1e-6
  }
}

test "with batches too small to hold the exploring set, its paths still take turns" {
  var sender = Sender.new(network, Options { batch_size: 1 })
  set = sender.learner.exploring_set()
  for at, trip in sender.run(30) {
    expect trip == Suggestion { path: set[at % 3], is_exploring: true }
  }
}

test "forgetting leaves the revisits as they were, if it leaves enough evidence" {
  var forgetful = Sender.new(network, Options { batch_size: 50 }), steady = Sender.new(network)
  expect forgetful.run(300) == steady.run(300)
}
