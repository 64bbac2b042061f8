// Paths that work have to come back after failures, however many other steps are down.
import routes { Options, Suggestion }
import ./networks { TestNetwork, many_stages, readme_network }
import ./sender { Sender, report_failures }

// The path that takes the choice `i + shift`, modulo 3, in each stage i.
fn diagonal(stage_count: Size, shift: Int) -> List<Text> {
  List.filled_by(stage_count, i => "{i}:{(i + shift) % 3}")
}

fn avoids(path: [Text], steps: [Text]) -> Bool { not path.any(step => steps.has(step)) }

// Has just this step rest, of all those on a path that takes it in place of `path[at]`.
fn Sender.rest_beside(edit self, path: [Text], at: Size, step: Text) {
  report_failures(edit @learner, path[..at] + [step] + path[at + 1..], 3)
  @learner.report(path, @network.true_total(path))
}

test "the only path that works is back within four trips of an outage, unless it's closed" {
  var sender = Sender.new(many_stages(10))
  working = diagonal(10, 0)
  for shift in [1, 2] {
    for at, step in diagonal(10, shift) { sender.rest_beside(working, at, step) }
  }

  _ = sender.run(1000, works: path => path == working)
  if each(true, false) {
    report_failures(edit sender.learner, working, 3)
  } else {
    _ = sender.run(500, works: _ => false)
  }

  expect sender.learner.resting_steps().size == 30

  var closed = copy sender
  closed.learner.close(["4:1"])
  expect closed.run(1000, works: path => path == working).all(trip => not trip.path.has("4:1"))
  expect sender.run(4, works: path => path == working).any(trip => trip.path == working)
}

test "a repaired branch of two steps is soon back, though other steps are down" {
  set_time_limit(120s)
  stage_count = each(10, 20)
  var network = many_stages(stage_count)
  network.start = "client"
  network.add("slow", "client", "p0", 50.0)
  network.add("a", "client", "midway", 5.0)
  network.add("b", "midway", "p0", 5.0)
  var sender = Sender.new(network)
  _ = sender.run(1000)

  down = diagonal(stage_count, 0)
  for at, step in down {
    sender.rest_beside(["slow"] + diagonal(stage_count, 1), at + 1, step)
  }

  _ = sender.run(5000, works: path => avoids(path, down + ["a"]))
  expect sender.learner.resting_steps() == ["a", "b"] + down

  trips = sender.run(600, works: path => avoids(path, down))
  expect trips.any(trip => trip.path.has("a") and avoids(trip.path, down))
}

// Retries vary by the order of the steps, so this tries each order of README.md's network.
fn in_each_order() -> TestNetwork {
  var network = readme_network()
  if each(false, true) { network.steps.swap(0, 1) }
  if each(false, true) { network.steps.swap(2, 3) }
  network
}

// Each gateway can only reach its own region's backend.
fn is_in_one_region(path: [Text]) -> Bool { path.has("north") == path.has("old") }

const best_path: List<Text> = ["south", "new"]

// The trips that follow three stray failures on the best path, once the crossed paths are down.
fn trips_after_stray_failures(options: Options) -> List<Suggestion> {
  var sender = Sender.new(in_each_order(), options)
  _ = sender.run(1000)
  _ = sender.run(1000, works: is_in_one_region)
  report_failures(edit sender.learner, best_path, 3)
  sender.run(20_000, works: is_in_one_region)
}

test "steps that only work together come back, and their path is the best again" {
  set_time_limit(120s)
  trips = trips_after_stray_failures(Options {})
  expect trips[..5000].any(trip => trip.path == best_path)
  expect trips[10_000..].count(trip => trip.path == best_path) >= 9000
  expect trips.count(trip => not is_in_one_region(trip.path)) <= 400
}

test "they're tried, and few trips fail, even if the crossed paths have no remembered total" {
  set_time_limit(120s)
  trips = if each(true, false) {
    var sender = Sender.new(in_each_order())
    sender.run(20_000, works: is_in_one_region)
  } else {
    trips_after_stray_failures(Options { batch_size: 1000 })
  }

  expect trips[..5000].any(trip => trip.path == best_path)
  expect trips.count(trip => not is_in_one_region(trip.path)) <= 1000
}

test "with a place for each region, as README.md advises, it settles on the best path" {
  var network = TestNetwork { start: "client", finish: "done" }
  network.add("north", "client", "north hub", 10.0)
  network.add("old", "north hub", "done", 30.0)
  network.add("south", "client", "south hub", 4.0)
  network.add("new", "south hub", "done", 20.0)
  var sender = Sender.new(network)
  trips = sender.run(2000, works: is_in_one_region)
  expect trips.all(trip => is_in_one_region(trip.path))
  expect trips.count(trip => trip.path == best_path) >= 1900
}
