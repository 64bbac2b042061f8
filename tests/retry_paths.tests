// Which paths a resting step's retries take, while some path is usable. A step that works has to
// come back, however many others are down, and even if it only works beside one of those.
import random
import routes { Options, Suggestion }
import ../core/samples { all_paths, random_dag }
import ./learners { random_options, taught }
import ./networks {
  TestNetwork, diagonal, many_stages, named, readme_network, shuffled_network, three_stages,
}
import ./sender { Sender, report_failures, retries_among, suggest }

test "two steps that rest together are retried apart, and the good one comes back" {
  var sender = Sender { network: readme_network(), learner: taught() }
  report_failures(edit sender.learner, ["south", "new"], 3)
  expect sender.learner.resting_steps() == ["south", "new"]

  trips = sender.run(4, works: path => not path.has("new"))
  expect trips[0] == Suggestion { path: ["north", "old"], is_exploring: false }
    and not trips[2].is_exploring
  expect retries_among(trips) == [2, 4]
  expect [trips[1].path, trips[3].path].sorted() == [["north", "new"], ["south", "old"]]
  expect sender.learner.resting_steps() == ["new"]
}

test "only free retries take two resting steps that could be retried apart" {
  var sender = Sender { network: readme_network(), learner: taught() }
  report_failures(edit sender.learner, ["south", "new"], 3)
  trips = sender.run(3000, works: path => path == ["north", "old"])
  retries = retries_among(trips)
  expect retries.size == 36

  tenths = ["south", "new"].map(step => retries.filter(turn => trips[turn - 1].path.has(step))[9])
  expect tenths == [778, 780]
  expect retries.filter(turn => trips[turn - 1].path == ["south", "new"])
    == [1292, 1294, 1806, 1808, 2320, 2322]

  expect trips.all(trip => trip.is_retry or trip.path == ["north", "old"])
}

test "one bad neighbor doesn't keep a good step out" {
  var sender = Sender.new(three_stages())
  _ = sender.run(100)
  report_failures(edit sender.learner, ["0:0", "1:1", "2:0"], 3)
  sender.learner.report(["0:0", "1:0", "2:0"], 78.0)
  expect sender.learner.resting_steps() == ["1:1"]

  // The relay that's resting explains these failures, so the neighbor never rests.
  neighbor = "{each(0, 2)}:{each(0..3)}"
  _ = sender.run(5, works: path => not (path.has("1:1") and path.has(neighbor)))
  expect sender.learner.resting_steps().is_empty()
}

fn avoids(path: [Text], steps: [Text]) -> Bool { not path.any(step => steps.has(step)) }

test "a repaired branch of two steps is soon back, though other steps are down" {
  set_time_limit(120s)
  stage_count = each(10, 20)
  var network = many_stages(stage_count)
  network.start = "client"
  network.add("slow", "client", "p0", 50.0)
  network.add("a", "client", "midway", 5.0)
  network.add("b", "midway", "p0", 5.0)
  var sender = Sender.new(network)
  _ = sender.run(1000)

  down = diagonal(stage_count, 0)
  for at, step in down {
    sender.rest_beside(["slow"] + diagonal(stage_count, 1), at + 1, step)
  }

  _ = sender.run(5000, works: path => avoids(path, down + ["a"]))
  expect sender.learner.resting_steps() == ["a", "b"] + down

  trips = sender.run(600, works: path => avoids(path, down))
  expect trips.any(trip => trip.path.has("a") and avoids(trip.path, down))
}

// Retries vary by the order of the steps, so this tries each order of README.md's network.
fn in_each_order() -> TestNetwork {
  var network = readme_network()
  if each(false, true) { network.steps.swap(0, 1) }
  if each(false, true) { network.steps.swap(2, 3) }
  network
}

// Each gateway can only reach its own region's backend.
fn is_in_one_region(path: [Text]) -> Bool { path.has("north") == path.has("old") }

const best_path: List<Text> = ["south", "new"]

// The trips that follow three stray failures on the best path, once the crossed paths are down.
fn trips_after_stray_failures(options: Options) -> List<Suggestion> {
  var sender = Sender.new(in_each_order(), options)
  _ = sender.run(1000)
  _ = sender.run(1000, works: is_in_one_region)
  report_failures(edit sender.learner, best_path, 3)
  sender.run(20_000, works: is_in_one_region)
}

test "steps that only work together come back, and their path is the best again" {
  set_time_limit(120s)
  trips = trips_after_stray_failures(Options {})
  expect trips[..5000].any(trip => trip.path == best_path)
  expect trips[10_000..].count(trip => trip.path == best_path) >= 9000
  expect trips.count(trip => not is_in_one_region(trip.path)) <= 400
}

test "they're tried, and few trips fail, even if the crossed paths have no remembered total" {
  set_time_limit(120s)
  trips = if each(true, false) {
    var sender = Sender.new(in_each_order())
    sender.run(20_000, works: is_in_one_region)
  } else {
    trips_after_stray_failures(Options { batch_size: 1000 })
  }

  expect trips[..5000].any(trip => trip.path == best_path)
  expect trips.count(trip => not is_in_one_region(trip.path)) <= 1000
}

test "with a place for each region, as README.md advises, it settles on the best path" {
  var network = TestNetwork { start: "client", finish: "done" }
  network.add("north", "client", "north hub", 10.0)
  network.add("old", "north hub", "done", 30.0)
  network.add("south", "client", "south hub", 4.0)
  network.add("new", "south hub", "done", 20.0)
  var sender = Sender.new(network)
  trips = sender.run(2000, works: is_in_one_region)
  expect trips.all(trip => is_in_one_region(trip.path))
  expect trips.count(trip => trip.path == best_path) >= 1900
}

// Other steps may close, reopen, rest and come back meanwhile. The patience is enough for twenty
// retries, and eight more for each path, with every other step's retry ahead of each.
test "while a step keeps resting, no open path through it goes untried for good" (seed: u32) {
  set_time_limit(120s)
  var rng = random.new(seed)
  graph = random_dag(edit rng)
  size = graph.links.size
  paths = all_paths(graph)
  sought = rng.choice(paths) else return
  options = random_options(edit rng, batch_size: none)
  var learner = shuffled_network(graph, edit rng).learner(options)
  report_failures(edit learner, named(sought), options.strikes_to_rest)

  // No total is reported for these steps, so they keep resting.
  kept = rng.sample(sought, rng.between(1, sought.size))
  others = paths.filter(path => not path.any(step => kept.has(step)))
  unrest = [0.0, 0.05, 0.5][seed % 3]
  patience = (20 + 8 * paths.size) * (options.longest_wait + 2 * size)
  var waited = 0
  while suggest(edit learner).path != named(sought) {
    waited += 1
    expect waited <= patience
    if not rng.chance(unrest) { continue }

    step = rng.below(size)
    is_open = sought.has(step) or rng.chance(0.7)
    if is_open { learner.reopen(["{step}"]) } else { learner.close(["{step}"]) }

    other = named(rng.choice(others) else continue)
    if rng.chance(0.7) { learner.report_failure(other) } else { learner.report(other, 0.0) }
  }
}
