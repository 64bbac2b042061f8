// Paths that work have to come back after failures, however many other steps are down.
import routes { Learner, Options, Step }

// The step "2:0" is the first choice in the third stage.
fn stages(count: Size) -> List<Step> {
  List.filled_by(3 * count, i => Step {
    name: "{i / 3}:{i % 3}",
    from: "p{i / 3}",
    to: "p{i / 3 + 1}",
  })
}

// The path that takes the choice `i + shift`, modulo 3, in each stage i.
fn diagonal(stage_count: Size, shift: Int) -> List<Text> {
  List.filled_by(stage_count, i => "{i}:{(i + shift) % 3}")
}

table delay(step: Str) -> F64 {
  "north"    => 10.0
  "south"    => 4.0
  "old"      => 30.0
  "new"      => 20.0
  "slow"     => 50.0
  "a" or "b" => 5.0
  else       => 1.0 + F64(step[step.size - 1] - '0')
}

fn true_total(path: [Text]) -> F64 { path.sum(step => delay(step)) }

fn avoids(path: [Text], steps: [Text]) -> Bool { not path.any(step => steps.has(step)) }

// Runs trips, and returns their paths.
fn Learner.run(edit self, count: Size, works: fn(List<Text>) -> Bool) -> List<List<Text>> {
  List.filled_by(count, _ => {
    path = @next_path()?.path else panic("some path is open")
    if works(path) { @report(path, true_total(path)) } else { @report_failure(path) }
    path
  })
}

fn Learner.strike_out(edit self, path: [Text]) {
  for _ in 0..3 { @report_failure(path) }
}

// Has just this step rest, of all those on a path that takes it in place of `path[at]`.
fn Learner.rest_beside(edit self, path: [Text], at: Size, step: Text) {
  @strike_out(path[..at] + [step] + path[at + 1..])
  @report(path, true_total(path))
}

test "the only path that works is back within four trips of an outage, unless it's closed" {
  var learner = Learner.new("p0", "p10", stages(10))
  working = diagonal(10, 0)
  for shift in [1, 2] {
    for at, step in diagonal(10, shift) { learner.rest_beside(working, at, step) }
  }

  _ = learner.run(1000, path => path == working)
  if each(true, false) { learner.strike_out(working) } else { _ = learner.run(500, _ => false) }
  expect learner.resting_steps().size == 30

  var closed = copy learner
  closed.close(["4:1"])
  expect closed.run(1000, path => path == working).all(path => not path.has("4:1"))
  expect learner.run(4, path => path == working).has(working)
}

test "a repaired branch of two steps is soon back, though other steps are down" {
  set_time_limit(120s)
  stage_count = each(10, 20)
  branches: List<Step> = [
    Step { name: "slow", from: "client", to: "p0" },
    Step { name: "a", from: "client", to: "midway" },
    Step { name: "b", from: "midway", to: "p0" },
  ]
  var learner = Learner.new("client", "p{stage_count}", branches + stages(stage_count))
  _ = learner.run(1000, _ => true)

  down = diagonal(stage_count, 0)
  for at, step in down {
    learner.rest_beside(["slow"] + diagonal(stage_count, 1), at + 1, step)
  }

  _ = learner.run(5000, path => avoids(path, down + ["a"]))
  expect learner.resting_steps() == ["a", "b"] + down

  trips = learner.run(600, path => avoids(path, down))
  expect trips.any(path => path.has("a") and avoids(path, down))
}

// README.md's network. Retries vary by the order of the steps, so this tries each.
fn two_by_two(options: Options = Options {}) -> Learner {
  var gateways: List<Text> = ["north", "south"], backends: List<Text> = ["old", "new"]
  if each(false, true) { gateways.reverse() }
  if each(false, true) { backends.reverse() }
  steps = gateways.map(name => Step { name, from: "client", to: "hub" })
    + backends.map(name => Step { name, from: "hub", to: "done" })

  Learner.new("client", "done", steps, options)
}

// Each gateway can only reach its own region's backend.
fn is_in_one_region(path: [Text]) -> Bool { path.has("north") == path.has("old") }

const best_path: List<Text> = ["south", "new"]

// The trips that follow three stray failures on the best path, once the crossed paths are down.
fn trips_after_stray_failures(options: Options) -> List<List<Text>> {
  var learner = two_by_two(options)
  _ = learner.run(1000, _ => true)
  _ = learner.run(1000, is_in_one_region)
  learner.strike_out(best_path)
  learner.run(20_000, is_in_one_region)
}

test "steps that only work together come back, and their path is the best again" {
  set_time_limit(120s)
  trips = trips_after_stray_failures(Options {})
  expect trips[..5000].has(best_path)
  expect trips[10_000..].count(path => path == best_path) >= 9000
  expect trips.count(path => not is_in_one_region(path)) <= 400
}

test "they're tried, and few trips fail, even if the crossed paths have no remembered total" {
  set_time_limit(120s)
  trips = if each(true, false) {
    var learner = two_by_two()
    learner.run(20_000, is_in_one_region)
  } else {
    trips_after_stray_failures(Options { batch_size: 1000 })
  }

  expect trips[..5000].has(best_path)
  expect trips.count(path => not is_in_one_region(path)) <= 1000
}

test "with a place for each region, as README.md advises, it settles on the best path" {
  steps = [
    Step { name: "north", from: "client", to: "north hub" },
    Step { name: "old", from: "north hub", to: "done" },
    Step { name: "south", from: "client", to: "south hub" },
    Step { name: "new", from: "south hub", to: "done" },
  ]
  var learner = Learner.new("client", "done", steps)
  trips = learner.run(2000, is_in_one_region)
  expect trips.all(is_in_one_region)
  expect trips.count(path => path == best_path) >= 1900
}
