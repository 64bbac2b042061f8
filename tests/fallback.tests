// Retries while no path is usable, which have to find a path that works.
import random
import routes { BadTotal, Learner, TripCount }
import ../core/samples { all_paths, allowed_paths, random_dag }
import ./learners { no_revisits, random_options }
import ./networks {
  diagonal, many_stages, named, numbered, readme_network, shuffled_network, three_stages,
}
import ./sender { Sender, report_failures, suggest }

test "with every path resting, each suggestion is a retry, and failures teach nothing" {
  var sender = Sender.new(readme_network(), no_revisits)
  report_failures(edit sender.learner, ["north", "old"], 3)
  report_failures(edit sender.learner, ["south", "new"], 3)
  expect sender.learner.resting_steps() == ["north", "south", "old", "new"]
  expect sender.learner.exploring_set().is_empty()

  trips = sender.run(20, works: _ => false)
  expect trips.all(trip => trip.is_retry and trip.is_exploring)
  expect Set.of(trips.map(trip => trip.path)).size == 4
  expect trips.all(trip => sender.learner.estimate(trip.path) is none)
  expect sender.learner.step_costs().is_empty()
  expect sender.learner.inseparable_steps() == [["north", "south", "old", "new"]]

  sender.learner.close(["old", "new"])
  expect sender.learner.next_path() is none
}

test "one retry in four takes the path of the latest total that wasn't refused" {
  var learner = readme_network().learner()
  learner.report(["south", "old"], 34.0)
  expect learner.report(["north", "new"], 1e13) fails BadTotal { .. }
  report_failures(edit learner, ["north", "old"], 3)
  report_failures(edit learner, ["south", "new"], 3)

  trips = List.filled_by(12, _ => suggest(edit learner))
  expect trips.all(trip => trip.is_retry)
  expect Set.of(trips.map(trip => trip.path)).size == 4
  for turn in [1, 5, 9] { expect trips[turn - 1].path == ["south", "old"] }
}

test "the only path that works is back within four trips of an outage, unless it's closed" {
  var sender = Sender.new(many_stages(10))
  working = diagonal(10, 0)
  for shift in [1, 2] {
    for at, step in diagonal(10, shift) { sender.rest_beside(working, at, step) }
  }

  _ = sender.run(1000, works: path => path == working)
  if each(true, false) {
    report_failures(edit sender.learner, working, 3)
  } else {
    _ = sender.run(500, works: _ => false)
  }

  expect sender.learner.resting_steps().size == 30

  var closed = copy sender
  closed.learner.close(["4:1"])
  expect closed.run(1000, works: path => path == working).all(trip => not trip.path.has("4:1"))
  expect sender.run(4, works: path => path == working).any(trip => trip.path == working)
}

// Totals end an outage now and then, which mustn't keep any path from its turn in the next ones.
test "while no path is usable, retries take the latest total's path and every other" (seed: u32) {
  set_time_limit(120s)
  var rng = random.new(seed)
  graph = random_dag(edit rng)
  size = graph.links.size
  is_open = graph.links.map(_ => rng.chance(0.9))
  every_path = all_paths(graph)
  open = allowed_paths(graph, is_open)
  if open.is_empty() { return }

  options = random_options(edit rng, batch_size: none)
  var learner = shuffled_network(graph, edit rng).learner(options)
  learner.close(named(List<Size>.filled_by(size, step => step).filter(step => not is_open[step])))

  var retries = List<List<Size>>()
  while retries.size < 8 * open.size {
    latest = every_path[rng.below(every_path.size)]
    learner.report(named(latest), rng.normal())
    while learner.exploring_set().first() is some(usable) { learner.report_failure(usable) }

    outage = List.filled_by(rng.between(1, 12), _ => numbered(suggest(edit learner).path))
    if open.has(latest) {
      for end in 4..=outage.size { expect outage[end - 4..end].has(latest) }
    }

    retries.extend(outage)
  }

  for end in 4 * open.size..=retries.size {
    expect Set.of(retries[end - 4 * open.size..end]) == Set.of(open)
  }
}

// How many trips in a row fail, up to `limit`, when a path works just if it takes all of `needed`.
fn Learner.failures_until(edit self, needed: [Text], limit: Int) -> Int {
  for count in 0..limit {
    next = suggest(edit self)
    if needed.all(step => next.path.has(step)) { return count }
    @report_failure(next.path)
  }

  limit
}

test "after everything has failed, the one path that works is found" {
  var learner = three_stages().learner()
  expect learner.failures_until(["no such step"], 200) == 200
  working: List<Text> = ["0:{each(0..3)}", "1:{each(0..3)}", "2:{each(0..3)}"]
  expect learner.failures_until(working, 500) < 108
}

test "so is a way through ten stages, with one choice working in the first and one in the last" {
  var learner = many_stages(10).learner()
  expect learner.failures_until(["no such step"], 200) == 200
  expect learner.failures_until(["0:{each(0..3)}", "9:{each(0..3)}"], 500) < 500
}

test "while a path keeps working, trips keep getting through" (seed: u32) {
  set_time_limit(120s)
  expect_trips_get_through(seed, batch_size: none)
}

test "they keep getting through when old totals are forgotten" (seed: u32) {
  set_time_limit(120s)
  expect_trips_get_through(seed, batch_size: 1 + seed % 20)
}

// Any paths may be the ones that work, so a step can fail beside one step and not another. The
// patience is enough for every step to strike out, and then for four retries for each path.
fn expect_trips_get_through(seed: u32, batch_size: TripCount?) {
  var rng = random.new(seed)
  graph = random_dag(edit rng)
  size = graph.links.size
  paths = all_paths(graph)
  kept = rng.choice(paths) else return
  working = paths.filter(path => path == kept or rng.chance(0.1))
  options = random_options(edit rng, batch_size)
  var learner = shuffled_network(graph, edit rng).learner(options)
  learner.close(
    named(
      List<Size>
        .filled_by(size, step => step)
        .filter(step => not kept.has(step) and rng.chance(0.1))
    )
  )

  lag = rng.below(4)
  patience = (lag + 2) * size * options.strikes_to_rest + 4 * paths.size
  var under_way = List<List<Text>>(), failures_in_a_row = 0
  for _ in 0..2 * patience {
    under_way.push(suggest(edit learner).path)
    if under_way.size <= lag { continue }

    path = under_way.remove(0)
    if working.has(numbered(path)) {
      learner.report(path, rng.normal())
      failures_in_a_row = 0
    } else {
      learner.report_failure(path)
      failures_in_a_row += 1
    }

    expect failures_in_a_row <= patience
  }
}
