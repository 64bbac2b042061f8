// Exploring, closing and what's learned, while no trip fails and no total is forgotten.
import ./tests/learners { has_estimate }
import ./tests/networks { TestNetwork, readme_network, three_stages }
import ./tests/sender { Sender, suggest }

// README.md's network, and a cache that skips both of its stages.
fn shop_network() -> TestNetwork {
  var network = readme_network()
  network.add("cache", "client", "done", 25.0)
  network
}

const shop = shop_network()

// Makes trips until one doesn't explore, and returns how many did.
fn Learner.explore(edit self) -> Int {
  var count = 0
  loop {
    next = suggest(edit self)
    if not next.is_exploring { return count }
    @report(next.path, shop.true_total(next.path))
    count += 1
  }
}

test "it explores four of the five paths, and then takes the cheapest" {
  var learner = shop.learner(Options { keeps_exploring: false })
  expect learner.exploring_set().size == 4
  expect learner.explore() == 4
  expect suggest(edit learner) == Suggestion { path: ["south", "new"], is_exploring: false }
}

test "the best path can be one that no trip has taken" {
  var learner = shop.learner()
  learner.report(["north", "old"], 40.0)
  learner.report(["north", "new"], 30.0)
  expect learner.estimate(["south", "new"]) is none

  learner.report(["south", "old"], 34.0)
  expect has_estimate(learner, ["south", "new"], 24.0, 1.0 / 3.0)
}

test "trips that weren't suggested save exploring" {
  var learner = shop.learner()
  for gateway in ["north", "south"] {
    for backend in ["old", "new"] {
      learner.report([gateway, backend], shop.true_total([gateway, backend]))
    }
  }

  expect learner.explore() == 1
}

test "min_trips has each path of the exploring set tried that often" {
  min_trips = each(1, 2, 5, 20, 1000)
  var learner = shop.learner(Options { min_trips })
  expect learner.explore() == 4 * min_trips
}

test "min_trips isn't cut short by rounding, however large it is" {
  set_time_limit(120s)
  steps = [Step { name: "cache", from: "client", to: "done" }]
  var learner = Learner.new("client", "done", steps, Options { min_trips: 1_000_000 })
  for _ in 0..999_999 { learner.report(["cache"], 25.0) }
  expect learner.explore() == 1
}

test "min_trips still holds after a step closes, and after it reopens" {
  var learner = shop.learner(Options { min_trips: 20, keeps_exploring: false })
  learner.close(["cache"])
  expect learner.explore() == 3 * 20

  learner.reopen(["cache"])
  expect learner.explore() == 20
}

test "trips that are under way together explore different paths, and may end in any order" {
  var learner = shop.learner(), under_way = List<List<Text>>()
  for _ in 0..4 { under_way.push(suggest(edit learner).path) }
  expect under_way == learner.exploring_set()

  // The first trip's total is lost, so its path is suggested again.
  for path in reverse under_way[1..] { learner.report(path, shop.true_total(path)) }
  expect suggest(edit learner) == Suggestion { path: under_way[0], is_exploring: true }
  expect learner.explore() == 1
}

test "a bad report is refused, and changes nothing" {
  var learner = shop.learner()
  sign = each(1.0, -1.0)
  total = sign * each(F64.nan(), F64.infinity(), 1.1e100, F64(1e12).nextafter(2e12))
  expect learner.report(["cache"], total) fails BadTotal { .. }
  expect learner.report(["north"], 1.0) fails PathError.unfinished("hub")
  expect learner.estimate(["north"]) fails :unfinished("hub")
  expect learner.estimate(["cache"]) is none
}

expect "{BadTotal { total: F64.nan() }}"
  == "a total has to be from -1000000000000 to 1000000000000, and not NaN"

test "totals may be negative, tiny or huge" {
  var learner = shop.learner()
  scale = each(-1.0, 1e-200, max_total / 40.0, -max_total / 40.0)
  for path in learner.exploring_set() { learner.report(path, scale * shop.true_total(path)) }
  expected: List<Text> = if scale > 0.0 { ["south", "new"] } else { ["north", "old"] }
  expect suggest(edit learner) == Suggestion { path: expected, is_exploring: false }
}

test "exploring goes on, evenly and ever more rarely" {
  var learner = shop.learner(), visits = Map<List<Text>, Int>()
  _ = learner.explore()

  // With the trip that ended `explore`, these make 50 rounds: 4 * (2 + 3 + … + 51) trips.
  for _ in 1..5300 {
    next = suggest(edit learner)
    if next.is_exploring { visits.increment(next.path) }
  }

  expect visits == Map.of(learner.exploring_set(), path => (path, 50))
}

// Which of the next few suggestions explore, counting from 1.
fn Learner.revisits_among(edit self, count: Int) -> List<Int> {
  var turns = List<Int>()
  for turn in 1..=count {
    if suggest(edit self).is_exploring { turns.push(turn) }
  }

  turns
}

test "revisits keep their pace when a step closes, and when it reopens" {
  var learner = shop.learner()
  for path in learner.exploring_set() { learner.report(path, shop.true_total(path)) }

  // These are two rounds of the four paths, and two of the three trips before the next revisit.
  expect learner.revisits_among(22) == [2, 4, 6, 8, 11, 14, 17, 20]

  // With three paths, the ninth revisit is the last of round 3.
  learner.close(["cache"])
  expect learner.revisits_among(13) == [2, 7, 12]

  // With four again, the twelfth is the last of round 3.
  learner.reopen(["cache"])
  expect learner.revisits_among(13) == [3, 8, 13]
}

test "a step that keeps closing and reopening neither ends the revisits nor hurries them" {
  var learner = shop.learner(), revisits = 0
  for path in learner.exploring_set() { learner.report(path, shop.true_total(path)) }
  period = each(1, 10, 100)
  for _ in 0..5300 / period {
    learner.close(["cache"])
    learner.reopen(["cache"])
    revisits += learner.revisits_among(period).size
  }

  expect revisits == 4 * 50
}

// The trip is 20 too slow, on a path that's best by 1 and isn't in the exploring set. After k
// rounds the fit keeps about 60 / (k + 4) of that error, so it takes 57 rounds, or 6,700 trips.
test "one unlucky trip hides the best path only if exploring stops" {
  keeps_exploring = each(true, false)
  var sender = Sender.new(shop, Options { keeps_exploring })
  sender.learner.report(["south", "new"], 44.0)
  trips = sender.run(7200)

  expected: List<Text> = if keeps_exploring { ["south", "new"] } else { ["cache"] }
  expect trips.last_where(trip => not trip.is_exploring) is some(best) and best.path == expected
}

test "a closed step is avoided until it reopens, with nothing to learn again" {
  var learner = shop.learner(Options { keeps_exploring: false })
  _ = learner.explore()
  learner.close(["south", "cache"])
  expect learner.exploring_set().sorted() == [["north", "new"], ["north", "old"]]
  expect suggest(edit learner) == Suggestion { path: ["north", "new"], is_exploring: false }

  learner.reopen(["south", "cache"])
  expect suggest(edit learner) == Suggestion { path: ["south", "new"], is_exploring: false }
}

test "a step that was closed from the outset is explored when it opens" {
  var learner = shop.learner(Options { keeps_exploring: false })
  learner.close(["south"])
  expect learner.explore() == 3 and suggest(edit learner).path == ["cache"]

  learner.reopen(["south"])
  expect learner.explore() > 0 and suggest(edit learner).path == ["south", "new"]
}

test "there's no suggestion while every path is closed" {
  var learner = shop.learner()
  learner.close(["old", "new", "cache"])
  expect learner.next_path() is none and learner.exploring_set().is_empty()

  learner.reopen(["cache"])
  expect suggest(edit learner).path == ["cache"]
}

test "a trip counts even if its step closed while it was under way" {
  var learner = shop.learner()
  learner.close(["cache"])
  learner.report(["cache"], 25.0)
  expect learner.estimate(["cache"]) == Estimate { total: 25.0, evidence: 1.0 }
}

test "closing an unknown step closes none of the others" {
  var learner = shop.learner()
  expect learner.close(["cache", "cash"]) fails :unknown_step("cash")
  expect learner.exploring_set().has(["cache"])
}

test "a health check that keeps reopening an open step doesn't restart exploration" {
  var learner = shop.learner()
  for path in learner.exploring_set() {
    learner.reopen(["cache"])
    expect suggest(edit learner).path == path
  }
}

test "each change to the usable steps restarts the turn through the exploring set" {
  var steady = three_stages().learner(), changing = three_stages().learner()
  expect Set.of(List.filled_by(20, _ => suggest(edit steady).path)).size == 7

  for turn in 1..=20 {
    if turn % 2 == 1 { changing.close(["2:2"]) } else { changing.reopen(["2:2"]) }
    expect suggest(edit changing).path == ["0:0", "1:0", "2:0"]
  }
}

test "a penalty still skews other paths once its step is closed" {
  network = readme_network()
  var learner = network.learner()
  for gateway in ["north", "south"] {
    for backend in ["old", "new"] {
      learner.report([gateway, backend], network.true_total([gateway, backend]))
    }
  }

  learner.report(["north", "old"], 1440.0)
  learner.close(["old"])
  expect has_estimate(learner, ["north", "new"], 230.0, 1.4)
  expect has_estimate(learner, ["south", "new"], -176.0, 1.4)
}

test "steps are inseparable until a trip takes one without the other" {
  var learner = shop.learner()
  expect learner.inseparable_steps() == [["north", "south", "cache", "old", "new"]]

  learner.report(["north", "old"], 40.0)
  expect learner.inseparable_steps() == [["north", "old"], ["south", "cache", "new"]]

  learner.report(["south", "new"], 24.0)
  expect learner.inseparable_steps() == [["north", "old"], ["south", "new"]]

  learner.report(["south", "old"], 34.0)
  expect learner.inseparable_steps().is_empty()
}

fn Learner.shown_costs(self) -> List<Text> {
  @step_costs()
    .map(each => "{each.step} {if each.is_determined { "=" } else { "~" }} {each.cost.to_fixed(6)}")
}

test "inseparable steps share their cost evenly, and one that's untried has none" {
  var learner = shop.learner()
  expect learner.step_costs().is_empty()

  learner.report(["north", "old"], 40.0)
  learner.report(["cache"], 25.0)
  expect learner.shown_costs() == ["north ~ 20.000000", "cache = 25.000000", "old ~ 20.000000"]
}

test "step costs have the true differences within a stage, but not the true level" {
  var learner = shop.learner()
  _ = learner.explore()
  expect learner.shown_costs() == [
    "north ~ 19.000000",
    "south ~ 13.000000",
    "cache = 25.000000",
    "old ~ 21.000000",
    "new ~ 11.000000",
  ]
}
