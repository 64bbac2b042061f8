// Failed trips on README.md's network, with revisits off.
import routes { BadTotal, Learner, Options, PathError, Suggestion }
import ./networks { readme_network }
import ./sender { Sender, report_failures, suggest }

const network = readme_network()
const no_revisits = Options { keeps_exploring: false }

fn taught(options: Options = no_revisits) -> Learner {
  var learner = network.learner(options)
  learner.report(["north", "old"], 40.0)
  learner.report(["south", "old"], 34.0)
  learner.report(["north", "new"], 30.0)
  learner
}

fn avoids_new(path: [Text]) -> Bool { not path.has("new") }

fn best(take path: List<Text>) -> Suggestion { Suggestion { path, is_exploring: false } }

fn with_new_resting(options: Options = no_revisits) -> Learner {
  var learner = taught(options)
  report_failures(edit learner, ["south", "new"], 2)
  expect learner.resting_steps().is_empty()

  learner.report(["south", "old"], 34.0)
  learner.report_failure(["south", "new"])
  expect learner.resting_steps() == ["new"]

  // The step that's resting explains these, so `south` gets no strike.
  report_failures(edit learner, ["south", "new"], 3)
  expect learner.resting_steps() == ["new"]
  learner
}

test "a step rests at three strikes, and what was learned about it is kept" {
  learner = with_new_resting()
  expect learner.estimate(["south", "new"]) is some(estimate)
    and estimate.total.is_near(24.0, 1e-9)
    and estimate.evidence.is_near(0.4, 1e-9)
}

test "a failure on what isn't a path is refused, and gives no strike" {
  var learner = taught(Options { strikes_to_rest: 1 })
  expect learner.report_failure(["north"]) fails PathError.unfinished("hub")
  expect learner.report_failure([]) fails PathError.unfinished("client")
  expect learner.report_failure(["north", "knew"]) fails PathError.unknown_step("knew")
  expect learner.report_failure(["north", "south"]) fails PathError.disconnected("south")
  expect learner.resting_steps().is_empty()
}

test "the option sets how many strikes it takes, and a closed step gets them too" {
  strikes_to_rest = each(1, 2, 5)
  var learner = taught(Options { strikes_to_rest })
  if each(false, true) { learner.close(["new"]) }
  report_failures(edit learner, ["south", "new"], strikes_to_rest - 1)
  expect learner.resting_steps().is_empty()

  learner.report_failure(["south", "new"])
  expect learner.resting_steps() == ["south", "new"]
}

test "a total ends its steps' rests and clears their strikes, unless it's refused" {
  var learner = with_new_resting()
  expect learner.report(["north", "new"], F64.nan()) fails BadTotal { .. }
  expect learner.resting_steps() == ["new"]

  learner.report(["north", "new"], 30.0)
  expect learner.resting_steps().is_empty()

  // `south` wasn't on that trip, so it still has a strike.
  report_failures(edit learner, ["south", "new"], 2)
  expect learner.resting_steps() == ["south"]
}

test "a resting step counts as closed, until a total ends its rest" {
  var learner = with_new_resting()
  expect learner.exploring_set().sorted() == [["north", "old"], ["south", "old"]]
  expect suggest(edit learner) == best(["south", "old"])

  learner.report(["north", "new"], 30.0)
  expect learner.exploring_set().size == 3
  expect suggest(edit learner) == best(["south", "new"])
}

test "with every path resting, each suggestion is a retry, and failures teach nothing" {
  var sender = Sender.new(network, no_revisits)
  report_failures(edit sender.learner, ["north", "old"], 3)
  report_failures(edit sender.learner, ["south", "new"], 3)
  expect sender.learner.resting_steps() == ["north", "south", "old", "new"]
  expect sender.learner.exploring_set().is_empty()

  trips = sender.run(20, works: _ => false)
  expect trips.all(trip => trip.is_retry and trip.is_exploring)
  expect Set.of(trips.map(trip => trip.path)).size == 4
  expect trips.all(trip => sender.learner.estimate(trip.path) is none)
  expect sender.learner.step_costs().is_empty()
  expect sender.learner.inseparable_steps() == [["north", "south", "old", "new"]]

  sender.learner.close(["old", "new"])
  expect sender.learner.next_path() is none
}

// Which of these suggestions are retries, counting from 1.
fn retries_among(trips: [Suggestion]) -> List<Int> {
  List.filled_by(trips.size, at => at + 1).filter(turn => trips[turn - 1].is_retry)
}

test "a step that's down is retried ever more rarely, and comes back once it works" {
  var sender = Sender { network, learner: with_new_resting() }
  trips = sender.run(1000, works: avoids_new)
  expect retries_among(trips) == [2, 5, 10, 19, 36, 69, 134, 263, 520, 777]
  expect trips.all(trip => {
    if trip.is_retry {
      trip.is_exploring and trip.path.has("new")
    } else {
      trip == best(["south", "old"])
    }
  })

  expect retries_among(sender.run(34)) == [34]
  expect sender.learner.resting_steps().is_empty()
  expect suggest(edit sender.learner) == best(["south", "new"])
}

test "the option sets the longest wait, which grows whether or not a retry is reported" {
  (longest_wait, expected) = each(
    (1, [2, 4, 6, 8, 10]),
    (3, [2, 5, 9, 13, 17]),
    (4, [2, 5, 10, 15, 20]),
    (Int.max_value(), [2, 5, 10, 19, 36]),
  )

  var sender = Sender {
    network,
    learner: with_new_resting(Options { keeps_exploring: false, longest_wait }),
  }

  trips = if each(true, false) {
    sender.run(40, works: avoids_new)
  } else {
    List.filled_by(40, _ => suggest(edit sender.learner))
  }

  expect retries_among(trips)[..5] == expected
}

test "each rest starts with a wait of 1" {
  var sender = Sender { network, learner: with_new_resting() }
  _ = sender.run(100, works: avoids_new)
  sender.learner.report(["north", "new"], 30.0)
  report_failures(edit sender.learner, ["south", "new"], 2)
  sender.learner.report(["south", "old"], 34.0)
  sender.learner.report_failure(["north", "new"])
  expect retries_among(sender.run(10, works: avoids_new)) == [2, 5, 10]
}

test "two steps that rest together are retried apart, and the good one comes back" {
  var sender = Sender { network, learner: taught() }
  report_failures(edit sender.learner, ["south", "new"], 3)
  expect sender.learner.resting_steps() == ["south", "new"]

  trips = sender.run(4, works: avoids_new)
  expect trips[0] == best(["north", "old"]) and not trips[2].is_exploring
  expect retries_among(trips) == [2, 4]
  expect [trips[1].path, trips[3].path].sorted() == [["north", "new"], ["south", "old"]]
  expect sender.learner.resting_steps() == ["new"]
}

test "a closed step isn't retried, and stays closed when its rest ends" {
  var sender = Sender { network, learner: with_new_resting() }
  sender.learner.close(["new"])
  expect retries_among(sender.run(100, works: avoids_new)).is_empty()
  expect sender.learner.resting_steps() == ["new"]

  sender.learner.reopen(["new"])
  next = suggest(edit sender.learner)
  expect next.is_retry and next.path.has("new")

  sender.learner.close(["new"])
  sender.learner.report(["south", "new"], 24.0)
  expect sender.learner.resting_steps().is_empty()
  expect sender.run(100).all(trip => trip.path == ["south", "old"])
}

test "closing and reopening a resting step doesn't restart exploration" {
  var learner = network.learner(Options { strikes_to_rest: 1, min_trips: 5 })
  learner.report_failure(["north", "new"])
  learner.report(["north", "old"], 40.0)
  var left_alone = copy learner
  for _ in 0..10 {
    learner.close(["new"])
    learner.reopen(["new"])
    expect suggest(edit learner) == suggest(edit left_alone)
  }
}

test "retries leave the revisits as they'd be with the step closed" {
  var resting = Sender { network, learner: with_new_resting(Options {}) }
  var closed = Sender { network, learner: taught(Options {}) }
  closed.learner.close(["new"])
  others = resting.run(300, works: avoids_new).filter(trip => not trip.is_retry)
  expect others.size == 300 - 8 and others == closed.run(others.size)
}
