// Which failures put a step to rest, what that changes, and what ends a rest.
import routes { BadTotal, Options, PathError, Suggestion }
import ./learners { has_estimate, taught, with_new_resting }
import ./networks { readme_network, three_stages }
import ./sender { Sender, report_failures, suggest }

test "a step rests at three strikes, and what was learned about it is kept" {
  learner = with_new_resting()
  expect has_estimate(learner, ["south", "new"], 24.0, 0.4)
}

test "a failure on what isn't a path is refused, and gives no strike" {
  var learner = taught(Options { strikes_to_rest: 1 })
  expect learner.report_failure(["north"]) fails PathError.unfinished("hub")
  expect learner.report_failure([]) fails PathError.unfinished("client")
  expect learner.report_failure(["north", "knew"]) fails PathError.unknown_step("knew")
  expect learner.report_failure(["north", "south"]) fails PathError.disconnected("south")
  expect learner.resting_steps().is_empty()
}

test "the option sets how many strikes it takes, and a closed step gets them too" {
  strikes_to_rest = each(1, 2, 5)
  var learner = taught(Options { strikes_to_rest })
  if each(false, true) { learner.close(["new"]) }
  report_failures(edit learner, ["south", "new"], strikes_to_rest - 1)
  expect learner.resting_steps().is_empty()

  learner.report_failure(["south", "new"])
  expect learner.resting_steps() == ["south", "new"]
}

test "a failure now and then rests nothing" {
  var sender = Sender.new(three_stages())
  _ = sender.run(1000)
  for _ in 0..50 {
    trips = sender.run(99) + sender.run(1, works: _ => false)
    expect trips.all(trip => not trip.is_retry)
    expect trips.all(trip => trip.is_exploring or sender.network.true_total(trip.path) == 66.0)
  }
}

test "a total ends its steps' rests and clears their strikes, unless it's refused" {
  var learner = with_new_resting()
  expect learner.report(["north", "new"], F64.nan()) fails BadTotal { .. }
  expect learner.resting_steps() == ["new"]

  learner.report(["north", "new"], 30.0)
  expect learner.resting_steps().is_empty()

  // `south` wasn't on that trip, so it still has a strike.
  report_failures(edit learner, ["south", "new"], 2)
  expect learner.resting_steps() == ["south"]
}

test "a resting step counts as closed, until a total ends its rest" {
  var learner = with_new_resting()
  expect learner.exploring_set().sorted() == [["north", "old"], ["south", "old"]]
  expect suggest(edit learner) == Suggestion { path: ["south", "old"], is_exploring: false }

  learner.report(["north", "new"], 30.0)
  expect learner.exploring_set().size == 3
  expect suggest(edit learner) == Suggestion { path: ["south", "new"], is_exploring: false }
}

test "closing and reopening a resting step doesn't restart exploration" {
  var learner = readme_network().learner(Options { strikes_to_rest: 1, min_trips: 5 })
  learner.report_failure(["north", "new"])
  learner.report(["north", "old"], 40.0)
  var left_alone = copy learner
  for _ in 0..10 {
    learner.close(["new"])
    learner.reopen(["new"])
    expect suggest(edit learner) == suggest(edit left_alone)
  }
}
