// When a resting step is retried, while some path is usable.
import routes { Learner, Options, Suggestion }
import ./learners { taught, with_new_resting }
import ./networks { readme_network, three_stages }
import ./sender { Sender, report_failures, retries_among, suggest }

fn sender_with(take learner: Learner) -> Sender { Sender { network: readme_network(), learner } }

fn avoids_new(path: [Text]) -> Bool { not path.has("new") }

test "a step that's down is retried ever more rarely, and comes back once it works" {
  var sender = sender_with(with_new_resting())
  trips = sender.run(1000, works: avoids_new)
  expect retries_among(trips) == [2, 5, 10, 19, 36, 69, 134, 263, 520, 777]
  expect trips.all(trip => {
    if trip.is_retry {
      trip.is_exploring and trip.path.has("new")
    } else {
      trip == Suggestion { path: ["south", "old"], is_exploring: false }
    }
  })

  expect retries_among(sender.run(34)) == [34]
  expect sender.learner.resting_steps().is_empty()
  expect suggest(edit sender.learner) == Suggestion { path: ["south", "new"], is_exploring: false }
}

test "the option sets the longest wait, which grows whether or not a retry is reported" {
  (longest_wait, expected) = each(
    (1, [2, 4, 6, 8, 10]),
    (3, [2, 5, 9, 13, 17]),
    (4, [2, 5, 10, 15, 20]),
    (Int.max_value(), [2, 5, 10, 19, 36]),
  )

  var sender = sender_with(with_new_resting(Options { keeps_exploring: false, longest_wait }))
  trips = if each(true, false) {
    sender.run(40, works: avoids_new)
  } else {
    List.filled_by(40, _ => suggest(edit sender.learner))
  }

  expect retries_among(trips)[..5] == expected
}

test "each rest starts with a wait of 1" {
  var sender = sender_with(with_new_resting())
  _ = sender.run(100, works: avoids_new)
  sender.learner.report(["north", "new"], 30.0)
  report_failures(edit sender.learner, ["south", "new"], 2)
  sender.learner.report(["south", "old"], 34.0)
  sender.learner.report_failure(["north", "new"])
  expect retries_among(sender.run(10, works: avoids_new)) == [2, 5, 10]
}

test "a closed step isn't retried, and stays closed when its rest ends" {
  var sender = sender_with(with_new_resting())
  sender.learner.close(["new"])
  expect retries_among(sender.run(100, works: avoids_new)).is_empty()
  expect sender.learner.resting_steps() == ["new"]

  sender.learner.reopen(["new"])
  next = suggest(edit sender.learner)
  expect next.is_retry and next.path.has("new")

  sender.learner.close(["new"])
  sender.learner.report(["south", "new"], 24.0)
  expect sender.learner.resting_steps().is_empty()
  expect sender.run(100).all(trip => trip.path == ["south", "old"])
}

test "retries leave the revisits as they'd be with the step closed" {
  var resting = sender_with(with_new_resting(Options {}))
  var closed = sender_with(taught(Options {}))
  closed.learner.close(["new"])
  others = resting.run(300, works: avoids_new).filter(trip => not trip.is_retry)
  expect others.size == 300 - 8 and others == closed.run(others.size)
}

test "few trips fail while the best relay is down, and it's used again once it works" {
  (lag, most_failures) = each((0, 30), (100, 130))
  var sender = Sender.new(three_stages())
  _ = sender.run(1000)

  // Totals come at once, but a failure only shows when its timeout runs out.
  trips =
    sender.run(3000, works: path => not path.has("1:2"), lag: path => lag * Int(path.has("1:2")))
  expect trips.count(trip => trip.path.has("1:2")) <= most_failures
  expect sender.learner.resting_steps() == ["1:2"]
  expect trips[200..].all(trip => trip.is_exploring or sender.network.true_total(trip.path) == 73.0)

  after = sender.run(300)
  expect sender.learner.resting_steps().is_empty()
  expect after.last_where(trip => not trip.is_exploring) is some(best)
    and sender.network.true_total(best.path) == 66.0
}
