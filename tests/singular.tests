// A history of trips that comes within rounding of fixing some totals, without quite fixing them.
import routes { Learner, Options }
import ../core/samples { nearly_spanning_turns, turning_at }
import ./networks { named, two_lanes }

const stage_count = 44
const history_size = 20 * stage_count
const network = two_lanes(stage_count)

// One cost is left open by these trips. It weighs half as much in each earlier pair of stages, and
// about a millionth in the first ones, which is where the fit draws its line.
fn nearly_informed(trip_count: Int = history_size) -> Learner {
  paths = nearly_spanning_turns(stage_count).map(turns => named(turning_at(stage_count, turns)))
  totals = paths.map(path => network.true_total(path))
  var learner = network.learner(Options { keeps_exploring: false })
  for trip in 0..trip_count {
    learner.report(paths[trip % paths.size], totals[trip % paths.size])
  }

  learner
}

test "a path that misses being spanned by ten millionths or more has no estimate" {
  set_time_limit(120s)
  learner = nearly_informed(each(history_size, 1_000_000))

  // The open cost has a weight of 1 in the last pair of stages, and 2^-16 in the sixth.
  for stage in 10..stage_count {
    expect learner.estimate(named(turning_at(stage_count, [stage]))) is none
  }
}

test "every open path has an estimate once exploring ends, even on the edge of being spanned" {
  set_time_limit(120s)
  var learner = nearly_informed()
  choice_count = each(2, 4, 6)
  second_choices = List<Size>.filled_by(stage_count, stage => 2 * stage + 1)
  learner.close(named(second_choices[choice_count..]))

  // Each path of the set needs one trip at most.
  var trip_count = history_size
  for _ in learner.exploring_set() {
    if learner.next_path() is some(next) and next.is_exploring {
      learner.report(next.path, network.true_total(next.path))
      trip_count += 1
    }
  }

  open_turns = List.filled_by(choice_count, stage => stage)
  expect learner.next_path() is some(best)
    and not best.is_exploring
    and best.path == named(turning_at(stage_count, open_turns))

  for choices in 0..1 << choice_count {
    turns = open_turns.filter(stage => ((choices >> stage) & 1) == 1)
    path = named(turning_at(stage_count, turns))
    expect learner.estimate(path) is some(estimate)
      and estimate.total.is_near(network.true_total(path), 1e-4)
      and 0.0 < estimate.evidence <= F64(trip_count)
  }

  // A closed path gets no benefit of the doubt, so it takes a new trip to fix the open cost.
  expect (learner.estimate(named(turning_at(stage_count, [stage_count - 1]))) is not none)
    == (trip_count > history_size)
}
