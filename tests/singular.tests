// A history of trips that comes within rounding of fixing some totals, without quite fixing them.
import routes { Learner, Options, Step }
import ../core/samples { nearly_spanning_turns }

const stage_count = 44
const history_size = 20 * stage_count

// Each stage has a step a and a step b. This path takes b in the given stages.
fn turning_at(turns: [Int]) -> List<Text> {
  List.filled_by(stage_count, stage => if turns.has(stage) { "b{stage}" } else { "a{stage}" })
}

// One cost is left open by these trips. It weighs half as much in each earlier pair of stages, and
// about a millionth in the first ones, which is where the fit draws its line.
fn nearly_informed(trip_count: Int = history_size) -> Learner {
  var steps = List<Step>()
  for stage in 0..stage_count {
    for name in ["a{stage}", "b{stage}"] {
      steps.push(Step { name, from: "{stage}", to: "{stage + 1}" })
    }
  }

  paths = nearly_spanning_turns(stage_count).map(turns => turning_at(turns))
  var learner = Learner.new("0", "{stage_count}", steps, Options { keeps_exploring: false })
  for trip in 0..trip_count {
    path = paths[trip % paths.size]
    learner.report(path, true_total(path))
  }

  learner
}

fn true_total(path: [Text]) -> F64 {
  path.sum(step => if step.starts_with("a") { 2.0 } else { 1.0 })
}

test "a path that misses being spanned by ten millionths or more has no estimate" {
  set_time_limit(120s)
  learner = nearly_informed(each(history_size, 1_000_000))

  // The open cost has a weight of 1 in the last pair of stages, and 2^-16 in the sixth.
  for stage in 10..stage_count { expect learner.estimate(turning_at([stage])) is none }
}

test "every open path has an estimate once exploring ends, even on the edge of being spanned" {
  set_time_limit(120s)
  var learner = nearly_informed()
  choice_count = each(2, 4, 6)
  learner.close(List.filled_by(stage_count - choice_count, i => "b{choice_count + i}"))

  // Each path of the set needs one trip at most.
  var trip_count = history_size
  for _ in learner.exploring_set() {
    if learner.next_path() is some(next) and next.is_exploring {
      learner.report(next.path, true_total(next.path))
      trip_count += 1
    }
  }

  stages = List.filled_by(choice_count, stage => stage)
  expect learner.next_path() is some(best)
    and not best.is_exploring
    and best.path == turning_at(stages)

  for choices in 0..1 << choice_count {
    path = turning_at(stages.filter(stage => ((choices >> stage) & 1) == 1))
    expect learner.estimate(path) is some(estimate)
      and estimate.total.is_near(true_total(path), 1e-4)
      and 0.0 < estimate.evidence <= F64(trip_count)
  }

  // A closed path gets no benefit of the doubt, so it takes a new trip to fix the open cost.
  expect (learner.estimate(turning_at([stage_count - 1])) is not none)
    == (trip_count > history_size)
}
