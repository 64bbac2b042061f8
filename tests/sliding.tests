// Histories in which one pattern of choices slides along a long network, a stage at a time. Each
// trip is so like the last that a small error in the fit can be multiplied at every stage.
import random
import ../core/samples { turning_at }
import ./learners { has_estimate }
import ./networks { named, two_lanes }

// The path with no turns, and then these turns at each place where they fit.
fn sliding(stage_count: Size, turns: [Int]) -> List<List<Text>> {
  var paths: List<List<Size>> = [turning_at(stage_count, [])]
  for shift in 0..stage_count - (turns.max() else 0) {
    paths.push(turning_at(stage_count, turns.map(turn => turn + shift)))
  }

  paths.map(path => named(path))
}

test "a path that was reported keeps its estimate as a pattern slides along the network" {
  set_time_limit(120s)
  network = two_lanes(200)
  var learner = network.learner()
  paths = sliding(200, [0, 1, 5, 8])
  for path in paths { learner.report(path, network.true_total(path)) }

  expect paths.count(path => learner.estimate(path) is none) == 0
}

// No path here is a mix of the others, so each one's estimate rests on its own trips alone.
test "whatever pattern slides, each path's estimate is just what was reported" (seed: u32) {
  set_time_limit(120s)
  network = two_lanes(240)
  var rng = random.new(seed), learner = network.learner()
  turns = rng.sample(List.filled_by(12, turn => turn), rng.between(4, 8))
  paths = sliding(240, turns)
  for path in paths { learner.report(path, network.true_total(path)) }

  for path in rng.sample(paths, 10) {
    for trip_count in 1..=2 {
      expect has_estimate(learner, path, network.true_total(path), F64(trip_count))

      learner.report(path, network.true_total(path))
    }
  }
}
