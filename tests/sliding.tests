// Histories in which one pattern of choices slides along a long network, a stage at a time. Each
// trip is so like the last that a small error in the fit can be multiplied at every stage.
import random
import routes { Learner, Step }

// Each stage has a step a and a step b.
fn two_lanes(stage_count: Size) -> Learner {
  var steps = List<Step>()
  for stage in 0..stage_count {
    for name in ["a{stage}", "b{stage}"] {
      steps.push(Step { name, from: "{stage}", to: "{stage + 1}" })
    }
  }

  Learner.new("0", "{stage_count}", steps)
}

// The path that takes b in the given stages.
fn turning_at(stage_count: Size, turns: [Int]) -> List<Text> {
  List.filled_by(stage_count, stage => if turns.has(stage) { "b{stage}" } else { "a{stage}" })
}

// The path with no turns, and then these turns at each place where they fit.
fn sliding(stage_count: Size, turns: [Int]) -> List<List<Text>> {
  var paths: List<List<Text>> = [turning_at(stage_count, [])]
  for shift in 0..stage_count - (turns.max() else 0) {
    paths.push(turning_at(stage_count, turns.map(turn => turn + shift)))
  }

  paths
}

fn true_total(path: [Text]) -> F64 {
  path.sum(step => if step.starts_with("a") { 2.0 } else { 1.0 })
}

test "a path that was reported keeps its estimate as a pattern slides along the network" {
  set_time_limit(120s)
  var learner = two_lanes(200)
  paths = sliding(200, [0, 1, 5, 8])
  for path in paths { learner.report(path, true_total(path)) }

  expect paths.count(path => learner.estimate(path) is none) == 0
}

// No path here is a mix of the others, so each one's estimate rests on its own trips alone.
test "whatever pattern slides, each path's estimate is just what was reported" (seed: u32) {
  set_time_limit(120s)
  var rng = random.new(seed), learner = two_lanes(240)
  turns = rng.sample(List.filled_by(12, turn => turn), rng.between(4, 8))
  paths = sliding(240, turns)
  for path in paths { learner.report(path, true_total(path)) }

  for path in rng.sample(paths, 10) {
    for trip_count in 1..=2 {
      expect learner.estimate(path) is some(estimate)
        and estimate.total.is_near(true_total(path), 1e-9)
        and estimate.evidence.is_near(F64(trip_count), 1e-9)

      learner.report(path, true_total(path))
    }
  }
}
