// Histories in which one pattern of choices slides along a long network, a stage at a time. Each
// trip is so like the last that a small error in the fit can be multiplied at every stage.
import routes { Learner, Step }

// Each stage has a step a and a step b.
fn two_lanes(stage_count: Size) -> Learner {
  var steps = List<Step>()
  for stage in 0..stage_count {
    for name in ["a{stage}", "b{stage}"] {
      steps.push(Step { name, from: "{stage}", to: "{stage + 1}" })
    }
  }

  Learner.new("0", "{stage_count}", steps)
}

// The path that takes b in the given stages.
fn turning_at(stage_count: Size, turns: [Int]) -> List<Text> {
  List.filled_by(stage_count, stage => if turns.has(stage) { "b{stage}" } else { "a{stage}" })
}

// The path with no turns, and then these turns at each place where they fit.
fn sliding(stage_count: Size, turns: [Int]) -> List<List<Text>> {
  var paths: List<List<Text>> = [turning_at(stage_count, [])]
  for shift in 0..stage_count - (turns.max() else 0) {
    paths.push(turning_at(stage_count, turns.map(turn => turn + shift)))
  }

  paths
}

fn true_total(path: [Text]) -> F64 {
  path.sum(step => if step.starts_with("a") { 2.0 } else { 1.0 })
}

test "a path that was reported keeps its estimate as a pattern slides along the network" {
  set_time_limit(120s)
  var learner = two_lanes(200)
  paths = sliding(200, [0, 1, 5, 8])
  for path in paths { learner.report(path, true_total(path)) }

  expect paths.count(path => learner.estimate(path) is none) == 0
}
