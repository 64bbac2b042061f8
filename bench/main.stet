// Times a learner on three layers of servers, each linked to every server in the next layer.
import random
import routes { Learner, Options, Step }

fn mesh(width: Int) -> List<Step> {
  layers: List<List<Text>> = [
    ["client"],
    List.filled_by(width, i => "gateway-{i}"),
    List.filled_by(width, i => "relay-{i}"),
    List.filled_by(width, i => "backend-{i}"),
    ["done"],
  ]
  var steps = List<Step>()
  for at in 1..layers.size {
    for from in layers[at - 1] {
      for to in layers[at] { steps.push(Step { name: "{from}>{to}", from, to }) }
    }
  }

  steps
}

fn measure(width: Int, trip_count: Int, options: Options = Options {}) {
  var rng = random.new(1)
  steps = mesh(width)
  delays = Map.of(steps, step => (step.name, 10.0 + 40.0 * rng.float()))

  began = Clock.monotonic()
  var learner = Learner.new("client", "done", steps, options)
  planned = Clock.monotonic()

  var best = List<Text>()
  for _ in 0..trip_count {
    next = learner.next_path() else panic("no step is closed")
    learner.report(next.path, next.path.sum(step => delays[step]) + rng.normal())
    if not next.is_exploring { best = next.path }
  }

  traveled = Clock.monotonic()
  costs = learner.step_costs()
  ended = Clock.monotonic()

  estimate = learner.estimate(best) else panic("the best path has an estimate")
  error = estimate.total - best.sum(step => delays[step])
  Console.print("{steps.size} steps, {learner.exploring_set().size} paths to explore")
  Console.print("  new: {planned - began}, step_costs: {ended - traveled} for {costs.size} steps")
  Console.print("  each of {trip_count} trips: {(traveled - planned) / trip_count}")
  Console.print("  error in the best path's estimate: {error.to_fixed(4)}")
}

fn main() {
  measure(5, 1_000_000)
  measure(10, 20_000)
  measure(20, 5_000)
  measure(32, 5_000)

  for batch_size in [100, 1_000, 100_000] {
    Console.print("With a batch size of {batch_size}:")
    measure(5, 1_000_000, Options { batch_size })
  }
}
