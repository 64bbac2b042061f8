// The networks that tests share. Each knows the true delays of its steps, which a Learner doesn't.
import random
import routes { Learner, Options, Step }
import ../core/dag { Dag }
import ../core/samples { stages }

pub data TestNetwork {
  start: Text,
  finish: Text,
  steps: List<Step> = [],
  delays: Map<Text, F64> = Map(),
}

pub fn TestNetwork.add(edit self, name: Str, from: Str, to: Str, delay: F64) {
  @steps.push(Step { name, from, to })
  @delays[name] = delay
}

pub fn TestNetwork.learner(self, options: Options = Options {}) -> Learner {
  Learner.new(@start, @finish, @steps, options)
}

pub fn TestNetwork.true_total(self, path: [Text]) -> F64 { path.sum(step => @delays[step]) }

// The network of README.md's first example. Its best path is south > new, at 24.
pub fn readme_network() -> TestNetwork {
  var network = TestNetwork { start: "client", finish: "done" }
  network.add("north", "client", "hub", 10.0)
  network.add("south", "client", "hub", 4.0)
  network.add("old", "hub", "done", 30.0)
  network.add("new", "hub", "done", 20.0)
  network
}

// Three stages of three choices. The best path is 0:1 > 1:2 > 2:0, at 66.
pub fn three_stages() -> TestNetwork {
  staged_network([[12.0, 7.0, 19.0], [31.0, 40.0, 24.0], [35.0, 50.0, 43.0]])
}

// Any number of stages, each with three choices that take 1, 2 and 3.
pub fn many_stages(count: Size) -> TestNetwork {
  staged_network(List<List<F64>>.filled(count, [1.0, 2.0, 3.0]))
}

// The path through `many_stages` that takes the choice `i + shift`, modulo 3, in each stage i.
pub fn diagonal(stage_count: Size, shift: Int) -> List<Text> {
  List.filled_by(stage_count, i => "{i}:{(i + shift) % 3}")
}

// The step "2:0" is the first choice in the third stage, and leads from "p2" to "p3".
fn staged_network(delays: [List<F64>]) -> TestNetwork {
  var network = TestNetwork { start: "p0", finish: "p{delays.size}" }
  for stage, choices in delays {
    for choice, delay in choices {
      network.add("{stage}:{choice}", "p{stage}", "p{stage + 1}", delay)
    }
  }

  network
}

// The graph, with each step named by its number. The steps take the given delays in turn.
pub fn numbered_network(graph: Dag, delays: List<F64> = [1.0]) -> TestNetwork {
  var network = TestNetwork { start: "p{graph.start}", finish: "p{graph.finish}" }
  for step, link in graph.links {
    network.add("{step}", "p{link.from}", "p{link.to}", delays[step % delays.size])
  }

  network
}

// The same, with its steps given in a random order.
pub fn shuffled_network(graph: Dag, edit rng: random.Rng) -> TestNetwork {
  var network = numbered_network(graph)
  rng.shuffle(edit network.steps)
  network
}

// These two translate between the graph's steps and their names in a `numbered_network`.
pub fn named(steps: [Size]) -> List<Text> { steps.map(step => "{step}") }

pub fn numbered(names: [Text]) -> List<Size> {
  names.map(name => Size(name.to_int() else panic("names are numbers")))
}

// Numbered stages of two choices, which take 2 and 1. `samples.turning_at` gives its paths.
pub fn two_lanes(stage_count: Size) -> TestNetwork {
  numbered_network(stages(stage_count, 2), [2.0, 1.0])
}
