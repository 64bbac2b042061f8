// Sends made-up requests through a choice of gateway, relay and backend. The learner is told only
// how long each whole request took.
import random
import routes { Learner, Step }

// A step, and the mean delay that the learner never sees.
data Hop { name: Text, from: Text, to: Text, ms: F64 }

const hops: List<Hop> = [
  Hop { name: "gateway-1", from: "client", to: "edge", ms: 12.0 },
  Hop { name: "gateway-2", from: "client", to: "edge", ms: 7.0 },
  Hop { name: "gateway-3", from: "client", to: "edge", ms: 19.0 },
  Hop { name: "relay-1", from: "edge", to: "core", ms: 31.0 },
  Hop { name: "relay-2", from: "edge", to: "core", ms: 40.0 },
  Hop { name: "relay-3", from: "edge", to: "core", ms: 24.0 },
  Hop { name: "backend-1", from: "core", to: "done", ms: 35.0 },
  Hop { name: "backend-2", from: "core", to: "done", ms: 50.0 },
  Hop { name: "backend-3", from: "core", to: "done", ms: 43.0 },
  Hop { name: "tunnel", from: "edge", to: "abroad", ms: 52.0 },
  Hop { name: "far-backend", from: "abroad", to: "done", ms: 11.0 },
]

fn true_delay(path: [Text]) -> F64 { hops.filter(hop => path.has(hop.name)).sum(hop => hop.ms) }

fn send_requests(edit learner: Learner, edit rng: random.Rng, count: Int) {
  var explored = 0, best = List<Text>()
  for _ in 0..count {
    next = learner.next_path() else {
      Console.print("Every path is closed.")
      return
    }

    // A real program would send the request here, and time it.
    learner.report(next.path, true_delay(next.path) + 5.0 * rng.normal())
    if next.is_exploring { explored += 1 } else { best = next.path }
  }

  Console.print("{count} requests, of which {explored} explored")
  if not best.is_empty() and learner.estimate(best) is some(estimate) {
    Console.print("  best path: {best.join(" > ")}")
    Console.print("  estimated {estimate.total.to_fixed(1)} ms, really {true_delay(best)} ms")
  }
}

fn main() {
  steps = hops.map(hop => Step { name: hop.name, from: hop.from, to: hop.to })
  var learner = Learner.new("client", "done", steps), rng = random.new(1)
  Console.print("The exploring set has {learner.exploring_set().size} of the 30 paths.")
  send_requests(edit learner, edit rng, 2000)

  Console.print("relay-3 goes down.")
  learner.close(["relay-3"])
  send_requests(edit learner, edit rng, 2000)

  for group in learner.inseparable_steps() {
    Console.print("The totals can't tell apart: {group.join(", ")}")
  }
}
