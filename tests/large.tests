// Networks with far too many paths to list, where rounding has room to build up.
import random
import routes { Learner, Options }
import ./networks { TestNetwork }
import ./sender { Sender }

const place_count = 40

data Road { from: Size, to: Size, delay: F64 }

// Each place leads to the next, so every step is on some path. Steps are in order of `from`.
fn random_roads(edit rng: random.Rng) -> List<Road> {
  var roads = List<Road>()
  for from in 0..place_count - 1 {
    roads.push(Road { from, to: from + 1, delay: rng.float() })
    for _ in 0..rng.below(5) {
      to = min(from + rng.between(1, 5), place_count - 1)
      roads.push(Road { from, to, delay: F64(to - from) * rng.float() })
    }
  }

  roads
}

fn least_delay(roads: [Road], closed: [Text]) -> F64 {
  var least = List.filled(place_count, F64.infinity())
  least[0] = 0.0
  for number, road in roads {
    if closed.has("{number}") { continue }
    least[road.to] = min(least[road.to], least[road.from] + road.delay)
  }

  least[place_count - 1]
}

test "without noise, one trip for each dimension finds the best of billions of paths" (seed: u32) {
  set_time_limit(120s)
  var rng = random.new(seed), network = TestNetwork { start: "0", finish: "{place_count - 1}" }
  roads = random_roads(edit rng)
  for number, road in roads {
    network.add("{number}", "{road.from}", "{road.to}", road.delay)
  }

  var sender = Sender.new(network, Options { keeps_exploring: false })

  // The paths of a graph with no dead ends span this many dimensions.
  dimensions = roads.size - place_count + 2
  expect sender.learner.exploring_set().size == dimensions
  expect sender.run(dimensions).all(trip => trip.is_exploring)

  // Close a step of the best path, again and again. The new exploring set may need a few trips.
  var closed = List<Text>()
  while closed.size < 3 and sender.learner.next_path() is some(next) {
    total = network.true_total(next.path)
    sender.learner.report(next.path, total)
    if next.is_exploring { continue }

    expect total.is_near(least_delay(roads, closed), 1e-9)
    closed.push(next.path[rng.below(next.path.size)])
    sender.learner.close(closed)
  }

  expect closed.size == 3 or least_delay(roads, closed) == F64.infinity()
}
