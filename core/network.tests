// Each step is named for the two places that it joins, as in "ab".
fn network(start: Str, finish: Str, names: [Text]) -> Network {
  Network.new(start, finish, names.map(name => Step { name, from: name[..1], to: name[1..2] }))
}

test "steps may be given in any order" {
  net = network("a", "d", ["cd", "bd", "bc", "ab"])
  expect net.steps.map(step => step.name) == ["ab", "bd", "bc", "cd"]
  expect net.names_of(net.path_of(["ab", "bc", "cd"])) == ["ab", "bc", "cd"]
}

test "parallel steps and dead ends are allowed" {
  net = network("b", "c", ["ab", "bc", "bc2", "bx", "cd", "yz"])
  expect net.names_of(net.path_of(["bc2"])) == ["bc2"]
}

test "a name that's used twice is refused" {
  expect network("a", "b", ["ab", "ab"]) fails :duplicate_step("ab")
}

test "a cycle is refused, even one that no trip can reach" {
  expect network("a", "c", ["ab", "bc", "ca"]) fails :cycle(["c", "a", "b"])
  expect network("a", "b", ["ab", "xx"]) fails :cycle(["x"])
}

test "a network needs a path with at least one step" {
  expect network("a", "b", []) fails :no_path
  expect network("a", "a", ["ab"]) fails :no_path
  expect network("b", "a", ["ab"]) fails :no_path
  expect network("a", "z", ["ab"]) fails :no_path
  expect network("z", "b", ["ab"]) fails :no_path
  expect network("a", "d", ["ab", "cd"]) fails :no_path
}

test "a path has to lead all the way from the start to the finish" {
  net = network("a", "c", ["ab", "bc", "cd"])
  expect net.path_of(["ab", "bz"]) fails :unknown_step("bz")
  expect net.path_of(["bc"]) fails :disconnected("bc")
  expect net.path_of(["ab", "ab", "bc"]) fails :disconnected("ab")
  expect net.path_of([]) fails :unfinished("a")
  expect net.path_of(["ab"]) fails :unfinished("b")
  expect net.path_of(["ab", "bc", "cd"]) fails :unfinished("d")
}

test "each refusal says what's wrong" {
  expect "{NetworkError.duplicate_step("ab")}" == "two steps are named ab"
  expect "{NetworkError.cycle(["a", "b"])}" == "the steps go around in a cycle, through a, b"
  expect "{NetworkError.no_path}" == "no steps lead from the start to the finish"
  expect "{PathError.unknown_step("bz")}" == "no step is named bz"
  expect "{PathError.disconnected("bc")}" == "the step bc doesn't begin where the trip had got to"
  expect "{PathError.unfinished("b")}" == "the trip ends at b, and not at the finish"
}

type Place = a | b | c | d | e

test "any steps at all are refused for a true reason, or else numbered" (
  ends: List<(Place, Place)>,
) {
  steps =
    List.filled_by(ends.size, i => Step { name: "{i}", from: ends[i].0.name, to: ends[i].1.name })

  // After five rounds, this has every pair of places that some steps lead between.
  var joined = Set.of(ends)
  for via in Place.all {
    for from in Place.all {
      for to in Place.all {
        if joined.has((from, via)) and joined.has((via, to)) { joined.add((from, to)) }
      }
    }
  }

  if Place.all.any(place => joined.has((place, place))) {
    expect Network.new("a", "e", steps) fails :cycle(_)
  } else if joined.has((:a, :e)) {
    expect Network.new("a", "e", steps).steps.size == steps.size
  } else {
    expect Network.new("a", "e", steps) fails :no_path
  }
}
