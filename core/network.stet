// A graph as its user names it, and the translation between those names and a Dag's numbers.
import graph
import ./dag { Dag, Link }

// One choice in the network, which takes a trip from one place to another. Several steps may join
// the same two places, but no two may share a name.
pub data Step { name: Text, from: Text, to: Text }

// Why a list of steps isn't a network. A cycle has the places on it, in order.
pub type NetworkError = duplicate_step(Text) | cycle(List<Text>) | no_path

NetworkError is Shown {
  fn text(self) -> Text {
    match self {
      :duplicate_step(name) => "two steps are named {name}"
      :cycle(places) => "the steps go around in a cycle, through {places.join(", ")}"
      :no_path => "no steps lead from the start to the finish"
    }
  }
}

// Why a list of names isn't a path. `disconnected` names the first step that doesn't begin where
// the trip had got to, and `unfinished` the place where the trip ended.
pub type PathError = unknown_step(Text) | disconnected(Text) | unfinished(Text)

PathError is Shown {
  fn text(self) -> Text {
    match self {
      :unknown_step(name) => "no step is named {name}"
      :disconnected(name) => "the step {name} doesn't begin where the trip had got to"
      :unfinished(place) => "the trip ends at {place}, and not at the finish"
    }
  }
}

// The `where` says that the names and the numbers describe the same graph.
pub type Network {
  pub readonly steps: List<Step>,
  pub readonly start: Text,
  pub readonly finish: Text,
  pub readonly dag: Dag,
  step_numbers: Map<Text, Size>,
  places: Places,
}
  where steps.size == dag.links.size,
    places.is_numbered(start, dag.start),
    places.is_numbered(finish, dag.finish),
    every name, number in step_numbers { number < steps.size and steps[number].name == name },
    every number, step in steps {
      step_numbers.get(step.name) == number
        and places.is_numbered(step.from, dag.links[number].from)
        and places.is_numbered(step.to, dag.links[number].to)
    }

pub fn Network.new(start: Str, finish: Str, steps: [Step]) -> Network fails NetworkError {
  claim if succeeds {
    result.start == start and result.finish == finish and is_permutation(result.steps, steps)
  }

  var names = Set<Text>()
  for step in steps {
    if names.has(step.name) { fail :duplicate_step(step.name) }
    names.add(step.name)
  }

  places = Places.in_travel_order(steps)
  first = places.numbers.get(start) else fail :no_path
  last = places.numbers.get(finish) else fail :no_path
  if first >= last { fail :no_path }

  sorted = steps.sorted_by(step => places.numbers[step.from])
  links = sorted.map(step => Link { from: places.numbers[step.from], to: places.numbers[step.to] })
  dag = Dag { place_count: places.names.size, start: first, finish: last, links }
  if dag.cheapest_path(links.map(_ => true), links.map(_ => 0.0)) is none { fail :no_path }

  step_numbers = positions(sorted.map(step => step.name))
  Network { steps: sorted, start, finish, dag, step_numbers, places }
}

pub spec fn Network.has_step(self, name: Text) -> Bool { @step_numbers.has(name) }

pub spec fn Network.number(self, name: Text) -> Size { @step_numbers.get(name) else 0 }

pub spec fn Network.numbered(self, names: [Text]) -> [Size] { names.map(name => @number(name)) }

// Whether the named steps lead from the start to the finish, going by the user's own descriptions
// of them, and not by the Dag.
pub spec fn Network.is_path(self, names: [Text]) -> Bool {
  names.size > 0
    and (every name in names { @has_step(name) })
    and @steps[@number(names[0])].from == @start
    and @steps[@number(names[names.size - 1])].to == @finish
    and every i in 1..names.size {
      @steps[@number(names[i - 1])].to == @steps[@number(names[i])].from
    }
}

pub proof fn names_and_numbers_agree(network: Network, names: [Text]) {
  require every name in names { network.has_step(name) }

  claim network.is_path(names)
    == network.dag.leads_to_finish(network.dag.start, network.numbered(names))
}

// Returns the numbers of any steps, whether or not they make a path.
pub fn Network.numbers_of(self, names: [Text]) -> List<Size> fails PathError {
  claim succeeds == every name in names { @has_step(name) }
  claim if succeeds { result == @numbered(names) }

  names.map(name => @step_numbers.get(name) else fail PathError.unknown_step(name))
}

// Returns the numbers of steps that have to lead from the start to the finish.
pub fn Network.path_of(self, names: [Text]) -> List<Size> fails PathError {
  claim succeeds == @is_path(names)
  claim if succeeds { result == @numbered(names) }

  path = @numbers_of(names)
  proof names_and_numbers_agree(self, names)

  var place = @dag.start
  for at, step in path {
    invariant place == if at == 0 { @dag.start } else { @dag.links[path[at - 1]].to }
    invariant at == 0 or @dag.links[path[0]].from == @dag.start
    invariant every i in 1..at { @dag.links[path[i - 1]].to == @dag.links[path[i]].from }

    if @dag.links[step].from != place { fail :disconnected(@steps[step].name) }
    place = @dag.links[step].to
  }

  if place != @dag.finish { fail :unfinished(@places.names[place]) }
  path
}

pub fn Network.names_of(self, numbers: [Size]) -> List<Text> {
  require every number in numbers { number < @steps.size }

  claim every name in result { @has_step(name) }
  claim @numbered(result) == numbers

  numbers.map(number => @steps[number].name)
}

type Places { names: List<Text>, numbers: Map<Text, Size> }

// Numbers the places so that every step leads to a higher number.
fn Places.in_travel_order(steps: [Step]) -> Places fails NetworkError {
  arrivals = steps.map(step => (step.to, step.from))
  match take graph.dependency_order(steps.map(step => step.to), arrivals) {
    :sorted(names) => Places { numbers: positions(names), names }
    :cycle(names) => fail :cycle(names.reversed())
  }
}

fn Places.is_numbered(self, name: Text, number: Size) -> Bool {
  number < @names.size and @names[number] == name and @numbers.get(name) == number
}

fn positions(names: [Text]) -> Map<Text, Size> {
  var numbers = Map<Text, Size>()
  for number, name in names { numbers[name] = number }
  numbers
}
