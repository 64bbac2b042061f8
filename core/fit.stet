// Fits a cost to each step by least squares, one trip at a time.
//
// A trip is an equation: its steps' costs add up to its total. Givens rotations fold it into a
// triangle of at most one equation for each step, which has the same least-squares solutions as all
// the trips so far. So neither time nor memory grows with the number of trips.
import math
import ./dag { Cost }
import ./vector { Rotation }

// Says that `weights` times the steps' costs is `total`. It settles the cost of the step `pivot`,
// which has no weight in any later equation. The carries are what rotations have rounded off.
type Equation {
  pivot: Size,
  weights: List<F64>,
  total: F64,
  weight_carries: List<F64>,
  total_carry: F64 = 0.0,
}

// Many lists of costs fit equally well, and agree on each path that the trips span. `costs` is the
// quickest of them to find, which has 0 for each step that isn't a pivot.
pub type Fit {
  equations: List<Equation>,
  is_seen: List<Bool>,
  pub readonly trip_count: Size = 0,
  pub readonly costs: List<Cost>,
}
  claim @is_seen.size == @costs.size
  claim every equation in @equations { equation.has_size(@costs.size) }

pub fn Fit.new(step_count: Size) -> Fit {
  claim result.costs.size == step_count and result.trip_count == 0
  claim every step: Size { not result.has_seen(step) }

  Fit {
    equations: [],
    is_seen: List.filled(step_count, false),
    costs: List.filled(step_count, 0.0),
  }
}

pub fn Fit.add(edit self, path: [Size], total: F64) {
  claim @costs.size == old @costs.size and @trip_count == old @trip_count + 1
  claim every step: Size {
    @has_seen(step) == ((old self).has_seen(step) or path.has(step))
  }

  for step in path { @is_seen[step] = true }
  @trip_count += 1

  if @fold_in(vector.indicator(@costs.size, path), total) and @find_poor_pivot() is some(at) {
    // Folding an equation in again moves its pivot to the step that it most depends on.
    poor = @equations.remove(at)
    _ = @fold_in(poor.weights, poor.total)
  }

  @costs = solve(@equations, @costs.size)
}

// Rounding leaves weights where there should be none. Each trip can add about 1e-16 to them, and
// this allows for all of that adding up, as it would without the carries. A weight that comes from
// a new kind of path is far above even the upper limit.
fn Fit.negligible_weight(self) -> F64 { (1e-14 * F64(@trip_count)).clamp(1e-7, 1e-4) }

// Rotates an equation into the triangle, and returns whether the triangle gained one.
fn Fit.fold_in(edit self, take weights: List<F64>, total: F64) -> Bool {
  require weights.size == @costs.size

  var rest = total
  for edit equation in @equations { equation.absorb(edit weights, edit rest) }

  // If no weight is left, it was a mix of the others, and `rest` is just its noise.
  pivot = weights.find_max_by(weight => weight.abs()) else return false
  if weights[pivot].abs() <= @negligible_weight() { return false }
  weight_carries = List.filled(weights.size, 0.0)
  @equations.push(Equation { pivot, weights, total: rest, weight_carries })
  true
}

// A pivot is poor if its cost has to move far to make up for a small change in those that aren't
// pivots, since rounding is multiplied as much. Each new equation can double that, so along a chain
// of them it would soon swamp `negligible_weight`. Returns the position of the worst such equation.
fn Fit.find_poor_pivot(self) -> Size? {
  claim if result is some(at) { at < @equations.size }

  // Move every cost by up to 1, too unevenly to cancel out, and have the pivots make up for it.
  var moves = List.filled_by(@costs.size, step => F64(step).cos())
  for equation in reverse @equations { equation.settle(edit moves, 0.0) }

  // To pass this, it has to move more than twice as far as some step that would be a better pivot.
  worst = try @equations.find_max_by(equation => moves[equation.pivot].abs())
  if moves[@equations[worst].pivot].abs() > 2.0 * F64(moves.size) { worst } else { none }
}

// How much the trips say about the total of some steps, as the number of trips over just those
// steps that would say as much. It's 0 if they leave the total open.
pub fn Fit.evidence(self, path: [Size]) -> F64 {
  claim never panics
  claim result == 0.0 or every step in path { @has_seen(step) }

  support = @support(path)
  if support.is_spanned { support.evidence } else { 0.0 }
}

// If the trips don't span a path, `evidence` is only for the part of it that they do.
pub data Support { is_spanned: Bool, evidence: F64 }

pub fn Fit.support(self, path: [Size]) -> Support {
  claim never panics
  claim if result.is_spanned {
    every step in path { @has_seen(step) }
  }

  if not path.all(step => @has_seen(step)) { return Support { is_spanned: false, evidence: 0.0 } }

  // Write the path as a mix of the equations. Their totals have independent errors, each as large
  // as one trip's, so the variance of the mix is the sum of the squares of their shares.
  var weights = vector.indicator(@costs.size, path), variance = 0.0
  for equation in @equations {
    share = weights[equation.pivot] / equation.weights[equation.pivot]
    if share == 0.0 { continue }
    vector.add_multiple(edit weights, -share, equation.weights)
    variance += share * share
  }

  // The margin is wider than in `add`, so that a path which was reported always counts as spanned.
  margin = 10.0 * @negligible_weight()
  is_spanned = weights.all(weight => weight.abs() <= margin)
  Support { is_spanned, evidence: 1.0 / variance }
}

// Whether any trip has taken this step.
pub fn Fit.has_seen(self, step: Size) -> Bool { step < @is_seen.size and @is_seen[step] }

// Of all the costs that fit best, those with the least sum of squares, as a pseudoinverse gives.
// They favor no step over one that it can't be told from, which makes them the ones to show people.
pub fn Fit.smallest_costs(self) -> List<F64> {
  // Project `costs` onto the span of the equations, by way of an orthonormal basis for that.
  var basis = List<List<F64>>(), projected = List.filled(@costs.size, 0.0)
  costs = @costs.map(cost => F64(cost))
  for equation in @equations {
    direction = vector.orthonormal_to(basis, equation.weights)
    vector.add_multiple(edit projected, math.dot(direction, costs), direction)
    basis.push(direction)
  }

  projected
}

spec fn Equation.has_size(self, step_count: Int) -> Bool {
  @weights.size == step_count and @pivot < step_count
}

// Rotates this equation with a trip's, so that the trip is left with no weight on the pivot.
fn Equation.absorb(edit self, edit weights: [F64], edit total: F64) {
  // A trip's weights start as 0 or 1, so one this small is within their rounding. Many that should
  // have canceled out are, and it would take as long to rotate them as all the real ones.
  if weights[@pivot].abs() > 1e-16 {
    rotation = Rotation.clearing(@weights[@pivot], weights[@pivot])
    rotation.apply_to_all(edit @weights, edit @weight_carries, edit weights)
    rotation.apply(edit @total, edit @total_carry, edit total)
  }

  weights[@pivot] = 0.0
}

// Changes the pivot's cost so that the weights times the costs come to `total`.
fn Equation.settle(self, edit costs: [F64], total: F64) {
  costs[@pivot] += (total - math.dot(@weights, costs)) / @weights[@pivot]
}

fn solve(equations: [Equation], step_count: Size) -> List<Cost> {
  claim result.size == step_count

  var costs = List.filled(step_count, 0.0)
  for equation in reverse equations { equation.settle(edit costs, equation.total) }

  costs.map(cost => Cost(cost))
}
