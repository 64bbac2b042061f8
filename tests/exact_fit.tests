// The least-squares fit in exact arithmetic. It shares no code with the fit that it checks.
import big { Integer }

// `count` trips that took the same path, and had the same total. That's a whole number.
pub data Run { path: List<Size>, total: F64, count: Int = 1 }

// Each step costs its numerator divided by `denominator`.
pub data ExactFit { numerators: List<Integer>, denominator: Integer }

// Solves the normal equations in whole numbers, by Bareiss's elimination. Each step has a row, with
// the number of trips that it shared with each step, and then the sum of its trips' totals.
pub fn ExactFit.new(step_count: Size, runs: [Run]) -> ExactFit {
  var rows = List.filled(step_count, List.filled(step_count + 1, Integer.from_int(0)))
  for run in runs {
    total = Integer.from_float(run.total) else panic("totals are finite")
    for a in run.path {
      for b in run.path { rows[a][b] = rows[a][b].add_int(run.count) }
      rows[a][step_count] = rows[a][step_count].add(total.mul_int(run.count))
    }
  }

  var denominator = Integer.from_int(1)
  for step in 0..step_count {
    pivot_row = rows[step]
    pivot = pivot_row[step]
    if pivot.is_zero() { continue }
    for at, edit row in rows {
      if at == step { continue }
      row = List.filled_by(row.size, i => {
        mixed = row[i].mul(pivot).sub(pivot_row[i].mul(row[step]))
        mixed.div_rem_floor(denominator)?.quotient else panic("no pivot is 0")
      })
    }

    denominator = pivot
  }

  ExactFit { numerators: rows.map(row => row[step_count]), denominator }
}

pub fn ExactFit.total(self, path: [Size]) -> F64 {
  var sum = Integer.from_int(0)
  for step in path { sum = sum.add(@numerators[step]) }
  sum.divide_to_float(@denominator) else panic("totals are finite")
}
