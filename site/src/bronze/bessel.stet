// Bessel functions of the first kind, which are to a disc what sines are to a string.

pub const largest_argument = 54
const steps_per_unit = 25

// A table of J(order, x), for every order and every x up to `largest_argument`.
pub type Bessel { rows: List<List<F64>> }

pub fn Bessel.new() -> Bessel {
  row_count = largest_argument * steps_per_unit + 2
  Bessel { rows: List.filled_by(row_count, step => all_orders(F64(step) / F64(steps_per_unit))) }
}

pub fn Bessel.at(self, order: Int, x: F64) -> F64 {
  steps = x * F64(steps_per_unit)
  below = steps.to_int() else panic("a Bessel function's argument is finite")
  (low, high) = (@rows[below][order], @rows[below + 1][order])
  low + (high - low) * (steps - F64(below))
}

// The arguments at which J(order, x) has a crest or a trough, in rising order.
pub fn Bessel.turning_points(self, order: Int) -> List<F64> {
  var found = List<F64>()
  for step in max(order, 1) * steps_per_unit..@rows.size - 1 {
    here = @rows[step][order]
    if (here - @rows[step - 1][order]) * (@rows[step + 1][order] - here) < 0.0 {
      found.push(F64(step) / F64(steps_per_unit))
    }
  }

  found
}

// Miller's method runs the recurrence down from an order so high that J is all but zero there, and
// then scales the answers so that J0 + 2 J2 + 2 J4 + … is 1.
fn all_orders(x: F64) -> List<F64> {
  var values = List.filled(2 * largest_argument, 0.0)
  if x == 0.0 {
    values[0] = 1.0
    return values
  }

  start = x.to_int_clamped(0, largest_argument) + 30
  values[start] = 1.0
  var evens = 0.0
  for order in reverse 1..=start {
    values[order - 1] = 2.0 * F64(order) / x * values[order] - values[order + 1]
    if order % 2 == 0 { evens += values[order] }
  }

  scale = values[0] + 2.0 * evens
  values.map(value => value / scale)
}

test "it agrees with the published tables" {
  bessel = Bessel()
  expect bessel.at(0, 1.0).is_near(0.7651977, 1e-6)
  expect bessel.at(1, 10.0).is_near(0.0434727, 1e-6)
  expect bessel.at(50, 50.0).is_near(0.1214090, 1e-6)
  expect bessel.at(0, 2.404826).is_near(0.0, 1e-4)
  expect bessel.turning_points(0)[..2] == [3.84, 7.0]   // 3.8317 and 7.0156, to the nearest step.
  expect bessel.turning_points(2)[..2] == [3.04, 6.72]  // 3.0542 and 6.7061.
}
