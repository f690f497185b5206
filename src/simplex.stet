// The revised simplex method, for a linear program whose columns are supplied one at a time.
// It maximizes the gain of a mix of columns, while each row's total stays within its limit.

pub data Term { row: Size, weight: F64 }
pub data Column { gain: F64, terms: List<Term> }

// The mix has as many slots as there are rows. Each holds a column, or some row's slack.
pub type Simplex {
  pub readonly levels: List<F64>,  // This is how much the mix has of each slot.
  pub readonly prices: List<F64>,  // This is what raising each row's limit by 1 would gain.
  inverse: List<List<F64>>,
}

const least_gain = 1e-5
const least_pivot = 1e-7
const noise = 1e-12

// Starts with an empty mix, so no limit may be negative.
pub fn Simplex.new(limits: [F64]) -> Simplex {
  size = limits.size
  Simplex {
    // Each limit is raised by a different tiny amount, since ties can make the method go in
    // circles.
    levels: List.filled_by(size, row => limits[row] + 1e-7 + 1e-10 * F64(row * 7919 % 1009)),
    prices: List.filled(size, 0.0),
    inverse: List.filled_by(size, row => List.filled_by(size, at => F64(Int(at == row)))),
  }
}

// If a row's price is negative, the mix gains by using less of that row. This column does that.
pub fn Simplex.best_slack(self) -> Column? {
  row = try @prices.find_min_by(price => price)
  Column { gain: 0.0, terms: [Term { row, weight: 1.0 }] }
}

// Brings the column into the mix if that gains anything, and returns the slot that it took.
pub fn Simplex.offer(edit self, column: Column) -> Size? {
  profit = column.gain - weighted(@prices, column)
  if not (profit > least_gain) { return none }

  // As the column's level rises, each slot's falls at its rate. The first to empty gives way.
  rates = @inverse.map(row => weighted(row, column))
  var slot: Size? = none, level = F64.infinity()
  for at, rate in rates {
    if rate > least_pivot and @levels[at] / rate < level {
      slot = at
      level = @levels[at] / rate
    }
  }

  taken = try slot
  pivot = @inverse[taken].map(value => value / rates[taken])
  for at, rate in rates {
    if rate.abs() <= noise { continue }
    add_scaled(edit @inverse[at], pivot, -rate)
    @levels[at] = max(@levels[at] - rate * level, 0.0)
  }

  add_scaled(edit @prices, pivot, profit)
  @inverse[taken] = pivot
  @levels[taken] = level
  taken
}

fn weighted(values: [F64], column: Column) -> F64 {
  var total = 0.0
  for term in column.terms { total += values[term.row] * term.weight }
  total
}

fn add_scaled(edit values: [F64], addends: [F64], factor: F64) {
  require values.size == addends.size

  for at in 0..values.size { values[at] += factor * addends[at] }
}
