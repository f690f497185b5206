fn column_of(gain: F64, weights: [F64]) -> Column {
  Column { gain, terms: List.filled_by(weights.size, row => Term { row, weight: weights[row] }) }
}

fn rounded(values: [F64]) -> List<Text> { values.map(value => value.abs().to_fixed(3)) }

test "maximizes 3x + 5y, where x <= 4, 2y <= 12 and 3x + 2y <= 18" {
  var program = Simplex.new([4.0, 12.0, 18.0])
  x = column_of(3.0, [1.0, 0.0, 3.0])
  y = column_of(5.0, [0.0, 2.0, 2.0])
  expect program.offer(x) == 0
  expect program.offer(y) == 2

  // Now x is at its limit, which keeps y too low.
  expect program.offer(program.best_slack() else panic("there are rows")) == 1
  expect rounded(program.levels) == ["2.000", "2.000", "6.000"]
  expect rounded(program.prices) == ["0.000", "1.500", "1.000"]
  expect program.offer(x) is none and program.offer(y) is none
}
