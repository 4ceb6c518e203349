// Solves a square system of linear equations for several right-hand sides at once, by Gauss-Jordan
// elimination. Each row is an equation's coefficients, followed by its right-hand sides. Each row
// of the result has one unknown's value for each of those.
pub fn solve(take rows: List<List<F64>>) -> List<List<F64>> {
  size = rows.size
  for column in 0..size {
    largest = rows[column..].find_max_by(row => row[column].abs()) else panic("there's a row left")
    rows.swap(column, column + largest)
    divisor = rows[column][column]
    if divisor == 0.0 { panic("the equations have one solution") }

    pivot = rows[column].map(entry => entry / divisor)
    for edit row in rows {
      factor = row[column]
      for i in column..pivot.size { row[i] -= factor * pivot[i] }
    }

    rows[column] = pivot
  }

  rows.map(row => copy row[size..])
}

// The first pivot would be zero without a swap.
expect solve([[0.0, 2.0, 4.0, 2.0], [1.0, 1.0, 5.0, 0.0]]) == [[3.0, -1.0], [2.0, 1.0]]
