type Entry = Int where -5 <= it <= 5

fn sparse(row: [Entry]) -> Gauge {
  var terms: Gauge = []
  for column, value in row {
    if value != 0 { terms.push(Term { column, value: F64(value) }) }
  }

  terms
}

test "solving undoes multiplying" (matrix: List<[Entry; 6]>, answer: [Entry; 6]) {
  // This is (AᵀA + 2² I) times the answer.
  var product = answer.map(value => 4 * value)
  for row in matrix {
    var along = 0
    for column in 0..6 { along += row[column] * answer[column] }
    for column in 0..6 { product[column] += row[column] * along }
  }

  solved = Factor(6, matrix.map(row => sparse(row)), 2.0).solve(product.map(value => F64(value)))
  for column in 0..6 { expect solved[column].is_near(F64(answer[column]), 1e-9) }
}

test "columns that are nearly the same are still told apart" {
  // In floats, AᵀA would round to a singular matrix here.
  gauges: List<Gauge> = [
    [Term { column: 0, value: 1.0 }, Term { column: 1, value: 1.0 }],
    [Term { column: 1, value: 1e-10 }],
  ]
  solved = Factor(2, gauges, 0.0).solve([0.0, 1e-20])
  expect solved[0].is_near(-1.0, 1e-9) and solved[1].is_near(1.0, 1e-9)
}

expect Factor(0, [[]], 0.0).solve([]).is_empty()
