// Solves (AᵀA + ridge² I) x = b, for a matrix A whose rows each have a few nearby columns.
//
// It rotates A's rows into a triangle R with the same RᵀR, and never forms AᵀA. Forming it would
// square A's small numbers, and a slender truss could no longer be told from a mechanism.
import math

pub data Term { column: Size, value: F64 }

// Each row of R starts at the diagonal, and leaves off the zeros at its end.
pub type Factor { rows: List<List<F64>> }

// Each row's terms have to be in order of their columns. With no ridge, A's columns have to be
// independent, or `solve` returns numbers that aren't finite.
pub fn Factor.new(column_count: Size, take rows: List<List<Term>>, ridge: F64) -> Factor {
  var factor = Factor { rows: List.filled(column_count, [ridge]) }
  rows.retain(row => not row.is_empty())

  // In this order, no row spreads past the last column that has been seen so far.
  rows.sort_by(row => row[0].column)
  var end = 0
  for row in rows {
    start = row[0].column
    end = max(end, row[row.size - 1].column + 1)
    var dense = List.filled(end - start, 0.0)
    for term in row { dense[term.column - start] = term.value }
    for column in start..end {
      rotate_into(edit factor.rows[column], edit dense[column - start..])
    }
  }

  factor
}

// A Givens rotation of the two rows, which makes the first number in `row` zero.
fn rotate_into(edit pivot: List<F64>, edit row: [F64]) {
  if row[0] == 0.0 { return }
  pivot.grow_to(row.size, 0.0)
  radius = pivot[0].hypot(row[0])
  cosine = pivot[0] / radius
  sine = row[0] / radius
  for at in 0..row.size {
    upper = pivot[at]
    lower = row[at]
    pivot[at] = cosine * upper + sine * lower
    row[at] = cosine * lower - sine * upper
  }
}

pub fn Factor.solve(self, take values: List<F64>) -> List<F64> {
  require values.size == @rows.size

  for start, row in @rows {
    solved = values[start] / row[0]
    values[start] = solved
    for at in 1..row.size { values[start + at] -= row[at] * solved }
  }

  for start, row in reverse @rows {
    known = math.dot(row[1..], values[start + 1..start + row.size])
    values[start] = (values[start] - known) / row[0]
  }

  values
}
