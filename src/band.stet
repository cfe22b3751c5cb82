// Solves (AᵀA + ridge² I) x = b, for a matrix A whose rows are gauges with a few nearby columns.
//
// It rotates the gauges into a triangle R with the same RᵀR, and never forms AᵀA. Forming it would
// square A's small numbers, and a slender truss could no longer be told from a mechanism.
import math

pub data Term { column: Size, value: F64 }

// A weighted sum of a motion's columns, which measures something such as a member's stretch.
pub type Gauge = List<Term>

pub fn read(gauge: Gauge, motion: [F64]) -> F64 {
  gauge.sum(term => term.value * motion[term.column])
}

pub fn add(edit forces: List<F64>, gauge: Gauge, force: F64) {
  for term in gauge { forces[term.column] += force * term.value }
}

// Each row of R starts at the diagonal, and leaves off the zeros at its end.
pub type Factor { rows: List<List<F64>> }

// Each gauge's terms have to be in order of their columns. With no ridge, A's columns have to be
// independent, or `solve` returns numbers that aren't finite.
pub fn Factor.new(column_count: Size, take gauges: List<Gauge>, ridge: F64) -> Factor {
  var factor = Factor { rows: List.filled(column_count, [ridge]) }
  gauges.retain(gauge => not gauge.is_empty())

  // In this order, no row spreads past the last column that has been seen so far.
  gauges.sort_by(gauge => gauge[0].column)
  var end = 0
  for gauge in gauges {
    start = gauge[0].column
    end = max(end, gauge[gauge.size - 1].column + 1)
    var row = List.filled(end - start, 0.0)
    for term in gauge { row[term.column - start] = term.value }
    factor.add_row(start, row)
  }

  factor
}

// The row has a number for each column from `start`. It has to reach at least as far as any that
// was added before it.
pub fn Factor.add_row(edit self, start: Size, take row: List<F64>) {
  for at in 0..row.size { rotate_into(edit @rows[start + at], edit row[at..]) }
}

// A Givens rotation of the two rows, which makes the first number in `row` zero.
fn rotate_into(edit pivot: List<F64>, edit row: [F64]) {
  if row[0] == 0.0 { return }
  pivot.grow_to(row.size, 0.0)
  radius = pivot[0].hypot(row[0])
  cosine = pivot[0] / radius
  sine = row[0] / radius
  for at in 0..row.size {
    upper = pivot[at]
    lower = row[at]
    pivot[at] = cosine * upper + sine * lower
    row[at] = cosine * lower - sine * upper
  }
}

pub fn Factor.solve(self, take values: List<F64>) -> List<F64> {
  require values.size == @rows.size

  for start, row in @rows {
    solved = values[start] / row[0]
    values[start] = solved
    for at in 1..row.size { values[start + at] -= row[at] * solved }
  }

  for start, row in reverse @rows {
    known = math.dot(row[1..], values[start + 1..start + row.size])
    values[start] = (values[start] - known) / row[0]
  }

  values
}

// Returns a number of R, which is zero outside its band.
pub fn Factor.entry(self, row: Size, column: Size) -> F64 { @rows[row].get(column - row) else 0.0 }

// Returns the triangle for AᵀA - BᵀB, where this is A's factor and `other` is B's. There's only one
// if |Ax| is more than |Bx| for every x but zero.
pub fn Factor.less(self, other: Factor) -> Factor? {
  require other.rows.size == @rows.size

  // This is the part of B that has been reached, and is still to be subtracted.
  var owed = Factor(@rows.size, [], 0.0), end = 0, rows = List<List<F64>>()
  for column, row in @rows {
    end = max(end, column + max(row.size, other.rows[column].size))
    owed.add_row(column, padded(other.rows[column], end - column))
    var pivot = padded(row, end - column)
    var rest = padded(owed.rows[column], end - column)
    ratio = rest[0] / pivot[0]
    if not ratio.abs() < 1.0 { return none }

    // A hyperbolic rotation. Working `rest` out from the new pivot keeps rounding from growing.
    scale = ((1.0 - ratio) * (1.0 + ratio)).sqrt()
    pivot[0] *= scale
    for at in 1..rest.size {
      pivot[at] = (pivot[at] - ratio * rest[at]) / scale
      rest[at] = scale * rest[at] - ratio * pivot[at]
    }

    rows.push(pivot)
    owed.add_row(column + 1, rest[1..])
  }

  Factor { rows }
}

fn padded(take row: List<F64>, size: Size) -> List<F64> {
  row.grow_to(size, 0.0)
  row
}
