// A slow model of whether a frame is steady. It writes the sum in README.md out as a full matrix.
import math
import ../truss { Truss }
import ./unknowns { Model }

// A member's part in the sum that README.md gives for steadiness. It adds `along` times the square
// of its stretch, and `across` times the square of its shift. Each list has a weight for each
// unknown.
data Spring { stretch: List<F64>, shift: List<F64>, along: F64, across: F64, is_idle_tie: Bool }

fn springs_of(model: Model, truss: Truss, forces: [F64]) -> List<Spring> {
  List.filled_by(truss.members.size, index => {
    member = truss.members[index]
    span = member.span
    length = span.length()
    signs = model.unknowns.map(((joint, _)) => if joint == member.to {
      1.0
    } else if joint == member.from {
      -1.0
    } else {
      0.0
    })

    axes = model.unknowns.map(unknown => unknown.1)
    Spring {
      stretch: List.filled_by(axes.size, at => signs[at] * [span.x, span.y][axes[at]] / length),
      shift: List.filled_by(axes.size, at => signs[at] * [-span.y, span.x][axes[at]] / length),
      along: member.section.material.modulus * member.section.area / length,
      across: 10.0 * forces[index] / length,
      is_idle_tie: member.kind == :tie and forces[index] == 0.0,
    }
  })
}

fn sum_for(springs: [Spring], movement: [F64]) -> F64 {
  springs.sum(spring => {
    (stretch, shift) = (math.dot(spring.stretch, movement), math.dot(spring.shift, movement))
    along = if spring.is_idle_tie and stretch < 0.0 { 0.0 } else { spring.along }
    along * stretch * stretch + spring.across * shift * shift
  })
}

// Writes the sum out as a full matrix, with each idle tie counted both ways, at its own share.
fn matrix_for(springs: [Spring], size: Size, idle_shares: [F64]) -> List<List<F64>> {
  var rows = List.filled(size, List.filled(size, 0.0)), shares = idle_shares.reversed()
  for spring in springs {
    share = if spring.is_idle_tie { shares.pop() else panic("each has a share") } else { 1.0 }
    for i in 0..size {
      if spring.stretch[i] == 0.0 and spring.shift[i] == 0.0 { continue }
      for j in 0..size {
        rows[i][j] += share * spring.along * spring.stretch[i] * spring.stretch[j]
          + spring.across * spring.shift[i] * spring.shift[j]
      }
    }
  }

  rows
}

fn has_positive_pivots(take rows: List<List<F64>>) -> Bool {
  for pivot in 0..rows.size {
    if rows[pivot][pivot] <= 0.0 { return false }
    for i in pivot + 1..rows.size {
      share = rows[i][pivot] / rows[pivot][pivot]
      for j in pivot..rows.size { rows[i][j] -= share * rows[pivot][j] }
    }
  }

  true
}

// Returns the eigenvectors of a symmetric matrix, by Jacobi's rotations.
fn modes(take rows: List<List<F64>>) -> List<List<F64>> {
  size = rows.size
  var found = List.filled_by(size, i => List.filled_by(size, j => if i == j { 1.0 } else { 0.0 }))
  var has_turned = true
  while has_turned {
    has_turned = false
    for i in 0..size {
      for j in 0..i {
        if rows[i][j].abs() <= 1e-13 * (rows[i][i].abs() + rows[j][j].abs()) { continue }
        angle = (2.0 * rows[i][j] / (rows[i][i] - rows[j][j])).atan() / 2.0
        (cos, sin) = (angle.cos(), angle.sin())
        for k in 0..size {
          (rows[i][k], rows[j][k]) = turned(rows[i][k], rows[j][k], cos, sin)
          (found[i][k], found[j][k]) = turned(found[i][k], found[j][k], cos, sin)
        }

        for edit row in rows { (row[i], row[j]) = turned(row[i], row[j], cos, sin) }
        (rows[i][j], rows[j][i]) = (0.0, 0.0)
        has_turned = true
      }
    }
  }

  found
}

fn turned(a: F64, b: F64, cos: F64, sin: F64) -> (F64, F64) {
  (cos * a + sin * b, cos * b - sin * a)
}

// Returns true if the sum is above zero for every movement. Of the movements of one size, that with
// the least sum is a mode of the frame without the ties that it shortens. So this tries the modes
// for each choice of idle ties.
pub fn is_steady(model: Model, truss: Truss, forces: [F64]) -> Bool {
  springs = springs_of(model, truss, forces)
  idle_count = springs.count(spring => spring.is_idle_tie)
  for choice in 0..1 << idle_count {
    rows = matrix_for(
      springs,
      model.unknowns.size,
      List.filled_by(idle_count, at => F64((choice >> at) & 1)),
    )
    if has_positive_pivots(rows) { continue }
    for mode in modes(rows) {
      if min(sum_for(springs, mode), sum_for(springs, mode.map(part => -part))) <= 0.0 {
        return false
      }
    }
  }

  true
}

// With more than ten idle ties, a frame only has to fail if it does with each at half, both ways.
fn is_steady_at_half(model: Model, truss: Truss, forces: [F64]) -> Bool {
  springs = springs_of(model, truss, forces)
  halves = springs.filter(spring => spring.is_idle_tie).map(_ => 0.5)
  has_positive_pivots(matrix_for(springs, model.unknowns.size, halves))
}

pub fn may_pass(model: Model, truss: Truss, forces: [F64]) -> Bool {
  if truss.idle_ties(forces).size <= 10 { return is_steady(model, truss, forces) }
  is_steady_at_half(model, truss, forces)
}
