// A slow model of where a truss rests. It tries leaving out every choice of ties.
import ../truss { Truss }
import ./motions { Motions, free_motions }
import ./unknowns { Model }

// Solves by Gauss-Jordan elimination. Each row ends with its right side.
fn eliminate(take rows: List<List<F64>>) -> List<F64> {
  for column in 0..rows.size {
    largest = rows[column..].find_max_by(row => row[column].abs()) else panic("a row is left")
    rows.swap(column, column + largest)
    pivot = rows[column].map(value => value / rows[column][column])
    rows = rows.map(row => List.filled_by(row.size, at => row[at] - row[column] * pivot[at]))
    rows[column] = pivot
  }

  rows.map(row => row[row.size - 1])
}

// A place where the truss can rest, with a movement for each unknown.
pub data Rest { movements: List<F64>, forces: List<F64>, slack_ties: List<Size> }

// Returns where the truss rests with these ties left out, if that leaves no tie pushing, and none
// that's left out stretched. The other members have to be rigid.
fn rest_without(model: Model, truss: Truss, left_out: [Size]) -> Rest? {
  size = model.unknowns.size
  lengths = truss.members.map(member => 100.0 * member.span.length())
  stiffnesses = List.filled_by(lengths.size, index => {
    section = truss.members[index].section
    section.material.modulus * section.area / (lengths[index] / 100.0)
  })

  var rows = model.loads.map(load => List.filled(size, 0.0) + [F64(load)])
  for index, stretch_row in model.stretch_rows {
    if left_out.has(index) { continue }
    scale = stiffnesses[index] / lengths[index].powi(2)
    for i in 0..size {
      if stretch_row[i] == 0 { continue }
      for j in 0..size { rows[i][j] += scale * F64(stretch_row[i] * stretch_row[j]) }
    }
  }

  // Elimination loses digits near a mechanism, so a second pass solves for what the first left
  // over.
  var movements = List.filled(size, 0.0), elastic = lengths.map(_ => 0.0)
  for _ in 0..2 {
    step = eliminate(rows)
    for i in 0..size { movements[i] += step[i] }
    for index, stretch_row in model.stretch_rows {
      var force = 0.0
      for i in 0..size { force += F64(stretch_row[i]) * step[i] }
      force *= stiffnesses[index] / lengths[index]
      elastic[index] += force
      if left_out.has(index) { continue }
      for i in 0..size {
        rows[i][size] -= force * F64(stretch_row[i]) / lengths[index]
      }
    }
  }

  var forces = List<F64>(), slack_ties = List<Size>()
  for index, member in truss.members {
    force = elastic[index]
    is_out = left_out.has(index)
    if member.kind == :tie and (if is_out { force > 1e-8 } else { force < -1e-8 }) { return none }
    forces.push(if is_out { 0.0 } else { force })
    if is_out and force < -1e-8 { slack_ties.push(index) }
  }

  Rest { movements, forces, slack_ties }
}

// Returns every end of the play, or the one place where the truss rests if there's none.
pub fn all_rests(model: Model, truss: Truss) -> List<Rest> {
  // Each choice has the ties that are left out, and the motions that the other members allow.
  var choices: List<(List<Size>, Motions)> = [([], free_motions(model, truss))]
  for index, member in truss.members {
    if member.kind == :bar { continue }
    without = choices.map(((left_out, motions)) => (left_out + [index], motions))
    for edit choice in choices { choice.1.hold(model.stretch_rows[index]) }
    choices += without
  }

  choices
    .filter(choice => choice.1.basis.is_empty())
    .filter_map(choice => rest_without(model, truss, choice.0))
}

// Returns the most that any member turns, wherever the truss rests.
pub fn furthest_turn(model: Model, truss: Truss) -> F64 {
  var furthest = 0.0
  for rest in all_rests(model, truss) {
    for member in truss.members {
      span = member.span
      var across = 0.0
      for at, (joint, axis) in model.unknowns {
        part = rest.movements[at] * [-span.y, span.x][axis]
        if joint == member.to { across += part }
        if joint == member.from { across -= part }
      }

      furthest = max(furthest, across.abs() / span.length_squared())
    }
  }

  furthest
}
