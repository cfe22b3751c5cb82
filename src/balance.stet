// Checks an answer against statics. It works from the truss alone, and shares nothing with the
// solver's matrices.
import vectors { vec2 }
import ./truss { Response, Truss, Vector, largest_magnitude }

// As a share of the largest force.
const tolerance = 1e-6

pub fn is_sound(truss: Truss, response: Response) -> Bool {
  claim if result { no_tie_pushes(truss, response.forces) }
  claim if result {
    every force in response.forces { not force.is_nan() }
  }

  allowed = tolerance * largest_magnitude(response.forces)
  allowed.is_finite()
    and no_tie_pushes(truss, response.forces)
    and keeps_supports(truss, response.movements)
    and balances(truss, truss.joints.map(joint => joint.load), response.forces, allowed)
    and fits_stretches(truss, response, allowed)
}

pub fn no_tie_pushes(truss: Truss, forces: [F64]) -> Bool {
  forces.size == truss.members.size
    and every index, member in truss.members { member.kind != :tie or forces[index] >= 0.0 }
}

// Every joint has a movement, and none moves in a direction that its support holds.
pub fn keeps_supports(truss: Truss, movements: [Vector]) -> Bool {
  movements.size == truss.joints.size and every index, joint in truss.joints {
    (not joint.support.holds_x or movements[index].x == 0.0)
      and (not joint.support.holds_y or movements[index].y == 0.0)
  }
}

// At each joint, the members and the load cancel out, except in a direction that a support holds.
pub fn balances(truss: Truss, take loads: List<Vector>, forces: [F64], allowed: F64) -> Bool {
  totals = net_forces(truss, loads, forces)
  every index, joint in truss.joints {
    (joint.support.holds_x or totals[index].x.abs() <= allowed)
      and (joint.support.holds_y or totals[index].y.abs() <= allowed)
  }
}

// Returns the force that each joint's support puts on the truss, which is 0 in a direction that it
// doesn't hold.
pub fn reactions(truss: Truss, forces: [F64]) -> List<Vector> {
  totals = net_forces(truss, truss.joints.map(joint => joint.load), forces)
  List.filled_by(truss.joints.size, index => {
    support = truss.joints[index].support
    vec2(
      if support.holds_x { -totals[index].x } else { 0.0 },
      if support.holds_y { -totals[index].y } else { 0.0 },
    )
  })
}

// Returns the sum of the load and the members' forces at each joint.
fn net_forces(truss: Truss, take loads: List<Vector>, forces: [F64]) -> List<Vector> {
  var totals = loads
  for index, member in truss.members {
    pull = member.direction().scale(forces[index])
    totals[member.from] += pull
    totals[member.to] -= pull
  }

  totals
}

// Each force is what the movement of the member's ends gives it, by Hooke's law. A tie whose ends
// come closer carries nothing.
fn fits_stretches(truss: Truss, response: Response, allowed: F64) -> Bool {
  for index, member in truss.members {
    apart = response.movements[member.to] - response.movements[member.from]
    elastic = member.stiffness() * member.direction().dot(apart)
    expected = if member.kind == :tie { max(elastic, 0.0) } else { elastic }
    if not response.forces[index].is_near(expected, allowed) { return false }
  }

  true
}
