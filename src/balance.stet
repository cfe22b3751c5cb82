// Checks an answer against statics. It works from the truss alone, and shares nothing with the
// solver's matrices.
import ./truss { Response, Truss, largest_magnitude }

// As a share of the largest force.
const tolerance = 1e-6

pub fn is_sound(truss: Truss, response: Response) -> Bool {
  claim if result { response.forces.size == truss.members.size }

  if response.forces.size != truss.members.size { return false }
  allowed = tolerance * largest_magnitude(response.forces)
  allowed.is_finite()
    and balances(truss, response, allowed)
    and fits_stretches(truss, response, allowed)
}

// At each joint, the members and the load cancel out, except in a direction that a support holds.
fn balances(truss: Truss, response: Response, allowed: F64) -> Bool {
  var totals = truss.joints.map(joint => joint.load)
  for index, member in truss.members {
    pull = truss.direction(member).scale(response.forces[index])
    totals[member.from] += pull
    totals[member.to] -= pull
  }

  every index, joint in truss.joints {
    (joint.support.holds_x or totals[index].x.abs() <= allowed)
      and (joint.support.holds_y or totals[index].y.abs() <= allowed)
  }
}

// Each force is what the movement of the member's ends gives it, by Hooke's law.
fn fits_stretches(truss: Truss, response: Response, allowed: F64) -> Bool {
  for index, member in truss.members {
    apart = response.movements[member.to] - response.movements[member.from]
    elastic = truss.stiffness(member) * truss.direction(member).dot(apart)
    if not response.forces[index].is_near(elastic, allowed) { return false }
  }

  true
}
