// Works out the load on each joint from the ones that the builder wrote.
import math { exact_sum }
import vectors { vec2 }
import ./truss { Member, Truss, Vector }

// In m/s².
const gravity = 9.81

// A member's length is a difference of rounded positions, so its weight has fewer exact digits than
// a number that's read from the file.
const weight_rounding = 1e-9

// `rounding` is the share of the force by which it may be off.
pub data Load { joint: Size, force: Vector, rounding: F64 = F64.epsilon() }

// Returns half of the member's weight on each of its ends. The density is in kg/m³.
pub fn own_weight(truss: Truss, member: Member, density: F64) -> List<Load> {
  kilonewtons = density * member.section.area * truss.span(member).length() * gravity / 1000.0
  force = vec2(0.0, -kilonewtons / 2.0)
  [member.from, member.to].map(joint => Load { joint, force, rounding: weight_rounding })
}

// Returns the truss with these loads on it, and no others.
pub fn loaded(take truss: Truss, loads: [Load]) -> Truss {
  var by_joint = truss.joints.map(_ => List<Load>())
  for load in loads { by_joint[load.joint].push(load) }
  for index, edit joint in truss.joints {
    joint.load = vec2(net_load(by_joint[index], 0), net_load(by_joint[index], 1))
  }

  truss
}

// Loads that cancel come to exactly 0, since even what rounding leaves could hold a tie taut.
fn net_load(loads: [Load], axis: Int) -> F64 {
  total = exact_sum(loads.map(load => load.force.component(axis)))
  rounding = loads.sum(load => load.rounding * load.force.component(axis).abs())
  if total.abs() <= rounding { 0.0 } else { total }
}
