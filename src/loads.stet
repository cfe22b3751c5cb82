// Works out the load on each joint from the ones that the builder wrote.
import math { exact_sum }
import vectors { vec2 }
import ./truss { Joint, Member, Truss, Vector }

// In m/s².
const gravity = 9.81

// A member's weight is worked out in many rounded steps, so it has fewer exact digits than a number
// that's read from the file.
const weight_rounding = 1e-9

// `rounding` is the share of the force by which it may be off.
pub data Load { joint: Size, force: Vector, rounding: F64 = F64.epsilon() }

// `case` is an index in the design's list of cases.
pub data Share { factor: F64, case: Size }

pub data Combination { name: Text, shares: List<Share> }

// All that a file holds. If it has combinations, its loads are in `cases`, and none is on `truss`.
pub data Design { truss: Truss, cases: List<List<Load>>, combinations: List<Combination> }

// Returns the truss with this combination's loads on it.
pub fn Design.under(self, combination: Combination) -> Truss {
  // Only the loads change.
  claim identical(result.members, @truss.members) and result.joints.size == @truss.joints.size
  claim every index, joint in result.joints {
    identical(joint, Joint { ..@truss.joints[index], load: joint.load })
  }

  var loads = List<Load>()
  for share in combination.shares {
    for load in @cases[share.case] { loads.push(load.times(share.factor)) }
  }

  loaded(@truss, loads)
}

fn Load.times(self, factor: F64) -> Load {
  // Both the factor and the product are rounded, unless the factor is 1 or -1.
  added = if factor.abs() == 1.0 { 0.0 } else { F64.epsilon() }
  Load { ..self, force: @force.scale(factor), rounding: @rounding + added }
}

// Returns half of the member's weight on each of its ends. The density is in kg/m³.
pub fn own_weight(member: Member, density: F64) -> List<Load> {
  kilonewtons = density * member.section.area * member.span.length() * gravity / 1000.0
  force = vec2(0.0, -kilonewtons / 2.0)
  [member.from, member.to].map(joint => Load { joint, force, rounding: weight_rounding })
}

// Returns the truss with these loads on it, and no others.
pub fn loaded(take truss: Truss, loads: [Load]) -> Truss {
  var by_joint = truss.joints.map(_ => List<Load>())
  for load in loads { by_joint[load.joint].push(load) }
  for index, edit joint in truss.joints {
    joint.load = vec2(net_load(by_joint[index], 0), net_load(by_joint[index], 1))
  }

  truss
}

// Loads that cancel come to exactly 0, since even what rounding leaves could hold a tie taut.
fn net_load(loads: [Load], axis: Int) -> F64 {
  total = exact_sum(loads.map(load => load.force.component(axis)))
  rounding = loads.sum(load => load.rounding * load.force.component(axis).abs())
  if total.abs() <= rounding { 0.0 } else { total }
}
