// Checks that a truss which has been solved can't move freely. Its own forces don't show that,
// since they balance in any mechanism that the loads don't drive. This works from the truss alone,
// and shares nothing with the solver's matrices.
//
// Forces that balance a load do the same work in any motion as that load. So take a motion that
// keeps each bar's length, stretches no tie and isn't resisted by the loads:
// 1. It shortens no tie that pulls, or the loads would resist it.
// 2. It shortens no idle tie either, or the prestress would do work, and that has no load.
// 3. So it changes no length, and the probe does no work in it. The probe is random, so that leaves
//    only the motion in which nothing moves.
import random
import vectors { Vec2, vec2 }
import ./balance { balances }
import ./truss { Truss, Vector, largest_magnitude }

// In kN. Forces beyond this, as a root sum of squares, would mean that some motion stretches the
// members by only a billionth of its size.
const largest_probe_forces = 1e9

// In kN. A mechanism only gets by if the probe happens to drive it by less than about this.
const probe_tolerance = 1e-5

// Each has a force for every member.
pub data Bracing {
  prestress: List<F64>,     // These balance each other, with every idle tie pulling 1 kN or more.
  probe_forces: List<F64>,  // These balance the probe, and ties may push.
}

// Returns a load of about 1 kN on each joint, with no pattern that a truss could share.
pub fn probe(truss: Truss) -> List<Vector> {
  var rng = random.new(2)
  truss.joints.map(_ => vec2(rng.normal(), rng.normal()))
}

// `forces` are those under the builder's loads, which `is_sound` checks.
pub fn is_braced(truss: Truss, forces: [F64], bracing: Bracing) -> Bool {
  forces.size == truss.members.size
    and bracing.prestress.size == truss.members.size
    and bracing.probe_forces.size == truss.members.size
    and tightens_idle_ties(truss, forces, bracing.prestress)
    and bracing.probe_forces.sum(force => force * force).sqrt() <= largest_probe_forces
    and balances(truss, probe(truss), bracing.probe_forces, probe_tolerance)
}

fn tightens_idle_ties(truss: Truss, forces: [F64], prestress: [F64]) -> Bool {
  // However large the other forces are, a tie's 1 kN mustn't be lost in the tolerance.
  allowed = min(1e-6 * largest_magnitude(prestress), 0.1)
  no_loads: List<Vector> = truss.joints.map(_ => Vec2.zero())
  balances(truss, no_loads, prestress, allowed) and every index, member in truss.members {
    member.kind != :tie or forces[index] > 0.0 or prestress[index] >= 1.0
  }
}
