import ./balance { is_sound }
import ./frame { Frame }
import ./samples { crossed, panel, sketch }
import ./truss { Response }

// Offers this prestress, with the best forces for the probe that the solver can find.
fn passes(truss: Truss, forces: [F64], prestress: [F64]) -> Bool {
  probe_forces = Frame(truss).least_forces(probe(truss))
  is_braced(truss, forces, Bracing { prestress, probe_forces })
}

const idle: [F64; 5] = [0.0; 5]

test "a mechanism that the loads don't drive is sound, but isn't braced" {
  truss = sketch(panel + "load C 0 -10; load D 0 -10")
  movements: List<Vector> = [vec2(0.0, 0.0), vec2(0.0, 0.0), vec2(0.0, -3e-4), vec2(0.0, -3e-4)]
  forces: List<F64> = [-10.0, -10.0, 0.0]
  expect is_sound(truss, Response { movements, forces })

  // These forces balance all of the probe but the part that sways the panel.
  loads = probe(truss)
  probe_forces: List<F64> = [loads[3].y, loads[2].y, loads[2].x]
  expect not is_braced(truss, forces, Bracing { prestress: [0.0, 0.0, 0.0], probe_forces })
  expect not passes(truss, forces, idle[..3])
  expect passes(sketch(panel + "bar AC A C s"), idle[..4], idle[..4])
}

test "idle ties only brace if they can be tightened against each other" {
  truss = sketch(crossed)
  expect passes(truss, idle, [-3.0, -3.0, -4.0, 5.0, 5.0])
  expect not passes(truss, idle, idle)
  expect not passes(truss, idle, [3.0, 3.0, 4.0, -5.0, -5.0])
  expect not passes(truss, idle, [-3.0, -3.0, -4.0, 5.0, 5.001])
  expect not passes(truss, idle, [-3.0, -3.0, -4.0, 5.0, F64.nan()])
  expect not passes(truss, idle, [-3.0, -3.0, -4.0, 5.0])
}

test "a lone tie only braces while the loads hold it taut" {
  truss = sketch(panel + "tie AC A C s")
  expect passes(truss, [0.0, -6.0, -8.0, 10.0], idle[..4])
  expect not passes(truss, idle[..4], idle[..4])
  expect not passes(truss, idle[..4], [0.0, -0.6, -0.8, 1.0])
}

test "a huge prestress elsewhere doesn't hide a tie that can't be tightened" {
  truss = sketch(panel + "tie AC A C s; bar AB A B s")
  expect not passes(truss, idle, [0.0, -0.6, -0.8, 1.0, 1e9])
}

test "forces that balance the probe don't count if only rounding lets them" {
  (rise, is_rigid) = each(("1e-7", true), ("1e-11", false))
  truss = sketch("""
    joint A 0 0; joint B 1 {rise}; joint C 2 0; support A pin; support C pin
    bar AB A B s; bar BC B C s
    """)
  expect passes(truss, idle[..2], idle[..2]) == is_rigid
}

test "the probe has to balance to a hundred-thousandth of a kN" {
  (error, is_accepted) = each((0.9e-5, true), (1.1e-5, false))
  truss = sketch("joint A 0 0; joint B 1 0; support A pin; support B roller; bar AB A B s")
  bracing = Bracing { prestress: [0.0], probe_forces: [probe(truss)[1].x + error] }
  expect is_braced(truss, [0.0], bracing) == is_accepted
}
