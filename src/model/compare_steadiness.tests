// Compares the check of steadiness with the model.
import ../check { check_truss }
import ../results { Verdict }
import ../solve { solve }
import ../steadiness { is_steady }
import ../truss { Truss }
import ./generators { larger_truss, small_truss, stayed_posts, uneven_shed }
import ./springs
import ./unknowns { Model }

// Scales the loads to just either side of where the check of steadiness changes its answer, with
// members that are too strong to fail. The model has to agree on both sides. Returns whether that
// limit comes before the one on turning, and so decides the verdict.
fn compare_steadiness(truss: Truss) -> Bool {
  :stands(solution) = solve(truss) else return false
  (model, forces) = (Model(truss), solution.response.forces)
  var steady = 1e-12, unsteady = 1e6
  if is_steady(truss, times(forces, unsteady)) {
    expect springs.may_pass(model, truss, times(forces, unsteady))
    return false
  }

  while unsteady > 1.00001 * steady {
    middle = (steady * unsteady).sqrt()
    if is_steady(truss, times(forces, middle)) { steady = middle } else { unsteady = middle }
  }

  expect springs.may_pass(model, truss, times(forces, 0.9999 * steady))
  expect not springs.is_steady(model, truss, times(forces, 1.0001 * unsteady))

  var decides = true
  for (scale, verdict) in [
    (0.9999 * steady, Verdict.holds),
    (1.0001 * unsteady, Verdict.unsteady),
  ] {
    var scaled = copy truss
    for edit joint in scaled.joints { joint.load = joint.load.scale(scale) }
    for edit member in scaled.members {
      member.section.material.yield_stress = 1e30
      member.section.inertia = 1e30
    }

    :solved(findings) = check_truss(scaled) else panic("scaling the loads frees nothing")
    expect is_steady(scaled, findings.solution.response.forces) == (verdict == :holds)
    if findings.verdict is :moves_too_far(_) {
      decides = false
    } else {
      expect findings.verdict == verdict
    }
  }

  decides
}

fn times(forces: [F64], scale: F64) -> List<F64> { forces.map(force => scale * force) }

test "a truss that's otherwise sound holds just when it's steady" (seed: u32) {
  set_time_limit(120s)
  _ = compare_steadiness(small_truss(seed))
  _ = compare_steadiness(larger_truss(seed))
  _ = compare_steadiness(stayed_posts(seed))
  _ = compare_steadiness(uneven_shed(seed))
}

test "many trusses that are otherwise sound hold just when they're steady" {
  set_time_limit(120s)
  seeds = List.filled_by(1500, seed => seed)  // Most of these are stocky, and turn too far first.
  expect seeds.count(seed => compare_steadiness(small_truss(seed))) >= 25
  expect seeds.count(seed => compare_steadiness(larger_truss(seed))) >= 25
  expect seeds.count(seed => compare_steadiness(stayed_posts(seed))) >= 25
}

test "sheds with any number of idle ties, up to ten and past it, get the model's verdict" {
  set_time_limit(120s)
  idle_counts = List.filled_by(1000, uneven_shed).filter_map(shed => {
    :stands(solution) = solve(shed) else return none
    if compare_steadiness(shed) { shed.idle_ties(solution.response.forces).size } else { none }
  })

  for count in 1..=11 { expect idle_counts.count(found => found == count) >= 3 }
}
