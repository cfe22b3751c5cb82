// Compares the limit on turning with the model, which tries every end of the play.
import ../check { check_truss }
import ../solve { solve }
import ../truss { Truss }
import ./generators { larger_truss, stayed_posts }
import ./rests { furthest_turn }
import ./unknowns { Model }

// Scales the loads to just either side of the limit on turning. Returns whether there's play.
fn compare_turning(truss: Truss) -> Bool {
  :stands(solution) = solve(truss) else return false
  if solution.play.is_empty() { return false }
  furthest = furthest_turn(Model(truss), truss)
  for turn in [0.04999, 0.05001] {
    var scaled = copy truss
    for edit joint in scaled.joints { joint.load = joint.load.scale(turn / furthest) }
    expect check_truss(scaled) is :solved(findings)
      and (findings.verdict is :moves_too_far(_)) == (turn > 0.05)
  }

  true
}

test "a truss moves too far just when it does at some end of its play" (seed: u32) {
  set_time_limit(120s)
  _ = compare_turning(stayed_posts(seed))
  _ = compare_turning(larger_truss(seed))
}

test "many trusses move too far just when they do at some end of their play" {
  set_time_limit(120s)
  seeds = List.filled_by(500, seed => seed)
  expect seeds.count(seed => compare_turning(stayed_posts(seed))) >= 100
  expect seeds.count(seed => compare_turning(larger_truss(seed))) >= 10
}
