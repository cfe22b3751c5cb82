// Compares the solver with slow models, on generated trusses.
import big { Integer }
import ./check { check_truss }
import ./folding { moves_freely, slackens }
import ./frame { Frame }
import ./model/generators {
  Flawed, flawed, kinked_roof, larger_truss, small_truss, stayed_posts, tied_roof, uneven_shed,
}
import ./model/motions { can_move, free_motions }
import ./model/rests { all_rests, furthest_turn }
import ./model/springs
import ./model/unknowns { Model }
import ./results { Verdict }
import ./solve { MovingJoint, Solution, solve }
import ./steadiness { is_steady }
import ./truss { Truss }

fn compare_solution(model: Model, truss: Truss, solution: Solution) {
  rests = all_rests(model, truss)
  expect not rests.is_empty()
  for index, force in solution.response.forces {
    expect force.is_near(rests[0].forces[index], 1e-6)
    expect (force == 0.0) == (rests[0].forces[index].abs() < 1e-9)
  }

  // The rests are the ends of any play, so the solution has to be at one of them.
  movements =
    model.unknowns.map(((joint, axis)) => solution.response.movements[joint].component(axis))
  expect rests.first_where(rest => every at, movement in movements {
    movement.is_near(rest.movements[at], 1e-6)
  }) is some(same) and solution.slack_ties == same.slack_ties

  has_play = List.filled_by(
    model.unknowns.size,
    at => rests.any(rest => not rest.movements[at].is_near(movements[at], 1e-6)),
  )
  expect model.named_by(solution.play) == has_play
}

type Case = all_taut | some_slack | some_play | driven_fold | unresisted_fold

fn compare(truss: Truss) -> Case {
  model = Model(truss)
  size = model.unknowns.size
  motions = free_motions(model, truss)
  is_free = List.filled_by(size, column => motions.can_vary(model.unit(column)))
  match solve(truss) {
    :stands(solution) => {
      expect not is_free.has(true)
      compare_solution(model, truss, solution)
      if not solution.play.is_empty() { return :some_play }
      if solution.slack_ties.is_empty() { :all_taut } else { :some_slack }
    }
    :mechanism(mechanism) => {
      is_named = model.named_by(mechanism.joints)
      expect is_named.has(true)
      can_slacken = List
        .filled_by(truss.members.size, member => member)
        .filter(member => motions.can_vary(model.stretch_rows[member]))
      expect mechanism.slack_ties.all(tie => can_slacken.has(tie))
      if not motions.can_vary(model.loads) {
        expect is_named == is_free and mechanism.slack_ties == can_slacken
        return :unresisted_fold
      }

      // A collapse could drag along a part that its own load holds taut, which isn't named. So
      // here, all that's named has to be free, and the rest has to be held by its own loads alone.
      var rest = copy model
      for column in 0..size {
        if not is_named[column] { continue }
        expect is_free[column]
        rest.loads[column] = 0
      }

      left = free_motions(rest, truss)
      expect every column in 0..size { is_named[column] or not left.can_vary(model.unit(column)) }
      :driven_fold
    }
  }
}

// The second search is seldom needed, so this tries it by itself. Returns whether any tie slackens.
fn compare_slackening(truss: Truss) -> Bool {
  model = Model(truss)
  motions = free_motions(model, truss)
  can_slacken = truss.ties().filter(tie => motions.can_vary(model.stretch_rows[tie]))
  loads = truss.joints.map(joint => joint.load)
  motion = Frame(truss).slackening_motion(truss.ties(), loads) else {
    expect can_slacken.is_empty()
    return false
  }

  expect moves_freely(truss, [motion])
  expect truss.ties().filter(tie => slackens(motion, truss.members[tie])) == can_slacken
  not can_slacken.is_empty()
}

test "the search by shape slackens just the ties that the model can" {
  set_time_limit(120s)
  seeds = List.filled_by(1000, seed => seed)
  expect 100 <= seeds.count(seed => compare_slackening(small_truss(seed))) <= 900
  expect 100 <= seeds.count(seed => compare_slackening(larger_truss(seed))) <= 900
}

test "matches the model" (seed: u32) { _ = compare(small_truss(seed)) }

test "matches the model on many trusses of each kind" {
  set_time_limit(120s)
  cases = List.filled_by(2000, seed => compare(small_truss(seed)))
  for case in Case.all {
    // Play is rare among so few joints.
    expect cases.count(found => found == case) >= if case == :some_play { 10 } else { 100 }
  }
}

test "matches the model on a larger truss" (seed: u32) {
  set_time_limit(120s)
  _ = compare(larger_truss(seed))
}

test "matches the model on many larger trusses of each kind" {
  set_time_limit(120s)
  cases = List.filled_by(1000, seed => compare(larger_truss(seed)))
  for case in Case.all { expect cases.count(found => found == case) >= 25 }
}

// Without one of its ties this is a mechanism, though floats leave it a pivot of over 1e-9.
expect compare(larger_truss(3868614001)) == :some_slack

// Scales the loads to just either side of the limit on turning. Returns whether there's play.
fn compare_turning(truss: Truss) -> Bool {
  :stands(solution) = solve(truss) else return false
  if solution.play.is_empty() { return false }
  furthest = furthest_turn(Model(truss), truss)
  for turn in [0.04999, 0.05001] {
    var scaled = copy truss
    for edit joint in scaled.joints { joint.load = joint.load.scale(turn / furthest) }
    expect check_truss(scaled) is :solved(findings)
      and (findings.verdict is :moves_too_far(_)) == (turn > 0.05)
  }

  true
}

test "a truss moves too far just when it does at some end of its play" (seed: u32) {
  set_time_limit(120s)
  _ = compare_turning(stayed_posts(seed))
  _ = compare_turning(larger_truss(seed))
}

test "many trusses move too far just when they do at some end of their play" {
  set_time_limit(120s)
  seeds = List.filled_by(500, seed => seed)
  expect seeds.count(seed => compare_turning(stayed_posts(seed))) >= 100
  expect seeds.count(seed => compare_turning(larger_truss(seed))) >= 10
}

// Scales the loads to just either side of where the check of steadiness changes its answer, with
// members that are too strong to fail. The model has to agree on both sides. Returns whether that
// limit comes before the one on turning, and so decides the verdict.
fn compare_steadiness(truss: Truss) -> Bool {
  :stands(solution) = solve(truss) else return false
  (model, forces) = (Model(truss), solution.response.forces)
  var steady = 1e-12, unsteady = 1e6
  if is_steady(truss, times(forces, unsteady)) {
    expect springs.may_pass(model, truss, times(forces, unsteady))
    return false
  }

  while unsteady > 1.00001 * steady {
    middle = (steady * unsteady).sqrt()
    if is_steady(truss, times(forces, middle)) { steady = middle } else { unsteady = middle }
  }

  expect springs.may_pass(model, truss, times(forces, 0.9999 * steady))
  expect not springs.is_steady(model, truss, times(forces, 1.0001 * unsteady))

  var decides = true
  for (scale, verdict) in [
    (0.9999 * steady, Verdict.holds),
    (1.0001 * unsteady, Verdict.unsteady),
  ] {
    var scaled = copy truss
    for edit joint in scaled.joints { joint.load = joint.load.scale(scale) }
    for edit member in scaled.members {
      member.section.material.yield_stress = 1e30
      member.section.inertia = 1e30
    }

    :solved(findings) = check_truss(scaled) else panic("scaling the loads frees nothing")
    expect is_steady(scaled, findings.solution.response.forces) == (verdict == :holds)
    if findings.verdict is :moves_too_far(_) {
      decides = false
    } else {
      expect findings.verdict == verdict
    }
  }

  decides
}

fn times(forces: [F64], scale: F64) -> List<F64> { forces.map(force => scale * force) }

test "a truss that's otherwise sound holds just when it's steady" (seed: u32) {
  set_time_limit(120s)
  _ = compare_steadiness(small_truss(seed))
  _ = compare_steadiness(larger_truss(seed))
  _ = compare_steadiness(stayed_posts(seed))
  _ = compare_steadiness(uneven_shed(seed))
}

test "many trusses that are otherwise sound hold just when they're steady" {
  set_time_limit(120s)
  seeds = List.filled_by(1500, seed => seed)  // Most of these are stocky, and turn too far first.
  expect seeds.count(seed => compare_steadiness(small_truss(seed))) >= 25
  expect seeds.count(seed => compare_steadiness(larger_truss(seed))) >= 25
  expect seeds.count(seed => compare_steadiness(stayed_posts(seed))) >= 25
}

test "sheds with any number of idle ties, up to ten and past it, get the model's verdict" {
  set_time_limit(120s)
  idle_counts = List.filled_by(1000, uneven_shed).filter_map(shed => {
    :stands(solution) = solve(shed) else return none
    if compare_steadiness(shed) { shed.idle_ties(solution.response.forces).size } else { none }
  })

  for count in 1..=11 { expect idle_counts.count(found => found == count) >= 3 }
}

// If anything is exactly free once the truss is flawed, it has to be refused. Returns whether it
// is.
fn compare_flawed(drawn: Truss, seed: Int) -> Bool {
  Flawed { truss, kinked } = flawed(drawn, seed)
  model = Model(truss, units_per_meter: 1e8)
  var motions = free_motions(model, truss)
  named = named_joints(truss)
  if named.is_empty() {
    expect not can_move(model, motions)
    return false
  }

  // A flaw can't free a truss that stood firm without it.
  expect can_move(model, free_motions(Model(drawn), drawn))

  // A joint has to be named if it can move without disturbing a load or a kinked member.
  for at, (joint, _) in model.unknowns {
    is_by_kink = truss.members.any(member => {
      ends = [member.from, member.to]
      ends.has(joint) and ends.any(end => kinked.has(end))
    })

    if is_by_kink or model.loads[at] != 0 { motions.hold(model.unit(at)) }
  }

  for at, is_named in model.named_by(named) {
    expect is_named or not motions.can_vary(model.unit(at))
  }

  true
}

// Returns no joints unless the truss is refused.
fn named_joints(truss: Truss) -> List<MovingJoint> {
  outcome = solve(truss) catch _ { return [] }
  if outcome is :mechanism(mechanism) { mechanism.joints } else { [] }
}

test "a mechanism is refused, whatever slight kinks or thin members it has" (seed: u32) {
  set_time_limit(120s)
  _ = compare_flawed(tied_roof(seed), seed)
  _ = compare_flawed(small_truss(seed), seed)
  _ = compare_flawed(larger_truss(seed), seed)
}

test "many roofs are refused if they can move, whatever slight kinks or thin members they have" {
  set_time_limit(120s)
  refused = List.filled_by(3000, seed => seed).count(seed => compare_flawed(tied_roof(seed), seed))
  expect 300 <= refused <= 2700
}

// Returns true if this unknown moves at least a ten-thousandth as far as any other.
fn moves_far(motion: [Integer], unknown: Int) -> Bool {
  motion.all(part => part.magnitude.compare(motion[unknown].mul_int(10_000).magnitude) <= 0)
}

// A refusal has to name each joint that can move far without disturbing a load, even if that moves
// the kinks too. Returns whether the roof is refused.
fn compare_kinked_roof(seed: Int) -> Bool {
  truss = kinked_roof(seed)
  model = Model(truss, units_per_meter: 1e8)
  var motions = free_motions(model, truss)
  for at, load in model.loads {
    if load != 0 { motions.hold(model.unit(at)) }
  }

  (named, edges) = (named_joints(truss), motions.edges())
  for at, is_named in model.named_by(named) {
    expect is_named or not edges.any(edge => moves_far(edge, at))
  }

  not named.is_empty()
}

test "a refusal names the joints that are free among several kinks" (seed: u32) {
  set_time_limit(120s)
  _ = compare_kinked_roof(seed)
}

test "many refusals name the joints that are free among several kinks" {
  set_time_limit(120s)
  expect 300 <= List.filled_by(3000, seed => seed).count(compare_kinked_roof) <= 2700
}

test "a refusal names a free joint in the rare roofs where one kink limits how far another moves" {
  expect compare_kinked_roof(each(1004482, 1018358, 1020972, 1077618, 2029795, 2071557, 4080621))
}
