// Compares the solver with slow models, on generated trusses.
import big { Integer }
import math
import ./check { check_truss }
import ./folding { moves_freely, slackens }
import ./frame { Frame }
import ./model/generators {
  Flawed, flawed, kinked_roof, larger_truss, small_truss, stayed_posts, tied_roof, uneven_shed,
}
import ./model/motions { Motions, can_move, free_motions }
import ./model/unknowns { Model }
import ./results { Verdict }
import ./solve { MovingJoint, Solution, solve }
import ./steadiness { is_steady }
import ./truss { Truss }

// Solves by Gauss-Jordan elimination. Each row ends with its right side.
fn eliminate(take rows: List<List<F64>>) -> List<F64> {
  for column in 0..rows.size {
    largest = rows[column..].find_max_by(row => row[column].abs()) else panic("a row is left")
    rows.swap(column, column + largest)
    pivot = rows[column].map(value => value / rows[column][column])
    rows = rows.map(row => List.filled_by(row.size, at => row[at] - row[column] * pivot[at]))
    rows[column] = pivot
  }

  rows.map(row => row[row.size - 1])
}

// A place where the truss can rest, with a movement for each unknown.
data Rest { movements: List<F64>, forces: List<F64>, slack_ties: List<Size> }

// Returns where the truss rests with these ties left out, if that leaves no tie pushing, and none
// that's left out stretched. The other members have to be rigid.
fn rest_without(model: Model, truss: Truss, left_out: [Size]) -> Rest? {
  size = model.unknowns.size
  lengths = truss.members.map(member => 100.0 * member.span.length())
  stiffnesses = List.filled_by(lengths.size, index => {
    section = truss.members[index].section
    section.material.modulus * section.area / (lengths[index] / 100.0)
  })

  var rows = model.loads.map(load => List.filled(size, 0.0) + [F64(load)])
  for index, stretch_row in model.stretch_rows {
    if left_out.has(index) { continue }
    scale = stiffnesses[index] / lengths[index].powi(2)
    for i in 0..size {
      if stretch_row[i] == 0 { continue }
      for j in 0..size { rows[i][j] += scale * F64(stretch_row[i] * stretch_row[j]) }
    }
  }

  // Elimination loses digits near a mechanism, so a second pass solves for what the first left
  // over.
  var movements = List.filled(size, 0.0), elastic = lengths.map(_ => 0.0)
  for _ in 0..2 {
    step = eliminate(rows)
    for i in 0..size { movements[i] += step[i] }
    for index, stretch_row in model.stretch_rows {
      var force = 0.0
      for i in 0..size { force += F64(stretch_row[i]) * step[i] }
      force *= stiffnesses[index] / lengths[index]
      elastic[index] += force
      if left_out.has(index) { continue }
      for i in 0..size {
        rows[i][size] -= force * F64(stretch_row[i]) / lengths[index]
      }
    }
  }

  var forces = List<F64>(), slack_ties = List<Size>()
  for index, member in truss.members {
    force = elastic[index]
    is_out = left_out.has(index)
    if member.kind == :tie and (if is_out { force > 1e-8 } else { force < -1e-8 }) { return none }
    forces.push(if is_out { 0.0 } else { force })
    if is_out and force < -1e-8 { slack_ties.push(index) }
  }

  Rest { movements, forces, slack_ties }
}

// Returns every end of the play, or the one place where the truss rests if there's none.
fn all_rests(model: Model, truss: Truss) -> List<Rest> {
  // Each choice has the ties that are left out, and the motions that the other members allow.
  var choices: List<(List<Size>, Motions)> = [([], free_motions(model, truss))]
  for index, member in truss.members {
    if member.kind == :bar { continue }
    without = choices.map(((left_out, motions)) => (left_out + [index], motions))
    for edit choice in choices { choice.1.hold(model.stretch_rows[index]) }
    choices += without
  }

  choices
    .filter(choice => choice.1.basis.is_empty())
    .filter_map(choice => rest_without(model, truss, choice.0))
}

fn compare_solution(model: Model, truss: Truss, solution: Solution) {
  rests = all_rests(model, truss)
  expect not rests.is_empty()
  for index, force in solution.response.forces {
    expect force.is_near(rests[0].forces[index], 1e-6)
    expect (force == 0.0) == (rests[0].forces[index].abs() < 1e-9)
  }

  // The rests are the ends of any play, so the solution has to be at one of them.
  movements =
    model.unknowns.map(((joint, axis)) => solution.response.movements[joint].component(axis))
  expect rests.first_where(rest => every at, movement in movements {
    movement.is_near(rest.movements[at], 1e-6)
  }) is some(same) and solution.slack_ties == same.slack_ties

  has_play = List.filled_by(
    model.unknowns.size,
    at => rests.any(rest => not rest.movements[at].is_near(movements[at], 1e-6)),
  )
  expect model.named_by(solution.play) == has_play
}

type Case = all_taut | some_slack | some_play | driven_fold | unresisted_fold

fn compare(truss: Truss) -> Case {
  model = Model(truss)
  size = model.unknowns.size
  motions = free_motions(model, truss)
  is_free = List.filled_by(size, column => motions.can_vary(model.unit(column)))
  match solve(truss) {
    :stands(solution) => {
      expect not is_free.has(true)
      compare_solution(model, truss, solution)
      if not solution.play.is_empty() { return :some_play }
      if solution.slack_ties.is_empty() { :all_taut } else { :some_slack }
    }
    :mechanism(mechanism) => {
      is_named = model.named_by(mechanism.joints)
      expect is_named.has(true)
      can_slacken = List
        .filled_by(truss.members.size, member => member)
        .filter(member => motions.can_vary(model.stretch_rows[member]))
      expect mechanism.slack_ties.all(tie => can_slacken.has(tie))
      if not motions.can_vary(model.loads) {
        expect is_named == is_free and mechanism.slack_ties == can_slacken
        return :unresisted_fold
      }

      // A collapse could drag along a part that its own load holds taut, which isn't named. So
      // here, all that's named has to be free, and the rest has to be held by its own loads alone.
      var rest = copy model
      for column in 0..size {
        if not is_named[column] { continue }
        expect is_free[column]
        rest.loads[column] = 0
      }

      left = free_motions(rest, truss)
      expect every column in 0..size { is_named[column] or not left.can_vary(model.unit(column)) }
      :driven_fold
    }
  }
}

// The second search is seldom needed, so this tries it by itself. Returns whether any tie slackens.
fn compare_slackening(truss: Truss) -> Bool {
  model = Model(truss)
  motions = free_motions(model, truss)
  can_slacken = truss.ties().filter(tie => motions.can_vary(model.stretch_rows[tie]))
  loads = truss.joints.map(joint => joint.load)
  motion = Frame(truss).slackening_motion(truss.ties(), loads) else {
    expect can_slacken.is_empty()
    return false
  }

  expect moves_freely(truss, [motion])
  expect truss.ties().filter(tie => slackens(motion, truss.members[tie])) == can_slacken
  not can_slacken.is_empty()
}

test "the search by shape slackens just the ties that the model can" {
  set_time_limit(120s)
  seeds = List.filled_by(1000, seed => seed)
  expect 100 <= seeds.count(seed => compare_slackening(small_truss(seed))) <= 900
  expect 100 <= seeds.count(seed => compare_slackening(larger_truss(seed))) <= 900
}

test "matches the model" (seed: u32) { _ = compare(small_truss(seed)) }

test "matches the model on many trusses of each kind" {
  set_time_limit(120s)
  cases = List.filled_by(2000, seed => compare(small_truss(seed)))
  for case in Case.all {
    // Play is rare among so few joints.
    expect cases.count(found => found == case) >= if case == :some_play { 10 } else { 100 }
  }
}

test "matches the model on a larger truss" (seed: u32) {
  set_time_limit(120s)
  _ = compare(larger_truss(seed))
}

test "matches the model on many larger trusses of each kind" {
  set_time_limit(120s)
  cases = List.filled_by(1000, seed => compare(larger_truss(seed)))
  for case in Case.all { expect cases.count(found => found == case) >= 25 }
}

// Without one of its ties this is a mechanism, though floats leave it a pivot of over 1e-9.
expect compare(larger_truss(3868614001)) == :some_slack

// Returns the most that any member turns, wherever the truss rests.
fn furthest_turn(model: Model, truss: Truss) -> F64 {
  var furthest = 0.0
  for rest in all_rests(model, truss) {
    for member in truss.members {
      span = member.span
      var across = 0.0
      for at, (joint, axis) in model.unknowns {
        part = rest.movements[at] * [-span.y, span.x][axis]
        if joint == member.to { across += part }
        if joint == member.from { across -= part }
      }

      furthest = max(furthest, across.abs() / span.length_squared())
    }
  }

  furthest
}

// Scales the loads to just either side of the limit on turning. Returns whether there's play.
fn compare_turning(truss: Truss) -> Bool {
  :stands(solution) = solve(truss) else return false
  if solution.play.is_empty() { return false }
  furthest = furthest_turn(Model(truss), truss)
  for turn in [0.04999, 0.05001] {
    var scaled = copy truss
    for edit joint in scaled.joints { joint.load = joint.load.scale(turn / furthest) }
    expect check_truss(scaled) is :solved(findings)
      and (findings.verdict is :moves_too_far(_)) == (turn > 0.05)
  }

  true
}

test "a truss moves too far just when it does at some end of its play" (seed: u32) {
  set_time_limit(120s)
  _ = compare_turning(stayed_posts(seed))
  _ = compare_turning(larger_truss(seed))
}

test "many trusses move too far just when they do at some end of their play" {
  set_time_limit(120s)
  seeds = List.filled_by(500, seed => seed)
  expect seeds.count(seed => compare_turning(stayed_posts(seed))) >= 100
  expect seeds.count(seed => compare_turning(larger_truss(seed))) >= 10
}

// A member's part in the sum that README.md gives for steadiness. It adds `along` times the square
// of its stretch, and `across` times the square of its shift. Each list has a weight for each
// unknown.
data Spring { stretch: List<F64>, shift: List<F64>, along: F64, across: F64, is_idle_tie: Bool }

fn Model.springs(self, truss: Truss, forces: [F64]) -> List<Spring> {
  List.filled_by(truss.members.size, index => {
    member = truss.members[index]
    span = member.span
    length = span.length()
    signs = @unknowns.map(((joint, _)) => if joint == member.to {
      1.0
    } else if joint == member.from {
      -1.0
    } else {
      0.0
    })

    axes = @unknowns.map(unknown => unknown.1)
    Spring {
      stretch: List.filled_by(axes.size, at => signs[at] * [span.x, span.y][axes[at]] / length),
      shift: List.filled_by(axes.size, at => signs[at] * [-span.y, span.x][axes[at]] / length),
      along: member.section.material.modulus * member.section.area / length,
      across: 10.0 * forces[index] / length,
      is_idle_tie: member.kind == :tie and forces[index] == 0.0,
    }
  })
}

fn sum_for(springs: [Spring], movement: [F64]) -> F64 {
  springs.sum(spring => {
    (stretch, shift) = (math.dot(spring.stretch, movement), math.dot(spring.shift, movement))
    along = if spring.is_idle_tie and stretch < 0.0 { 0.0 } else { spring.along }
    along * stretch * stretch + spring.across * shift * shift
  })
}

// Writes the sum out as a full matrix, with each idle tie counted both ways, at its own share.
fn matrix_for(springs: [Spring], size: Size, idle_shares: [F64]) -> List<List<F64>> {
  var rows = List.filled(size, List.filled(size, 0.0)), shares = idle_shares.reversed()
  for spring in springs {
    share = if spring.is_idle_tie { shares.pop() else panic("each has a share") } else { 1.0 }
    for i in 0..size {
      if spring.stretch[i] == 0.0 and spring.shift[i] == 0.0 { continue }
      for j in 0..size {
        rows[i][j] += share * spring.along * spring.stretch[i] * spring.stretch[j]
          + spring.across * spring.shift[i] * spring.shift[j]
      }
    }
  }

  rows
}

fn has_positive_pivots(take rows: List<List<F64>>) -> Bool {
  for pivot in 0..rows.size {
    if rows[pivot][pivot] <= 0.0 { return false }
    for i in pivot + 1..rows.size {
      share = rows[i][pivot] / rows[pivot][pivot]
      for j in pivot..rows.size { rows[i][j] -= share * rows[pivot][j] }
    }
  }

  true
}

// Returns the eigenvectors of a symmetric matrix, by Jacobi's rotations.
fn modes(take rows: List<List<F64>>) -> List<List<F64>> {
  size = rows.size
  var found = List.filled_by(size, i => List.filled_by(size, j => if i == j { 1.0 } else { 0.0 }))
  var has_turned = true
  while has_turned {
    has_turned = false
    for i in 0..size {
      for j in 0..i {
        if rows[i][j].abs() <= 1e-13 * (rows[i][i].abs() + rows[j][j].abs()) { continue }
        angle = (2.0 * rows[i][j] / (rows[i][i] - rows[j][j])).atan() / 2.0
        (cos, sin) = (angle.cos(), angle.sin())
        for k in 0..size {
          (rows[i][k], rows[j][k]) = turned(rows[i][k], rows[j][k], cos, sin)
          (found[i][k], found[j][k]) = turned(found[i][k], found[j][k], cos, sin)
        }

        for edit row in rows { (row[i], row[j]) = turned(row[i], row[j], cos, sin) }
        (rows[i][j], rows[j][i]) = (0.0, 0.0)
        has_turned = true
      }
    }
  }

  found
}

fn turned(a: F64, b: F64, cos: F64, sin: F64) -> (F64, F64) {
  (cos * a + sin * b, cos * b - sin * a)
}

// Returns true if the sum is above zero for every movement. Of the movements of one size, that with
// the least sum is a mode of the frame without the ties that it shortens. So this tries the modes
// for each choice of idle ties.
fn Model.is_steady(self, truss: Truss, forces: [F64]) -> Bool {
  springs = @springs(truss, forces)
  idle_count = springs.count(spring => spring.is_idle_tie)
  for choice in 0..1 << idle_count {
    rows =
      matrix_for(springs, @unknowns.size, List.filled_by(idle_count, at => F64((choice >> at) & 1)))
    if has_positive_pivots(rows) { continue }
    for mode in modes(rows) {
      if min(sum_for(springs, mode), sum_for(springs, mode.map(part => -part))) <= 0.0 {
        return false
      }
    }
  }

  true
}

// With more than ten idle ties, a frame only has to fail if it does with each at half, both ways.
fn Model.is_steady_at_half(self, truss: Truss, forces: [F64]) -> Bool {
  springs = @springs(truss, forces)
  halves = springs.filter(spring => spring.is_idle_tie).map(_ => 0.5)
  has_positive_pivots(matrix_for(springs, @unknowns.size, halves))
}

fn Model.may_pass(self, truss: Truss, forces: [F64]) -> Bool {
  if truss.idle_ties(forces).size <= 10 { return @is_steady(truss, forces) }
  @is_steady_at_half(truss, forces)
}

// Scales the loads to just either side of where the check of steadiness changes its answer, with
// members that are too strong to fail. The model has to agree on both sides. Returns whether that
// limit comes before the one on turning, and so decides the verdict.
fn compare_steadiness(truss: Truss) -> Bool {
  :stands(solution) = solve(truss) else return false
  (model, forces) = (Model(truss), solution.response.forces)
  var steady = 1e-12, unsteady = 1e6
  if is_steady(truss, times(forces, unsteady)) {
    expect model.may_pass(truss, times(forces, unsteady))
    return false
  }

  while unsteady > 1.00001 * steady {
    middle = (steady * unsteady).sqrt()
    if is_steady(truss, times(forces, middle)) { steady = middle } else { unsteady = middle }
  }

  expect model.may_pass(truss, times(forces, 0.9999 * steady))
  expect not model.is_steady(truss, times(forces, 1.0001 * unsteady))

  var decides = true
  for (scale, verdict) in [
    (0.9999 * steady, Verdict.holds),
    (1.0001 * unsteady, Verdict.unsteady),
  ] {
    var scaled = copy truss
    for edit joint in scaled.joints { joint.load = joint.load.scale(scale) }
    for edit member in scaled.members {
      member.section.material.yield_stress = 1e30
      member.section.inertia = 1e30
    }

    :solved(findings) = check_truss(scaled) else panic("scaling the loads frees nothing")
    expect is_steady(scaled, findings.solution.response.forces) == (verdict == :holds)
    if findings.verdict is :moves_too_far(_) {
      decides = false
    } else {
      expect findings.verdict == verdict
    }
  }

  decides
}

fn times(forces: [F64], scale: F64) -> List<F64> { forces.map(force => scale * force) }

test "a truss that's otherwise sound holds just when it's steady" (seed: u32) {
  set_time_limit(120s)
  _ = compare_steadiness(small_truss(seed))
  _ = compare_steadiness(larger_truss(seed))
  _ = compare_steadiness(stayed_posts(seed))
  _ = compare_steadiness(uneven_shed(seed))
}

test "many trusses that are otherwise sound hold just when they're steady" {
  set_time_limit(120s)
  seeds = List.filled_by(1500, seed => seed)  // Most of these are stocky, and turn too far first.
  expect seeds.count(seed => compare_steadiness(small_truss(seed))) >= 25
  expect seeds.count(seed => compare_steadiness(larger_truss(seed))) >= 25
  expect seeds.count(seed => compare_steadiness(stayed_posts(seed))) >= 25
}

test "sheds with any number of idle ties, up to ten and past it, get the model's verdict" {
  set_time_limit(120s)
  idle_counts = List.filled_by(1000, uneven_shed).filter_map(shed => {
    :stands(solution) = solve(shed) else return none
    if compare_steadiness(shed) { shed.idle_ties(solution.response.forces).size } else { none }
  })

  for count in 1..=11 { expect idle_counts.count(found => found == count) >= 3 }
}

// If anything is exactly free once the truss is flawed, it has to be refused. Returns whether it
// is.
fn compare_flawed(drawn: Truss, seed: Int) -> Bool {
  Flawed { truss, kinked } = flawed(drawn, seed)
  model = Model(truss, units_per_meter: 1e8)
  var motions = free_motions(model, truss)
  named = named_joints(truss)
  if named.is_empty() {
    expect not can_move(model, motions)
    return false
  }

  // A flaw can't free a truss that stood firm without it.
  expect can_move(model, free_motions(Model(drawn), drawn))

  // A joint has to be named if it can move without disturbing a load or a kinked member.
  for at, (joint, _) in model.unknowns {
    is_by_kink = truss.members.any(member => {
      ends = [member.from, member.to]
      ends.has(joint) and ends.any(end => kinked.has(end))
    })

    if is_by_kink or model.loads[at] != 0 { motions.hold(model.unit(at)) }
  }

  for at, is_named in model.named_by(named) {
    expect is_named or not motions.can_vary(model.unit(at))
  }

  true
}

// Returns no joints unless the truss is refused.
fn named_joints(truss: Truss) -> List<MovingJoint> {
  outcome = solve(truss) catch _ { return [] }
  if outcome is :mechanism(mechanism) { mechanism.joints } else { [] }
}

test "a mechanism is refused, whatever slight kinks or thin members it has" (seed: u32) {
  set_time_limit(120s)
  _ = compare_flawed(tied_roof(seed), seed)
  _ = compare_flawed(small_truss(seed), seed)
  _ = compare_flawed(larger_truss(seed), seed)
}

test "many roofs are refused if they can move, whatever slight kinks or thin members they have" {
  set_time_limit(120s)
  refused = List.filled_by(3000, seed => seed).count(seed => compare_flawed(tied_roof(seed), seed))
  expect 300 <= refused <= 2700
}

// Returns true if this unknown moves at least a ten-thousandth as far as any other.
fn moves_far(motion: [Integer], unknown: Int) -> Bool {
  motion.all(part => part.magnitude.compare(motion[unknown].mul_int(10_000).magnitude) <= 0)
}

// A refusal has to name each joint that can move far without disturbing a load, even if that moves
// the kinks too. Returns whether the roof is refused.
fn compare_kinked_roof(seed: Int) -> Bool {
  truss = kinked_roof(seed)
  model = Model(truss, units_per_meter: 1e8)
  var motions = free_motions(model, truss)
  for at, load in model.loads {
    if load != 0 { motions.hold(model.unit(at)) }
  }

  (named, edges) = (named_joints(truss), motions.edges())
  for at, is_named in model.named_by(named) {
    expect is_named or not edges.any(edge => moves_far(edge, at))
  }

  not named.is_empty()
}

test "a refusal names the joints that are free among several kinks" (seed: u32) {
  set_time_limit(120s)
  _ = compare_kinked_roof(seed)
}

test "many refusals name the joints that are free among several kinks" {
  set_time_limit(120s)
  expect 300 <= List.filled_by(3000, seed => seed).count(compare_kinked_roof) <= 2700
}

test "a refusal names a free joint in the rare roofs where one kink limits how far another moves" {
  expect compare_kinked_roof(each(1004482, 1018358, 1020972, 1077618, 2029795, 2071557, 4080621))
}
