// Compares the solver with a slow model, on small trusses whose joints lie on a grid. A grid puts
// many joints in line and leaves many ties exactly idle, which is where floats go wrong.
import random
import vectors { vec2 }
import ./solve { MovingJoint, Solution, solve }
import ./truss { Joint, Material, Member, Section, Support, Truss }

fn random_truss(seed: Int) -> Truss {
  var rng = random.new(seed), joints = List<Joint>(), members = List<Member>()
  for index, cell in rng.sample(List.filled_by(12, cell => cell), 3 + rng.below(3)) {
    var joint = Joint { name: "j{index}", at: vec2(F64(cell % 4), F64(cell / 4)) }
    if index == 0 { joint.support = :pin }
    if index == 1 or rng.chance(0.2) { joint.support = Support.all[rng.between(1, 3)] }
    if rng.chance(0.6) {
      joint.load = vec2(F64(rng.between(-1, 1)), F64(rng.between(-2, 1)))
    }

    joints.push(joint)
  }

  tie_share = rng.float()
  for to in 0..joints.size {
    for from in 0..to {
      if rng.chance(0.1) { continue }
      material = Material { modulus: F64(10.pow(rng.below(3))), yield_stress: 1.0 }
      members.push(Member {
        name: "m{members.size}",
        kind: if rng.chance(tie_share) { :tie } else { :bar },
        from,
        to,
        section: Section { material, area: 1.0, inertia: 1.0 },
      })
    }
  }

  Truss { joints, members }
}

// An unknown is a joint and an axis. Each of `spans` holds a member's length times its stretch for
// a unit of each unknown, which is a whole number.
type Model { unknowns: List<(Size, Int)>, spans: List<List<Int>>, loads: List<Int> }

fn whole(number: F64) -> Int { number.to_int() else panic("the grid has whole numbers") }

fn Model.new(truss: Truss) -> Model {
  var unknowns = List<(Size, Int)>()
  for index, joint in truss.joints {
    if joint.support is :unsupported | :roller { unknowns.push((index, 0)) }
    if joint.support is :unsupported | :wall_roller { unknowns.push((index, 1)) }
  }

  spans = truss.members.map(member => unknowns.map(((joint, axis)) => {
    along = whole((truss.joints[member.to].at - truss.joints[member.from].at).component(axis))
    if joint == member.to { along } else if joint == member.from { -along } else { 0 }
  }))

  loads = unknowns.map(((joint, axis)) => whole(truss.joints[joint].load.component(axis)))
  Model { unknowns, spans, loads }
}

// Says that the sum of each weight times its unknown is at most 0. `sources` has a bit for each of
// the original limits that it was made from.
data Limit { weights: List<Int>, sources: u64 }

// Decides exactly whether the limits let this unknown be other than 0, by Fourier-Motzkin
// elimination. Chernikov's rule drops the limits that others imply.
fn can_vary(rows: [List<Int>], kept: Int) -> Bool {
  var limits = List.filled_by(rows.size, at => Limit { weights: rows[at], sources: u64(1) << at })
  var eliminated = 0
  for column in 0..rows[0].size {
    if column == kept { continue }
    eliminated += 1
    var next = Set.of(limits.filter(limit => limit.weights[column] == 0))
    for above in limits.filter(limit => limit.weights[column] > 0) {
      for below in limits {
        sources = above.sources | below.sources
        if below.weights[column] >= 0 or sources.count_ones() > eliminated + 1 { continue }
        weights = List.filled_by(
          above.weights.size,
          at => above.weights[column] * below.weights[at]
            - below.weights[column] * above.weights[at],
        )
        var divisor = 0
        for weight in weights { divisor = divisor.gcd(weight) }
        if divisor > 0 {
          next.add(Limit { weights: weights.map(weight => weight / divisor), sources })
        }
      }
    }

    limits = next.keys()
  }

  limits.all(limit => limit.weights[kept] >= 0) or limits.all(limit => limit.weights[kept] <= 0)
}

// A free motion changes no bar's length, stretches no tie, and isn't resisted by the loads. One
// more unknown, at the end, lies between 0 and the work that the loads do.
fn Model.free_limits(self, truss: Truss) -> List<List<Int>> {
  var rows: List<List<Int>> = [@loads.map(load => -load) + [1], @loads.map(_ => 0) + [-1]]
  for index, member in truss.members {
    rows.push(@spans[index] + [0])
    if member.kind == :bar { rows.push(@spans[index].map(span => -span) + [0]) }
  }

  rows
}

// Solves by Gauss-Jordan elimination. Each row ends with its right side.
fn eliminate(take rows: List<List<F64>>) -> List<F64>? {
  for column in 0..rows.size {
    rows.swap(column, column + try rows[column..].find_max_by(row => row[column].abs()))
    if rows[column][column].abs() < 1e-9 { return none }
    pivot = rows[column].map(value => value / rows[column][column])
    rows = rows.map(row => List.filled_by(row.size, at => row[at] - row[column] * pivot[at]))
    rows[column] = pivot
  }

  rows.map(row => row[row.size - 1])
}

// A place where the truss can rest, with a movement for each unknown.
data Rest { movements: List<F64>, forces: List<F64>, slack_ties: List<Size> }

// Returns where the truss rests with these members left out, if that leaves no tie pushing, and
// none that's left out stretched.
fn Model.rest_without(self, truss: Truss, left_out: Int) -> Rest? {
  size = @unknowns.size
  lengths = truss.members.map(
    member => (truss.joints[member.to].at - truss.joints[member.from].at).length()
  )
  var rows = @loads.map(load => List.filled(size, 0.0) + [F64(load)])
  for index, member in truss.members {
    if ((left_out >> index) & 1) == 1 {
      if member.kind == :bar { return none }
      continue
    }

    scale = member.section.material.modulus / lengths[index].powi(3)
    for i in 0..size {
      for j in 0..size {
        rows[i][j] += scale * F64(@spans[index][i] * @spans[index][j])
      }
    }
  }

  movements = try eliminate(rows)
  var forces = List<F64>(), slack_ties = List<Size>()
  for index, member in truss.members {
    var force = 0.0
    for i in 0..size { force += F64(@spans[index][i]) * movements[i] }
    force *= member.section.material.modulus / lengths[index].powi(2)
    is_out = ((left_out >> index) & 1) == 1
    if member.kind == :tie and (if is_out { force > 1e-8 } else { force < -1e-8 }) { return none }
    forces.push(if is_out { 0.0 } else { force })
    if is_out and force < -1e-8 { slack_ties.push(index) }
  }

  Rest { movements, forces, slack_ties }
}

// Returns whether each unknown is among these joints' directions.
fn Model.named_by(self, joints: [MovingJoint]) -> List<Bool> {
  is_named = @unknowns.map(
    ((joint, axis)) => joints.any(named => named.joint == joint and [named.in_x, named.in_y][axis])
  )

  // No direction is named twice, or named though a support holds it.
  expect is_named.count(is_one => is_one)
    == joints.count(named => named.in_x) + joints.count(named => named.in_y)
  is_named
}

fn Model.compare_solution(self, truss: Truss, solution: Solution) {
  rests = List
    .filled_by(1 << truss.members.size, choice => choice)
    .filter_map(left_out => @rest_without(truss, left_out))
  expect not rests.is_empty()
  for index, force in solution.response.forces {
    expect force.is_near(rests[0].forces[index], 1e-6)
    expect (force == 0.0) == (rests[0].forces[index].abs() < 1e-9)
  }

  // The rests are the ends of any play, so the solution has to be at one of them.
  movements = @unknowns.map(((joint, axis)) => solution.response.movements[joint].component(axis))
  expect rests.first_where(rest => every at, movement in movements {
    movement.is_near(rest.movements[at], 1e-6)
  }) is some(same) and solution.slack_ties == same.slack_ties

  has_play = List.filled_by(
    @unknowns.size,
    at => rests.any(rest => not rest.movements[at].is_near(movements[at], 1e-6)),
  )
  expect @named_by(solution.play) == has_play
}

type Case = all_taut | some_slack | some_play | driven_fold | unresisted_fold

fn compare(truss: Truss) -> Case {
  model = Model(truss)
  size = model.unknowns.size
  limits = model.free_limits(truss)
  is_free = List.filled_by(size, column => can_vary(limits, column))
  match solve(truss) {
    :stands(solution) => {
      expect not is_free.has(true)
      model.compare_solution(truss, solution)
      if not solution.play.is_empty() { return :some_play }
      if solution.slack_ties.is_empty() { :all_taut } else { :some_slack }
    }
    :mechanism(mechanism) => {
      is_named = model.named_by(mechanism.joints)
      expect is_named.has(true)
      if not can_vary(limits, size) {
        expect is_named == is_free
        return :unresisted_fold
      }

      // A collapse could drag along a part that its own load holds taut, which isn't named. So
      // here, all that's named has to be free, and holding it has to leave nothing else free.
      var held = copy limits
      for column in 0..size {
        if not is_named[column] { continue }
        expect is_free[column]
        for sign in [1, -1] {
          held.push(List.filled_by(size + 1, at => if at == column { sign } else { 0 }))
        }
      }

      expect every column in 0..size { not can_vary(held, column) }
      :driven_fold
    }
  }
}

test "matches the model" (seed: u32) { _ = compare(random_truss(seed)) }

test "matches the model on many trusses of each kind" {
  set_time_limit(120s)
  cases = List.filled_by(2000, seed => compare(random_truss(seed)))
  for case in Case.all {
    // Play is rare among so few joints.
    expect cases.count(found => found == case) >= if case == :some_play { 10 } else { 100 }
  }
}
