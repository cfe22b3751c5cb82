// Compares the solver's forces, movements, slack ties, play and refusals with the models.
import ../folding { moves_freely, slackens }
import ../frame { Frame }
import ../solve { Solution, solve }
import ../truss { Truss }
import ./generators { larger_truss, small_truss }
import ./motions { free_motions }
import ./rests { all_rests }
import ./unknowns { Model }

fn compare_solution(model: Model, truss: Truss, solution: Solution) {
  rests = all_rests(model, truss)
  expect not rests.is_empty()
  for index, force in solution.response.forces {
    expect force.is_near(rests[0].forces[index], 1e-6)
    expect (force == 0.0) == (rests[0].forces[index].abs() < 1e-9)
  }

  // The rests are the ends of any play, so the solution has to be at one of them.
  movements =
    model.unknowns.map(((joint, axis)) => solution.response.movements[joint].component(axis))
  expect rests.first_where(rest => every at, movement in movements {
    movement.is_near(rest.movements[at], 1e-6)
  }) is some(same) and solution.slack_ties == same.slack_ties

  has_play = List.filled_by(
    model.unknowns.size,
    at => rests.any(rest => not rest.movements[at].is_near(movements[at], 1e-6)),
  )
  expect model.named_by(solution.play) == has_play
}

type Case = all_taut | some_slack | some_play | driven_fold | unresisted_fold

fn compare(truss: Truss) -> Case {
  model = Model(truss)
  size = model.unknowns.size
  motions = free_motions(model, truss)
  is_free = List.filled_by(size, column => motions.can_vary(model.unit(column)))
  match solve(truss) {
    :stands(solution) => {
      expect not is_free.has(true)
      compare_solution(model, truss, solution)
      if not solution.play.is_empty() { return :some_play }
      if solution.slack_ties.is_empty() { :all_taut } else { :some_slack }
    }
    :mechanism(mechanism) => {
      is_named = model.named_by(mechanism.joints)
      expect is_named.has(true)
      can_slacken = List
        .filled_by(truss.members.size, member => member)
        .filter(member => motions.can_vary(model.stretch_rows[member]))
      expect mechanism.slack_ties.all(tie => can_slacken.has(tie))
      if not motions.can_vary(model.loads) {
        expect is_named == is_free and mechanism.slack_ties == can_slacken
        return :unresisted_fold
      }

      // A collapse could drag along a part that its own load holds taut, which isn't named. So
      // here, all that's named has to be free, and the rest has to be held by its own loads alone.
      var rest = copy model
      for column in 0..size {
        if not is_named[column] { continue }
        expect is_free[column]
        rest.loads[column] = 0
      }

      left = free_motions(rest, truss)
      expect every column in 0..size { is_named[column] or not left.can_vary(model.unit(column)) }
      :driven_fold
    }
  }
}

test "matches the model" (seed: u32) { _ = compare(small_truss(seed)) }

test "matches the model on many trusses of each kind" {
  set_time_limit(120s)
  cases = List.filled_by(2000, seed => compare(small_truss(seed)))
  for case in Case.all {
    // Play is rare among so few joints.
    expect cases.count(found => found == case) >= if case == :some_play { 10 } else { 100 }
  }
}

test "matches the model on a larger truss" (seed: u32) {
  set_time_limit(120s)
  _ = compare(larger_truss(seed))
}

test "matches the model on many larger trusses of each kind" {
  set_time_limit(120s)
  cases = List.filled_by(1000, seed => compare(larger_truss(seed)))
  for case in Case.all { expect cases.count(found => found == case) >= 25 }
}

// Without one of its ties this is a mechanism, though floats leave it a pivot of over 1e-9.
expect compare(larger_truss(3868614001)) == :some_slack

// The search by shape is seldom needed, so this tries it by itself. Returns whether any tie
// slackens.
fn compare_slackening(truss: Truss) -> Bool {
  model = Model(truss)
  motions = free_motions(model, truss)
  can_slacken = truss.ties().filter(tie => motions.can_vary(model.stretch_rows[tie]))
  loads = truss.joints.map(joint => joint.load)
  motion = Frame(truss).slackening_motion(truss.ties(), loads) else {
    expect can_slacken.is_empty()
    return false
  }

  expect moves_freely(truss, [motion])
  expect truss.ties().filter(tie => slackens(motion, truss.members[tie])) == can_slacken
  not can_slacken.is_empty()
}

test "the search by shape slackens just the ties that the model can" {
  set_time_limit(120s)
  seeds = List.filled_by(1000, seed => seed)
  expect 100 <= seeds.count(seed => compare_slackening(small_truss(seed))) <= 900
  expect 100 <= seeds.count(seed => compare_slackening(larger_truss(seed))) <= 900
}
