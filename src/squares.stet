// Decides whether a sum of squares is above zero for every motion, where each is the square of a
// gauge's reading. Some are subtracted, and a few are one-way, and only count if the reading is
// positive.
//
// Give each one-way gauge some slack, which is added to its reading and can't be negative. Then it
// can count both ways, since the slack that makes the sum least just cancels a negative reading.
// Each choice of slacks has one motion that makes the sum least, so only the slacks have to be
// searched, however many columns there are.
import math
import ./band { Factor, Gauge, add, read }

// There may be up to n one-way gauges. The time doubles with each.
pub data Squares<n> {
  column_count: Size,
  added: List<Gauge>,
  one_way: List<Gauge>,
  subtracted: List<Gauge>,
} where one_way.size <= n

// A choice of slacks, with its motion. Its sum is the squares in `added` less those in
// `subtracted`. They're kept apart, so that a slight resistance isn't rounded away beside a firm
// one. Each array has a number for each one-way gauge, and then zeros.
data Trial<n> { slacks: [F64; n], added: [F64; n], subtracted: [F64; n] }

pub fn Squares.is_always_positive(self) -> Bool {
  without_slack = Factor(@column_count, @added + @one_way, 0.0)
      .less(Factor(@column_count, @subtracted, 0.0))
    else return false
  @one_way.is_empty() or not can_fall(@unit_trials(without_slack))
}

// Returns a trial for each one-way gauge, in which it has a slack of 1, and the others have none.
fn Squares.unit_trials(self, without_slack: Factor) -> List<Trial<n>> {
  motions = @one_way.map(gauge => {
    var forces = List.filled(@column_count, 0.0)
    add(edit forces, gauge, -1.0)
    without_slack.solve(forces)
  })

  // A factor keeps the sum of squares of any mix of the motions, in one number for each motion.
  count = motions.size
  var added = Factor(count, [], 0.0), subtracted = Factor(count, [], 0.0)
  for gauge in @added { added.add_row(0, readings(gauge, motions)) }
  for gauge in @subtracted { subtracted.add_row(0, readings(gauge, motions)) }
  for at, gauge in @one_way {
    var with_slack = readings(gauge, motions)
    with_slack[at] += 1.0
    added.add_row(0, with_slack)
  }

  List.filled_by(count, at => {
    var trial = Trial<n> { slacks: [0.0; n], added: [0.0; n], subtracted: [0.0; n] }
    trial.slacks[at] = 1.0
    for row in 0..=at {
      trial.added[row] = added.entry(row, at)
      trial.subtracted[row] = subtracted.entry(row, at)
    }

    trial
  })
}

fn readings(gauge: Gauge, motions: [List<F64>]) -> List<F64> {
  motions.map(motion => read(gauge, motion))
}

// Returns true if some mix of the trials has no negative slack, and a sum that isn't above zero.
//
// Take such a mix with as few slacks as can be. Without any one of them, the rest give a sum above
// zero whatever their signs. So eliminating them in order finds it, with only the last pivot at or
// below zero. This tries every set of slacks in that way.
fn can_fall<n>(trials: [Trial<n>]) -> Bool {
  for at, trial in trials {
    sum = trial.dot(trial)
    if sum > 0.0 {
      rest = trials[at + 1..].map(other => other.less(trial, trial.dot(other) / sum))
      if can_fall(rest) { return true }
    } else if not trial.slacks.any(slack => slack < 0.0) {
      return true
    }
  }

  false
}

fn Trial.dot(self, other: Trial<n>) -> F64 {
  math.dot(@added, other.added) - math.dot(@subtracted, other.subtracted)
}

fn Trial.less(take self, other: Trial<n>, share: F64) -> Trial<n> {
  for at in 0..n {
    @slacks[at] -= share * other.slacks[at]
    @added[at] -= share * other.added[at]
    @subtracted[at] -= share * other.subtracted[at]
  }

  self
}
