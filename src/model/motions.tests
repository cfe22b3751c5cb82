// A slow model of what can move, in exact arithmetic.
import big { Integer }
import ../truss { Truss }
import ./unknowns { Model }

// Returns a times x less b times y, divided by any factor that all of its numbers share.
fn combine(a: Integer, x: [Integer], b: Integer, y: [Integer]) -> List<Integer> {
  sums = List.filled_by(x.size, at => a.mul(x[at]).sub(b.mul(y[at])))
  var common = Integer.from_int(0)
  for sum in sums {
    common = Integer.from_sign_and_magnitude(false, common.magnitude.gcd(sum.magnitude))
  }

  sums.map(sum => sum.div_rem_truncated(common)?.quotient else sum)
}

fn dot(row: [Int], motion: [Integer]) -> Integer {
  var total = Integer.from_int(0)
  for at, weight in row {
    if weight != 0 { total = total.add(motion[at].mul_int(weight)) }
  }

  total
}

// Says that the sum of each weight times its unknown is at most 0. `sources` has a bit for each of
// the original limits that it was made from.
data Limit { weights: List<Integer>, sources: u64 }

// Decides exactly whether the limits let the last unknown be other than 0, by Fourier-Motzkin
// elimination. Chernikov's rule drops the limits that others imply.
fn last_can_vary(rows: [List<Integer>]) -> Bool {
  var limits = List.filled_by(rows.size, at => Limit { weights: rows[at], sources: u64(1) << at })
  last = rows[0].size - 1
  for column in 0..last {
    var next = Set.of(limits.filter(limit => limit.weights[column].is_zero()))
    for above in limits.filter(limit => limit.weights[column].sign() > 0) {
      for below in limits.filter(limit => limit.weights[column].sign() < 0) {
        sources = above.sources | below.sources
        if sources.count_ones() > column + 2 { continue }
        weights =
          combine(above.weights[column], below.weights, below.weights[column], above.weights)
        if weights.any(weight => not weight.is_zero()) { next.add(Limit { weights, sources }) }
      }
    }

    limits = next.keys()
  }

  limits.all(limit => limit.weights[last].sign() >= 0)
    or limits.all(limit => limit.weights[last].sign() <= 0)
}

// The mixes of the motions in `basis` that take none of the `limits` above 0. A limit has a weight
// for each unknown.
pub data Motions { basis: List<List<Integer>>, limits: List<List<Int>> }

// A free motion changes no bar's length, stretches no tie, and isn't resisted by the loads.
pub fn free_motions(model: Model, truss: Truss) -> Motions {
  var motions = Motions {
    basis: List.filled_by(
      model.unknowns.size,
      at => model.unit(at).map(part => Integer.from_int(part)),
    ),
    limits: [model.loads.map(load => -load)],
  }

  for index, member in truss.members {
    if member.kind == :bar {
      motions.hold(model.stretch_rows[index])
    } else {
      motions.limits.push(model.stretch_rows[index])
    }
  }

  motions
}

// Keeps the motions in which this weighted sum of the unknowns is 0.
pub fn Motions.hold(edit self, row: [Int]) {
  at = @basis.find_where(motion => not dot(row, motion).is_zero()) else return
  pivot = @basis.remove(at)
  for edit motion in @basis {
    part = dot(row, motion)
    if not part.is_zero() { motion = combine(dot(row, pivot), motion, part, pivot) }
  }
}

// Returns true if some motion makes this weighted sum of the unknowns other than 0.
pub fn Motions.can_vary(self, row: [Int]) -> Bool {
  if @basis.all(motion => dot(row, motion).is_zero()) { return false }

  // One more unknown, at the end, is set equal to the sum.
  weights = @basis.map(motion => dot(row, motion)) + [Integer.from_int(-1)]
  limits = @limits.map(limit => @basis.map(motion => dot(limit, motion)) + [Integer.from_int(0)])
  last_can_vary(limits + [weights, weights.map(weight => weight.neg())])
}

pub fn can_move(model: Model, motions: Motions) -> Bool {
  any at in 0..model.unknowns.size { motions.can_vary(model.unit(at)) }
}

// Returns motions that all the others are mixes of. It tries holding each choice of the limits
// at 0.
pub fn Motions.edges(self) -> List<List<Integer>> {
  var choices: List<Motions> = [self]
  for limit in @limits {
    var held = choices.filter(choice => choice.basis.size > 1)
    for edit choice in held { choice.hold(limit) }
    choices += held
  }

  candidates = Set.of(choices.flat_map(choice => choice.basis)).keys()
  (candidates + candidates.map(motion => motion.map(part => part.neg()))).filter(
    motion => @limits.all(limit => dot(limit, motion).sign() <= 0)
  )
}
