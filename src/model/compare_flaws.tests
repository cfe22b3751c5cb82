// Compares refusals with the model, for trusses with slight kinks or absurdly thin members.
import big { Integer }
import ../solve { MovingJoint, solve }
import ../truss { Truss }
import ./generators { Flawed, flawed, kinked_roof, larger_truss, small_truss, tied_roof }
import ./motions { can_move, free_motions }
import ./unknowns { Model }

// Returns no joints unless the truss is refused.
fn named_joints(truss: Truss) -> List<MovingJoint> {
  outcome = solve(truss) catch _ { return [] }
  if outcome is :mechanism(mechanism) { mechanism.joints } else { [] }
}

// If anything is exactly free once the truss is flawed, it has to be refused. Returns whether it
// is.
fn compare_flawed(drawn: Truss, seed: Int) -> Bool {
  Flawed { truss, kinked } = flawed(drawn, seed)
  model = Model(truss, units_per_meter: 1e8)
  var motions = free_motions(model, truss)
  named = named_joints(truss)
  if named.is_empty() {
    expect not can_move(model, motions)
    return false
  }

  // A flaw can't free a truss that stood firm without it.
  expect can_move(model, free_motions(Model(drawn), drawn))

  // A joint has to be named if it can move without disturbing a load or a kinked member.
  for at, (joint, _) in model.unknowns {
    is_by_kink = truss.members.any(member => {
      ends = [member.from, member.to]
      ends.has(joint) and ends.any(end => kinked.has(end))
    })

    if is_by_kink or model.loads[at] != 0 { motions.hold(model.unit(at)) }
  }

  for at, is_named in model.named_by(named) {
    expect is_named or not motions.can_vary(model.unit(at))
  }

  true
}

test "a mechanism is refused, whatever slight kinks or thin members it has" (seed: u32) {
  set_time_limit(120s)
  _ = compare_flawed(tied_roof(seed), seed)
  _ = compare_flawed(small_truss(seed), seed)
  _ = compare_flawed(larger_truss(seed), seed)
}

test "many roofs are refused if they can move, whatever slight kinks or thin members they have" {
  set_time_limit(120s)
  refused = List.filled_by(3000, seed => seed).count(seed => compare_flawed(tied_roof(seed), seed))
  expect 300 <= refused <= 2700
}

// Returns true if this unknown moves at least a ten-thousandth as far as any other.
fn moves_far(motion: [Integer], unknown: Int) -> Bool {
  motion.all(part => part.magnitude.compare(motion[unknown].mul_int(10_000).magnitude) <= 0)
}

// A refusal has to name each joint that can move far without disturbing a load, even if that moves
// the kinks too. Returns whether the roof is refused.
fn compare_kinked_roof(seed: Int) -> Bool {
  truss = kinked_roof(seed)
  model = Model(truss, units_per_meter: 1e8)
  var motions = free_motions(model, truss)
  for at, load in model.loads {
    if load != 0 { motions.hold(model.unit(at)) }
  }

  (named, edges) = (named_joints(truss), motions.edges())
  for at, is_named in model.named_by(named) {
    expect is_named or not edges.any(edge => moves_far(edge, at))
  }

  not named.is_empty()
}

test "a refusal names the joints that are free among several kinks" (seed: u32) {
  set_time_limit(120s)
  _ = compare_kinked_roof(seed)
}

test "many refusals name the joints that are free among several kinks" {
  set_time_limit(120s)
  expect 300 <= List.filled_by(3000, seed => seed).count(compare_kinked_roof) <= 2700
}

test "a refusal names a free joint in the rare roofs where one kink limits how far another moves" {
  expect compare_kinked_roof(each(1004482, 1018358, 1020972, 1077618, 2029795, 2071557, 4080621))
}
