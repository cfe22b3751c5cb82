// What a member's force means for it.
import math { pi }
import ./truss { Member, Truss, Vector }

pub type State = pulling | pushing | idle

pub type FailureMode = yielding | buckling

// `factor` is the force at which the member fails, divided by the force that it carries.
pub data Margin { factor: F64, against: FailureMode }

// An idle member has no margin.
pub data MemberResult { member: Member, force: F64, state: State, margin: Margin? }

// A margin that isn't a number counts as too low.
pub fn MemberResult.is_overloaded(self) -> Bool {
  @margin is some(margin) and not margin.factor >= 1.0
}

// The claims have their own formulas, so that a slip in the code's doesn't change them too.
pub spec fn yield_load(member: Member) -> F64 {
  member.section.material.yield_stress * member.section.area
}

pub spec fn euler_load(member: Member) -> F64 {
  length = member.span.length()
  pi * pi * member.section.material.modulus * member.section.inertia / (length * length)
}

// The margin is the force that would fail the member first, divided by the one that it carries.
pub spec fn has_true_margin(row: MemberResult) -> Bool {
  margin = row.margin else return not (row.force > 0.0 or row.force < 0.0)
  yields_at = yield_load(row.member)
  buckles_at = euler_load(row.member)
  strength = if row.force < 0.0 { min(buckles_at, yields_at) } else { yields_at }
  ratio = strength / row.force.abs()
  (margin.against == :buckling) == (row.force < 0.0 and buckles_at < yields_at)
    and identical(margin.factor, if 1.0 - 1e-12 <= ratio < 1.0 { 1.0 } else { ratio })
}

// Says that the member neither yields nor buckles under its force, but for rounding.
pub spec fn withstands(row: MemberResult) -> Bool {
  row.force == 0.0
    or (yield_load(row.member) / row.force.abs() >= 1.0 - 1e-12
      and (row.force > 0.0 or euler_load(row.member) / row.force.abs() >= 1.0 - 1e-12))
}

pub type Verdict =
  | holds
  | unsteady
  | overloaded(names: List<Text>)
  | moves_too_far(names: List<Text>)

// Says that one end of the member moves across it by at most a twentieth of its length.
pub spec fn keeps_direction(member: Member, movements: [Vector]) -> Bool {
  span = member.span
  apart = movements[member.to] - movements[member.from]
  ((span.x * apart.y - span.y * apart.x) / (span.x * span.x + span.y * span.y)).abs() <= 0.05
}

pub fn verdict(
  truss: Truss,
  results: [MemberResult],
  movements: [Vector],
  is_steady: Bool,
) -> Verdict {
  claim (result is :moves_too_far(_))
    == any member in truss.members { not keeps_direction(member, movements) }
  claim if result is not :moves_too_far(_) {
    (result is :holds | :unsteady) == every row in results { not row.is_overloaded() }
  }

  claim if result is :holds | :unsteady { (result is :holds) == is_steady }

  // This comes first, because the margins mean little once the shape has changed.
  turned = truss.members.filter(member => member.turns_too_far(movements))
  if not turned.is_empty() { return :moves_too_far(turned.map(member => member.name)) }

  overloaded = results.filter(row => row.is_overloaded())
  if not overloaded.is_empty() { return :overloaded(overloaded.map(row => row.member.name)) }
  if is_steady { :holds } else { :unsteady }
}

pub fn member_results(truss: Truss, forces: [F64]) -> List<MemberResult> {
  require forces.size == truss.members.size

  // Every member appears once, in the order of the file, with its own force.
  claim result.size == truss.members.size
  claim every index, row in result {
    identical(row.member, truss.members[index]) and identical(row.force, forces[index])
  }

  claim every row in result {
    (row.state == :pulling) == (row.force > 0.0) and (row.state == :pushing) == (row.force < 0.0)
  }

  claim every row in result { (row.margin is none) == (row.state == :idle) }
  claim every row in result { has_true_margin(row) }
  claim every row in result { row.force.is_nan() or row.is_overloaded() or withstands(row) }

  List.filled_by(forces.size, index => assess(truss.members[index], forces[index]))
}

fn assess(member: Member, force: F64) -> MemberResult {
  state: State = if force > 0.0 { :pulling } else if force < 0.0 { :pushing } else { :idle }
  section = member.section
  yield_force = section.material.yield_stress * section.area

  // Euler's load, for a straight strut that's pinned at both ends.
  length = member.span.length()
  buckling_force = pi * pi * section.material.modulus * section.inertia / (length * length)

  margin: Margin? = match state {
    :idle => none
    :pulling => margin_of(yield_force, force, :yielding)
    :pushing => margin_of(
      min(buckling_force, yield_force),
      force,
      if buckling_force < yield_force { :buckling } else { :yielding },
    )
  }

  MemberResult { member, force, state, margin }
}

fn margin_of(strength: F64, force: F64, against: FailureMode) -> Margin {
  factor = strength / force.abs()

  // Rounding can leave a member that's loaded exactly to its strength a hair under 1.
  Margin { factor: if 1.0 - 1e-12 <= factor < 1.0 { 1.0 } else { factor }, against }
}
