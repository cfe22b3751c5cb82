// What a member's force means for it.
import ./truss { Member, Truss }

pub type State = pulling | pushing | idle

pub data MemberResult { member: Member, force: F64, state: State }

pub fn member_results(truss: Truss, forces: [F64]) -> List<MemberResult> {
  require forces.size == truss.members.size

  List.filled_by(forces.size, index => assess(truss.members[index], forces[index]))
}

fn assess(member: Member, force: F64) -> MemberResult {
  state: State = if force > 0.0 { :pulling } else if force < 0.0 { :pushing } else { :idle }
  MemberResult { member, force, state }
}
