// Counts members with next to no force as idle. This only changes how a report shows them, since it
// comes after the truss is solved and judged.
import ./combined { Envelope, Solved, envelopes }
import ./results { MemberResult }

// A thin member can fail under a small force, and an idle row would pass it as safe.
fn counts_as_idle(row: MemberResult, idle_below: F64?) -> Bool {
  idle_below is some(limit) and row.force.abs() < limit and not row.is_overloaded()
}

fn as_idle(row: MemberResult) -> MemberResult { MemberResult { ..row, state: :idle, margin: none } }

pub fn shown_members(rows: [MemberResult], idle_below: F64?) -> List<MemberResult> {
  rows.map(row => if counts_as_idle(row, idle_below) { as_idle(row) } else { row })
}

pub fn shown_envelopes(solved: [Solved], idle_below: F64?) -> List<Envelope> {
  require not solved.is_empty()

  var members = envelopes(solved)
  for member, edit found in members {
    if solved.all(one => counts_as_idle(one.findings.members[member], idle_below)) {
      // The largest force needn't be the one that gave the least margin.
      force = if found.most_push > found.most_pull { -found.most_push } else { found.most_pull }
      found.worst = as_idle(MemberResult { ..found.worst, force })
    }
  }

  members
}

// Returns one combination's rows, without the members that are idle under all the combinations.
pub fn counted_members(rows: [MemberResult], shown: [Envelope]) -> List<MemberResult> {
  var counted = List<MemberResult>()
  for member, row in rows {
    if shown[member].worst.state != :idle { counted.push(row) }
  }

  counted
}
