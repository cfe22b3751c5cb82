// Counts members with next to no force as idle. This only changes their rows in a report, since it
// comes after the truss is solved and judged.
import ./combined { Envelope, Solved, envelopes }
import ./results { MemberResult }

// A thin member can fail under a small force, and an idle row would pass it as safe.
fn counts_as_idle(row: MemberResult, idle_below: F64?) -> Bool {
  idle_below is some(limit) and row.force.abs() < limit and not row.is_overloaded()
}

fn as_idle(row: MemberResult) -> MemberResult { MemberResult { ..row, state: :idle, margin: none } }

// The claims have their own rule, so that a slip in the code's doesn't change them too.
spec fn is_small_and_safe(row: MemberResult, idle_below: F64?) -> Bool {
  limit = idle_below else return false
  row.force.abs() < limit and if row.margin is some(margin) { margin.factor >= 1.0 }
}

pub fn shown_members(rows: [MemberResult], idle_below: F64?) -> List<MemberResult> {
  // Every member appears once, in order, with its own force.
  claim result.size == rows.size
  claim every index, row in rows {
    identical(result[index].member, row.member) and identical(result[index].force, row.force)
  }

  // It's either shown as idle, or just as it was found.
  claim every index, row in rows {
    if is_small_and_safe(row, idle_below) {
      result[index].state == :idle and result[index].margin is none
    } else {
      identical(result[index], row)
    }
  }

  // An overload is never hidden.
  claim every index, row in rows { result[index].is_overloaded() == row.is_overloaded() }

  rows.map(row => if counts_as_idle(row, idle_below) { as_idle(row) } else { row })
}

pub fn shown_envelopes(solved: [Solved], found: [Envelope], idle_below: F64?) -> List<Envelope> {
  require not solved.is_empty()
  proved require identical(found, envelopes(solved))

  // Every member appears once, in order. It's either shown as idle, with no less than its largest
  // force, or just as it was found.
  claim result.size == envelopes(solved).size
  claim every member, shown in result {
    if every one in solved { is_small_and_safe(one.findings.members[member], idle_below) } {
      identical(shown.worst.member, envelopes(solved)[member].worst.member)
        and shown.worst.state == :idle
        and shown.worst.margin is none
        and every one in solved {
          not one.findings.members[member].force.abs() > shown.worst.force.abs()
        }
    } else {
      identical(shown, envelopes(solved)[member])
    }
  }

  // An overload under any combination is never hidden.
  claim every member, shown in result {
    shown.worst.is_overloaded()
      or every one in solved { not one.findings.members[member].is_overloaded() }
  }

  List.filled_by(found.size, member => {
    is_idle = solved.all(one => counts_as_idle(one.findings.members[member], idle_below))
    if is_idle { as_idle_envelope(found[member]) } else { found[member] }
  })
}

// It shows its largest force, which needn't be the one that gave it the least margin.
fn as_idle_envelope(found: Envelope) -> Envelope {
  force = if found.most_push > found.most_pull { -found.most_push } else { found.most_pull }
  Envelope { ..found, worst: as_idle(MemberResult { ..found.worst, force }) }
}
