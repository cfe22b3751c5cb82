// Counts members with next to no force as idle. This only changes how a report shows them, since it
// comes after the truss is solved and judged.
import ./results { MemberResult }

// A thin member can fail under a small force, and an idle row would pass it as safe.
fn counts_as_idle(row: MemberResult, idle_below: F64?) -> Bool {
  idle_below is some(limit) and row.force.abs() < limit and not row.is_overloaded()
}

pub fn shown_members(rows: [MemberResult], idle_below: F64?) -> List<MemberResult> {
  rows.map(row => {
    if counts_as_idle(row, idle_below) {
      MemberResult { ..row, state: :idle, margin: none }
    } else {
      row
    }
  })
}
