// Checks a truss under each of its combinations, and finds the worst for each member.
import ./balance { reactions }
import ./check { Findings, check_truss }
import ./loads { Design }
import ./results { MemberResult }
import ./solve { Mechanism }
import ./truss { Vector }

// Each is named for its combination. There's a reaction for every joint.
pub data Solved { name: Text, findings: Findings, reactions: List<Vector> }
pub data Refused { name: Text, mechanism: Mechanism }

// If the truss is refused under any combination, there's nowhere to hold a force.
pub type Combined = solved(List<Solved>) | refused(List<Refused>)

// The combinations that floats can't solve.
pub data Unsolved { names: List<Text> }

pub fn check_combinations(design: Design) -> Combined {
  var solved = List<Solved>(), refused = List<Refused>(), unsolved = List<Text>()
  for combination in design.combinations {
    name = combination.name
    truss = design.under(combination)
    checked = check_truss(truss) catch _ {
      unsolved.push(name)
      continue
    }

    match take checked {
      :refused(mechanism) => refused.push(Refused { name, mechanism })
      :solved(findings) => solved.push(Solved {
        name,
        reactions: reactions(truss, findings.solution.response.forces),
        findings,
      })
    }
  }

  if not refused.is_empty() { return :refused(refused) }
  if not unsolved.is_empty() { fail Unsolved { names: unsolved } }
  :solved(solved)
}

// `worst` is the member's result under the combination that gives it the least margin. Neither of
// the largest forces is negative.
pub data Envelope { worst: MemberResult, under: Text, most_pull: F64, most_push: F64 }

// Returns one for each member.
pub fn envelopes(solved: [Solved]) -> List<Envelope> {
  require not solved.is_empty()

  List.filled_by(solved[0].findings.members.size, member => envelope(solved, member))
}

fn envelope(solved: [Solved], member: Size) -> Envelope {
  var worst = 0, most_pull = 0.0, most_push = 0.0
  for at, one in solved {
    row = one.findings.members[member]
    if has_less_margin(row, solved[worst].findings.members[member]) { worst = at }
    if row.force > most_pull { most_pull = row.force }
    if -row.force > most_push { most_push = -row.force }
  }

  Envelope {
    worst: solved[worst].findings.members[member],
    under: solved[worst].name,
    most_pull,
    most_push,
  }
}

// Any margin is less than an idle member's. One that isn't a number is the least of all, since it
// counts as an overload.
fn has_less_margin(row: MemberResult, other: MemberResult) -> Bool {
  margin = row.margin else return false
  other_margin = other.margin else return true
  not (margin.factor >= other_margin.factor or other_margin.factor.is_nan())
}
