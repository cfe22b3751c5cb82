// Checks a truss under each of its combinations, and finds the worst for each member.
import ./balance { reactions }
import ./check { Findings, check_truss }
import ./loads { Combination, Design }
import ./results { MemberResult }
import ./solve { Mechanism }
import ./truss { Vector }

// Each is named for its combination. There's a reaction for every joint.
pub data Solved { name: Text, findings: Findings, reactions: List<Vector> }
pub data Refused { name: Text, mechanism: Mechanism }

// If the truss is refused under any combination, there's nowhere to hold a force.
pub type Combined = solved(List<Solved>) | refused(List<Refused>)

// The combinations that floats can't solve.
pub data Unsolved { names: List<Text> }

type Attempt = solved(Solved) | refused(Refused) | unsolved

pub fn check_combinations(design: Design) -> Combined {
  // There are only forces if every combination is solved, and each then has its own.
  claim if succeeds and result is :solved(all) {
    all.size == design.combinations.size and every at, one in all {
      attempt(design, design.combinations[at]) is :solved(own) and identical(one, own)
    }
  }

  // If the truss folds under a combination, it's refused, whatever happens under the others.
  claim every combination in design.combinations {
    if attempt(design, combination) is :refused(own) {
      succeeds and result is :refused(all) and any one in all { identical(one, own) }
    }
  }

  // It's refused for nothing else.
  claim if succeeds and result is :refused(all) {
    not all.is_empty() and every one in all {
      any combination in design.combinations {
        attempt(design, combination) is :refused(own) and identical(one, own)
      }
    }
  }

  var solved = List<Solved>(), refused = List<Refused>(), unsolved = List<Text>()
  for done, combination in design.combinations {
    invariant solved.size + refused.size + unsolved.size == done
    invariant if solved.size == done {
      every at, one in solved {
        attempt(design, design.combinations[at]) is :solved(own) and identical(one, own)
      }
    }

    invariant every at in 0..done {
      if attempt(design, design.combinations[at]) is :refused(own) {
        any one in refused { identical(one, own) }
      }
    }

    invariant every one in refused {
      any other in design.combinations {
        attempt(design, other) is :refused(own) and identical(one, own)
      }
    }

    match attempt(design, combination) {
      :solved(one) => solved.push(one)
      :refused(one) => refused.push(one)
      :unsolved => unsolved.push(combination.name)
    }
  }

  if not refused.is_empty() { return :refused(refused) }
  if not unsolved.is_empty() { fail Unsolved { names: unsolved } }
  :solved(solved)
}

fn attempt(design: Design, combination: Combination) -> Attempt {
  // The result is just what the check finds for a truss with the combination's loads.
  claim before check_truss(checked) { identical(checked, design.under(combination)) }
  claim check_truss called
  claim every check_truss(_) returned checked {
    match checked {
      :solved(findings) => result is :solved(one)
        and one.name == combination.name
        and identical(one.findings, findings)
      :refused(mechanism) => result is :refused(one)
        and one.name == combination.name
        and identical(one.mechanism, mechanism)
    }
  }

  claim if not check_truss returned _ { result is :unsolved }

  name = combination.name
  truss = design.under(combination)
  checked = check_truss(truss) catch _ { return :unsolved }
  match take checked {
    :refused(mechanism) => :refused(Refused { name, mechanism })
    :solved(findings) => :solved(Solved {
      name,
      reactions: reactions(truss, findings.solution.response.forces),
      findings,
    })
  }
}

// `worst` is the member's result under the combination that gives it the least margin. Neither of
// the largest forces is negative.
pub data Envelope { worst: MemberResult, under: Text, most_pull: F64, most_push: F64 }

// Says that the row is the member's own under the combination that's named.
pub spec fn is_from(solved: [Solved], member: Int, found: Envelope) -> Bool {
  any one in solved {
    one.name == found.under
      and 0 <= member < one.findings.members.size
      and identical(found.worst, one.findings.members[member])
  }
}

// Says that this result of the member has no less margin, and no larger force.
pub spec fn covers(found: Envelope, row: MemberResult) -> Bool {
  not row.force > found.most_pull
    and not -row.force > found.most_push
    and if row.margin is some(margin) {
      found.worst.margin is some(least) and not margin.factor < least.factor
    }
}

pub fn envelopes(solved: [Solved]) -> List<Envelope> {
  require not solved.is_empty()

  // Every member appears once, in order, with the least margin that any combination gives it.
  claim result.size == solved[0].findings.members.size
  claim every member, found in result {
    is_from(solved, member, found) and every one in solved {
      member < one.findings.members.size and covers(found, one.findings.members[member])
    }
  }

  claim every found in result { found.most_pull >= 0.0 and found.most_push >= 0.0 }

  // An overload under one combination is never hidden by another.
  claim every member, found in result {
    found.worst.is_overloaded() or every one in solved {
      member < one.findings.members.size and not one.findings.members[member].is_overloaded()
    }
  }

  List.filled_by(solved[0].findings.members.size, member => envelope(solved, member))
}

fn envelope(solved: [Solved], member: Size) -> Envelope {
  var worst = 0, most_pull = 0.0, most_push = 0.0
  for at, one in solved {
    row = one.findings.members[member]
    if has_less_margin(row, solved[worst].findings.members[member]) { worst = at }
    if row.force > most_pull { most_pull = row.force }
    if -row.force > most_push { most_push = -row.force }
  }

  Envelope {
    worst: solved[worst].findings.members[member],
    under: solved[worst].name,
    most_pull,
    most_push,
  }
}

// Any margin is less than an idle member's. One that isn't a number is the least of all, since it
// counts as an overload.
fn has_less_margin(row: MemberResult, other: MemberResult) -> Bool {
  margin = row.margin else return false
  other_margin = other.margin else return true
  not (margin.factor >= other_margin.factor or other_margin.factor.is_nan())
}
