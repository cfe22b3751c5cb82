// The whole check of a truss, with the promises that its results keep.
import ./balance { is_sound }
import ./bracing { is_braced }
import ./folding { moves_freely }
import ./results { MemberResult, Verdict, has_true_margin, keeps_direction, withstands }
import ./solve { Mechanism, Solution, names_what_moves, solve }
import ./steadiness { is_steady }
import ./truss { Truss }

pub data Findings { members: List<MemberResult>, solution: Solution, verdict: Verdict }

// A refusal has nowhere to hold a force.
pub type Checked = solved(Findings) | refused(Mechanism)

pub fn check_truss(truss: Truss) -> Checked {
  claim if succeeds and result is :solved(findings) {
    // Every member appears exactly once, with a force that has passed the check against statics.
    findings.members.size == truss.members.size
      and is_sound(truss, findings.solution.response)
      and every index, row in findings.members {
        identical(row.member, truss.members[index])
          and identical(row.force, findings.solution.response.forces[index])
      }
  }

  // A truss only gets forces once it has passed the check that nothing in it can move freely.
  claim if succeeds and result is :solved(findings) {
    is_braced(truss, findings.solution.response.forces, findings.solution.bracing)
  }

  // A truss is only refused for motions that have passed their check, and their joints are named.
  claim if succeeds and result is :refused(mechanism) {
    moves_freely(truss, mechanism.motions)
      and names_what_moves(truss, mechanism.joints, mechanism.motions)
  }

  // A member's state is the sign of its force.
  claim if succeeds and result is :solved(findings) {
    every row in findings.members {
      (row.state == :pulling) == (row.force > 0.0) and (row.state == :pushing) == (row.force < 0.0)
    }
  }

  // A tie is never reported as pushing.
  claim if succeeds and result is :solved(findings) {
    every row in findings.members { row.member.kind != :tie or row.state != :pushing }
  }

  // Each margin comes from the member's own force, section and length.
  claim if succeeds and result is :solved(findings) {
    every row in findings.members { has_true_margin(row) }
  }

  // A member that would yield or buckle is never passed as safe.
  claim if succeeds and result is :solved(findings) and findings.verdict is :holds {
    every row in findings.members { withstands(row) }
  }

  // A truss holds, or fails only as unsteady, just when no member turns too far, and every margin
  // is a number of 1 or more.
  claim if succeeds and result is :solved(findings) {
    (findings.verdict is :holds | :unsteady) == every row in findings.members {
      keeps_direction(row.member, findings.solution.response.movements)
        and if row.margin is some(margin) { margin.factor >= 1.0 } else { row.state == :idle }
    }
  }

  // Which of those two it is depends on the check of steadiness, under the forces that are
  // reported.
  claim if succeeds and result is :solved(findings) and findings.verdict is :holds | :unsteady {
    (findings.verdict is :holds) == is_steady(truss, findings.solution.response.forces)
  }

  match solve(truss) {
    :mechanism(mechanism) => :refused(mechanism)
    :stands(solution) => {
      members = results.member_results(truss, solution.response.forces)
      steady = is_steady(truss, solution.response.forces)
      verdict = results.verdict(truss, members, solution.response.movements, steady)
      :solved(Findings { members, solution, verdict })
    }
  }
}
