// The parts that both reports are made of: a member's cells, the notes, the verdict and the
// numbers.
import printf
import unicode { Align }
import ./results { MemberResult, Verdict }
import ./solve { Solution }
import ./truss { Truss }

pub const member_heading: List<Text> = ["member", "kind", "state", "force kN", "margin", "against"]
pub const member_alignments: List<Align> = [:left, :left, :left, :right, :right, :left]

// Says that the cells are the member's own name, kind, state, force and margin, and that the row is
// marked just when its margin isn't 1 or more.
pub spec fn shows(cells: [Text], row: MemberResult) -> Bool {
  cells.size >= 4
    and cells[0] == row.member.name
    and cells[1] == row.member.kind.name
    and cells[2] == row.state.name
    and cells[3] == force_text(row.force)
    and match row.margin {
      none => cells.size == 4
      some(margin) => cells.size == (if margin.factor >= 1.0 { 6 } else { 7 })
        and cells[4] == factor_text(margin.factor)
        and cells[5] == margin.against.name
        and (margin.factor >= 1.0 or cells[6] == "OVERLOADED")
    }
}

// Returns the cells that go under `member_heading`. An idle member has none for a margin.
pub fn result_cells(row: MemberResult) -> List<Text> {
  var cells: List<Text> = [
    row.member.name,
    row.member.kind.name,
    row.state.name,
    force_text(row.force),
  ]
  if row.margin is some(margin) {
    cells.append([factor_text(margin.factor), margin.against.name])
  }

  cells
}

// The mark has no heading, and ends the row.
pub fn with_overload_mark(take cells: List<Text>, row: MemberResult) -> List<Text> {
  if row.is_overloaded() { cells.push("OVERLOADED") }
  cells
}

pub fn slack_notes(truss: Truss, solution: Solution) -> Text {
  var notes = ""
  slack = solution.slack_ties.map(tie => truss.members[tie].name)
  if not slack.is_empty() { notes += "Slack ties, which drop out: {names(slack)}.\n" }

  loose = solution.play.map(moving => truss.joints[moving.joint].name)
  if not loose.is_empty() {
    notes += "Joints with play until a slack tie catches them: {names(loose)}. "
      + "They're shown at one end of it.\n"
  }

  notes
}

// Only the claims use this, so that a slip in the wording below doesn't change them too.
pub fn holds_by(factor: F64) -> Text { "HOLDS: the least margin is {factor_text(factor)}, in " }

pub fn conclusion(results: [MemberResult], verdict: Verdict) -> Text {
  claim result.starts_with(if verdict is :holds { "HOLDS: " } else { "FAILS: " })
  claim if verdict is :holds and weakest(results) is some((_, factor)) {
    result.starts_with(holds_by(factor))
  }

  match verdict {
    :holds => {
      (member, factor) = weakest(results) else return holds_with_no_force
      "HOLDS: {least_margin(results[member], factor)}.\n"
    }
    :unsteady =>
      "FAILS: the frame as a whole may snap through or buckle, so these figures can't be trusted.\n"
    :overloaded(members) => "FAILS: overloaded members: {names(members)}.\n"
    :moves_too_far(members) =>
      "FAILS: it moves too far for these figures to be trusted, and may be "
        + "almost a mechanism. Members that turn: {names(members)}.\n"
  }
}

pub const holds_with_no_force = "HOLDS: no member carries a force.\n"

pub fn least_margin(row: MemberResult, factor: F64) -> Text {
  "the least margin is {factor_text(factor)}, in {names([row.member.name])}"
}

// Returns the index of the first member with the least margin, and that margin.
pub fn weakest(results: [MemberResult]) -> (Size, F64)? {
  claim (result is none) == every row in results { row.margin is none }
  claim if result is some((member, factor)) {
    member < results.size and results[member].margin is some(own) and identical(own.factor, factor)
  }

  // No member has less.
  claim every row in results {
    if row.margin is some(margin) { result is some((_, factor)) and not margin.factor < factor }
  }

  var margins = List<(Size, F64)>()
  for member, row in results {
    invariant every at in 0..member {
      if results[at].margin is some(margin) {
        any pair in margins { identical(pair.1, margin.factor) }
      }
    }

    if row.margin is some(margin) { margins.push((member, margin.factor)) }
  }

  margins.min_by(pair => pair.1)
}

pub fn names(list: [Text]) -> Text { printf.replace_control_chars(list.join(", ")) }

// Rounds down, so that a margin never looks better than it is. Dropping digits from a longer form
// keeps a float that's a hair under 2.5 from reading as 2.49.
fn factor_text(factor: F64) -> Text {
  if factor > 999.0 { return ">999" }

  // Even the longer form would round 0.9999999999 up, and show an overloaded member at 1.00.
  if 0.99 < factor < 1.0 { return "0.99" }
  digits = factor.to_fixed(9)
  digits[..digits.size - 7]
}

// The state says which way a force acts, so it has no sign.
pub fn force_text(force: F64) -> Text {
  if 0.0 < force.abs() < 0.0005 { "<0.001" } else { force.abs().to_fixed(3) }
}

pub fn in_millimeters(meters: F64) -> Text { signed_text(meters * 1000.0) }

pub fn signed_text(number: F64) -> Text {
  text = number.to_fixed(3)
  if text == "-0.000" { "0.000" } else { text }
}
