// Words the results for the builder.
import printf
import unicode
import ./check { Findings }
import ./results { MemberResult, Verdict }
import ./solve { Mechanism, MovingJoint, Solution }
import ./truss { Truss, Vector }

pub fn answer(truss: Truss, findings: Findings) -> Text {
  [
    member_table(findings.members),
    movement_table(truss, findings.solution.response.movements),
    slack_notes(truss, findings.solution) + conclusion(findings.members, findings.verdict),
  ].join("\n")
}

fn slack_notes(truss: Truss, solution: Solution) -> Text {
  var notes = ""
  slack = solution.slack_ties.map(tie => truss.members[tie].name)
  if not slack.is_empty() { notes += "Slack ties, which drop out: {names(slack)}.\n" }

  loose = solution.play.map(moving => truss.joints[moving.joint].name)
  if not loose.is_empty() {
    notes += "Joints with play until a slack tie catches them: {names(loose)}. "
      + "They're shown at one end of it.\n"
  }

  notes
}

fn conclusion(results: [MemberResult], verdict: Verdict) -> Text {
  match verdict {
    :holds => "HOLDS: {least_margin(results)}.\n"
    :overloaded(members) => "FAILS: overloaded members: {names(members)}.\n"
    :moves_too_far(members) =>
      "FAILS: it moves too far for these figures to be trusted, and may be "
        + "almost a mechanism. Members that turn: {names(members)}.\n"
  }
}

fn least_margin(results: [MemberResult]) -> Text {
  margins = results.filter_map(row => row.margin.map(margin => (margin.factor, row.member.name)))
  (factor, name) = margins.min_by(pair => pair.0) else return "no member carries a force"
  "the least margin is {factor_text(factor)}, in {names([name])}"
}

fn names(list: [Text]) -> Text { printf.replace_control_chars(list.join(", ")) }

fn member_table(results: [MemberResult]) -> Text {
  heading: List<Text> = ["member", "kind", "state", "force kN", "margin", "against"]
  unicode.format_table([heading] + results.map(member_row), [:left, :left, :left, :right, :right])
}

fn member_row(row: MemberResult) -> List<Text> {
  claim result.size >= 3 and result[0] == row.member.name and result[2] == row.state.name

  var cells: List<Text> = [
    row.member.name,
    row.member.kind.name,
    row.state.name,
    force_text(row.force),
  ]
  if row.margin is some(margin) {
    cells.append([factor_text(margin.factor), margin.against.name])
  }

  if row.is_overloaded() { cells.push("OVERLOADED") }
  cells
}

// Rounds down, so that a margin never looks better than it is. Dropping digits from a longer form
// keeps a float that's a hair under 2.5 from reading as 2.49.
fn factor_text(factor: F64) -> Text {
  if factor > 999.0 { return ">999" }
  if 0.99 < factor < 1.0 { return "0.99" }
  digits = factor.to_fixed(9)
  digits[..digits.size - 7]
}

// The state says which way a force acts, so it has no sign.
fn force_text(force: F64) -> Text {
  if 0.0 < force.abs() < 0.0005 { "<0.001" } else { force.abs().to_fixed(3) }
}

fn movement_table(truss: Truss, movements: [Vector]) -> Text {
  var rows: List<List<Text>> = [["joint", "right mm", "up mm"]]
  for index, joint in truss.joints {
    rows.push([joint.name, in_millimeters(movements[index].x), in_millimeters(movements[index].y)])
  }

  unicode.format_table(rows, [:left, :right, :right])
}

fn in_millimeters(meters: F64) -> Text {
  text = (meters * 1000.0).to_fixed(3)
  if text == "-0.000" { "0.000" } else { text }
}

pub fn refusal(truss: Truss, mechanism: Mechanism) -> Text {
  var rows: List<List<Text>> = [["joint", "free to move"]]
  for moving in mechanism.joints {
    rows.push([truss.joints[moving.joint].name, directions(moving)])
  }

  var text = "REFUSED: this is a mechanism. It can move without stretching a member.\n\n"
    + unicode.format_table(rows, [])
  slack = mechanism.slack_ties.map(tie => truss.members[tie].name)
  if not slack.is_empty() {
    text += "\nTies that go slack as it moves: {names(slack)}.\n"
  }

  text
}

fn directions(moving: MovingJoint) -> Str {
  if not moving.in_y {
    "sideways"
  } else if not moving.in_x {
    "vertically"
  } else {
    "sideways and vertically"
  }
}
