// The report on a truss under one set of loads.
import unicode
import ./check { Findings }
import ./idle { shown_members }
import ./results { MemberResult }
import ./solve { Mechanism, MovingJoint }
import ./truss { Truss, Vector }
import ./wording {
  conclusion, in_millimeters, member_alignments, member_heading, names, result_cells, shows,
  slack_notes, with_overload_mark,
}

pub fn answer(truss: Truss, findings: Findings, idle_below: F64?) -> Text {
  // It begins with the table of members, and ends with the verdict on them all, as they were found.
  claim result.starts_with(member_table(shown_members(findings.members, idle_below)))
  claim result.ends_with(conclusion(findings.members, findings.verdict))

  [
    member_table(shown_members(findings.members, idle_below)),
    movement_table(truss, findings.solution.response.movements),
    slack_notes(truss, findings.solution) + conclusion(findings.members, findings.verdict),
  ].join("\n")
}

fn member_table(results: [MemberResult]) -> Text {
  // The claim on `answer` names this function, so it would hold whatever this returned. This one
  // ties it to the rows that are proved. The proofs stop there, since format_table has no claims.
  claim result == unicode.format_table(member_rows(results), member_alignments)

  unicode.format_table(member_rows(results), member_alignments)
}

fn member_rows(results: [MemberResult]) -> List<List<Text>> {
  // Below the heading, there's one row for each member, in order, and no other.
  claim result.size == results.size + 1
  claim every index, row in results { shows(result[index + 1], row) }

  [member_heading] + results.map(member_row)
}

fn member_row(row: MemberResult) -> List<Text> {
  claim shows(result, row)

  with_overload_mark(result_cells(row), row)
}

fn movement_table(truss: Truss, movements: [Vector]) -> Text {
  var rows: List<List<Text>> = [["joint", "right mm", "up mm"]]
  for index, joint in truss.joints {
    rows.push([joint.name, in_millimeters(movements[index].x), in_millimeters(movements[index].y)])
  }

  unicode.format_table(rows, [:left, :right, :right])
}

const refused = "REFUSED: this is a mechanism. It can move without stretching a member.\n\n"

pub fn refusal(truss: Truss, mechanism: Mechanism) -> Text {
  claim result.starts_with(refused)
    and result[refused.size..].starts_with(joint_table(truss, mechanism.joints))

  var text = refused + joint_table(truss, mechanism.joints)
  slack = mechanism.slack_ties.map(tie => truss.members[tie].name)
  if not slack.is_empty() {
    text += "\nTies that go slack as it moves: {names(slack)}.\n"
  }

  text
}

fn joint_table(truss: Truss, joints: [MovingJoint]) -> Text {
  // This ties the claim on `refusal` to the rows that are proved, as in `member_table`.
  claim result == unicode.format_table(joint_rows(truss, joints), [])

  unicode.format_table(joint_rows(truss, joints), [])
}

fn joint_rows(truss: Truss, joints: [MovingJoint]) -> List<List<Text>> {
  // Below the heading, there's one row for each joint that moves, with its name.
  claim result.size == joints.size + 1
  claim every index, moving in joints {
    result[index + 1].size == 2 and result[index + 1][0] == truss.joints[moving.joint].name
  }

  var rows: List<List<Text>> = [["joint", "free to move"]]
  for moving in joints {
    rows.push([truss.joints[moving.joint].name, directions(moving)])
  }

  rows
}

fn directions(moving: MovingJoint) -> Str {
  if not moving.in_y {
    "sideways"
  } else if not moving.in_x {
    "vertically"
  } else {
    "sideways and vertically"
  }
}
