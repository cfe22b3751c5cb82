// Words the results for the builder.
import printf
import unicode { Align }
import ./check { Findings }
import ./combined { Envelope, Refused, Solved, envelopes }
import ./idle { shown_envelopes, shown_members }
import ./results { MemberResult, Verdict }
import ./solve { Mechanism, MovingJoint, Solution }
import ./truss { Truss, Vector }

// Says that the cells are the member's own name, kind, state, force and margin, and that the row is
// marked just when its margin isn't 1 or more.
pub spec fn shows(cells: [Text], row: MemberResult) -> Bool {
  cells.size >= 4
    and cells[0] == row.member.name
    and cells[1] == row.member.kind.name
    and cells[2] == row.state.name
    and cells[3] == force_text(row.force)
    and match row.margin {
      none => cells.size == 4
      some(margin) => cells.size == (if margin.factor >= 1.0 { 6 } else { 7 })
        and cells[4] == factor_text(margin.factor)
        and cells[5] == margin.against.name
        and (margin.factor >= 1.0 or cells[6] == "OVERLOADED")
    }
}

pub fn answer(truss: Truss, findings: Findings, idle_below: F64?) -> Text {
  // It begins with the table of members, and ends with the verdict on them all, as they were found.
  claim result.starts_with(member_table(shown_members(findings.members, idle_below)))
  claim result.ends_with(conclusion(findings.members, findings.verdict))

  [
    member_table(shown_members(findings.members, idle_below)),
    movement_table(truss, findings.solution.response.movements),
    slack_notes(truss, findings.solution) + conclusion(findings.members, findings.verdict),
  ].join("\n")
}

fn slack_notes(truss: Truss, solution: Solution) -> Text {
  var notes = ""
  slack = solution.slack_ties.map(tie => truss.members[tie].name)
  if not slack.is_empty() { notes += "Slack ties, which drop out: {names(slack)}.\n" }

  loose = solution.play.map(moving => truss.joints[moving.joint].name)
  if not loose.is_empty() {
    notes += "Joints with play until a slack tie catches them: {names(loose)}. "
      + "They're shown at one end of it.\n"
  }

  notes
}

// Only the claims use this, so that a slip in the wording below doesn't change them too.
fn holds_by(factor: F64) -> Text { "HOLDS: the least margin is {factor_text(factor)}, in " }

fn conclusion(results: [MemberResult], verdict: Verdict) -> Text {
  claim result.starts_with(if verdict is :holds { "HOLDS: " } else { "FAILS: " })
  claim if verdict is :holds and weakest(results) is some((_, factor)) {
    result.starts_with(holds_by(factor))
  }

  match verdict {
    :holds => {
      (member, factor) = weakest(results) else return holds_with_no_force
      "HOLDS: {least_margin(results[member], factor)}.\n"
    }
    :unsteady =>
      "FAILS: the frame as a whole may snap through or buckle, so these figures can't be trusted.\n"
    :overloaded(members) => "FAILS: overloaded members: {names(members)}.\n"
    :moves_too_far(members) =>
      "FAILS: it moves too far for these figures to be trusted, and may be "
        + "almost a mechanism. Members that turn: {names(members)}.\n"
  }
}

const holds_with_no_force = "HOLDS: no member carries a force.\n"

fn least_margin(row: MemberResult, factor: F64) -> Text {
  "the least margin is {factor_text(factor)}, in {names([row.member.name])}"
}

// Returns the index of the first member with the least margin, and that margin.
fn weakest(results: [MemberResult]) -> (Size, F64)? {
  claim (result is none) == every row in results { row.margin is none }
  claim if result is some((member, factor)) {
    member < results.size and results[member].margin is some(own) and identical(own.factor, factor)
  }

  // No member has less.
  claim every row in results {
    if row.margin is some(margin) { result is some((_, factor)) and not margin.factor < factor }
  }

  var margins = List<(Size, F64)>()
  for member, row in results {
    invariant every at in 0..member {
      if results[at].margin is some(margin) {
        any pair in margins { identical(pair.1, margin.factor) }
      }
    }

    if row.margin is some(margin) { margins.push((member, margin.factor)) }
  }

  margins.min_by(pair => pair.1)
}

fn names(list: [Text]) -> Text { printf.replace_control_chars(list.join(", ")) }

fn member_table(results: [MemberResult]) -> Text {
  // The claim on `answer` names this function, so it would hold whatever this returned. This one
  // ties it to the rows that are proved. The proofs stop there, since format_table has no claims.
  claim result == unicode.format_table(member_rows(results), member_alignments)

  unicode.format_table(member_rows(results), member_alignments)
}

const member_heading: List<Text> = ["member", "kind", "state", "force kN", "margin", "against"]
const member_alignments: List<Align> = [:left, :left, :left, :right, :right, :left]

fn member_rows(results: [MemberResult]) -> List<List<Text>> {
  // Below the heading, there's one row for each member, in order, and no other.
  claim result.size == results.size + 1
  claim every index, row in results { shows(result[index + 1], row) }

  [member_heading] + results.map(member_row)
}

fn member_row(row: MemberResult) -> List<Text> {
  claim shows(result, row)

  with_overload_mark(result_cells(row), row)
}

// Returns the cells that go under `member_heading`. An idle member has none for a margin.
fn result_cells(row: MemberResult) -> List<Text> {
  var cells: List<Text> = [
    row.member.name,
    row.member.kind.name,
    row.state.name,
    force_text(row.force),
  ]
  if row.margin is some(margin) {
    cells.append([factor_text(margin.factor), margin.against.name])
  }

  cells
}

// The mark has no heading, and ends the row.
fn with_overload_mark(take cells: List<Text>, row: MemberResult) -> List<Text> {
  if row.is_overloaded() { cells.push("OVERLOADED") }
  cells
}

// Rounds down, so that a margin never looks better than it is. Dropping digits from a longer form
// keeps a float that's a hair under 2.5 from reading as 2.49.
fn factor_text(factor: F64) -> Text {
  if factor > 999.0 { return ">999" }

  // Even the longer form would round 0.9999999999 up, and show an overloaded member at 1.00.
  if 0.99 < factor < 1.0 { return "0.99" }
  digits = factor.to_fixed(9)
  digits[..digits.size - 7]
}

// The state says which way a force acts, so it has no sign.
fn force_text(force: F64) -> Text {
  if 0.0 < force.abs() < 0.0005 { "<0.001" } else { force.abs().to_fixed(3) }
}

fn movement_table(truss: Truss, movements: [Vector]) -> Text {
  var rows: List<List<Text>> = [["joint", "right mm", "up mm"]]
  for index, joint in truss.joints {
    rows.push([joint.name, in_millimeters(movements[index].x), in_millimeters(movements[index].y)])
  }

  unicode.format_table(rows, [:left, :right, :right])
}

fn in_millimeters(meters: F64) -> Text { signed_text(meters * 1000.0) }

fn signed_text(number: F64) -> Text {
  text = number.to_fixed(3)
  if text == "-0.000" { "0.000" } else { text }
}

const refused = "REFUSED: this is a mechanism. It can move without stretching a member.\n\n"

pub fn refusal(truss: Truss, mechanism: Mechanism) -> Text {
  claim result.starts_with(refused)
    and result[refused.size..].starts_with(joint_table(truss, mechanism.joints))

  var text = refused + joint_table(truss, mechanism.joints)
  slack = mechanism.slack_ties.map(tie => truss.members[tie].name)
  if not slack.is_empty() {
    text += "\nTies that go slack as it moves: {names(slack)}.\n"
  }

  text
}

fn joint_table(truss: Truss, joints: [MovingJoint]) -> Text {
  // This ties the claim on `refusal` to the rows that are proved, as in `member_table`.
  claim result == unicode.format_table(joint_rows(truss, joints), [])

  unicode.format_table(joint_rows(truss, joints), [])
}

fn joint_rows(truss: Truss, joints: [MovingJoint]) -> List<List<Text>> {
  // Below the heading, there's one row for each joint that moves, with its name.
  claim result.size == joints.size + 1
  claim every index, moving in joints {
    result[index + 1].size == 2 and result[index + 1][0] == truss.joints[moving.joint].name
  }

  var rows: List<List<Text>> = [["joint", "free to move"]]
  for moving in joints {
    rows.push([truss.joints[moving.joint].name, directions(moving)])
  }

  rows
}

fn directions(moving: MovingJoint) -> Str {
  if not moving.in_y {
    "sideways"
  } else if not moving.in_x {
    "vertically"
  } else {
    "sideways and vertically"
  }
}

pub fn combined_answer(truss: Truss, solved: [Solved], idle_below: F64?) -> Text {
  // It begins with the table of members, and ends with the verdict on them all, as they were found.
  claim result.starts_with(envelope_table(shown_envelopes(solved, envelopes(solved), idle_below)))
  claim result.ends_with(combined_conclusion(solved, envelopes(solved)))

  members = envelopes(solved)
  [
    envelope_table(shown_envelopes(solved, members, idle_below)),
    support_table(truss, solved),
    solved.map(one => summary(truss, one)).join(""),
    combined_conclusion(solved, members),
  ].join("\n")
}

fn envelope_table(members: [Envelope]) -> Text {
  // This ties the claim on `combined_answer` to the rows that are proved, as in `member_table`.
  claim result == unicode.format_table(envelope_rows(members), envelope_alignments)

  unicode.format_table(envelope_rows(members), envelope_alignments)
}

const envelope_heading: List<Text> = member_heading + ["under", "most pull", "most push"]
const envelope_alignments: List<Align> = member_alignments + [:left, :right, :right]

// Says that the cells are those that show the member's worst result, with the combination and the
// largest forces after the sixth, unless it has no margin.
pub spec fn shows_envelope(cells: [Text], member: Envelope) -> Bool {
  if member.worst.margin is none { return shows(cells, member.worst) }
  cells.size >= 9
    and shows(cells[..6] + cells[9..], member.worst)
    and cells[6] == member.under
    and cells[7] == force_text(member.most_pull)
    and cells[8] == force_text(member.most_push)
}

fn envelope_rows(members: [Envelope]) -> List<List<Text>> {
  // Below the heading, there's one row for each member, in order, and no other.
  claim result.size == members.size + 1
  claim every index, member in members { shows_envelope(result[index + 1], member) }

  [envelope_heading] + members.map(envelope_row)
}

fn envelope_row(member: Envelope) -> List<Text> {
  claim shows_envelope(result, member)

  var cells = result_cells(member.worst)
  if member.worst.margin is not none {
    cells.append([member.under, force_text(member.most_pull), force_text(member.most_push)])
  }

  with_overload_mark(cells, member.worst)
}

fn support_table(truss: Truss, solved: [Solved]) -> Text {
  var rows: List<List<Text>> = [["support", "under", "right kN", "up kN"]]
  for index, joint in truss.joints {
    if joint.support == :unsupported { continue }
    for one in solved {
      force = one.reactions[index]
      rows.push([joint.name, one.name, signed_text(force.x), signed_text(force.y)])
    }
  }

  unicode.format_table(rows, [:left, :left, :right, :right])
}

fn summary(truss: Truss, solved: Solved) -> Text {
  findings = solved.findings
  lines = furthest_movement(truss, findings.solution.response.movements)
    + slack_notes(truss, findings.solution)
    + conclusion(findings.members, findings.verdict)
  heading_for(solved.name) + lines.lines().map(line => "  {line}\n").join("")
}

fn heading_for(combination: Text) -> Text { "Under {names([combination])}:\n" }

fn furthest_movement(truss: Truss, movements: [Vector]) -> Text {
  joint = movements.find_max_by(movement => movement.length()) else panic("a truss has joints")
  distance = in_millimeters(movements[joint].length())
  "It moves most at {names([truss.joints[joint].name])}, by {distance} mm.\n"
}

fn combined_conclusion(solved: [Solved], members: [Envelope]) -> Text {
  claim result.starts_with(
    if solved.all(one => one.findings.verdict is :holds) { "HOLDS: " } else { "FAILS: " }
  )

  claim if solved.all(one => one.findings.verdict is :holds)
      and weakest(members.map(one => one.worst)) is some((_, factor)) {
    result.starts_with(holds_by(factor))
  }

  failing: List<Text> =
    solved.filter_map(one => if one.findings.verdict is :holds { none } else { one.name })
  if not failing.is_empty() { return "FAILS: under {names(failing)}.\n" }

  (member, factor) = weakest(members.map(one => one.worst)) else return holds_with_no_force
  Envelope { worst, under, .. } = members[member]
  "HOLDS: {least_margin(worst, factor)}, under {names([under])}.\n"
}

pub fn combined_refusal(truss: Truss, refusals: [Refused]) -> Text {
  refusals.map(one => heading_for(one.name) + refusal(truss, one.mechanism)).join("\n")
}
