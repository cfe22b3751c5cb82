// The report on a truss under all of its combinations.
import unicode { Align }
import ./combined { Envelope, Refused, Solved, envelopes }
import ./idle { shown_envelopes }
import ./report
import ./truss { Truss, Vector }
import ./wording {
  conclusion, force_text, holds_by, holds_with_no_force, in_millimeters, least_margin,
  member_alignments, member_heading, names, result_cells, shows, signed_text, slack_notes, weakest,
  with_overload_mark,
}

pub fn combined_answer(truss: Truss, solved: [Solved], idle_below: F64?) -> Text {
  // It begins with the table of members, and ends with the verdict on them all, as they were found.
  claim result.starts_with(envelope_table(shown_envelopes(solved, envelopes(solved), idle_below)))
  claim result.ends_with(combined_conclusion(solved, envelopes(solved)))

  members = envelopes(solved)
  [
    envelope_table(shown_envelopes(solved, members, idle_below)),
    support_table(truss, solved),
    solved.map(one => summary(truss, one)).join(""),
    combined_conclusion(solved, members),
  ].join("\n")
}

fn envelope_table(members: [Envelope]) -> Text {
  // This ties the claim on `combined_answer` to the rows that are proved, as `member_table` in
  // report.stet explains.
  claim result == unicode.format_table(envelope_rows(members), envelope_alignments)

  unicode.format_table(envelope_rows(members), envelope_alignments)
}

const envelope_heading: List<Text> = member_heading + ["under", "most pull", "most push"]
const envelope_alignments: List<Align> = member_alignments + [:left, :right, :right]

// Says that the cells are those that show the member's worst result, with the combination and the
// largest forces after the sixth, unless it has no margin.
pub spec fn shows_envelope(cells: [Text], member: Envelope) -> Bool {
  if member.worst.margin is none { return shows(cells, member.worst) }
  cells.size >= 9
    and shows(cells[..6] + cells[9..], member.worst)
    and cells[6] == member.under
    and cells[7] == force_text(member.most_pull)
    and cells[8] == force_text(member.most_push)
}

fn envelope_rows(members: [Envelope]) -> List<List<Text>> {
  // Below the heading, there's one row for each member, in order, and no other.
  claim result.size == members.size + 1
  claim every index, member in members { shows_envelope(result[index + 1], member) }

  [envelope_heading] + members.map(envelope_row)
}

fn envelope_row(member: Envelope) -> List<Text> {
  claim shows_envelope(result, member)

  var cells = result_cells(member.worst)
  if member.worst.margin is not none {
    cells.append([member.under, force_text(member.most_pull), force_text(member.most_push)])
  }

  with_overload_mark(cells, member.worst)
}

fn support_table(truss: Truss, solved: [Solved]) -> Text {
  var rows: List<List<Text>> = [["support", "under", "right kN", "up kN"]]
  for index, joint in truss.joints {
    if joint.support == :unsupported { continue }
    for one in solved {
      force = one.reactions[index]
      rows.push([joint.name, one.name, signed_text(force.x), signed_text(force.y)])
    }
  }

  unicode.format_table(rows, [:left, :left, :right, :right])
}

fn summary(truss: Truss, solved: Solved) -> Text {
  findings = solved.findings
  lines = furthest_movement(truss, findings.solution.response.movements)
    + slack_notes(truss, findings.solution)
    + conclusion(findings.members, findings.verdict)
  heading_for(solved.name) + lines.lines().map(line => "  {line}\n").join("")
}

fn heading_for(combination: Text) -> Text { "Under {names([combination])}:\n" }

fn furthest_movement(truss: Truss, movements: [Vector]) -> Text {
  joint = movements.find_max_by(movement => movement.length()) else panic("a truss has joints")
  distance = in_millimeters(movements[joint].length())
  "It moves most at {names([truss.joints[joint].name])}, by {distance} mm.\n"
}

fn combined_conclusion(solved: [Solved], members: [Envelope]) -> Text {
  claim result.starts_with(
    if solved.all(one => one.findings.verdict is :holds) { "HOLDS: " } else { "FAILS: " }
  )

  claim if solved.all(one => one.findings.verdict is :holds)
      and weakest(members.map(one => one.worst)) is some((_, factor)) {
    result.starts_with(holds_by(factor))
  }

  failing: List<Text> =
    solved.filter_map(one => if one.findings.verdict is :holds { none } else { one.name })
  if not failing.is_empty() { return "FAILS: under {names(failing)}.\n" }

  (member, factor) = weakest(members.map(one => one.worst)) else return holds_with_no_force
  Envelope { worst, under, .. } = members[member]
  "HOLDS: {least_margin(worst, factor)}, under {names([under])}.\n"
}

pub fn combined_refusal(truss: Truss, refusals: [Refused]) -> Text {
  refusals.map(one => heading_for(one.name) + report.refusal(truss, one.mechanism)).join("\n")
}
