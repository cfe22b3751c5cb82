// Words the results for the builder.
import unicode
import ./solve { Mechanism, MovingJoint }
import ./truss { Truss }

pub fn refusal(truss: Truss, mechanism: Mechanism) -> Text {
  var rows: List<List<Text>> = [["joint", "free to move"]]
  for moving in mechanism.joints {
    rows.push([truss.joints[moving.joint].name, directions(moving)])
  }

  "REFUSED: this is a mechanism. It can move without stretching a member.\n\n"
    + unicode.format_table(rows, [])
}

fn directions(moving: MovingJoint) -> Str {
  if not moving.in_y {
    "sideways"
  } else if not moving.in_x {
    "vertically"
  } else {
    "sideways and vertically"
  }
}
