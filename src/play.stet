// Searches a truss's play for an end at which a member turns too far.
//
// The idle ties hem the play in, and a turn is linear in the movements, so each member turns
// furthest at some corner. This walks there from corner to corner, by the simplex method.
import ./frame { Imprecise, least_motion }
import ./truss { Member, Response, Truss, Vector, largest_magnitude }

// In a motion whose largest part is 1, a smaller stretch than this is rounding error.
const rounding_stretch = 1e-13

// Each edge is a motion that slackens the tie at the same index in `taut`, and keeps the others
// there taut. Its largest part is 1.
type Corner {
  idle_ties: List<Size>,
  movements: List<Vector>,
  edges: List<List<Vector>>,
  taut: List<Size> = [],
}

// One of the two ways in which a member can turn. `across` is a unit vector.
data Turn { member: Member, across: Vector }

// Returns the movements at such an end, or none if there's no need to look past the response's own.
// The play is made of mixes of `motions`, which have to be independent.
pub fn end_past_limit(truss: Truss, response: Response, motions: [List<Vector>]) -> List<Vector>? {
  if motions.is_empty() { return none }
  if truss.members.any(member => member.turns_too_far(response.movements)) { return none }

  var corner = Corner(truss, response, motions), turns = List<Turn>()
  for member in truss.members {
    across = member.direction().perpendicular()
    turns.append([Turn { member, across }, Turn { member, across: -across }])
  }

  // Turns that start along the same edge mostly end at the same corner, so they go together.
  turns.sort_by_int(turn => corner.edge_toward(turn) else -1)
  for turn in turns {
    corner.turn_fully(truss, turn)
    if turn.member.turns_too_far(corner.movements) { return corner.movements }
  }

  none
}

fn Corner.new(truss: Truss, response: Response, motions: [List<Vector>]) -> Corner {
  idle_ties = truss.idle_ties(response.forces)
  var corner = Corner { idle_ties, movements: response.movements, edges: motions }
  for edge in 0..motions.size {
    tie = corner.follow(truss, edge)
    corner.taut.push(tie)
  }

  corner
}

// Goes to a corner where the turn is largest.
fn Corner.turn_fully(edit self, truss: Truss, turn: Turn) {
  var seen = Set<List<Size>>()
  while @edge_toward(turn) is some(edge) {
    if not seen.add(@taut) { fail Imprecise {} }  // Only rounding can bring a corner back.
    @taut[edge] = @follow(truss, edge)
  }
}

// Returns an edge that adds to the turn. Choosing by the order of the ties is Bland's rule, which
// keeps the walk from going around in circles.
fn Corner.edge_toward(self, turn: Turn) -> Size? {
  var turning = List<Size>()
  for edge, motion in @edges {
    apart = motion[turn.member.to] - motion[turn.member.from]
    if turn.across.dot(apart) > least_motion { turning.push(edge) }
  }

  turning.min_by(edge => @taut[edge])
}

// Follows the edge until a tie catches the joints, and returns that tie. The edge then leads back.
fn Corner.follow(edit self, truss: Truss, edge: Size) -> Size {
  path = @edges[edge]
  stops = @idle_ties.filter_map(idle => {
    rate = truss.members[idle].stretch(path)
    slack = max(-truss.members[idle].stretch(@movements), 0.0)
    if rate > least_motion { (slack / rate, idle) } else { none }
  })

  // If no tie catches it firmly, the truss is too near a mechanism to say where its play ends.
  (distance, tie) = stops.min_by(stop => stop.0) else fail Imprecise {}
  for joint, part in path { @movements[joint] += part.scale(distance) }

  tightening = truss.members[tie].stretch(path)
  for other, edit motion in @edges {
    stretch = truss.members[tie].stretch(motion)
    if other == edge {
      motion = path.map(part => -part)
    } else if stretch.abs() > rounding_stretch {
      for joint, part in path { motion[joint] -= part.scale(stretch / tightening) }
      size = largest_magnitude(motion.map(part => part.max_abs_component()))
      for edit part in motion { part = part.scale(1.0 / size) }
    }
  }

  tie
}
