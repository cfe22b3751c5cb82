// Decides whether the frame as a whole keeps its shape, or may snap through or buckle.
//
// A member that's pushing drives its ends further out of line once they shift, and one that's
// pulling draws them back. The members' stiffness has to outweigh that in every movement.
import ./frame { Frame }
import ./truss { Truss }

// The frame has to be steady under this many times its forces.
const force_factor = 10.0

// An idle tie resists one way only, so it counts with this share of its stiffness.
const idle_tie_share = 0.5

pub fn is_steady(truss: Truss, forces: [F64]) -> Bool {
  var along = truss.members.map(member => truss.stiffness(member))
  for tie in truss.idle_ties(forces) { along[tie] *= idle_tie_share }
  across = List.filled_by(
    truss.members.size,
    index => force_factor * forces[index] / truss.span(truss.members[index]).length(),
  )

  Frame(truss).resists_every_motion(along, across)
}
