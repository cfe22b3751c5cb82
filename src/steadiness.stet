// Decides whether the frame as a whole keeps its shape, or may snap through or buckle.
//
// A member that's pushing drives its ends further out of line once they shift, and one that's
// pulling draws them back. The members' stiffness has to outweigh that in every movement.
import ./frame { Frame }
import ./squares { most_one_way }
import ./truss { Truss }

// The frame has to be steady under this many times its forces.
const force_factor = 10.0

pub fn is_steady(truss: Truss, forces: [F64]) -> Bool {
  var along = truss.members.map(member => member.stiffness())
  across = List.filled_by(
    truss.members.size,
    index => force_factor * forces[index] / truss.members[index].span.length(),
  )

  // An idle tie only resists a movement that stretches it.
  idle_ties = truss.idle_ties(forces)
  if idle_ties.size <= most_one_way {
    return Frame(truss).resists_every_motion(along, across, one_way: idle_ties)
  }

  // Counting them at half, both ways, gives the mean of the sums for a movement and its opposite.
  // So this can miss a frame that isn't steady, but it never fails one that is.
  for tie in idle_ties { along[tie] /= 2.0 }
  Frame(truss).resists_every_motion(along, across, one_way: [])
}
