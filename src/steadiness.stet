// Decides whether the frame as a whole keeps its shape, or may snap through or buckle.
//
// A member that's pushing drives its ends further out of line once they shift, and one that's
// pulling draws them back. The members' stiffness has to outweigh that. So in every movement, this
// has to add up to more than zero over the members:
//
//     E*A/L * stretch² + 10 * force/L * shift²
//
// An idle tie's stretch only counts if it's positive, unless there are too many idle ties.
import ./frame { Frame }
import ./squares { Squares }
import ./truss { Truss }

// The frame has to be steady under this many times its forces.
const force_factor = 10.0

// The time doubles with each idle tie that counts one way.
const most_idle_ties = 10

pub fn is_steady(truss: Truss, forces: [F64]) -> Bool {
  // The stiffness with which each member resists any change in its length, and only a stretch.
  var both_ways = truss.members.map(member => member.stiffness())
  var one_way = truss.members.map(_ => 0.0)
  idle_ties = truss.idle_ties(forces)
  for tie in idle_ties {
    if idle_ties.size <= most_idle_ties {
      one_way[tie] = both_ways[tie]
      both_ways[tie] = 0.0
    } else {
      // Counting them at half, both ways, gives the mean of the sums for a movement and its
      // opposite. So this can miss a frame that isn't steady, but it never fails one that is.
      both_ways[tie] /= 2.0
    }
  }

  // This is negative for a member that pushes, so its square is subtracted.
  across = List.filled_by(
    truss.members.size,
    index => force_factor * forces[index] / truss.members[index].span.length(),
  )

  frame = Frame(truss)
  Squares<most_idle_ties> {
    column_count: frame.freedoms.size,
    added: frame.stretch_gauges(member => both_ways[member].sqrt())
      + frame.shift_gauges(member => max(across[member], 0.0).sqrt()),
    one_way: frame.stretch_gauges(member => one_way[member].sqrt()),
    subtracted: frame.shift_gauges(member => max(-across[member], 0.0).sqrt()),
  }.is_always_positive()
}
