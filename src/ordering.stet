// Numbers the joints so that the solver's band is narrow, however the file lists them.
import ./truss { Truss }

// Returns every joint once, in breadth-first order from a far end of each connected part.
pub fn neighbors_together(truss: Truss) -> List<Size> {
  var neighbors = List.filled(truss.joints.size, List<Size>())
  for member in truss.members {
    // A pinned joint has no columns, so it doesn't couple the joints around it.
    if [member.from, member.to].any(joint => truss.joints[joint].support == :pin) { continue }
    neighbors[member.from].push(member.to)
    neighbors[member.to].push(member.from)
  }

  var placed = Set<Size>()
  for joint in 0..truss.joints.size {
    if placed.has(joint) { continue }
    reached = breadth_first(neighbors, joint)
    placed.extend(breadth_first(neighbors, reached[reached.size - 1]))
  }

  placed.keys()
}

fn breadth_first(neighbors: [List<Size>], start: Size) -> List<Size> {
  var order: List<Size> = [start], seen = Set.of(order), next = 0
  while next < order.size {
    for neighbor in neighbors[order[next]] {
      if seen.add(neighbor) { order.push(neighbor) }
    }

    next += 1
  }

  order
}
