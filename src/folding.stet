// Checks the movements behind a refusal. It works from the truss alone, and shares nothing with the
// solver's matrices.
import ./balance { keeps_supports }
import ./truss { Member, Truss, Vector }

// The members' stretches may come to this share of a motion's size, each taken as a root sum of
// squares. It's a few times what the solver counts as free, so that rounding can't split the two.
const stretch_share = 1e-7

// In a motion whose largest part is 1, a slack tie only catches a stretch of more than this.
const tie_give = 1e-6

// A tie that's shortened by less than this may have kept its length, but for rounding.
const least_shortening = 1e-8

// As a share of all the loads.
const work_share = 1e-6

// Returns true if the truss can make each of these motions in turn, and there's at least one.
pub fn moves_freely(truss: Truss, motions: [List<Vector>]) -> Bool {
  var folding = Folding(truss)
  for motion in motions {
    if not folding.follow(truss, motion) { return false }
  }

  not motions.is_empty()
}

// Leaves out the motions that the truss can't make.
pub fn free_motions(truss: Truss, motions: [List<Vector>]) -> List<List<Vector>> {
  var folding = Folding(truss)
  motions.filter(motion => folding.follow(truss, motion))
}

// Returns true if the loads drive any of the motions that the truss can make.
pub fn collapses(truss: Truss, motions: [List<Vector>]) -> Bool {
  var folding = Folding(truss)
  motions.any(motion => folding.follow(truss, motion) and folding.is_driven)
}

pub fn slackens(motion: [Vector], tie: Member) -> Bool {
  tie.direction().dot(motion[tie.to] - motion[tie.from]) < -least_shortening
}

// What the motions so far have done. A tie that they've slackened can't stop a little of the next
// motion, and nor can the loads once they've driven one.
type Folding { directions: List<Vector>, is_slack: List<Bool>, is_driven: Bool = false }

fn Folding.new(truss: Truss) -> Folding {
  Folding {
    directions: truss.members.map(member => member.direction()),
    is_slack: truss.members.map(_ => false),
  }
}

// Makes the motion if it's free, and returns whether it is.
fn Folding.follow(edit self, truss: Truss, motion: [Vector]) -> Bool {
  if not keeps_supports(truss, motion) { return false }
  var largest = 0.0, size_squared = 0.0
  for part in motion {
    largest = max(largest, max(part.x.abs(), part.y.abs()))
    size_squared += part.length_squared()
  }

  if largest != 1.0 { return false }

  var squares = 0.0, shortens_tie = false, slackened = List<Size>()
  for index, member in truss.members {
    stretch = @directions[index].dot(motion[member.to] - motion[member.from])
    if member.kind == :bar {
      squares += stretch * stretch
    } else if not @is_slack[index] {
      excess = max(stretch - tie_give, 0.0)
      squares += excess * excess
      shortens_tie = shortens_tie or stretch < -tie_give
      if stretch < -least_shortening { slackened.push(index) }
    }
  }

  if not squares.sqrt() <= stretch_share * size_squared.sqrt() { return false }

  // The loads can't resist a motion that could as well go the other way.
  (work, noise) = work_of_loads(truss, motion)
  if shortens_tie and not @is_driven and not work >= -noise { return false }

  @is_driven = @is_driven or work.abs() > noise
  for tie in slackened { @is_slack[tie] = true }
  true
}

// Returns the work that the loads do in the motion, and how much of it could be rounding error.
fn work_of_loads(truss: Truss, motion: [Vector]) -> (F64, F64) {
  var work = 0.0, all_loads = 0.0
  for index, joint in truss.joints {
    work += joint.load.dot(motion[index])
    if not joint.support.holds_x { all_loads += joint.load.x.abs() }
    if not joint.support.holds_y { all_loads += joint.load.y.abs() }
  }

  (work, work_share * all_loads)
}
