// Decides whether a truss stands, and finds its forces if it does.
import ./balance { is_sound }
import ./frame { Frame, Imprecise, least_motion }
import ./ties { Role }
import ./truss { Response, Truss, Vector }

pub data MovingJoint { joint: Size, in_x: Bool, in_y: Bool }

// `slack_ties` are the ties that give way as it moves.
pub data Mechanism { joints: List<MovingJoint>, slack_ties: List<Size> }

// The joints with `play` can shift a little, until a slack tie catches them.
pub data Solution { response: Response, slack_ties: List<Size>, play: List<MovingJoint> }

pub type Outcome = stands(Solution) | mechanism(Mechanism)

pub fn solve(truss: Truss) -> Outcome {
  claim if succeeds and result is :stands(solution) { is_sound(truss, solution.response) }

  roles = truss.members.map(member => if member.kind == :tie { Role.engaged } else { Role.bar })
  settled = ties.settle(Frame(truss), roles, truss.joints.map(joint => joint.load))
  unresisted = settled.unresisted_folds()
  motions = settled.folds + unresisted.folds
  if not motions.is_empty() {
    return :mechanism(Mechanism {
      joints: moving_joints(truss, motions),
      slack_ties: unresisted.folded_ties(),
    })
  }

  if not is_sound(truss, settled.response) { fail Imprecise {} }
  :stands(Solution {
    response: settled.response,
    slack_ties: settled.slack_ties(),
    play: moving_joints(truss, settled.play()),
  })
}

fn moving_joints(truss: Truss, motions: [List<Vector>]) -> List<MovingJoint> {
  var moving = List<MovingJoint>()
  for joint in 0..truss.joints.size {
    in_x = motions.any(motion => motion[joint].x.abs() > least_motion)
    in_y = motions.any(motion => motion[joint].y.abs() > least_motion)
    if in_x or in_y { moving.push(MovingJoint { joint, in_x, in_y }) }
  }

  moving
}
