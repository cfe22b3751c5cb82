// Decides whether a truss stands, and finds its forces if it does.
import ./balance { is_sound }
import ./frame { Frame, Imprecise, least_motion }
import ./truss { Response, Truss, Vector }

pub data MovingJoint { joint: Size, in_x: Bool, in_y: Bool }

pub data Mechanism { joints: List<MovingJoint> }

pub type Outcome = stands(Response) | mechanism(Mechanism)

pub fn solve(truss: Truss) -> Outcome {
  claim if succeeds and result is :stands(response) { is_sound(truss, response) }

  var frame = Frame(truss), motions = List<List<Vector>>()

  // Each motion is held once it's found, so that the next search finds another.
  all_in_place = truss.members.map(_ => true)
  while frame.free_motion(all_in_place) is some(motion) {
    frame.hold(motion)
    motions.push(motion)
  }

  if not motions.is_empty() {
    return :mechanism(Mechanism { joints: moving_joints(truss, motions) })
  }

  response = frame.carry(all_in_place, truss.joints.map(joint => joint.load))
  if not is_sound(truss, response) { fail Imprecise {} }
  :stands(response)
}

fn moving_joints(truss: Truss, motions: [List<Vector>]) -> List<MovingJoint> {
  var moving = List<MovingJoint>()
  for joint in 0..truss.joints.size {
    in_x = motions.any(motion => motion[joint].x.abs() > least_motion)
    in_y = motions.any(motion => motion[joint].y.abs() > least_motion)
    if in_x or in_y { moving.push(MovingJoint { joint, in_x, in_y }) }
  }

  moving
}
