// Decides whether a truss stands, and finds its forces if it does.
import ./balance { is_sound }
import ./bracing { Bracing, is_braced, probe }
import ./folding { collapses, free_motions, moves_freely, slackens }
import ./frame { Frame, Imprecise, least_motion }
import ./play { end_past_limit }
import ./ties { Role }
import ./truss { Response, Truss, Vector }

pub data MovingJoint { joint: Size, in_x: Bool, in_y: Bool }

// `slack_ties` are the ties that give way as it moves. Each motion has a movement for every joint.
pub data Mechanism {
  joints: List<MovingJoint>,
  slack_ties: List<Size>,
  motions: List<List<Vector>>,
}

pub spec fn moves_in_x(motions: [List<Vector>], joint: Int) -> Bool {
  any motion in motions { 0 <= joint < motion.size and motion[joint].x.abs() > 1e-6 }
}

pub spec fn moves_in_y(motions: [List<Vector>], joint: Int) -> Bool {
  any motion in motions { 0 <= joint < motion.size and motion[joint].y.abs() > 1e-6 }
}

// Says that these are just the joints that the motions move, each with its own directions.
pub spec fn names_what_moves(truss: Truss, named: [MovingJoint], motions: [List<Vector>]) -> Bool {
  is_each_right = every moving in named {
    moving.in_x == moves_in_x(motions, moving.joint)
      and moving.in_y == moves_in_y(motions, moving.joint)
      and (moving.in_x or moving.in_y)
  }

  is_none_missing = every joint in 0..truss.joints.size {
    if moves_in_x(motions, joint) or moves_in_y(motions, joint) {
      any moving in named { moving.joint == joint }
    }
  }

  is_each_right and is_none_missing
}

// The joints with `play` can shift a little, until a slack tie catches them.
pub data Solution {
  response: Response,
  slack_ties: List<Size>,
  play: List<MovingJoint>,
  bracing: Bracing,
}

pub type Outcome = stands(Solution) | mechanism(Mechanism)

pub fn solve(truss: Truss) -> Outcome {
  claim if succeeds and result is :stands(solution) {
    is_sound(truss, solution.response)
      and is_braced(truss, solution.response.forces, solution.bracing)
  }

  claim if succeeds and result is :mechanism(mechanism) {
    moves_freely(truss, mechanism.motions)
      and names_what_moves(truss, mechanism.joints, mechanism.motions)
  }

  frame = Frame(truss)
  settled = ties.settle(frame, first_roles(truss), truss.joints.map(joint => joint.load))
  unresisted = settled.unresisted_folds()
  motions = settled.folds + unresisted.folds
  if not motions.is_empty() {
    all_motions = with_hidden_folds(truss, motions, unresisted.folded_ties)
    return :mechanism(refuse(truss, all_motions, unresisted.folded_ties))
  }

  // A truss that can move too far within its play is shown there, and so it's judged there.
  loose = settled.play()
  var response = settled.response
  if end_past_limit(truss, response, loose) is some(movements) { response.movements = movements }

  if not is_sound(truss, response) { fail Imprecise {} }
  bracing = Bracing {
    prestress: unresisted.prestress,
    probe_forces: frame.least_forces(probe(truss)),
  }

  if not is_braced(truss, response.forces, bracing) { fail Imprecise {} }
  :stands(Solution {
    slack_ties: truss.idle_ties(response.forces).filter(tie => frame.is_shortened(tie, response)),
    response,
    play: moving_joints(truss, loose),
    bracing,
  })
}

fn first_roles(truss: Truss) -> List<Role> {
  truss.members.map(member => if member.kind == :tie { Role.engaged } else { Role.bar })
}

// The search holds each fold with a support that isn't really there. That lets the loads on a
// collapsing part pull other ties taut, and hide their folds. So this takes those loads off and
// searches on, until all that's left is held by its own loads.
fn with_hidden_folds(
  truss: Truss,
  take folds: List<List<Vector>>,
  take folded_ties: List<Size>,
) -> List<List<Vector>> {
  if not collapses(truss, folds) { return folds }

  var frame = Frame(truss), roles = first_roles(truss), all_folds = List<List<Vector>>()
  var loads = truss.joints.map(joint => joint.load)
  loop {
    loads_before = copy loads
    for moving in moving_joints(truss, folds) {
      if moving.in_x { loads[moving.joint].x = 0.0 }
      if moving.in_y { loads[moving.joint].y = 0.0 }
    }

    for motion in folds { frame.hold(motion) }
    for tie in folded_ties { roles[tie] = :gone }
    all_folds.append(folds)
    if loads == loads_before { return all_folds }

    // If floats can't solve what's left, the folds so far still call for a refusal.
    settled = ties.settle(copy frame, copy roles, loads) catch Imprecise(_) { return all_folds }
    unresisted = settled.unresisted_folds() catch Imprecise(_) { return all_folds }
    folds = settled.folds + unresisted.folds
    folded_ties = unresisted.folded_ties
  }
}

fn refuse(truss: Truss, take motions: List<List<Vector>>, folded_ties: [Size]) -> Mechanism {
  // If the rest of the truss is almost a mechanism too, rounding can make a motion seem free.
  if not moves_freely(truss, motions) {
    motions = free_motions(truss, motions)
    if not moves_freely(truss, motions) { fail Imprecise {} }
  }

  Mechanism {
    joints: moving_joints(truss, motions),
    slack_ties: folded_ties.filter(
      tie => motions.any(motion => slackens(truss, motion, truss.members[tie]))
    ),
    motions,
  }
}

fn moving_joints(truss: Truss, motions: [List<Vector>]) -> List<MovingJoint> {
  claim names_what_moves(truss, result, motions)

  var moving = List<MovingJoint>()
  for joint in 0..truss.joints.size {
    in_x = motions.any(motion => motion[joint].x.abs() > least_motion)
    in_y = motions.any(motion => motion[joint].y.abs() > least_motion)
    if in_x or in_y { moving.push(MovingJoint { joint, in_x, in_y }) }
  }

  moving
}
