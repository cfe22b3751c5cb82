// Decides whether a truss stands, and finds its forces if it does.
//
// A truss is refused if it folds, and the searches for that come in this order:
// 1. Settling the ties finds the motions that are free from the start, or that the loads drive.
// 2. Pinching the idle ties finds those that the loads neither drive nor resist.
// 3. The search past a collapse finds those that only the loads on a falling part were stopping.
// 4. The search by shape finds those that rounding kept from the other three.
import ./balance { is_sound }
import ./bracing { Bracing, is_braced, probe }
import ./folding { collapses, free_motions, moves_freely, slackens }
import ./frame { Frame, Imprecise, least_motion }
import ./play { end_past_limit }
import ./ties { Folds, Pinched, Role, Settled }
import ./truss { Response, Truss, Vector }

pub data MovingJoint { joint: Size, in_x: Bool, in_y: Bool }

// `slack_ties` are the ties that give way as it moves. Each motion has a movement for every joint.
pub data Mechanism {
  joints: List<MovingJoint>,
  slack_ties: List<Size>,
  motions: List<List<Vector>>,
}

pub spec fn moves_in_x(motions: [List<Vector>], joint: Int) -> Bool {
  any motion in motions { 0 <= joint < motion.size and motion[joint].x.abs() > 1e-6 }
}

pub spec fn moves_in_y(motions: [List<Vector>], joint: Int) -> Bool {
  any motion in motions { 0 <= joint < motion.size and motion[joint].y.abs() > 1e-6 }
}

// Says that these are just the joints that the motions move, each with its own directions.
pub spec fn names_what_moves(truss: Truss, named: [MovingJoint], motions: [List<Vector>]) -> Bool {
  is_each_right = every moving in named {
    moving.in_x == moves_in_x(motions, moving.joint)
      and moving.in_y == moves_in_y(motions, moving.joint)
      and (moving.in_x or moving.in_y)
  }

  is_none_missing = every joint in 0..truss.joints.size {
    if moves_in_x(motions, joint) or moves_in_y(motions, joint) {
      any moving in named { moving.joint == joint }
    }
  }

  is_each_right and is_none_missing
}

// The joints with `play` can shift a little, until a slack tie catches them.
pub data Solution {
  response: Response,
  slack_ties: List<Size>,
  play: List<MovingJoint>,
  bracing: Bracing,
}

pub type Outcome = stands(Solution) | mechanism(Mechanism)

pub fn solve(truss: Truss) -> Outcome {
  claim if succeeds and result is :stands(solution) {
    is_sound(truss, solution.response)
      and is_braced(truss, solution.response.forces, solution.bracing)
  }

  claim if succeeds and result is :mechanism(mechanism) {
    moves_freely(truss, mechanism.motions)
      and names_what_moves(truss, mechanism.joints, mechanism.motions)
  }

  // A truss can be a mechanism even if floats can't find the forces in it.
  find_outcome(truss) catch Imprecise(_) {
    :mechanism(refuse(truss, search_by_shape(truss, Folds {})))
  }
}

fn find_outcome(truss: Truss) -> Outcome {
  frame = Frame(truss)
  loads = truss.joints.map(joint => joint.load)
  settled = ties.settle(frame, first_roles(truss), loads)
  Pinched { folds, prestress } = take settled.pinch_idle_ties()

  // If it folds, the other searches look for the rest of the joints that a refusal has to name.
  if not folds.motions.is_empty() {
    return :mechanism(refuse(truss, search_by_shape(truss, search_past_collapse(truss, folds))))
  }

  if settled.needs_search_by_shape(loads, prestress) {
    by_shape = search_by_shape(truss, Folds {})
    if not by_shape.motions.is_empty() { return :mechanism(refuse(truss, by_shape)) }
  }

  :stands(checked_solution(truss, frame, settled, prestress))
}

fn first_roles(truss: Truss) -> List<Role> {
  truss.members.map(member => if member.kind == :tie { Role.engaged } else { Role.bar })
}

// Fails unless the answer passes the checks against statics and against free movement.
fn checked_solution(
  truss: Truss,
  frame: Frame,
  settled: Settled,
  take prestress: List<F64>,
) -> Solution {
  play_motions = settled.play()
  response = response_to_show(truss, settled.response, play_motions)
  if not is_sound(truss, response) { fail Imprecise {} }

  bracing = Bracing { prestress, probe_forces: frame.least_forces(probe(truss)) }
  if not is_braced(truss, response.forces, bracing) { fail Imprecise {} }

  Solution {
    slack_ties: truss.idle_ties(response.forces).filter(tie => frame.is_shortened(tie, response)),
    response,
    play: moving_joints(truss, play_motions),
    bracing,
  }
}

// A truss that can move too far within its play is shown there, and so it's judged there.
fn response_to_show(
  truss: Truss,
  take response: Response,
  play_motions: [List<Vector>],
) -> Response {
  if end_past_limit(truss, response, play_motions) is some(movements) {
    response.movements = movements
  }

  response
}

// Settling holds each motion with a support that isn't really there. That lets the loads on a
// collapsing part pull other ties taut, and stop motions that are really free. So this takes those
// loads off, and settles and pinches again, until all that's left is held by its own loads.
fn search_past_collapse(truss: Truss, take first: Folds) -> Folds {
  if not collapses(truss, first.motions) { return first }

  var frame = Frame(truss), roles = first_roles(truss)
  var loads = truss.joints.map(joint => joint.load)
  var all = Folds { ties: first.ties }, latest = first
  loop {
    loads_before = copy loads
    take_off(edit loads, moving_joints(truss, latest.motions))
    for motion in latest.motions { frame.hold(motion) }
    for tie in latest.ties { roles[tie] = :gone }
    all.motions.append(latest.motions)
    if loads == loads_before { return all }

    // If floats can't solve what's left, the folds so far still call for a refusal.
    latest = ties.settle(copy frame, copy roles, loads).pinch_idle_ties().folds catch Imprecise(_) {
      return all
    }
  }
}

// Keeps the motions that pass their check, and adds any that rounding kept from the other searches.
// It goes by the truss's shape alone, which neither a slight kink nor a thin member can upset.
fn search_by_shape(truss: Truss, take folds: Folds) -> Folds {
  // If the rest of the truss is almost a mechanism too, rounding can make a motion seem free.
  var motions = free_motions(truss, folds.motions)
  folds.motions = copy motions
  named = moving_joints(truss, motions)
  var loads = truss.joints.map(joint => joint.load)
  if collapses(truss, motions) { take_off(edit loads, named) }

  // Some joints can only move once the ties around them have gone slack.
  frame = Frame(truss)
  var is_in_place = truss.members.map(_ => true)
  if frame.slackening_motion(truss.ties(), loads) is some(motion) {
    for tie in truss.ties() {
      is_in_place[tie] = frame.stretch(tie, motion) > -least_motion
    }

    motions.push(motion)
  }

  if frame.free_motion(is_in_place) is some(motion) { motions.push(motion) }
  motions = free_motions(truss, motions)
  if moving_joints(truss, motions) == named { return folds }
  Folds { motions, ties: truss.ties() }
}

fn take_off(edit loads: List<Vector>, joints: [MovingJoint]) {
  for moving in joints {
    if moving.in_x { loads[moving.joint].x = 0.0 }
    if moving.in_y { loads[moving.joint].y = 0.0 }
  }
}

fn refuse(truss: Truss, take folds: Folds) -> Mechanism {
  if not moves_freely(truss, folds.motions) { fail Imprecise {} }
  Mechanism {
    joints: moving_joints(truss, folds.motions),
    slack_ties: folds.ties.filter(
      tie => folds.motions.any(motion => slackens(motion, truss.members[tie]))
    ),
    motions: folds.motions,
  }
}

fn moving_joints(truss: Truss, motions: [List<Vector>]) -> List<MovingJoint> {
  claim names_what_moves(truss, result, motions)

  var moving = List<MovingJoint>()
  for joint in 0..truss.joints.size {
    in_x = motions.any(motion => motion[joint].x.abs() > least_motion)
    in_y = motions.any(motion => motion[joint].y.abs() > least_motion)
    if in_x or in_y { moving.push(MovingJoint { joint, in_x, in_y }) }
  }

  moving
}
