// Releases and restores ties until their states settle.
//
// Flipping every wrong tie at once can go around in circles, or pass through a mechanism on the way
// to a truss that stands. So a tie is released, and the joints then travel toward their new balance
// only until a slack tie comes taut, which is restored there. Each release lowers the truss's
// energy, so no set of states comes around twice.
import ./frame { Frame, Imprecise, least_motion }
import ./truss { Response, Vector }

// A tie is `propped` once it has let the truss fold. It then acts as a bar, which stops that motion
// so that the search can go on to others. The slack ties that folded with it are `gone` for good.
pub table Role | is_in_place: Bool | has_folded: Bool {
  bar          | true              | false
  engaged      | true              | false
  slack        | false             | false
  propped      | true              | true
  gone         | false             | true
}

// `folds` has the motions that the loads drive and nothing stops. If there are any, the response is
// that of a propped truss, and mustn't be reported.
pub data Settled { roles: List<Role>, response: Response, folds: List<List<Vector>> }

// The members that are in place at the start have to make the frame rigid.
pub fn settle(frame: Frame, take roles: List<Role>, loads: [Vector]) -> Settled {
  var state = Settled { response: frame.carry(in_place(roles), loads), roles, folds: [] }
  var seen = Set<List<Role>>()
  while state.pushing_ties().first() is some(tie) {
    if not seen.add(state.roles) { fail Imprecise {} }  // Only rounding can bring a state back.
    state.roles[tie] = :slack
    if frame.free_motion(in_place(state.roles)) is some(motion) { state.fold(frame, tie, motion) }
    state.rebalance(frame, loads)
  }

  state
}

// Finds the folds that the loads neither drive nor resist: those that keep the length of every bar
// and pulling tie, and stretch no idle tie. Each shortens some idle tie, so pinching all of those
// drives it, and `settle` can find it.
pub fn Settled.unresisted_folds(self, frame: Frame) -> Settled {
  roles = List.filled_by(@roles.size, member => match @roles[member] {
    :engaged if @response.forces[member] > 0.0 => Role.bar
    :slack => Role.engaged
    else => @roles[member]
  })

  settle(frame, roles, frame.pinch(members_where(roles, (_, role) => role == :engaged)))
}

// Finds the motions that are free only until a tie's slack is taken up.
pub fn Settled.play(self, frame: Frame) -> List<List<Vector>> {
  var without_slack = copy self
  for tie in @slack_ties(frame) { without_slack.roles[tie] = :gone }
  without_slack.unresisted_folds(frame).folds
}

pub fn Settled.slack_ties(self, frame: Frame) -> List<Size> {
  members_where(@roles, (member, role) => role == :slack and frame.is_shortened(member, @response))
}

pub fn in_place(roles: [Role]) -> List<Bool> { roles.map(role => role.is_in_place) }

pub fn members_where(roles: [Role], is_wanted: fn(Int, Role) -> Bool) -> List<Size> {
  var members = List<Size>()
  for member, role in roles {
    if is_wanted(member, role) { members.push(member) }
  }

  members
}

// The tie that pushes hardest comes first.
fn Settled.pushing_ties(self) -> List<Size> {
  forces = @response.forces
  members_where(@roles, (member, role) => role == :engaged and forces[member] < 0.0)
    .sorted_by(tie => forces[tie])
}

// Releasing the tie has freed this motion. The joints follow it until a slack tie catches them, or
// else it's recorded as a fold. Either way, the frame ends up rigid again.
fn Settled.fold(edit self, frame: Frame, tie: Size, free: [Vector]) {
  // The tie was pushing, so the loads drive the motion in the direction that shortens it.
  sign = if frame.stretch(tie, free) > 0.0 { -1.0 } else { 1.0 }
  motion = free.map(part => part.scale(sign))
  if @travel(frame, motion, member => frame.stretch(member, motion) > least_motion) { return }

  for member, role in copy @roles {
    if role == :slack and frame.stretch(member, motion) < -least_motion { @roles[member] = :gone }
  }

  @roles[tie] = :propped
  @folds.push(motion)
}

// Brings the joints to where the loads balance, restoring each slack tie that comes taut on the
// way.
fn Settled.rebalance(edit self, frame: Frame, loads: [Vector]) {
  loop {
    target = frame.carry(in_place(@roles), loads)
    from = @response.movements
    path = List.filled_by(from.size, joint => target.movements[joint] - from[joint])
    if not @travel(frame, path, member => frame.stretch(member, target.movements) > 0.0) {
      @response = target
      return
    }
  }
}

// Moves the joints along the path until the first slack tie comes taut, out of those that will, and
// restores it. Returns false, having changed nothing, if there's no such tie.
fn Settled.travel(edit self, frame: Frame, path: [Vector], will_tighten: fn(Int) -> Bool) -> Bool {
  stops = members_where(@roles, (member, role) => role == :slack and will_tighten(member))
    .map(tie => {
      slack = -frame.stretch(tie, @response.movements)
      (if slack > 0.0 { slack / frame.stretch(tie, path) } else { 0.0 }, tie)
    })

  (distance, tie) = stops.min_by(stop => stop.0) else return false
  for joint, part in path { @response.movements[joint] += part.scale(distance) }
  @roles[tie] = :engaged
  true
}
