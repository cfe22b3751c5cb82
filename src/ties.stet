// Releases and restores ties until their states settle.
//
// Flipping every wrong tie at once can go around in circles, or pass through a mechanism on the way
// to a truss that stands. So a tie is released, and the joints then travel toward their new balance
// only until a slack tie comes taut, which is restored there. Each release lowers the truss's
// energy, so no set of states comes around twice.
import ./frame { Frame, Imprecise, least_force, least_motion }
import ./truss { Response, Vector, largest_magnitude }

// In kN. A pinched tie that pushes by less than its pinch of 1 kN still pulls on the whole, so it
// needn't be released.
const push_under_pinch = 0.99

// A tie may only be taut because of a kink if it pulls by less than this share of the largest load,
// or because of rounding if by less than this share of the largest force.
const faint_load_share = 1e-4
const faint_force_share = 100.0 * least_force

// In kN. If pinches of 1 kN take more force than this to hold, the truss is almost a mechanism.
const kinked_prestress = 1e4

// A tie is `gone` for good once the truss has folded in a way that slackens it.
pub table Role | is_in_place: Bool {
  bar          | true
  engaged      | true
  slack        | false
  gone         | false
}

// The ways in which a truss folds: the motions that nothing stops, and the ties that may go slack
// in them.
pub data Folds { motions: List<List<Vector>> = [], ties: List<Size> = [] }

// `motions` are those that nothing stops. Each is held in `frame` once it's found, so that the
// search can go on to others. If there are any, the response isn't that of the builder's truss.
pub type Settled {
  frame: Frame,
  roles: List<Role>,
  pub readonly response: Response,
  motions: List<List<Vector>>,
}

pub fn settle(
  take frame: Frame,
  take roles: List<Role>,
  loads: [Vector],
  allowed_push: F64 = 0.0,
) -> Settled {
  // First come the motions that are free before any tie is released.
  var motions = List<List<Vector>>()
  while frame.free_motion(in_place(roles)) is some(motion) {
    frame.hold(motion)
    motions.push(motion)
  }

  var state = Settled { response: frame.carry(in_place(roles), loads), frame, roles, motions }
  var seen = Set<List<Role>>(), batch = 1
  loop {
    pushing = state.pushing_ties(allowed_push)
    if pushing.is_empty() { return state }
    if not seen.add(state.roles) { fail Imprecise {} }  // Only rounding can bring a state back.
    batch = 2 * state.release(pushing.first_items(batch))
    state.rebalance(loads)
  }
}

// If the truss doesn't fold, the forces in `prestress` balance each other, with every idle tie
// pulling 1 kN or more.
pub data Pinched { folds: Folds, prestress: List<F64> }

// Returns the folds so far, along with those that the loads neither drive nor resist. Such a motion
// keeps the length of every bar and pulling tie, and stretches no idle tie. It shortens some idle
// tie, so pinching all of those drives it, and `settle` can find it.
pub fn Settled.pinch_idle_ties(self) -> Pinched {
  var state = copy self
  for member, force in @response.forces {
    if force > 0.0 { state.roles[member] = :bar }
  }

  // Pinching a tie that's gone can resist another motion, so this repeats without it.
  loop {
    roles = state.roles.map(role => if role == :slack { Role.engaged } else { role })
    idle = members_where(roles, (_, role) => role == :engaged)
    next = settle(copy state.frame, roles, state.frame.pinch(idle), push_under_pinch)
    if next.motions.is_empty() {
      // A pinch acts on the joints just as its tie would, if that pulled 1 kN harder.
      var prestress = next.response.forces
      for tie in idle { prestress[tie] += 1.0 }
      least_pull = idle.map(tie => prestress[tie]).min() else 1.0
      for edit force in prestress { force /= least_pull }
      gone = members_where(state.roles, (_, role) => role == :gone)
      return Pinched { folds: Folds { motions: state.motions, ties: gone }, prestress }
    }

    state = Settled { ..next, motions: state.motions + next.motions }
  }
}

// Returns true if a slight kink could have kept settling and pinching from finding that the truss
// folds. It can leave a tie barely taut under the loads, or leave the truss so near a mechanism
// that a tie's push is taken for rounding.
pub fn Settled.needs_search_by_shape(self, loads: [Vector], prestress: [F64]) -> Bool {
  faint = max(
    faint_load_share * largest_magnitude(@frame.freedoms.map(freedom => freedom.part_of(loads))),
    faint_force_share * largest_magnitude(@response.forces),
  )

  largest_magnitude(prestress) > kinked_prestress
    or any member, force in @response.forces { @roles[member] == :engaged and 0.0 < force < faint }
}

// Finds the motions that are free only until a tie's slack is taken up, in a truss that doesn't
// fold.
pub fn Settled.play(self) -> List<List<Vector>> {
  slack = @slack_ties()
  if slack.is_empty() { return [] }
  var without_slack = copy self
  for tie in slack { without_slack.roles[tie] = :gone }
  without_slack.pinch_idle_ties().folds.motions
}

fn Settled.slack_ties(self) -> List<Size> {
  members_where(@roles, (member, role) => role == :slack and @frame.is_shortened(member, @response))
}

// The tie that pushes hardest comes first.
fn Settled.pushing_ties(self, allowed_push: F64) -> List<Size> {
  forces = @response.forces
  members_where(@roles, (member, role) => role == :engaged and forces[member] < -allowed_push)
    .sorted_by(tie => forces[tie])
}

// Releases the first of these ties, and others too if the frame stays rigid without them, which
// saves many solves in a large truss. Returns how many it released.
fn Settled.release(edit self, pushing: [Size]) -> Int {
  for tie in pushing { @roles[tie] = :slack }
  motion = @frame.free_motion(in_place(@roles)) else return pushing.size
  if pushing is [tie] {
    @give_way(tie, motion)
    return 1
  }

  for tie in pushing { @roles[tie] = :engaged }
  @release(pushing[..pushing.size / 2])
}

// Releasing the tie has freed this motion. The joints follow it until a slack tie catches them, or
// else the truss folds. Either way, the frame ends up rigid again.
fn Settled.give_way(edit self, tie: Size, free: [Vector]) {
  // The tie was pushing, so the loads drive the motion in the direction that shortens it.
  sign = if @frame.stretch(tie, free) > 0.0 { -1.0 } else { 1.0 }
  motion = free.map(part => part.scale(sign))
  catching = @slack_where(motion, stretch => stretch > least_motion)
  if not catching.is_empty() {
    @travel(motion, catching)
    return
  }

  @roles[tie] = :gone
  for other in @slack_where(motion, stretch => stretch < -least_motion) { @roles[other] = :gone }
  @frame.hold(motion)
  @motions.push(motion)
}

// Brings the joints to where the loads balance, restoring each slack tie that comes taut on the
// way.
fn Settled.rebalance(edit self, loads: [Vector]) {
  loop {
    target = @frame.carry(in_place(@roles), loads)
    stretched = @slack_where(target.movements, stretch => stretch > 0.0)
    if stretched.is_empty() {
      @response = target
      return
    }

    from = @response.movements
    path = List.filled_by(from.size, joint => target.movements[joint] - from[joint])
    @travel(path, stretched)
  }
}

// Moves the joints along the path until the first of these slack ties comes taut, and restores it.
fn Settled.travel(edit self, path: [Vector], tightening: [Size]) {
  stops = tightening.map(tie => {
    slack = -@frame.stretch(tie, @response.movements)
    (if slack > 0.0 { slack / @frame.stretch(tie, path) } else { 0.0 }, tie)
  })

  (distance, tie) = stops.min_by(stop => stop.0) else panic("some tie is tightening")
  for joint, part in path { @response.movements[joint] += part.scale(distance) }
  @roles[tie] = :engaged
}

// Returns the slack ties whose stretch under these movements passes the test.
fn Settled.slack_where(self, movements: [Vector], passes: fn(F64) -> Bool) -> List<Size> {
  members_where(
    @roles,
    (member, role) => role == :slack and passes(@frame.stretch(member, movements)),
  )
}

fn in_place(roles: [Role]) -> List<Bool> { roles.map(role => role.is_in_place) }

fn members_where(roles: [Role], is_wanted: fn(Int, Role) -> Bool) -> List<Size> {
  var members = List<Size>()
  for member, role in roles {
    if is_wanted(member, role) { members.push(member) }
  }

  members
}
