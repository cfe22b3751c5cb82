// A truss's linear algebra, for any choice of which members are in place. Movements are taken to be
// small, so every member keeps the direction that it was drawn with.
import random
import vectors { Vec2 }
import ./band { Factor, Gauge, Term }
import ./drift { Limits }
import ./ordering
import ./truss { Response, Truss, Vector, largest_magnitude }

// A motion is free if it stretches the members by no more than about this share of its own size.
// That's far above rounding error, and far below anything that could carry a load.
const free_stretch = 1e-9

// In a motion whose largest part is 1, a smaller movement or stretch than this counts as none.
pub const least_motion = 1e-6

// A force below this share of the largest one is rounding error, and counts as none.
pub const least_force = 1e-9

// Floats can't hold enough digits to solve this truss.
pub data Imprecise {}

pub type Axis = x | y

// One way in which one joint can move.
pub data Freedom { joint: Size, axis: Axis }

// A member as the solver keeps it. Its direction and stiffness each take a square root to work out,
// and settling needs them at every step, so they're stored. It has no name, so a frame copies
// cheaply.
data Link { from: Size, to: Size, direction: Vector, stiffness: F64 }

// A freedom's index in `freedoms` is its column in the matrices.
pub type Frame { joint_count: Size, links: List<Link>, pub readonly freedoms: List<Freedom> }

pub fn Frame.new(truss: Truss) -> Frame {
  var freedoms = List<Freedom>()
  for joint in ordering.neighbors_together(truss) {
    support = truss.joints[joint].support
    if not support.holds_x { freedoms.push(Freedom { joint, axis: :x }) }
    if not support.holds_y { freedoms.push(Freedom { joint, axis: :y }) }
  }

  links = truss.members.map(member => Link {
    from: member.from,
    to: member.to,
    direction: member.direction(),
    stiffness: member.stiffness(),
  })

  Frame { joint_count: truss.joints.size, links, freedoms }
}

// Returns this freedom's part of a list that has a vector for each joint.
pub fn Freedom.part_of(self, per_joint: [Vector]) -> F64 { per_joint[@joint].component(Int(@axis)) }

// Adds a support that stops the motion, where it's largest.
pub fn Frame.hold(edit self, motion: [Vector]) {
  column = @freedoms.find_max_by(freedom => freedom.part_of(motion).abs())
    else panic("a motion has a freedom that moves")
  _ = @freedoms.remove(column)
}

// Returns a way for the joints to move that changes the length of no member that's in place, scaled
// so that its largest part is 1. Returns none if those members make the frame rigid.
pub fn Frame.free_motion(self, is_in_place: [Bool]) -> List<Vector>? {
  // Each pass keeps the free part of the motion, and shrinks a part that stretches members by s to
  // (free_stretch / s)² of its size. A regular start could have no free part, so it's a random one.
  factor = @factor(member => if is_in_place[member] { 1.0 } else { 0.0 }, free_stretch)
  var rng = random.new(1)
  var motion = @freedoms.map(_ => rng.normal())
  for _ in 0..4 {
    motion = factor.solve(motion.map(part => part * free_stretch * free_stretch))
    if largest_magnitude(motion) < free_stretch { return none }
  }

  @as_motion(motion)
}

// Returns a way for the joints to move that keeps each bar's length, stretches no tie and isn't
// resisted by the loads. It slackens every tie that any such motion does, and its largest part
// is 1.
pub fn Frame.slackening_motion(self, ties: [Size], loads: [Vector]) -> List<Vector>? {
  parts = @freedoms.map(freedom => freedom.part_of(loads))
  largest = largest_magnitude(parts)
  var against_loads: Gauge = []
  for column, part in parts {
    if part != 0.0 { against_loads.push(Term { column, value: -part / largest }) }
  }

  var is_tie = @links.map(_ => false)
  for tie in ties { is_tie[tie] = true }
  limits = Limits {
    column_count: @freedoms.size,
    fixed: @stretch_gauges(member => if is_tie[member] { 0.0 } else { 1.0 }),
    capped: @stretch_gauges(member => if is_tie[member] { 1.0 } else { 0.0 }),
    against_loads,
  }

  @as_motion(try limits.drift())
}

fn Frame.as_motion(self, by_column: [F64]) -> List<Vector> {
  size = largest_magnitude(by_column)
  @by_joint(by_column.map(part => part / size))
}

// Returns just what `Member.stretch` would, from the stored direction.
pub fn Frame.stretch(self, member: Size, movements: [Vector]) -> F64 {
  link = @links[member]
  link.direction.dot(movements[link.to] - movements[link.from])
}

// Solves for the loads, with every member that's in place able to push and pull. Those members have
// to make the frame rigid.
pub fn Frame.carry(self, is_in_place: [Bool], loads: [Vector]) -> Response {
  stiffness = List.filled_by(@links.size, member => if is_in_place[member] {
    @links[member].stiffness
  } else {
    0.0
  })

  Response { movements, forces } = @respond(stiffness, loads)
  noise = least_force * largest_magnitude(forces)
  left = largest_magnitude(@unbalanced(loads, forces))
  if not (noise.is_finite() and left <= noise) { fail Imprecise {} }
  Response {
    movements,
    forces: forces.map(force => if force.abs() <= noise { 0.0 } else { force }),
  }
}

// Returns the least forces that balance the loads, with every member able to push and pull. If the
// frame isn't rigid, they won't balance.
pub fn Frame.least_forces(self, loads: [Vector]) -> List<F64> {
  @respond(@links.map(_ => 1.0), loads).forces
}

fn Frame.respond(self, stiffness: [F64], loads: [Vector]) -> Response {
  factor = @factor(member => stiffness[member].sqrt(), 0.0)
  var movements: List<Vector> = loads.map(_ => Vec2.zero()), forces = @links.map(_ => 0.0)

  // Each pass solves for what the last left unbalanced. It corrects the forces directly, because
  // the movements of a flexible truss are too large to hold the last digits of a stretch.
  // Near a mechanism, the first pass can leave more than the loads, so it's never the last.
  var unbalanced = @unbalanced(loads, forces), before = F64.infinity()
  loop {
    step = @by_joint(factor.solve(unbalanced))
    for joint in 0..@joint_count { movements[joint] += step[joint] }
    for member in 0..@links.size { forces[member] += stiffness[member] * @stretch(member, step) }
    unbalanced = @unbalanced(loads, forces)
    left = largest_magnitude(unbalanced)
    if not left < before / 2.0 { break }
    before = left
  }

  Response { movements, forces }
}

// Returns loads that draw the ends of each of these members together, with 1 kN.
pub fn Frame.pinch(self, members: [Size]) -> List<Vector> {
  var loads: List<Vector> = List.filled(@joint_count, Vec2.zero())
  for member in members { @links[member].pull(edit loads, 1.0) }
  loads
}

// Returns true if the member's ends have come closer by more than rounding error.
pub fn Frame.is_shortened(self, member: Size, response: Response) -> Bool {
  force_if_rigid = @links[member].stiffness * @stretch(member, response.movements)
  force_if_rigid < -least_force * largest_magnitude(response.forces)
}

// Returns the net force on each freedom.
fn Frame.unbalanced(self, loads: [Vector], forces: [F64]) -> List<F64> {
  var totals = copy loads
  for member, link in @links { link.pull(edit totals, forces[member]) }
  @freedoms.map(freedom => freedom.part_of(totals))
}

// Adds a force that draws the member's two joints together.
fn Link.pull(self, edit loads: [Vector], force: F64) {
  loads[@from] += @direction.scale(force)
  loads[@to] -= @direction.scale(force)
}

// Factors the matrix that turns movements into each member's stretch times its weight.
fn Frame.factor(self, weight_of: fn(Int) -> F64, ridge: F64) -> Factor {
  Factor(@freedoms.size, @stretch_gauges(weight_of), ridge)
}

// Returns a gauge for each member whose weight isn't zero, which reads its stretch times that
// weight.
pub fn Frame.stretch_gauges(self, weight_of: fn(Int) -> F64) -> List<Gauge> {
  @gauges((member, direction) => direction.scale(weight_of(member)))
}

// Returns the same for each member's shift, which is how far one end moves across it, relative to
// the other.
pub fn Frame.shift_gauges(self, weight_of: fn(Int) -> F64) -> List<Gauge> {
  @gauges((member, direction) => direction.perpendicular().scale(weight_of(member)))
}

// Returns a gauge for each member whose weights in x and y aren't both zero. It reads their dot
// product with the movement of one end relative to the other.
fn Frame.gauges(self, weights_of: fn(Int, Vector) -> Vector) -> List<Gauge> {
  var columns: List<[Size?; 2]> = List.filled(@joint_count, [none, none])
  for column, freedom in @freedoms { columns[freedom.joint][Int(freedom.axis)] = column }

  var gauges = List<Gauge>()
  for member, link in @links {
    weights = weights_of(member, link.direction)
    if weights == Vec2.zero() { continue }
    var gauge: Gauge = []
    for (joint, sign) in [(link.from, -1.0), (link.to, 1.0)] {
      for axis in 0..2 {
        column = columns[joint][axis] else continue
        gauge.push(Term { column, value: sign * weights.component(axis) })
      }
    }

    gauge.sort_by(term => term.column)
    gauges.push(gauge)
  }

  gauges
}

fn Frame.by_joint(self, by_column: [F64]) -> List<Vector> {
  var per_joint: List<Vector> = List.filled(@joint_count, Vec2.zero())
  for column, freedom in @freedoms {
    match freedom.axis {
      :x => per_joint[freedom.joint].x = by_column[column]
      :y => per_joint[freedom.joint].y = by_column[column]
    }
  }

  per_joint
}
