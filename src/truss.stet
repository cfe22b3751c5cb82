// A truss as the builder drew it. Lengths are in m and forces in kN, with x to the right and y up.
import vectors { Vec2 }

// The limits on a file's numbers are far outside anything that's built. They keep the solver's
// products within a float's range.
pub const largest_number = 1e15
pub const smallest_size = 1e-9

// In radians. Past this, a member's direction is too far from the drawing for the forces to be
// right.
const largest_turn = 0.05

pub type Vector = Vec2<F64>

pub table Support | holds_x: Bool | holds_y: Bool {
  unsupported     | false         | false
  pin             | true          | true
  roller          | false         | true
  wall_roller     | true          | false
}

// A joint has no position, so no answer can depend on where the truss is drawn. Its shape is in its
// members' spans.
pub data Joint { name: Text, support: Support = :unsupported, load: Vector = Vec2.zero() }

// Both are in kN/m².
pub data Material { modulus: F64, yield_stress: F64 }

// The area is in m². The inertia is the second moment of area about the weaker axis, in m⁴.
pub data Section { material: Material, area: F64, inertia: F64 }

// A bar can push or pull. A tie can only pull.
pub type Kind = bar | tie

// `from` and `to` are indexes in the truss's list of joints, and `span` leads from one to the
// other.
pub data Member { name: Text, kind: Kind, from: Size, to: Size, span: Vector, section: Section }

pub fn Member.direction(self) -> Vector { @span.scale(1.0 / @span.length()) }

// In kN for each m of stretch.
pub fn Member.stiffness(self) -> F64 { @section.material.modulus * @section.area / @span.length() }

// Returns how much longer the movements make the member.
pub fn Member.stretch(self, movements: [Vector]) -> F64 {
  @direction().dot(movements[@to] - movements[@from])
}

pub fn Member.turns_too_far(self, movements: [Vector]) -> Bool {
  turn = @span.cross(movements[@to] - movements[@from]) / @span.length_squared()
  not turn.abs() <= largest_turn
}

pub data Truss { joints: List<Joint>, members: List<Member> }

pub fn Truss.ties(self) -> List<Size> {
  var ties = List<Size>()
  for index, member in @members {
    if member.kind == :tie { ties.push(index) }
  }

  ties
}

pub fn Truss.idle_ties(self, forces: [F64]) -> List<Size> {
  @ties().filter(tie => forces[tie] == 0.0)
}

// A movement for each joint, and a force for each member, which is positive if it pulls.
pub data Response { movements: List<Vector>, forces: List<F64> }

pub fn largest_magnitude(values: [F64]) -> F64 {
  var largest = 0.0
  for value in values { largest = max(largest, value.abs()) }
  largest
}
