// A truss in whole numbers, which is where each of the slow models starts:
// - motions.tests decides what can move.
// - rests.tests finds where the truss rests.
// - springs.tests decides whether it's steady.
//
// They repeat the solver's work on purpose, so keep them independent of it.
import ../solve { MovingJoint }
import ../truss { Truss }

// An unknown is a joint and an axis. A member's stretch row has its length in cm times its stretch
// for a unit of each unknown, which is a whole number.
pub data Model { unknowns: List<(Size, Int)>, stretch_rows: List<List<Int>>, loads: List<Int> }

fn whole(number: F64) -> Int {
  number.round().to_int() else panic("the grid has whole numbers")
}

// A model in finer units than centimeters can say what's free, but not where the truss rests.
pub fn Model.new(truss: Truss, units_per_meter: F64 = 100.0) -> Model {
  var unknowns = List<(Size, Int)>()
  for index, joint in truss.joints {
    if joint.support is :unsupported | :roller { unknowns.push((index, 0)) }
    if joint.support is :unsupported | :wall_roller { unknowns.push((index, 1)) }
  }

  stretch_rows = truss.members.map(member => unknowns.map(((joint, axis)) => {
    along = whole(units_per_meter * member.span.component(axis))
    if joint == member.to { along } else if joint == member.from { -along } else { 0 }
  }))

  loads = unknowns.map(((joint, axis)) => whole(truss.joints[joint].load.component(axis)))
  Model { unknowns, stretch_rows, loads }
}

pub fn Model.unit(self, unknown: Int) -> List<Int> {
  List.filled_by(@unknowns.size, at => if at == unknown { 1 } else { 0 })
}

// Returns whether each unknown is among these joints' directions.
pub fn Model.named_by(self, joints: [MovingJoint]) -> List<Bool> {
  is_named = @unknowns.map(
    ((joint, axis)) => joints.any(named => named.joint == joint and [named.in_x, named.in_y][axis])
  )

  // No direction is named twice, or named though a support holds it.
  expect is_named.count(is_one => is_one)
    == joints.count(named => named.in_x) + joints.count(named => named.in_y)
  is_named
}
