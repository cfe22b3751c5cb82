// Works out the members' spans from where the joints are drawn.
//
// A float keeps fewer decimals the larger it is, and would bend a truss that's drawn on a map grid.
// So positions are kept in whole numbers, and only their differences become floats. Those are the
// same to the last bit, wherever the whole truss is moved.
import decimal
import vectors { vec2 }
import ./truss { Vector, largest_number }

// With this many decimals, the difference of two coordinates of up to 1e15 m still fits an i128.
const places = 22

// A member that's more than this many of its lengths from the first joint is measured by itself.
const nearby_lengths = 1000.0

// A joint's x or y, as a whole number of the last decimal place that's kept.
pub type Coordinate { units: i128 }

// Returns none unless the word is a number within the file's limit. Decimals past `places` are
// rounded down, which is alike on both sides of the origin.
pub fn Coordinate.read(word: Str) -> Coordinate? {
  nearest = try word.to_float()
  if nearest.abs() > largest_number { return none }

  written = try decimal.split(word)
  (digits, scale) = written.significant()
  kept = digits.size + scale + places
  var units: i128 = 0
  for at in 0..kept { units = 10 * units + ((digits.get(at) else '0') - '0') }
  if written.is_negative {
    units = if kept < digits.size { -units - 1 } else { -units }
  }

  Coordinate { units }
}

// In m. Dividing would round twice, and reading the digits only rounds once.
fn Coordinate.step_to(self, other: Coordinate) -> F64 {
  "{other.units - @units}e-{places}".to_float() else panic("this is a number")
}

type Position { x: Coordinate, y: Coordinate }

fn Position.span_to(self, other: Position) -> Vector {
  vec2(@x.step_to(other.x), @y.step_to(other.y))
}

// Each joint has a position, and an offset from the first joint.
pub type Drawing { positions: List<Position>, offsets: List<Vector> }

pub fn Drawing.new() -> Drawing { Drawing { positions: [], offsets: [] } }

pub fn Drawing.add_joint(edit self, x: Coordinate, y: Coordinate) {
  position = Position { x, y }
  @positions.push(position)
  @offsets.push(@positions[0].span_to(position))
}

// Rounding picks among answers that are equally right, such as the two ends of some play. Going by
// the offsets picks just as plain floats would, for a truss that's drawn from (0, 0).
pub fn Drawing.span(self, from: Size, to: Size) -> Vector {
  span = @offsets[to] - @offsets[from]
  if @offsets[from].length() <= nearby_lengths * span.length() { return span }
  @positions[from].span_to(@positions[to])
}
