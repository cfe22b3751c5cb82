// Works out the members' spans from where the joints are drawn.
//
// A float keeps fewer decimals the larger it is, and would bend a truss that's drawn on a map grid.
// So positions are kept in whole numbers, and only their differences become floats. Those are the
// same to the last bit, wherever the whole truss is moved.
import decimal
import vectors { vec2 }
import ./truss { Vector }

// With this many decimals, the difference of two coordinates of up to 1e15 m still fits an i128.
const places = 22

// A member that's more than this many of its lengths from the first joint is measured by itself.
const nearby_lengths = 1000.0

type Position { x: i128, y: i128 }

// Each joint has a position, and an offset from the first joint.
pub type Drawing { positions: List<Position>, offsets: List<Vector> }

pub fn Drawing.new() -> Drawing { Drawing { positions: [], offsets: [] } }

// Both words have to be numbers, in m, within the file's limit.
pub fn Drawing.add_joint(edit self, x: Str, y: Str) {
  position = Position { x: units(x), y: units(y) }
  @positions.push(position)
  @offsets.push(@positions[0].span_to(position))
}

// Rounding picks among answers that are equally right, such as the two ends of some play. Going by
// the offsets picks just as plain floats would, for a truss that's drawn from (0, 0).
pub fn Drawing.span(self, from: Size, to: Size) -> Vector {
  span = @offsets[to] - @offsets[from]
  if @offsets[from].length() <= nearby_lengths * span.length() { return span }
  @positions[from].span_to(@positions[to])
}

fn Position.span_to(self, other: Position) -> Vector {
  vec2(meters(other.x - @x), meters(other.y - @y))
}

// Any further decimals are rounded down, which is alike on both sides of the origin.
fn units(word: Str) -> i128 {
  written = decimal.split(word) else panic("a coordinate is a number")
  (digits, scale) = written.significant()
  kept = digits.size + scale + places
  var count: i128 = 0
  for at in 0..kept { count = 10 * count + ((digits.get(at) else '0') - '0') }
  if not written.is_negative { count } else if kept < digits.size { -count - 1 } else { -count }
}

// Dividing would round twice, and reading the digits only rounds once.
fn meters(count: i128) -> F64 {
  "{count}e-{places}".to_float() else panic("this is a number")
}
