// Returns the span between the last two of these joints, which are on a diagonal.
fn last_span(coordinates: [Text]) -> F64 {
  var drawing = Drawing()
  for word in coordinates {
    coordinate = Coordinate.read(word) else panic("`{word}` should be a coordinate")
    drawing.add_joint(coordinate, coordinate)
  }

  span = drawing.span(coordinates.size - 2, coordinates.size - 1)
  expect span.x == span.y
  span.x
}

fn step(from: Str, to: Str) -> F64 { last_span([from, to]) }

type Places = Int where 0 <= it <= 18

test "a span is as on paper, wherever it is and wherever the first joint is" (
  first: i32,
  distance: i32,
  length: i32,
  places: Places,
) {
  offsets: List<Int> = [0, distance, Int(distance) + length]
  spans = [0, Int(first) * 100_000].map(
    start => last_span(offsets.map(offset => decimal.text(start + offset, places)))
  )

  span = spans[0]
  expect spans[1] == span
  expect decimal.text(length, places).to_float() is some(on_paper)
    and span.is_near(on_paper, 1e-12 * on_paper.abs())
}

test "a truss that's drawn from (0, 0) is rounded as plain floats would round it" {
  expect last_span(["0", "0.6", "0.9"]) == 0.30000000000000004
}

test "a coordinate may be written in any way that a number can" {
  word = each("9", "+9.", ".9E1", "009", "9000e-3", "0.{"0".repeat(99)}9e100", "9.{"0".repeat(99)}")
  expect step("-0", word) == 9.0 and step("0e99999999999999999999", word) == 9.0
}

test "the 22nd decimal counts at any distance, and later ones are dropped alike on either side" {
  expect step("999999999999999.9999999999999999999999", "1e15") == 1e-22
  expect step("-1e15", "1e15") == 2e15
  expect step("0", "1e-99999999999999999999") == 0.0
  expect step("0", "1.5e-22") == step("-1", "-0.99999999999999999999985")
}
