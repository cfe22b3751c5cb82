import ./samples { sketch }

// B is held between two walls by members of 100,000 kN/m each, and pushed with 10 kN.
fn between_walls(right_kind: Str) -> Truss {
  sketch("""
    joint A 0 0; joint B 1 0; joint C 2 0; support A pin; support B roller; support C pin
    load B 10 -7; bar left A B s; {right_kind} right B C s
    """)
}

fn answer(movement: F64, take forces: List<F64>) -> Response {
  Response { movements: [vec2(0.0, 0.0), vec2(movement, 0.0), vec2(0.0, 0.0)], forces }
}

test "the check accepts the right answer, and no other" {
  truss = between_walls("bar")
  expect is_sound(truss, answer(5e-5, [5.0, -5.0]))
  expect not is_sound(truss, answer(6e-5, [6.0, -6.0]))  // It fits, but doesn't balance.
  expect not is_sound(truss, answer(5e-5, [6.0, -4.0]))  // It balances, but doesn't fit.
  expect not is_sound(truss, answer(5e-5, [5.0]))
  expect not is_sound(truss, answer(5e-5, [5.0, F64.nan()]))
  expect not is_sound(truss, answer(5e-5, [5.0, F64.infinity()]))
}

test "the check wants a shortened tie to carry nothing, and a stretched one to pull" {
  truss = between_walls("tie")
  expect is_sound(truss, answer(1e-4, [10.0, 0.0]))
  expect not is_sound(truss, answer(5e-5, [5.0, -5.0]))
  expect not is_sound(truss, answer(1e-4, [10.0, -1e-12]))

  var pulled = copy truss
  pulled.joints[1].load.x = -10.0
  expect is_sound(pulled, answer(-5e-5, [-5.0, 5.0]))
  expect not is_sound(pulled, answer(-1e-4, [-10.0, 0.0]))
}

test "the check wants the supports to stay put" {
  // Shifting the whole truss changes no stretch.
  shift = each(vec2(1e-5, 0.0), vec2(0.0, 1e-5))
  var response = answer(5e-5, [5.0, -5.0])
  for edit movement in response.movements { movement += shift }
  expect not is_sound(between_walls("bar"), response)
}

test "the check wants balance in each direction, to a millionth of the largest force" {
  (place, support, along) =
    each(("1 0", "roller", vec2(1.0, 0.0)), ("0 1", "wall-roller", vec2(0.0, 1.0)))
  (excess, is_accepted) = each((0.9e-6, true), (1.1e-6, false), (-1.1e-6, false))
  var truss =
    sketch("joint A 0 0; joint B {place}; support A pin; support B {support}; bar a A B s")
  movements: List<Vector> = [vec2(0.0, 0.0), along.scale(1e-4)]
  truss.joints[1].load = along.scale(10.0 * (1.0 + excess))
  expect is_sound(truss, Response { movements, forces: [10.0] }) == is_accepted

  // This force balances exactly, so it's the stretch that's off.
  expect is_sound(truss, Response { movements, forces: [10.0 * (1.0 + excess)] }) == is_accepted
}

test "a support takes its members' forces and its own joint's load, where it holds" {
  expect reactions(between_walls("bar"), [4.0, -5.0])
    == [vec2(-4.0, 0.0), vec2(0.0, 7.0), vec2(-5.0, 0.0)]
}
