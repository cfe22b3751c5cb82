import vectors { vec2 }
import ./samples { sketch }

test "the joints travel only until the first slack tie comes taut" {
  truss = sketch("""
    joint A 0 0; joint B 1 0; joint C 2 0; support A pin; support B roller; support C roller
    tie AB A B s; tie AC A C s
    """)

  // AC has more slack, but the path takes it up sooner.
  movements: List<Vector> = [vec2(0.0, 0.0), vec2(-1.0, 0.0), vec2(-2.0, 0.0)]
  var state = Settled {
    frame: Frame(truss),
    roles: [:slack, :slack],
    response: Response { movements, forces: [0.0, 0.0] },
    motions: [],
  }

  state.travel([vec2(0.0, 0.0), vec2(2.0, 0.0), vec2(8.0, 0.0)], [0, 1])
  expect state.roles == [:slack, :engaged]
  expect state.response.movements.map(movement => movement.x) == [0.0, -0.5, 0.0]
}
