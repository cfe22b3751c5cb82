import vectors { vec2 }
import ./samples { panel, sketch }

// Moves the panel's top joints, C and D, to the right.
fn sway(c: F64, d: F64) -> List<Vector> {
  [vec2(0.0, 0.0), vec2(0.0, 0.0), vec2(c, 0.0), vec2(d, 0.0)]
}

test "a panel with no diagonal sways either way, whatever its load" {
  truss = sketch(panel + "load D {each(-8, 0, 8)} 0")
  expect moves_freely(truss, [sway(1.0, 1.0)]) and moves_freely(truss, [sway(-1.0, -1.0)])
}

test "a motion that changes a bar's length isn't free, even after one that is" {
  truss = sketch(panel)
  expect not moves_freely(truss, [sway(1.0, 0.999999)])
  expect not moves_freely(truss, [sway(0.999999, 1.0)])
  expect not moves_freely(truss, [sway(1.0, 1.0), sway(1.0, 0.0)])
  expect moves_freely(truss, [sway(1.0, 0.99999999)])
}

test "something has to move, and no support may" {
  truss = sketch(panel)
  expect not moves_freely(truss, [])
  expect not moves_freely(truss, [[]])
  expect not moves_freely(truss, [sway(0.0, 0.0)])
  expect not moves_freely(truss, [sway(1.0, F64.nan())])
  expect not moves_freely(truss, [List.filled(4, vec2(1.0, 0.0))])
}

test "a tie may shorten but not stretch, unless an earlier motion has slackened it" {
  truss = sketch("""
    joint A 0 0; joint B 1 0; joint C 3 0; joint D 2 0; tie BD B D s; bar AB A B s; tie DC D C s
    support A pin; support B pin; support C roller; support D roller
    """)
  expect moves_freely(truss, [sway(-1.0, -1.0)])
  expect not moves_freely(truss, [sway(1.0, 1.0)])
  expect not moves_freely(truss, [sway(0.0, -1.0)])
  expect not moves_freely(truss, [sway(-0.99999, -1.0)])
  expect moves_freely(truss, [sway(-1.0, 0.0), sway(0.0, -1.0)])
  expect not moves_freely(truss, [sway(-1.0, -1.0), sway(0.0, -1.0)])
}

test "a motion that the loads resist isn't free, however much rests on the supports" {
  (load, is_free) = each(("-8", true), ("0", true), ("0.001", false))
  truss = sketch(panel + "tie AC A C s; load C 0 -100; load A 1e9 1e9; load D {load} 0")
  expect moves_freely(truss, [sway(-1.0, -1.0)]) == is_free
}

// C and D slide on rollers, and each has its own tie to the left.
const sliders = """
  joint A 0 0; joint B 0 1; joint C 1 0; joint D 1 1; tie AC A C s; tie BD B D s
  support A pin; support B pin; support C roller; support D roller; load D 1 0

  """

test "a collapse can drag along a part that its load holds taut" {
  motions = [sway(-1.0, 0.0), sway(0.0, -1.0)]
  expect moves_freely(sketch(sliders + "load C -1 0"), motions)
  expect not moves_freely(sketch(sliders), motions)
}

test "a motion that isn't free is left out, and slackens no tie for the next" {
  motions = [sway(-1.0, -1.0), sway(1.0, 0.0), sway(-1.0, 0.0)]
  expect free_motions(sketch(sliders), motions) == [sway(-1.0, 0.0)]
}
