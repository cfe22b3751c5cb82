import vectors { vec2 }
import ./samples { Centimeters, sketch }

// It yields at 125 kN, and buckles at 394.8 kN divided by the square of its length.
fn strut(length: F64, force: F64) -> MemberResult {
  member_results(sketch("joint A 0 0; joint B 0 {length}; bar a A B s"), [force])[0]
}

test "the margin is against whichever failure comes first" {
  (length, force, factor, against) = each(
    (4.0, 50.0, 2.5, FailureMode.yielding),
    (4.0, -10.0, 2.4674, FailureMode.buckling),
    (1.0, -50.0, 2.5, FailureMode.yielding),
  )
  expect strut(length, force).margin is some(margin)
    and margin.factor.is_near(factor, 1e-4)
    and margin.against == against
}

test "an idle member has no margin, and isn't overloaded" {
  row = strut(4.0, 0.0)
  expect row.state == :idle and row.margin is none and not row.is_overloaded()
}

type Kilonewtons = Int where -300 <= it <= 300

test "a member is overloaded just when its stress is past yield or Euler's stress" (
  length: Centimeters,
  force: Kilonewtons,
) {
  // In N and mm, where the section's radius of gyration is 20.
  stress = F64(force) * 1000.0 / 500.0
  slenderness = F64(length) * 10.0 / 20.0
  breaks = stress.abs() > 250.0 or -stress > 9.869604401 * 200_000.0 / (slenderness * slenderness)
  expect strut(F64(length) / 100.0, F64(force)).is_overloaded() == breaks
}

test "a margin that isn't a number is never passed" {
  var truss = sketch("joint A 0 0; joint B 0 1; bar a A B s")
  edit section = truss.members[0].section
  if each(true, false) { section.inertia = F64.nan() } else { section.area = F64.nan() }
  expect member_results(truss, [-1.0])[0].is_overloaded()
}

// The member is 5 m long, and slopes. Both ends shift by 7 m, and B then moves this far across it
// and along it.
fn verdict_after(across: F64, along: F64, force: F64, is_steady: Bool = true) -> Verdict {
  truss = sketch("joint A 1 1; joint B 5 4; bar a A B s")
  shift = vec2(7.0, 0.0)
  moved = shift + vec2(-0.6, 0.8).scale(across) + vec2(0.8, 0.6).scale(along)
  verdict(truss, member_results(truss, [force]), [shift, moved], is_steady)
}

test "a member may turn by 0.05 radians either way, however much it stretches" {
  sign = each(1.0, -1.0)
  along = each(0.0, 1.0)
  expect verdict_after(sign * 0.249999, along, 1.0) == :holds
  expect verdict_after(sign * 0.250001, along, 1.0) == :moves_too_far(["a"])
}

test "a turn of exactly 0.05 radians holds" {
  truss = sketch("joint A 0 0; joint B 1 0; bar a A B s")
  expect verdict(truss, member_results(truss, [0.0]), [vec2(0.0, 0.0), vec2(0.0, 0.05)], true)
    == :holds
}

test "moving too far is reported ahead of an overload" {
  expect verdict_after(0.249999, 0.0, 126.0) == :overloaded(["a"])
  expect verdict_after(0.250001, 0.0, 126.0) == :moves_too_far(["a"])
  expect verdict_after(F64.nan(), 0.0, 1.0) == :moves_too_far(["a"])
}

test "a frame is only failed as unsteady if nothing else is wrong" {
  expect verdict_after(0.249999, 0.0, 125.0, is_steady: false) == :unsteady
  expect verdict_after(0.249999, 0.0, 126.0, is_steady: false) == :overloaded(["a"])
  expect verdict_after(0.250001, 0.0, 125.0, is_steady: false) == :moves_too_far(["a"])
}

test "every overloaded member is named, and no other" {
  truss = sketch("joint A 0 0; joint B 1 0; bar a A B s; bar b A B s; tie c A B s")
  rows = member_results(truss, [-126.0, 125.0, 126.0])
  expect verdict(truss, rows, [vec2(0.0, 0.0), vec2(0.0, 0.0)], true) == :overloaded(["a", "c"])
}
