import ./samples { sketch }

test "each member of a weighed material puts half its weight on each end" {
  // `twin` has the same figures as steel, but no weight. Each meter of `s` weighs 39.24 N.
  truss = sketch("""
    material twin 200 250; section light twin custom 500 200000; section big steel custom 1000 1
    joint A 0 0; joint B 3 4; joint C 3 0; joint D 9 0; weight steel 8000; load B 1 -2
    bar AB A B s; tie CB C B big; bar CD C D light
    """)
  expect truss.joints.map(joint => joint.load.x) == [0.0, 1.0, 0.0, 0.0]
  expect truss.joints.map(joint => joint.load.y.round_to(12)) == [-0.0981, -2.25506, -0.15696, 0.0]
}

type Centimeters = Int where 1 <= it <= 1000

test "a load that lifts just a member's weight leaves no load" (length: Centimeters, start: u16) {
  // Each centimeter puts 196,200 nN on each end.
  spare = each(-1, 0, 1)
  truss = sketch("""
    joint A {start}e-2 0; joint B {Int(start) + length}e-2 0; bar AB A B s
    weight steel 8000; load B 0 {196_200 * length + spare}e-9
    """)
  load = truss.joints[1].load.y
  expect load.is_near(F64(spare) * 1e-9, 1e-12) and (load == 0.0) == (spare == 0)
}
