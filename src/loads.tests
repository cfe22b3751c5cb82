import ./samples { Centimeters, sketch, sketch_design }

test "each member of a weighed material puts half its weight on each end" {
  // `twin` has the same figures as steel, but no weight. Each meter of `s` weighs 39.24 N.
  truss = sketch("""
    material twin 200 250; section light twin custom 500 200000; section big steel custom 1000 1
    joint A 0 0; joint B 3 4; joint C 3 0; joint D 9 0; weight steel 8000; load B 1 -2
    bar AB A B s; tie CB C B big; bar CD C D light
    """)
  expect truss.joints.map(joint => joint.load.x) == [0.0, 1.0, 0.0, 0.0]
  expect truss.joints.map(joint => joint.load.y.round_to(12)) == [-0.0981, -2.25506, -0.15696, 0.0]
}

test "a load that lifts just a member's weight leaves no load" (length: Centimeters, start: u16) {
  // Each centimeter puts 196,200 nN on each end.
  spare = each(-1, 0, 1)
  truss = sketch("""
    joint A {start}e-2 0; joint B {Int(start) + length}e-2 0; bar AB A B s
    weight steel 8000; load B 0 {196_200 * length + spare}e-9
    """)
  load = truss.joints[1].load.y
  expect load.is_near(F64(spare) * 1e-9, 1e-12) and (load == 0.0) == (spare == 0)
}

type Newtons = Int where -100_000 <= it <= 100_000
type Hundredths = Int where -200 <= it <= 200

type Place = a | b
type Cause = dead | snow | wind
data Written { place: Place, cause: Cause, right: Newtons, up: Newtons }

test "a combination's loads add up as they do on paper" (
  written: List<Written>,
  factors: [Hundredths; 3],
) {
  // In hundredths of a newton. The bar's weight puts 981 N on each end.
  var totals = List.filled(2, [0, -981 * factors[0]])
  var text = "joint a 0 0; joint b 50 0; bar ab a b s; weight steel 8000 dead;"
    + "load a 0 0 snow; load a 0 0 wind; combination other 7 wind;"
  for load in written {
    text += "load {load.place} {load.right}e-3 {load.up}e-3 {load.cause};"
    totals[Int(load.place)][0] += factors[Int(load.cause)] * load.right
    totals[Int(load.place)][1] += factors[Int(load.cause)] * load.up
  }

  // One more case cancels all that's on b, or all but a hair.
  spare = each(-1, 0, 1)
  text += "load b {spare - totals[1][0]}e-5 {spare - totals[1][1]}e-5 rest;"
    + "combination all {factors[2]}e-2 wind 1 rest {factors[0]}e-2 dead {factors[1]}e-2 snow"
  totals[1] = [spare, spare]

  design = sketch_design(text)
  for index, joint in design.under(design.combinations[1]).joints {
    for axis, total in totals[index] {
      found = joint.load.component(axis)
      expect found.is_near(F64(total) / 1e5, 1e-9) and (found == 0.0) == (total == 0)
    }
  }
}

test "cases that cancel leave no load, though their factors add to the rounding" {
  var text = "joint A 0 0; joint B 1 0; bar AB A B s;"
  (first, second) = (each(101..=140), each(57, 113, 135))
  for tenths in 1..=100 {
    text += "joint j{tenths} 0 0; load j{tenths} {tenths * second}e-1 0 push;"
      + "load j{tenths} {tenths * first}e-1 0 pull;"
  }

  design = sketch_design(text + "combination both {first}e-2 push -{second}e-2 pull")
  expect design.under(design.combinations[0]).joints.all(joint => joint.load.x == 0.0)
}
