import random
import vectors { Vec2, vec2 }
import ./samples { panel, sketch, sketch_design }

// A slow model of the loads, which writes a separate file for each combination.
type Files { together: Text, apart: List<Text> }

// A bridge of three panels that are 4 m wide and 3 m high, under four combinations. Some of its
// diagonals are ties, and some are left out.
fn random_bridge(seed: Int) -> Files {
  var rng = random.new(seed), members = List<(Text, Text, Text, F64)>()
  var shape =
    "support b0 pin; support {rng.choice(["b3 pin", "b3 roller", "t0 wall-roller"]) else ""};"
  for i in 0..=3 {
    shape += "joint b{i} {4 * i} 0; joint t{i} {4 * i} 3;"
    members.push(("bar", "b{i}", "t{i}", 3.0))
    if i == 0 { continue }
    members.append([("bar", "b{i - 1}", "b{i}", 4.0), ("bar", "t{i - 1}", "t{i}", 4.0)])
    members.push((if rng.chance(0.3) { "bar" } else { "tie" }, "b{i - 1}", "t{i}", 5.0))
    if rng.chance(0.8) { members.push(("tie", "t{i - 1}", "b{i}", 5.0)) }
  }

  // Each is a case, a joint and a force. Case 0 has the weight, which is 39.24 N for each meter.
  var loads = List<(Int, Text, Vector)>(), together = "weight steel 8000 case0;"
  for (kind, from, to, length) in members {
    shape += "{kind} {from}{to} {from} {to} s;"
    for joint in [from, to] { loads.push((0, joint, vec2(0.0, -0.01962 * length))) }
  }

  for index in 0..6 {
    joint = "{if rng.chance(0.5) { "b" } else { "t" }}{rng.below(4)}"
    force = vec2(F64(rng.between(-5, 5)), F64(rng.between(-15, 5)))
    together += "load {joint} {force.x} {force.y} case{index % 3};"
    loads.push((index % 3, joint, force))
  }

  var apart = List<Text>()
  for index in 0..4 {
    factors = List.filled_by(3, _ => F64(rng.between(-2, 4)) * 0.45)
    together += "combination c{index} {factors[1]} case1 {factors[0]} case0 {factors[2]} case2;"
    lines = loads.map(((case, joint, force)) => {
      "load {joint} {factors[case] * force.x} {factors[case] * force.y};"
    })

    apart.push(shape + lines.join(""))
  }

  Files { together: shape + together, apart }
}

type Ending = holds | fails_under_some | folds

fn compare(files: Files) -> Ending {
  trusses = files.apart.map(text => sketch(text))
  var alone = List<Findings>(), folding = List<Text>()
  for index, truss in trusses {
    match check_truss(truss) {
      :solved(findings) => alone.push(findings)
      :refused(_) => folding.push("c{index}")
    }
  }

  solved = match check_combinations(sketch_design(files.together)) {
    :solved(all) => all
    :refused(refused) => {
      expect not folding.is_empty() and refused.map(one => one.name) == folding
      return :folds
    }
  }

  expect folding.is_empty() and solved.map(one => one.name) == ["c0", "c1", "c2", "c3"]
  for index, one in solved {
    expect one.findings.verdict == alone[index].verdict
    for member, row in one.findings.members {
      expect row.force.is_near(alone[index].members[member].force, 1e-7)
    }

    // The loads and the supports together neither shift the truss nor turn it.
    var total: Vector = Vec2.zero(), moment = 0.0
    for at, joint in trusses[index].joints {
      total += joint.load + one.reactions[at]
      drawn_at = vec2(4.0 * F64(at / 2), 3.0 * F64(at % 2))
      moment += drawn_at.cross(joint.load + one.reactions[at])
    }

    expect total.length() < 1e-7 and moment.abs() < 1e-7
  }

  found = envelopes(solved)
  expect found.map(one => one.worst.member) == trusses[0].members
  for member, one in found { compare_envelope(one, alone.map(own => own.members[member])) }
  if alone.all(own => own.verdict is :holds) { :holds } else { :fails_under_some }
}

fn compare_envelope(found: Envelope, rows: [MemberResult]) {
  forces = (rows.map(row => row.force) + [0.0]).sorted_by(force => force)
  expect found.most_push.is_near(-forces[0], 1e-7)
  expect found.most_pull.is_near(forces[rows.size], 1e-7)

  margins = rows.filter_map(row => row.margin?.factor).sorted_by(factor => factor)
  expect (found.worst.margin is none) == margins.is_empty()
  if found.worst.margin is some(margin) { expect (margin.factor / margins[0]).is_near(1.0, 1e-7) }
  expect found.under[1..].to_int() is some(at) and found.worst.force.is_near(rows[at].force, 1e-7)
}

test "each combination gets what its loads would in a file of their own" (seed: u32) {
  set_time_limit(120s)
  _ = compare(random_bridge(seed))
}

test "many bridges of each kind get what their loads would in files of their own" {
  set_time_limit(120s)
  endings = List.filled_by(500, seed => compare(random_bridge(seed)))
  for ending in Ending.all { expect endings.count(found => found == ending) >= 25 }
}

// This has no diagonal but a tie, so it folds unless the wind pulls that taut.
const windy_panel = panel + "tie AC A C s; load D 8 0 wind;"

fn solved_under(combinations: Str) -> List<Solved> {
  :solved(solved) = check_combinations(sketch_design(windy_panel + combinations))
    else panic("the panel should stand")
  solved
}

test "of equal margins, the first combination is taken" {
  solved = solved_under("combination light 1 wind; combination z 2 wind; combination a 2 wind")
  expect envelopes(solved)[1..].map(one => one.under) == ["z", "z", "z"]
}

test "a margin that isn't a number is the least, and an endless one is less than none" {
  var solved = solved_under("combination a 1 wind; combination b 1 wind; combination c 1 wind")
  odd = each(0..3)
  for at, edit one in solved {
    for member in [1, 2] {
      if edit one.findings.members[member].margin is some(margin) and at == odd {
        margin.factor = if member == 1 { F64.nan() } else { F64.infinity() }
      }
    }

    if at != odd { one.findings.members[2].margin = none }
  }

  expect envelopes(solved)[1..3].all(one => one.under == solved[odd].name)
}
