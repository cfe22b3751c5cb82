import random
import ./samples { crossed, girder, panel, read_truss, rising, sketch }

// Names each joint that moves, with its directions, or returns none if the truss stands.
fn moving(truss: Truss) -> Text? {
  :mechanism(mechanism) = solve(truss) else return none
  names = mechanism.joints.map(each_joint => {
    x = if each_joint.in_x { "x" } else { "" }
    y = if each_joint.in_y { "y" } else { "" }
    "{truss.joints[each_joint.joint].name}:{x}{y}"
  })

  names.join(" ")
}

fn forces(truss: Truss) -> List<F64> {
  :stands(solution) = solve(truss) else panic("the truss should stand")
  solution.response.forces.map(force => force.round_to(6))
}

test "a panel sways unless it has a diagonal" {
  expect moving(sketch(panel)) == "C:x D:x"
  expect moving(sketch(panel + "bar AC A C s")) is none
}

test "only the loose part of a truss is named" {
  braced = panel + "bar AC A C s; joint E 5 5;"
  expect moving(sketch(braced)) == "E:xy"
  expect moving(sketch(braced + "bar CE C E s")) == "E:xy"
  expect moving(sketch(braced + "bar CE C E s; bar DE D E s")) is none
}

test "a rigid shape still needs enough supports" {
  triangle = "joint A 0 0; joint B 4 0; joint C 4 3; bar a B C s; bar b A C s; bar c A B s;"
  expect moving(sketch(triangle)) == "A:xy B:xy C:xy"
  expect moving(sketch(triangle + "support A roller; support B roller")) == "A:x B:x C:x"
  expect moving(sketch(triangle + "support A pin; support B wall-roller")) == "B:y C:xy"
  expect moving(sketch(triangle + "support A pin; support C wall-roller")) is none
}

test "a joint between two members in line is free, though rounding bends the line" {
  places = each(
    "joint A 0 0; joint B 0.3 0.1; joint C 0.9 0.3",
    "joint A 0 0; joint B 1 0.3333333333; joint C 3 1",
    "joint A 500000.1 5000000.1; joint B 500003.2 5000001.3; joint C 500006.3 5000002.5",
  )
  expect moving(sketch("{places}; support A pin; support C pin; bar a A B s; bar b B C s"))
    == "B:xy"
}

test "a long girder stands, and folds if one diagonal is moved to another panel" {
  expect moving(girder(500, i => rising("bar", i))) is none
  folding = girder(500, i => if i == 200 { "bar extra t7 b8 s" } else { rising("bar", i) })
  expect solve(folding) is :mechanism(mechanism) and mechanism.joints.size == 1000
}

test "a braced panel has the forces that statics gives" {
  expect forces(sketch(panel + "bar AC A C s; load D 8 0")) == [0.0, -6.0, -8.0, 10.0]
}

test "members side by side share a load by their stiffness" {
  truss = sketch("""
    section triple steel custom 1500 1; joint A 0 0; joint B 2 0; support A pin; support B roller
    bar thin A B s; bar thick B A triple; load B 8 0
    """)
  expect forces(truss) == [2.0, 6.0]
}

test "a load on a support goes through no member" {
  expect forces(sketch(panel + "bar AC A C s; load A 5 5")) == [0.0, 0.0, 0.0, 0.0]
  expect forces(sketch("joint A 0 0; joint B 1 0; support A pin; support B pin; bar a A B s"))
    == [0.0]
}

test "a long girder's chord carries the bending moment" {
  truss = girder(1000, i => rising("bar", i))
  expect truss.members.find_where(member => member.name == "bottom499") is some(middle)
    and forces(truss)[middle] == 1000.0 * 1000.0 / 8.0
}

test "of two crossed ties, the one that would push drops out" {
  expect forces(sketch(crossed + "load D 8 0")) == [0.0, -6.0, -8.0, 10.0, 0.0]
  expect forces(sketch(crossed + "load C -8 0")) == [-6.0, 0.0, -8.0, 0.0, 10.0]
}

test "a panel folds if its only tie would have to push" {
  expect moving(sketch(panel + "tie AC A C s; load D 8 0")) is none
  expect moving(sketch(panel + "tie AC A C s; load D -8 0")) == "C:x D:x"
}

test "a tie that was released too early is restored" {
  // BD is doubled, so the weight makes AC push hardest at first, though it's the tie the wind
  // needs.
  truss = sketch(crossed + "tie BD2 B D s; load C 0.8 -100; load D 0 -100")
  expect forces(truss)[3..] == [1.0, 0.0, 0.0]
}

test "a weight hangs from two ties, but can't stand on them" {
  sling = "joint A 0 0; joint B 8 0; joint C 4 -3; support A pin; support B pin; "
    + "tie a A C s; tie b B C s;"
  expect forces(sketch(sling + "load C 0 -12")) == [10.0, 10.0]
  expect moving(sketch(sling + "load C 0 12")) == "C:xy"
}

test "every part that folds is named, and no part that its load holds taut" {
  parts = panel + """
    tie AC A C s; load D 8 0
    joint E 6 3; support E roller; tie CE C E s; load E -1 0
    joint F -2 3; support F roller; tie DF D F s; load F 1 0
    joint G 0 -1; bar AG A G s; load G 1 0
    """
  expect moving(sketch(parts)) == "E:x F:x G:x"
}

test "a tie that no load holds taut doesn't brace a panel by itself" {
  expect moving(sketch(panel + "tie AC A C s")) == "C:x D:x"
  expect moving(sketch(panel + "tie AC A C s; load C 0 -10; load D 0 -10")) == "C:x D:x"
  expect moving(sketch(panel + "tie AC A C s; tie AC2 A C s")) == "C:x D:x"
}

test "loads that cancel out don't hold a tie taut" {
  truss = sketch(panel + "tie AC A C s; load D 0.1 0; load D 0.2 0; load D -0.3 0")
  expect moving(truss) == "C:x D:x"
}

test "an unloaded joint needs ties all around it" {
  two_ties = """
    joint A -4 3; joint B 4 3; joint C 0 -5; joint O 0 0; support A pin; support B pin; support C pin
    tie a A O s; tie b B O s

    """
  expect moving(sketch(two_ties)) == "O:xy"
  expect moving(sketch(two_ties + "tie c C O s")) is none
}

test "crossed ties brace a panel even when both are idle" {
  expect solve(sketch(crossed)) is :stands(unloaded) and unloaded.play.is_empty()

  weighted = sketch(crossed + "load C 0 -10; load D 0 -10")
  expect forces(weighted) == [-10.0, -10.0, 0.0, 0.0, 0.0]
  expect solve(weighted) is :stands(solution) and solution.play.map(loose => loose.joint) == [2, 3]

  expect solve(sketch(crossed + "load D 8 0")) is :stands(in_wind)
    and in_wind.play.is_empty()
    and in_wind.slack_ties == [4]
}

test "a tie that has folded passes no load on to the rest" {
  // E is driven toward D. That doesn't push on D, so nothing holds D's own tie taut.
  truss = sketch("""
    joint A 1 0; joint D 0 0; joint E 2 0; support A pin; support D roller; support E roller
    tie AD A D s; tie DE D E s; load E -1 0
    """)
  expect moving(truss) == "D:x E:x"
}

test "a joint is named though the loads on a collapsing part could hold it taut" {
  // The post under C is left out. As C falls, D can sway, and no load of its own stops it.
  height = each(6, 8)
  truss = sketch(
    panel.replace("bar BC B C s;", "") + """
      joint E 4 {height}; joint F 0 {height}; tie AC A C s; tie BD B D s; load E 0 -10
      bar CE C E s; bar DF D F s; bar EF E F s; tie DE D E s; tie CF C F s
      """
  )
  expect moving(truss) == "C:xy D:x E:xy F:x"
}

test "a load that a loose hanger still carries keeps holding a tie taut" {
  // H can swing. Either its load doesn't drive that, or the swing is square to the pull on C.
  (hanger, named) = each(("joint H 6 1; load H 2 -2", "H:xy"), ("joint H 6 3; load H 2 -2", "H:y"))
  expect moving(sketch(panel + "tie AC A C s; bar CH C H s; {hanger}")) == named
}

// A wall of 6 by 4 panels with some diagonals left out, as a list of statements.
fn random_wall(edit rng: random.Rng) -> List<Text> {
  var lines: List<Text> = ["section thin steel rod 6", "support j0_0 pin", "support j6_0 roller"]
  tie_share = rng.float()
  for x in 0..=6 {
    for y in 0..=4 {
      lines.push("joint j{x}_{y} {x}.1 {y}.7")
      if rng.chance(0.3) {
        lines.push("load j{x}_{y} {rng.between(-1, 1)} {rng.between(-9, 0)}")
      }

      if x < 6 { lines.push("bar h{x}_{y} j{x}_{y} j{x + 1}_{y} s") }
      if y < 4 { lines.push("bar v{x}_{y} j{x}_{y} j{x}_{y + 1} s") }
      if x == 6 or y == 4 { continue }
      for (left, right) in [(y, y + 1), (y + 1, y)] {
        if rng.chance(tie_share) {
          lines.push("tie d{x}_{left}_{right} j{x}_{left} j{x + 1}_{right} thin")
        }
      }
    }
  }

  lines
}

fn forces_by_name(lines: [Text]) -> List<(Text, F64)>? {
  truss = sketch(lines.join("\n"))
  :stands(solution) = solve(truss) else return none
  List
    .filled_by(truss.members.size, at => (truss.members[at].name, solution.response.forces[at]))
    .sorted_by(pair => pair.0)
}

test "many ties settle, to an answer that doesn't depend on the order of the file" (seed: u32) {
  set_time_limit(120s)
  var rng = random.new(seed), lines = random_wall(edit rng)
  first = forces_by_name(lines)
  rng.shuffle(edit lines)
  second = forces_by_name(lines)
  expect (first is none) == (second is none)
  if first is some(a) and second is some(b) {
    expect every at in 0..a.size { a[at].1.is_near(b[at].1, 1e-6) }
  }
}

const nearly_square: [u8] = embed "../test/nearly_square.truss"

test "a truss is solved though it's almost a mechanism on the way" {
  expect solve(read_truss(nearly_square)) is :stands(_)
}

test "a joint that its load holds taut isn't named, though rounding hides its tie's force" {
  // The arch is so flat that it carries 50,000 kN, and the tie's force is under a billionth of
  // that.
  truss = """
    joint A 0 0; joint B 1 0.00001; joint C 2 0; support A pin; support C pin; load B 0 -1
    bar AB A B s; bar BC B C s; joint D 3 0; support D roller; tie CD C D s; load D 0.00001 0

    """
  expect solve(sketch(truss)) fails Imprecise {}
  expect moving(sketch(truss + "joint E 0 1; bar AE A E s")) == "E:x"
}

test "play that a tie only catches by under a millionth gets no forces" {
  // The chord's two ties are all but in line, so next to nothing stops B from rising.
  truss = sketch("""
    section thin steel custom 30 1; joint A 0 0; joint B 3 0.000001; joint C 6 0; joint D 3 1
    support A pin; support C pin; load D 0 -2
    bar AD A D s; bar DC D C s; tie AB A B s; tie BC B C thin; tie BD B D s
    """)
  expect solve(truss) fails Imprecise {}
}

const kinked_chord: [u8] = embed "../test/kinked_chord.truss"

test "a truss that collapses is refused, though the search for more folds can't be finished" {
  expect solve(read_truss(kinked_chord)) is :mechanism(found) and found.joints.size == 26
}

const two_kinks: [u8] = embed "../test/two_kinks.truss"

test "a mechanism that's made of two slight kinks has its joints named" {
  expect moving(read_truss(two_kinks)) == "j0_1:x j1_0:y j1_1:xy j1_2:y j2_1:x j2_2:x"
}

const kinked_roof: [u8] = embed "../test/kinked_roof.truss"

test "a joint that's plainly free is named, though the truss is slightly kinked elsewhere" {
  expect moving(read_truss(kinked_roof)) is some(named) and named.contains("j2_0:y")
}

test "a slight kink doesn't keep a free joint out of a refusal for another movement" {
  truss = read_truss(concat([kinked_roof, "joint E 5 0\nbar arm j4_0 E s"]))
  expect moving(truss) is some(named) and named.contains("j2_0:y") and named.contains("E:y")
}

test "a refusal names a free joint that kinks hide, though no force looks suspect" {
  // D's only tie is above it. As B rises, the kinks leave the chord enough length for D to rise
  // too.
  truss = sketch("""
    joint A 0 0; joint B 1 -1e-9; joint C 2 0; joint D 3 2e-7; joint E 4 0
    joint F 1 0.3; joint G 2 0.6; joint H 3 0.3; support A pin; support E pin; load C 0 -3
    bar AB A B s; bar BC B C s; bar CD C D s; bar DE D E s
    bar AF A F s; bar FG F G s; bar GH G H s; bar HE H E s
    tie BF B F s; tie CG C G s; tie DH D H s; tie BG B G s; tie FC F C s; tie CH C H s
    """)
  expect moving(truss) == "B:y D:y F:xy H:xy"
}

test "the search by shape isn't put off by several ties that each stretch by a hair" {
  truss = sketch("""
    joint A 0 0; joint B 1 0; joint C 2 0; joint D 3 0; joint E 4 -2e-8; support A pin; support E pin
    joint F 1 0.7; joint G 2 1.4; joint H 3 0.702; load C 0 -1
    bar AB A B s; bar BC B C s; bar CD C D s; bar DE D E s
    bar AF A F s; bar FG F G s; bar GH G H s; bar HE H E s
    tie BF B F s; tie CG C G s; tie DH D H s; tie BG B G s; tie FC F C s; tie CH C H s; tie GD G D s
    """)
  folds = search_by_shape(truss, Folds {})
  expect moving_joints(truss, folds.motions).map(named => truss.joints[named.joint].name)
    == ["B", "F"]
}

test "a refusal names a joint that only moves a little, as far as two kinks allow" {
  // As H rises, its kink lets G shift by a hair. That's enough for F to sink by 0.3% as much.
  truss = sketch("""
    joint A 1e-6 -1e-6; joint B 1 0; joint C 2 0; joint D 3 0; joint E 4 0
    joint F 1 0.4; joint G 2 0.8; joint H 2.99999999 0.40000001; support A pin; support E pin
    bar AB A B s; bar BC B C s; bar CD C D s; bar DE D E s
    bar AF A F s; bar FG F G s; bar GH G H s; bar HE H E s
    tie BF B F s; tie CG C G s; tie BG B G s; tie FC F C s
    """)
  expect moving(truss) is some(named) and named.contains("F:xy")
}

const faint_tie: [u8] = embed "../test/faint_tie.truss"

test "a joint isn't held by a tie whose pull is only rounding error" {
  expect moving(read_truss(faint_tie)) == "H:xy"
}

test "a sway that balances its loads is free, though a kink has it slacken a taut tie by a hair" {
  truss = sketch("""
    section thick steel custom 50000 1
    joint A 1.9999999 -1e-7; joint B 2 1.00000002; joint C 2 2; joint D 3 2
    support A pin; support B roller; support D roller; load B -1 0; load C 1 1
    tie BD B D s; tie AB A B s; tie AD A D s; tie BC B C thick; bar CD C D s; tie AC A C s
    """)
  expect moving(truss) == "B:x C:x D:x"
}

test "a mechanism is refused, though its stiffnesses differ too widely to find its forces" {
  gable = """
    section hair steel rod 1e-9; joint A 0 0; joint B 8 0; joint C 4 3; support A pin
    support B roller; load C 0 -12; bar AC A C s; bar CB C B s; bar AB A B hair

    """
  expect solve(sketch(gable)) fails Imprecise {}
  expect moving(sketch(gable + "joint E 0 1; bar AE A E s")) == "E:x"

  slider = gable + "joint E -1 0; support E roller; tie AE A E s;"
  expect moving(sketch(slider)) == "E:x"
  expect moving(sketch(slider + "load E 1 0")) == "E:x"
  expect solve(sketch(slider + "load E -1 0")) fails Imprecise {}
}

test "the search by shape finds the one tie that's the wrong way round in a very slender girder" {
  // Left of the middle, a falling tie pulls, and right of it, a rising one does.
  wrong = each(1234, -1)
  truss = girder(5000, i => {
    if i < 2500 and i != wrong { "tie falling{i} t{i} b{i + 1} s" } else { rising("tie", i) }
  })

  motion = Frame(truss).slackening_motion(truss.ties(), truss.joints.map(joint => joint.load))
  expect (motion is none) == (wrong < 0)
  if motion is some(found) {
    expect moves_freely(truss, [found]) and moving_joints(truss, [found]).size == 10000
  }
}

test "a joint is free or held by how far it's out of line, and the checks agree on both sides" {
  (offset, is_free) = each((1e-12, true), (3e-9, true), (2e-8, false), (1e-6, false))
  truss = sketch("""
    joint A 0 0; joint B {0.6 - 0.8 * offset} {0.8 + 0.6 * offset}; joint C 1.2 1.6
    support A pin; support C pin; bar a A B s; bar b B C s
    """)
  expect moving(truss) == if is_free { "B:xy" } else { none }
}

test "a force counts down to a billionth of the largest" {
  (load, is_idle) = each(("1.1e-9", false), ("0.9e-9", true))
  truss = sketch("""
    joint A 0 0; joint B 1 0; joint C -1 0; support A pin; support B roller; support C roller
    bar AB A B s; bar AC A C s; load B 1 0; load C {load} 0
    """)
  expect solve(truss) is :stands(solution) and (solution.response.forces[1] == 0.0) == is_idle
}
