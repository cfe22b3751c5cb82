// Trusses for comparing the solver with the slow models. Their joints lie on whole centimeters,
// which puts many in line and leaves many ties exactly idle, and that's where floats go wrong. Only
// `flawed` and `kinked_roof` move joints off those, by whole steps of 10 nm.
import crc { crc32 }
import random
import vectors { vec2 }
import ../samples { sketch }
import ../truss { Joint, Material, Member, Section, Support, Truss, Vector }

// 3 to 5 joints on a grid of whole meters.
pub fn small_truss(seed: Int) -> Truss {
  var rng = random.new(seed), joints = List<Joint>(), members = List<Member>()
  var places = List<Vector>()
  for index, cell in rng.sample(List.filled_by(12, cell => cell), 3 + rng.below(3)) {
    places.push(vec2(F64(cell % 4), F64(cell / 4)))
    var joint = Joint { name: "j{index}" }
    if index == 0 { joint.support = :pin }
    if index == 1 or rng.chance(0.2) { joint.support = Support.all[rng.between(1, 3)] }
    if rng.chance(0.6) {
      joint.load = vec2(F64(rng.between(-1, 1)), F64(rng.between(-2, 1)))
    }

    joints.push(joint)
  }

  tie_share = rng.float()
  for to in 0..joints.size {
    for from in 0..to {
      if rng.chance(0.1) { continue }
      material = Material { modulus: F64(10.pow(rng.below(3))), yield_stress: 1.0 }
      members.push(Member {
        name: "m{members.size}",
        kind: if rng.chance(tie_share) { :tie } else { :bar },
        from,
        to,
        span: places[to] - places[from],
        section: Section { material, area: 1.0, inertia: 1.0 },
      })
    }
  }

  Truss { joints, members }
}

// The model tries every choice of ties, so there can't be many.
const most_ties = 8

// 6 to 12 joints on a skewed grid that floats can't hold exactly, with some of them moved off it.
pub fn larger_truss(seed: Int) -> Truss {
  var rng = random.new(seed), joints = List<Joint>(), members = List<Member>()
  (columns, rows) = [(3, 2), (4, 2), (5, 2), (3, 3), (4, 3)][rng.below(5)]
  (width, height) = (rng.between(80, 200), rng.between(80, 200))

  // Play and idle ties mostly come of weight alone, on posts that are upright.
  is_upright = rng.chance(0.5)
  lean = if is_upright { 0 } else { rng.between(-40, 40) }
  moved_share = if is_upright { 0.0 } else { F64(rng.below(3)) / 4.0 }
  wind = if is_upright { 0 } else { rng.below(2) }
  slope = rng.below(2) * rng.between(-40, 40)
  var places = List<Vector>()
  for index in 0..columns * rows {
    (column, row) = (index % columns, index / columns)
    var x = 1234 + column * width + row * lean, y = -567 + column * slope + row * height
    if rng.chance(moved_share) {
      x += rng.between(-30, 30)
      y += rng.between(-30, 30)
    }

    places.push(vec2(F64(x) / 100.0, F64(y) / 100.0))
    var joint = Joint { name: "j{index}" }
    if index == 0 { joint.support = :pin }
    if index == columns - 1 {
      joint.support = if rng.chance(0.5) { :pin } else { :roller }
    }

    if is_upright and row == 0 and joint.support == :unsupported { joint.support = :roller }
    if index > 0 and rng.chance(0.05) { joint.support = Support.all[rng.between(1, 3)] }
    if rng.chance(0.7) {
      joint.load = vec2(F64(wind * rng.between(-1, 1)), F64(rng.between(-3, 0)))
    }

    joints.push(joint)
  }

  // Each joint may be joined to its neighbors. The diagonals are the likeliest to be ties.
  (tie_share, missing_share) = (rng.float().sqrt(), rng.float().powi(2) / 4.0)
  for to in 0..joints.size {
    for from in 0..to {
      (across, up) = ((to % columns - from % columns).abs(), to / columns - from / columns)
      if across > 1 or up > 1 or rng.chance(missing_share) { continue }
      is_tie = rng.chance(if across == up { tie_share } else { tie_share / 8.0 })
        and members.count(member => member.kind == :tie) < most_ties
      material = Material { modulus: F64(10.pow(2 + rng.below(3))), yield_stress: 1.0 }
      (start, end) = if rng.chance(0.5) { (to, from) } else { (from, to) }
      members.push(Member {
        name: "m{members.size}",
        kind: if is_tie { :tie } else { :bar },
        from: start,
        to: end,
        span: places[end] - places[start],
        section: Section { material, area: F64(rng.between(1, 3)), inertia: 1.0 },
      })
    }
  }

  Truss { joints, members }
}

// `to` is the number of the joint at the stay's far end.
data Stay { to: Int, section: Text = "s" }

// The height is in m, the weight in hundreds of kN, and the wind in hundredths. `beam` is the
// section of a bar to the joint before it.
data Post { height: Int, weight: Int, left: Stay, right: Stay, wind: Int = 0, beam: Text? = none }

// The posts' tops are numbered from 1, between a pin on the ground at either end. Sections s0 to s3
// range from a wire to a stout rod.
fn row_of_posts(count: Int, draw_post: fn(Int) -> Post) -> Truss {
  var text = "joint t0 0 0; support t0 pin; joint t{count + 1} 9 0; support t{count + 1} pin;"
  for size in 0..4 { text += "section s{size} steel custom {10.pow(size)}e-1 1;" }
  for at in 1..=count {
    post = draw_post(at)
    text += "joint b{at} {at} 0; support b{at} pin; joint t{at} {at} {post.height};"
      + "bar post{at} b{at} t{at} s; load t{at} {post.wind}e-2 {-100 * post.weight};"
      + "tie left{at} t{at} t{post.left.to} {post.left.section};"
      + "tie right{at} t{at} t{post.right.to} {post.right.section};"
    if post.beam is some(section) { text += "bar beam{at} t{at - 1} t{at} {section};" }
  }

  sketch(text)
}

// 1 to 4 weighted posts, stayed to the ground and to each other, so that the play in each depends
// on where the others are.
pub fn stayed_posts(seed: Int) -> Truss {
  var rng = random.new(seed)
  count = rng.between(1, 4)
  row_of_posts(count, at => Post {
    height: rng.between(1, 3),
    weight: rng.between(0, 3),
    left: Stay { to: rng.below(at) },
    right: Stay { to: rng.between(at + 1, count + 1) },
  })
}

// 1 to 6 weighted posts, and some with a beam to the one before. The stays and beams have any
// section, so a sway can be firmly resisted one way and barely the other.
pub fn uneven_shed(seed: Int) -> Truss {
  var rng = random.new(seed)
  count = rng.between(1, 6)
  row_of_posts(count, at => Post {
    wind: if rng.chance(0.2) { rng.between(-1, 1) } else { 0 },
    height: rng.between(2, 4),
    weight: rng.between(1, 2),
    left: Stay { to: rng.below(at), section: "s{rng.below(4)}" },
    right: Stay { to: rng.between(at + 1, count + 1), section: "s{rng.below(4)}" },
    beam: if rng.chance(0.2) { "s{rng.below(4)}" } else { none },
  })
}

// A roof of four panels, whose web is partly or mostly ties, with some of it left out.
pub fn tied_roof(seed: Int) -> Truss {
  var rng = random.new(seed)
  (rise, load_share) = (F64(rng.between(3, 10)) / 10.0, F64(rng.below(3)) / 8.0)
  var text = """
    joint A 0 0; joint B 1 0; joint C 2 0; joint D 3 0; joint E 4 0; support A pin; support E pin
    joint F 1 {rise}; joint G 2 {2.0 * rise}; joint H 3 {rise}

    """
  for joint in "B C D F G H".words() {
    if rng.chance(load_share) { text += "load {joint} 0 {-rng.between(1, 3)};" }
  }

  for ends in "AB BC CD DE AF FG GH HE".words() { text += "bar {ends} {ends[..1]} {ends[1..]} s;" }

  tie_share = [0.9, 0.9, 0.3][rng.below(3)]
  for ends in "BF CG DH BG FC CH GD".words() {
    kind = if rng.chance(tie_share) { "tie" } else { "bar" }
    if rng.chance(0.85) { text += "{kind} {ends} {ends[..1]} {ends[1..]} s;" }
  }

  sketch(text)
}

// Moves the joint by 10 nm to 2 mm each way, or not at all.
fn nudge(edit members: List<Member>, joint: Size, edit rng: random.Rng) {
  steps = vec2(F64(rng.between(-2, 2)), F64(rng.between(-2, 2)))
  shift = steps.scale(1.0 / F64(10.pow(rng.between(3, 8))))
  for edit member in members {
    if member.to == joint { member.span += shift }
    if member.from == joint { member.span -= shift }
  }
}

pub data Flawed { truss: Truss, kinked: List<Int> }

// Nudges a joint or two, and may make a member absurdly thin.
pub fn flawed(take truss: Truss, seed: Int) -> Flawed {
  var rng = random.new(seed + 1)
  kinked = rng.sample(List.filled_by(truss.joints.size, joint => joint), rng.between(1, 2))
  for joint in kinked { nudge(edit truss.members, joint, edit rng) }

  for edit member in truss.members {
    if rng.chance(0.01) { member.section.area *= 1e-20 }
  }

  Flawed { truss, kinked }
}

// A tied roof that's nudged in several places, and may have a roller at one end.
pub fn kinked_roof(seed: Int) -> Truss {
  var rng = random.new(seed + 1), truss = tied_roof(seed)
  for index, edit joint in truss.joints {
    if joint.name == "E" and rng.chance(0.5) { joint.support = :roller }
    if rng.chance(0.4) { nudge(edit truss.members, index, edit rng) }
  }

  truss
}

fn checksum<E>(generate: fn(Int) -> Truss fails E) -> u32 {
  var sum: u32 = 0
  for seed in 0..100 { sum = crc32(sum, "{generate(seed)}") }
  sum
}

// Some tests name seeds that were hard to find, and would quietly pass on another truss. Even
// drawing two random numbers in the other order would give them one.
test "each seed keeps giving its truss" {
  expect [
    checksum(small_truss),
    checksum(larger_truss),
    checksum(stayed_posts),
    checksum(uneven_shed),
    checksum(seed => flawed(tied_roof(seed), seed).truss),
    checksum(kinked_roof),
  ] == [1073136475, 2988799908, 3417566531, 287129960, 794251325, 2187630156]
}
