import ./samples { read_truss }

const sample = """
  tie stay B A thin   # Statements may come in any order.
  bar post A B thin
  load B 1 -2
  load B 0.5 -3

  joint A 0 0
  joint B 3 4
  support A pin
  support B wall-roller
  section thin steel rod 10
  material steel 200 250
  """

test "reads every kind of statement" {
  truss = read_truss(sample)
  expect truss.joints == [
    Joint { name: "A", support: :pin },
    Joint { name: "B", support: :wall_roller, load: vec2(1.5, -5.0) },
  ]
  expect truss.members.map(member => "{member.kind} {member.name} {member.from} {member.to}")
    == ["tie stay 1 0", "bar post 0 1"]
  expect truss.members.map(member => member.span) == [vec2(-3.0, -4.0), vec2(3.0, 4.0)]
  expect truss.members[0].section.material == Material { modulus: 2e8, yield_stress: 2.5e5 }
}

test "reads a file that was saved on Windows" {
  expect read_truss("\u{feff}" + sample.replace("\n", "\r\n")) == read_truss(sample)
}

test "a comment ends at a lone carriage return" {
  expect read_truss(sample + "\n# snow\rload B 0 -100\r").joints[1].load.y == -105.0
}

table Ending | text: Str {
  lf         | "\n"
  cr_lf      | "\r\n"
  cr         | "\r"
}

test "any mix of line endings gives the same truss and line numbers" (endings: [Ending; 11]) {
  var text = ""
  for index, line in sample.lines() { text += "{line} # note{endings[index].text}" }
  expect read_truss(text) == read_truss(sample)
  expect read_truss(text + "joint") fails Mistake { line: 12, .. }
}

// Besides LF and CR, these are all that Unicode says must break a line.
const other_breaks = [0x0b, 0x0c, 0x85, 0x2028, 0x2029]

test "a comment only runs on past a character that can't break a line" {
  for code in 0..0x3000 {
    character = Char.of(u32(code)) else panic("these are all characters")
    text = "{sample}\n# snow{character}load B 0 -100"
    if other_breaks.has(code) {
      expect read_truss(text) fails Mistake { line: 12, .. }
    } else {
      expect read_truss(text).joints[1].load.y
        == if character is '\n' | '\r' { -105.0 } else { -5.0 }
    }
  }
}

test "any other line break is a mistake wherever it is, and is named with its line" {
  (code, ending) = (each(other_breaks), each(Ending.all))
  character = Char.of(u32(code)) else panic("these are all characters")
  at = each(0..=sample.size)
  text = "{sample[..at]}{character}{sample[at..]}\n\u{2028}".replace("\n", ending.text)
  _ = read_truss(text) catch mistake {
    expect mistake.line == 1 + sample[..at].count("\n")
    expect mistake.message.starts_with("U+{code.hex(4).upper_ascii()} ")
    return
  }

  panic("the file should be refused")
}

type Newtons = Int where -1_000_000 <= it <= 1_000_000

test "a joint's loads add up as they do on paper" (parts: List<Newtons>) {
  total = each(-1, 0, 1)
  var text: Text = sample
  var loads: List<Int> = parts.map(part => Int(part))
  loads.push(total - loads.sum())
  for newtons in loads { text += "\nload A {newtons}e-3 {-newtons}e-3" }

  load = read_truss(text).joints[0].load
  for found in [load.x, -load.y] {
    expect found.is_near(F64(total) / 1000.0, 1e-9) and (found == 0.0) == (total == 0)
  }
}

test "rounding doesn't build up over many loads on one joint" {
  loads = "\nload A 994.77 0".repeat(66)
    + "\nload A 0.12 0\nload A 931.645 0"
    + "\nload A 932.555 0\nload A -0.001 0\nload A 0.256 0".repeat(2)
    + "\nload A 978.305 0\nload A -0.001 0\nload A 0.256 0".repeat(4)
    + "\nload A 994.77 0".repeat(159)
  expect read_truss(sample + loads + "\nload A -230534.874 0").joints[0].load.x
    .is_near(0.001, 1e-10)
}

test "each shape has its handbook area and inertia" {
  (shape, area, inertia) = each(
    ("rod 20", 314.16, 7853.98),
    ("tube 60 4", 703.72, 277264.4),
    ("rect 50 150", 7500.0, 1562500.0),
    ("rect 150 50", 7500.0, 1562500.0),
    ("custom 480 45900", 480.0, 45900.0),
  )
  section = read_truss(sample.replace("rod 10", shape)).members[0].section
  expect (section.area * 1e6).is_near(area, 0.01)
  expect (section.inertia * 1e12).is_near(inertia, 0.1)
}

test "a mistake is reported with its line" {
  (line, message) = each(
    (
      "beam x",
      "`beam` isn't one of material, section, joint, support, load, weight, combination, bar, tie",
    ),
    ("joint C 1", "expected `joint NAME X Y`"),
    ("joint C 1 2 3", "expected `joint NAME X Y`"),
    ("material oak 11", "expected `material NAME MODULUS YIELD`"),
    ("material oak 11 21 5", "expected `material NAME MODULUS YIELD`"),
    ("section s", "expected `section NAME MATERIAL SHAPE SIZE...`"),
    ("support A", "expected `support JOINT pin|roller|wall-roller`"),
    ("support A pin roller", "expected `support JOINT pin|roller|wall-roller`"),
    ("load B -5", "expected `load JOINT FX FY [CASE]`"),
    ("load B 0 -5 kN", "no combination uses the case `kN`"),
    ("load B 0 -5 kN down", "expected `load JOINT FX FY [CASE]`"),
    ("weight steel", "expected `weight MATERIAL DENSITY [CASE]`"),
    ("weight steel 7850 dead load", "expected `weight MATERIAL DENSITY [CASE]`"),
    ("weight steel 7850 dead", "no combination uses the case `dead`"),
    ("weight oak 700", "there's no material named `oak`"),
    ("weight steel 0", "`0` has to be above zero"),
    ("weight steel -7850", "`-7850` has to be above zero"),
    ("bar x A B", "expected `bar NAME JOINT JOINT SECTION`"),
    ("tie x A B thin 2", "expected `tie NAME JOINT JOINT SECTION`"),
    ("joint C inf 2", "`inf` isn't a number"),
    ("joint C 1,5 2", "`1,5` isn't a number"),
    ("joint C NaN 2", "`NaN` isn't a number"),
    ("load A 0 -1e300", "`-1e300` is too large"),
    ("joint A 1 2", "there's already a joint named `A`"),
    ("bar stay A B thin", "there's already a member named `stay`"),
    ("material steel 1 1", "there's already a material named `steel`"),
    ("section thin steel rod 1", "there's already a section named `thin`"),
    ("bar x A C thin", "there's no joint named `C`"),
    ("load a 0 1", "there's no joint named `a`"),
    ("tie x A B thick", "there's no section named `thick`"),
    ("section s oak rod 1", "there's no material named `oak`"),
    ("bar x A A thin", "both ends of `x` are in the same place"),
    ("support A roller", "`A` already has a support"),
    ("support C fixed\njoint C 1 1", "expected `support JOINT pin|roller|wall-roller`"),
    ("material oak 0 20", "`0` has to be above zero"),
    ("section s steel rod 1e-200", "`1e-200` is too small"),
    ("section s steel tube 20 10", "a tube of 20 can't have that wall"),
  )
  expect read_truss("{sample}\n{line}") fails Mistake { line: 12, message }
}

test "a material has one weight at most" {
  expect read_truss("{sample}\nweight steel 7850\nweight steel 7850") fails Mistake {
    line: 13,
    message: "`steel` already has a weight",
  }
}

const with_cases = """
  combination winter 1.35 dead 1.5 snow
  material steel 200 250
  material pine 11 21
  section thin steel rod 10
  joint A 0 0
  joint B 3 4
  bar post A B thin
  weight steel 7850 dead
  load B 0 -3 snow
  """

test "a mistake in a case or a combination is reported with its line and name" {
  form = "expected `combination NAME FACTOR CASE [FACTOR CASE]...`"
  (lines, message) = each(
    ("load B 1 0 wind", "no combination uses the case `wind`"),
    ("load B 1 0 Snow", "no combination uses the case `Snow`"),
    ("weight pine 420 own\nload B 1 0 wind\nload A 1 0 own", "no combination uses the case `own`"),
    ("combination gale 1 dead 0 wind", "there's no case named `wind`"),
    ("combination gale 1 winter", "there's no case named `winter`"),
    ("load B 0 0", "the load on `B` needs a case, since the file has combinations"),
    ("weight pine 420", "the weight of `pine` needs a case, since the file has combinations"),
    ("combination winter 1 dead", "there's already a combination named `winter`"),
    ("combination deep 1 snow 1 dead 2 snow", "`deep` has the case `snow` twice"),
    ("weight steel 7850 snow", "`steel` already has a weight"),
    ("combination gale dead 1", "`dead` isn't a number"),
    ("combination gale NaN dead", "`NaN` isn't a number"),
    ("combination gale -2e15 dead", "`-2e15` is too large"),
    ("combination gale", form),
    ("combination gale dead", form),
    ("combination gale 1 dead 1.5", form),
  )
  expect read_design("{with_cases}\n{lines}") fails Mistake { line: 10, message }
}

test "a case may weigh nothing, have a factor of zero, or share a combination's name" {
  lines = each(
    "weight pine 420 own\ncombination bare 1 own",
    "load B 1 0 wind\ncombination calm 0 wind",
    "combination snow -1 snow",
  )
  expect read_design("{with_cases}\n{lines}").combinations.size == 2
}

test "a shape that's unknown, or has the wrong number of sizes, is a mistake" {
  shape = each("", "square 5", "rod", "rod 5 5", "tube 60", "rect 5 5 5", "custom 480")
  expect read_truss(sample.replace("rod 10", shape)) fails Mistake {
    line: 10,
    message: "a shape is `rod DIAMETER`, `tube DIAMETER WALL`, `rect WIDTH DEPTH` or "
      + "`custom AREA INERTIA`",
  }
}

test "every size and every figure of a material has to be above zero" {
  line = each(
    "material m -1 1",
    "material m 1 -1",
    "section s steel rod -1",
    "section s steel tube -1 1",
    "section s steel tube 9 -1",
    "section s steel rect -1 1",
    "section s steel rect 1 -1",
    "section s steel custom -1 1",
    "section s steel custom 1 -1",
  )
  expect read_truss("{sample}\n{line}") fails Mistake {
    line: 12,
    message: "`-1` has to be above zero",
  }
}

test "a number may be at its limit, but not past it" {
  (inside, outside) = each(
    ("load A 1e15 -1e15", "load A 0 -1.001e15"),
    ("section s steel rod 1e-9", "section s steel rod 0.999e-9"),
    ("joint C 1.001e-9 0\nbar x A C thin", "joint C 0.999e-9 0\nbar x A C thin"),
  )
  expect read_truss("{sample}\n{inside}") succeeds
  expect read_truss("{sample}\n{outside}") fails Mistake { .. }
}

test "a coordinate is refused just when any other number would be" {
  (word, fault) = each(
    ("1e15", ""),
    ("-1000000000000000.06", ""),  // As a float, this is at the limit.
    ("1000000000000000.07", "is too large"),
    ("-1e300", "is too large"),
    ("1e999", "isn't a number"),
    ("1e", "isn't a number"),
  )
  text = sample + each("\njoint C {word} 0", "\njoint C 0 {word}", "\nload A {word} 0")
  if fault == "" {
    expect read_truss(text) succeeds
  } else {
    expect read_truss(text) fails Mistake { line: 12, message: "`{word}` {fault}" }
  }
}

test "the mistake that's reported is the first of the earliest kind" {
  expect read_truss("bar x\nload y\njoint first\njoint second") fails Mistake { line: 3, .. }
  expect read_truss("tie first\nbar second") fails Mistake { line: 1, .. }
}

expect read_truss("") fails Mistake { line: none, message: "there are no bars or ties" }
expect read_truss([0xff]) fails Mistake { line: none, message: "the file isn't UTF-8 text" }
