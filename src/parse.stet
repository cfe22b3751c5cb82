// Reads a truss file, whose format README.md describes, and converts its units to m and kN.
import math { pi }
import vectors { vec2 }
import ./drawing { Coordinate, Drawing }
import ./loads { Combination, Design, Load, Share, loaded, own_weight }
import ./truss {
  Joint, Kind, Material, Member, Section, Support, Truss, largest_number, smallest_size,
}

// The line is none for a mistake in the file as a whole.
pub data Mistake { line: Int?, message: Text }

const millimeter = 1e-3
const megapascal = 1e3
const gigapascal = 1e6

// A statement only names things of the kinds above it, so the file is read in this order.
table Keyword | operands: Str {
  material    | "NAME MODULUS YIELD"
  section     | "NAME MATERIAL SHAPE SIZE..."
  joint       | "NAME X Y"
  support     | "JOINT pin|roller|wall-roller"
  load        | "JOINT FX FY [CASE]"
  weight      | "MATERIAL DENSITY [CASE]"
  combination | "NAME FACTOR CASE [FACTOR CASE]..."
  bar         | "NAME JOINT JOINT SECTION"
  tie         | "NAME JOINT JOINT SECTION"
}

type Statement { line: Int, keyword: Keyword, words: List<Str> }

fn Statement.mistake(self, message: Str) -> Mistake { Mistake { line: @line, message } }

fn Statement.wrong_form(self) -> Mistake {
  @mistake("expected `{@keyword.name} {@keyword.operands}`")
}

fn Statement.bad_number(self, word: Str) -> Mistake {
  @mistake(
    if word.to_float() is none { "`{word}` isn't a number" } else { "`{word}` is too large" }
  )
}

fn Statement.number(self, word: Str) -> F64 {
  if word.to_float() is some(number) and number.abs() <= largest_number { return number }
  fail @bad_number(word)
}

fn Statement.coordinate(self, word: Str) -> Coordinate {
  Coordinate.read(word) else fail @bad_number(word)
}

fn Statement.positive(self, word: Str) -> F64 {
  number = @number(word)
  if number <= 0.0 { fail @mistake("`{word}` has to be above zero") }
  if number < smallest_size { fail @mistake("`{word}` is too small") }
  number
}

fn Statement.look_up<T: Copy>(self, known: Map<Text, T>, what: Str, name: Str) -> T {
  known.get(name) else fail @mistake("there's no {what} named `{name}`")
}

fn Statement.check_new<T>(self, known: Map<Text, T>, what: Str, name: Str) {
  if known.has(name) { fail @mistake("there's already a {what} named `{name}`") }
}

// Returns the area in mm², and the second moment of area about the weaker axis in mm⁴.
fn Statement.shape(self, words: [Str]) -> (F64, F64) {
  match words {
    ["rod", diameter] => circle(@positive(diameter))
    ["tube", diameter, wall] => {
      outside = @positive(diameter)
      inside = outside - 2.0 * @positive(wall)
      if not 0.0 < inside < outside { fail @mistake("a tube of {diameter} can't have that wall") }
      (circle(outside).0 - circle(inside).0, circle(outside).1 - circle(inside).1)
    }
    ["rect", width, depth] => rectangle(@positive(width), @positive(depth))
    ["custom", area, inertia] => (@positive(area), @positive(inertia))
    else => fail @mistake(
      "a shape is `rod DIAMETER`, `tube DIAMETER WALL`, `rect WIDTH DEPTH` or `custom AREA INERTIA`"
    )
  }
}

fn circle(diameter: F64) -> (F64, F64) {
  (pi * diameter.powi(2) / 4.0, pi * diameter.powi(4) / 64.0)
}

fn rectangle(width: F64, depth: F64) -> (F64, F64) {
  (width * depth, max(width, depth) * min(width, depth).powi(3) / 12.0)
}

// `line` is the first that names the case.
type Case { name: Text, line: Int, loads: List<Load> = [], is_used: Bool = false }

fn Case.unused(self) -> Mistake {
  Mistake { line: @line, message: "no combination uses the case `{@name}`" }
}

type Weight { density: F64, case: Size? }

// What has been read so far.
type Draft {
  has_combinations: Bool,
  truss: Truss = Truss { joints: [], members: [] },
  drawing: Drawing = Drawing(),
  materials: Map<Text, Material> = Map(),
  sections: Map<Text, Section> = Map(),
  joint_positions: Map<Text, Size> = Map(),
  member_positions: Map<Text, Size> = Map(),
  materials_by_section: Map<Text, Text> = Map(),
  weights_by_material: Map<Text, Weight> = Map(),
  loads_without_case: List<Load> = [],
  cases: List<Case> = [],
  case_positions: Map<Text, Size> = Map(),
  combinations: Map<Text, Combination> = Map(),
}

fn Draft.add_material(edit self, statement: Statement) {
  [name, modulus, yield_stress] = statement.words else fail statement.wrong_form()
  statement.check_new(@materials, "material", name)
  @materials[name] = Material {
    modulus: statement.positive(modulus) * gigapascal,
    yield_stress: statement.positive(yield_stress) * megapascal,
  }
}

fn Draft.add_section(edit self, statement: Statement) {
  [name, material_name, ..] = statement.words else fail statement.wrong_form()
  statement.check_new(@sections, "section", name)
  material = statement.look_up(@materials, "material", material_name)
  (area, inertia) = statement.shape(statement.words[2..])
  @materials_by_section[name] = material_name
  @sections[name] = Section {
    material,
    area: area * millimeter.powi(2),
    inertia: inertia * millimeter.powi(4),
  }
}

fn Draft.add_joint(edit self, statement: Statement) {
  [name, x, y] = statement.words else fail statement.wrong_form()
  statement.check_new(@joint_positions, "joint", name)
  @drawing.add_joint(statement.coordinate(x), statement.coordinate(y))
  @joint_positions[name] = @truss.joints.size
  @truss.joints.push(Joint { name })
}

fn Draft.add_support(edit self, statement: Statement) {
  [name, kind] = statement.words else fail statement.wrong_form()
  edit joint = @truss.joints[statement.look_up(@joint_positions, "joint", name)]
  if joint.support != :unsupported { fail statement.mistake("`{name}` already has a support") }
  joint.support = match kind {
    "pin" => Support.pin
    "roller" => Support.roller
    "wall-roller" => Support.wall_roller
    else => fail statement.wrong_form()
  }
}

fn Draft.add_load(edit self, statement: Statement) {
  [name, x, y, ..] = statement.words else fail statement.wrong_form()
  joint = statement.look_up(@joint_positions, "joint", name)
  force = vec2(statement.number(x), statement.number(y))
  case = @read_case(statement, "the load on `{name}`", statement.words[3..])
  @keep(case, [Load { joint, force }])
}

fn Draft.add_weight(edit self, statement: Statement) {
  [name, density, ..] = statement.words else fail statement.wrong_form()
  _ = statement.look_up(@materials, "material", name)
  if @weights_by_material.has(name) { fail statement.mistake("`{name}` already has a weight") }
  weight = Weight {
    density: statement.positive(density),
    case: @read_case(statement, "the weight of `{name}`", statement.words[2..]),
  }

  @weights_by_material[name] = weight
}

// Reads the words that end a load or a weight. Returns the position of the case that they name,
// which is added if it's new, or none if they name no case.
fn Draft.read_case(edit self, statement: Statement, what: Str, words: [Str]) -> Size? {
  if words.size > 1 { fail statement.wrong_form() }
  name = words.first() else {
    if not @has_combinations { return none }
    fail statement.mistake("{what} needs a case, since the file has combinations")
  }

  case = Case { name, line: statement.line }
  if not @has_combinations { fail case.unused() }
  position = @case_positions.get_or_insert(name, @cases.size)
  if position == @cases.size { @cases.push(case) }
  @cases[position].line = min(@cases[position].line, statement.line)
  position
}

fn Draft.keep(edit self, case: Size?, loads: [Load]) {
  match case {
    some(position) => @cases[position].loads.extend(loads)
    none => @loads_without_case.extend(loads)
  }
}

fn Draft.add_combination(edit self, statement: Statement) {
  [name, _, _, ..] = statement.words else fail statement.wrong_form()
  statement.check_new(@combinations, "combination", name)
  var shares = List<Share>(), seen = Set<Size>()
  for pair in statement.words[1..].chunks(2) {
    [factor_word, case_name] = pair else fail statement.wrong_form()
    factor = statement.number(factor_word)
    case = statement.look_up(@case_positions, "case", case_name)
    if not seen.add(case) {
      fail statement.mistake("`{name}` has the case `{case_name}` twice")
    }

    @cases[case].is_used = true
    shares.push(Share { factor, case })
  }

  @combinations[name] = Combination { name, shares }
}

fn Draft.add_member(edit self, statement: Statement, kind: Kind) {
  [name, from_name, to_name, section] = statement.words else fail statement.wrong_form()
  statement.check_new(@member_positions, "member", name)
  from = statement.look_up(@joint_positions, "joint", from_name)
  to = statement.look_up(@joint_positions, "joint", to_name)
  member = Member {
    name,
    kind,
    from,
    to,
    span: @drawing.span(from, to),
    section: statement.look_up(@sections, "section", section),
  }

  if member.span.length() < smallest_size {
    fail statement.mistake("both ends of `{name}` are in the same place")
  }

  material = @materials_by_section.get(section) else panic("each section has a material")
  if @weights_by_material.get(material) is some(weight) {
    @keep(weight.case, own_weight(member, weight.density))
  }

  @member_positions[name] = @truss.members.size
  @truss.members.push(member)
}

type Line { number: Int, text: Str }

fn numbered_lines(text: Str) -> List<Line> {
  lines = text.lines()
  List.filled_by(lines.size, index => Line { number: index + 1, text: lines[index] })
}

// Some editors start a new line at these, and others don't, so a load could hide in a comment.
table doubtful_break(character: Char) -> Str? {
  '\u{b}'    => "U+000B (vertical tab)"
  '\u{c}'    => "U+000C (form feed)"
  '\u{85}'   => "U+0085 (next line)"
  '\u{2028}' => "U+2028 (line separator)"
  '\u{2029}' => "U+2029 (paragraph separator)"
  else       => none
}

fn Line.check_breaks(self) {
  for character in @text.chars {
    name = doubtful_break(character) else continue
    message = "{name} can pass for the end of a line, so it isn't allowed, even in a comment"
    fail Mistake { line: @number, message }
  }
}

// Returns none for a line that's blank or only has a comment.
fn Line.statement(self) -> Statement? {
  words = @text.cut('#').0.words().list()
  first = try words.first()
  keyword = Keyword.from_name(first) else {
    known = Keyword.all.map(keyword => keyword.name).join(", ")
    fail Mistake { line: @number, message: "`{first}` isn't one of {known}" }
  }

  Statement { line: @number, keyword, words: copy words[1..] }
}

pub fn read_design(input: [u8]) -> Design {
  text = input.utf8() else fail Mistake { line: none, message: "the file isn't UTF-8 text" }
  plain = text.trim_prefix("\u{feff}").replace("\r\n", "\n").replace("\r", "\n")
  lines = numbered_lines(plain)
  for line in lines { line.check_breaks() }

  // Bars and ties sort as one kind, so that members keep the order that they have in the file.
  var in_order = lines.filter_map(line => line.statement())
  in_order.sort_by(statement => min(Int(statement.keyword), Int(Keyword.bar)))

  var draft = Draft {
    has_combinations: in_order.any(statement => statement.keyword == :combination),
  }

  for statement in in_order {
    match statement.keyword {
      :material => draft.add_material(statement)
      :section => draft.add_section(statement)
      :joint => draft.add_joint(statement)
      :support => draft.add_support(statement)
      :load => draft.add_load(statement)
      :weight => draft.add_weight(statement)
      :combination => draft.add_combination(statement)
      :bar => draft.add_member(statement, :bar)
      :tie => draft.add_member(statement, :tie)
    }
  }

  unused = draft.cases.filter(case => not case.is_used)
  if unused.min_by(case => case.line) is some(case) { fail case.unused() }

  if draft.truss.members.is_empty() {
    fail Mistake { line: none, message: "there are no bars or ties" }
  }

  Design {
    truss: loaded(draft.truss, draft.loads_without_case),
    cases: draft.cases.map(case => case.loads),
    combinations: draft.combinations.values(),
  }
}
