// Reads a truss file, whose format README.md describes, and converts its units to m and kN.
import math { pi }
import vectors { vec2 }
import ./drawing { Coordinate, Drawing }
import ./loads { Combination, Design, Load, Share, loaded, own_weight }
import ./truss {
  Joint, Kind, Material, Member, Section, Support, Truss, largest_number, smallest_size,
}

// The line is none for a mistake in the file as a whole.
pub data Mistake { line: Int?, message: Text }

const millimeter = 1e-3
const megapascal = 1e3
const gigapascal = 1e6

// A statement only names things of the kinds above it, so the file is read in this order.
table Keyword | operands: Str {
  material    | "NAME MODULUS YIELD"
  section     | "NAME MATERIAL SHAPE SIZE..."
  joint       | "NAME X Y"
  support     | "JOINT pin|roller|wall-roller"
  load        | "JOINT FX FY [CASE]"
  weight      | "MATERIAL DENSITY [CASE]"
  combination | "NAME FACTOR CASE [FACTOR CASE]..."
  bar         | "NAME JOINT JOINT SECTION"
  tie         | "NAME JOINT JOINT SECTION"
}

type Statement { line: Int, keyword: Keyword, words: List<Str> }

fn Statement.mistake(self, message: Str) -> Mistake { Mistake { line: @line, message } }

fn Statement.wrong_form(self) -> Mistake {
  @mistake("expected `{@keyword.name} {@keyword.operands}`")
}

fn Statement.bad_number(self, word: Str) -> Mistake {
  @mistake(
    if word.to_float() is none { "`{word}` isn't a number" } else { "`{word}` is too large" }
  )
}

fn Statement.number(self, word: Str) -> F64 {
  if word.to_float() is some(number) and number.abs() <= largest_number { return number }
  fail @bad_number(word)
}

fn Statement.coordinate(self, word: Str) -> Coordinate {
  Coordinate.read(word) else fail @bad_number(word)
}

fn Statement.positive(self, word: Str) -> F64 {
  number = @number(word)
  if number <= 0.0 { fail @mistake("`{word}` has to be above zero") }
  if number < smallest_size { fail @mistake("`{word}` is too small") }
  number
}

fn Statement.index_of<T>(self, known: Map<Text, T>, what: Str, name: Str) -> Size {
  known.position(name) else fail @mistake("there's no {what} named `{name}`")
}

fn Statement.check_new<T>(self, known: Map<Text, T>, what: Str, name: Str) {
  if known.has(name) { fail @mistake("there's already a {what} named `{name}`") }
}

// Returns the area in mm², and the second moment of area about the weaker axis in mm⁴.
fn Statement.shape(self, words: [Str]) -> (F64, F64) {
  match words {
    ["rod", diameter] => circle(@positive(diameter))
    ["tube", diameter, wall] => {
      outside = @positive(diameter)
      inside = outside - 2.0 * @positive(wall)
      if not 0.0 < inside < outside { fail @mistake("a tube of {diameter} can't have that wall") }
      (circle(outside).0 - circle(inside).0, circle(outside).1 - circle(inside).1)
    }
    ["rect", width, depth] => rectangle(@positive(width), @positive(depth))
    ["custom", area, inertia] => (@positive(area), @positive(inertia))
    else => fail @mistake(
      "a shape is `rod DIAMETER`, `tube DIAMETER WALL`, `rect WIDTH DEPTH` or `custom AREA INERTIA`"
    )
  }
}

fn circle(diameter: F64) -> (F64, F64) {
  (pi * diameter.powi(2) / 4.0, pi * diameter.powi(4) / 64.0)
}

fn rectangle(width: F64, depth: F64) -> (F64, F64) {
  (width * depth, max(width, depth) * min(width, depth).powi(3) / 12.0)
}

// `line` is the first that names the case.
type Case { name: Text, line: Int, loads: List<Load> = [], is_used: Bool = false }

fn Case.unused(self) -> Mistake {
  Mistake { line: @line, message: "no combination uses the case `{@name}`" }
}

// The loads that have been read so far, with their cases and combinations.
type Loading {
  has_combinations: Bool,
  without_case: List<Load> = [],
  cases: Map<Text, Case> = Map(),
  combinations: Map<Text, Combination> = Map(),
}

// Reads the words that end a load or a weight. Returns the index of the case that they name, which
// is added if it's new, or none if they name no case.
fn Loading.read_case(edit self, statement: Statement, what: Str, words: [Str]) -> Size? {
  if words.size > 1 { fail statement.wrong_form() }
  name = words.first() else {
    if not @has_combinations { return none }
    fail statement.mistake("{what} needs a case, since the file has combinations")
  }

  new_case = Case { name, line: statement.line }
  if not @has_combinations { fail new_case.unused() }
  index = @cases.position_or_insert(name, new_case)
  edit case = @cases.value_at(index)
  case.line = min(case.line, statement.line)
  index
}

fn Loading.keep(edit self, case: Size?, loads: [Load]) {
  match case {
    some(index) => @cases.value_at(index).loads.extend(loads)
    none => @without_case.extend(loads)
  }
}

fn Loading.add_combination(edit self, statement: Statement) {
  [name, _, _, ..] = statement.words else fail statement.wrong_form()
  statement.check_new(@combinations, "combination", name)
  var shares = List<Share>(), seen = Set<Size>()
  for pair in statement.words[1..].chunks(2) {
    [factor_word, case_name] = pair else fail statement.wrong_form()
    factor = statement.number(factor_word)
    case = statement.index_of(@cases, "case", case_name)
    if not seen.add(case) {
      fail statement.mistake("`{name}` has the case `{case_name}` twice")
    }

    @cases.value_at(case).is_used = true
    shares.push(Share { factor, case })
  }

  @combinations[name] = Combination { name, shares }
}

fn Loading.check_all_used(self) {
  unused = @cases.filter_map((_, case) => if case.is_used { none } else { case })
  if unused.min_by(case => case.line) is some(first) { fail first.unused() }
}

type Weight { density: F64, case: Size? }
type MaterialEntry { material: Material, weight: Weight? = none }
type SectionEntry { section: Section, material_index: Size }

// What has been read so far. A map keeps its entries in the order they were added, so a joint has
// the same index here, in the drawing and in the truss.
type Draft {
  materials: Map<Text, MaterialEntry> = Map(),
  sections: Map<Text, SectionEntry> = Map(),
  joints: Map<Text, Joint> = Map(),
  drawing: Drawing = Drawing(),
  members: Map<Text, Member> = Map(),
  loading: Loading,
}

fn Draft.add_material(edit self, statement: Statement) {
  [name, modulus, yield_stress] = statement.words else fail statement.wrong_form()
  statement.check_new(@materials, "material", name)
  material = Material {
    modulus: statement.positive(modulus) * gigapascal,
    yield_stress: statement.positive(yield_stress) * megapascal,
  }

  @materials[name] = MaterialEntry { material }
}

fn Draft.add_section(edit self, statement: Statement) {
  [name, material_name, ..] = statement.words else fail statement.wrong_form()
  statement.check_new(@sections, "section", name)
  material_index = statement.index_of(@materials, "material", material_name)
  (area, inertia) = statement.shape(statement.words[2..])
  section = Section {
    material: @materials.value_at(material_index).material,
    area: area * millimeter.powi(2),
    inertia: inertia * millimeter.powi(4),
  }

  @sections[name] = SectionEntry { section, material_index }
}

fn Draft.add_joint(edit self, statement: Statement) {
  [name, x, y] = statement.words else fail statement.wrong_form()
  statement.check_new(@joints, "joint", name)
  @drawing.add_joint(statement.coordinate(x), statement.coordinate(y))
  @joints[name] = Joint { name }
}

fn Draft.add_support(edit self, statement: Statement) {
  [name, kind] = statement.words else fail statement.wrong_form()
  edit joint = @joints.value_at(statement.index_of(@joints, "joint", name))
  if joint.support != :unsupported { fail statement.mistake("`{name}` already has a support") }
  joint.support = match kind {
    "pin" => Support.pin
    "roller" => Support.roller
    "wall-roller" => Support.wall_roller
    else => fail statement.wrong_form()
  }
}

fn Draft.add_load(edit self, statement: Statement) {
  [name, x, y, ..] = statement.words else fail statement.wrong_form()
  joint = statement.index_of(@joints, "joint", name)
  force = vec2(statement.number(x), statement.number(y))
  case = @loading.read_case(statement, "the load on `{name}`", statement.words[3..])
  @loading.keep(case, [Load { joint, force }])
}

fn Draft.add_weight(edit self, statement: Statement) {
  [name, density, ..] = statement.words else fail statement.wrong_form()
  edit entry = @materials.value_at(statement.index_of(@materials, "material", name))
  if entry.weight is not none { fail statement.mistake("`{name}` already has a weight") }
  entry.weight = Weight {
    density: statement.positive(density),
    case: @loading.read_case(statement, "the weight of `{name}`", statement.words[2..]),
  }
}

fn Draft.add_member(edit self, statement: Statement, kind: Kind) {
  [name, from_name, to_name, section_name] = statement.words else fail statement.wrong_form()
  statement.check_new(@members, "member", name)
  from = statement.index_of(@joints, "joint", from_name)
  to = statement.index_of(@joints, "joint", to_name)
  entry = @sections.value_at(statement.index_of(@sections, "section", section_name))
  member = Member { name, kind, from, to, span: @drawing.span(from, to), section: entry.section }
  if member.span.length() < smallest_size {
    fail statement.mistake("both ends of `{name}` are in the same place")
  }

  if @materials.value_at(entry.material_index).weight is some(weight) {
    @loading.keep(weight.case, own_weight(member, weight.density))
  }

  @members[name] = member
}

type Line { number: Int, text: Str }

fn numbered_lines(text: Str) -> List<Line> {
  lines = text.lines()
  List.filled_by(lines.size, index => Line { number: index + 1, text: lines[index] })
}

// Some editors start a new line at these, and others don't, so a load could hide in a comment.
table doubtful_break(character: Char) -> Str? {
  '\u{b}'    => "U+000B (vertical tab)"
  '\u{c}'    => "U+000C (form feed)"
  '\u{85}'   => "U+0085 (next line)"
  '\u{2028}' => "U+2028 (line separator)"
  '\u{2029}' => "U+2029 (paragraph separator)"
  else       => none
}

fn Line.check_breaks(self) {
  for character in @text.chars {
    name = doubtful_break(character) else continue
    message = "{name} can pass for the end of a line, so it isn't allowed, even in a comment"
    fail Mistake { line: @number, message }
  }
}

// Returns none for a line that's blank or only has a comment.
fn Line.statement(self) -> Statement? {
  words = @text.cut('#').0.words().list()
  first = try words.first()
  keyword = Keyword.from_name(first) else {
    known = Keyword.all.map(keyword => keyword.name).join(", ")
    fail Mistake { line: @number, message: "`{first}` isn't one of {known}" }
  }

  Statement { line: @number, keyword, words: copy words[1..] }
}

pub fn read_design(input: [u8]) -> Design {
  text = input.utf8() else fail Mistake { line: none, message: "the file isn't UTF-8 text" }
  plain = text.trim_prefix("\u{feff}").replace("\r\n", "\n").replace("\r", "\n")
  lines = numbered_lines(plain)
  for line in lines { line.check_breaks() }

  // Bars and ties sort as one kind, so that members keep the order that they have in the file.
  var in_order = lines.filter_map(line => line.statement())
  in_order.sort_by(statement => min(Int(statement.keyword), Int(Keyword.bar)))

  has_combinations = in_order.any(statement => statement.keyword == :combination)
  var draft = Draft { loading: Loading { has_combinations } }
  for statement in in_order {
    match statement.keyword {
      :material => draft.add_material(statement)
      :section => draft.add_section(statement)
      :joint => draft.add_joint(statement)
      :support => draft.add_support(statement)
      :load => draft.add_load(statement)
      :weight => draft.add_weight(statement)
      :combination => draft.loading.add_combination(statement)
      :bar => draft.add_member(statement, :bar)
      :tie => draft.add_member(statement, :tie)
    }
  }

  draft.loading.check_all_used()
  if draft.members.is_empty() {
    fail Mistake { line: none, message: "there are no bars or ties" }
  }

  truss = Truss { joints: draft.joints.values(), members: draft.members.values() }
  Design {
    truss: loaded(truss, draft.loading.without_case),
    cases: draft.loading.cases.map((_, case) => case.loads),
    combinations: draft.loading.combinations.values(),
  }
}
