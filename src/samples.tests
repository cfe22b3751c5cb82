// Trusses for the tests.
import ./loads { Design }
import ./parse
import ./truss { Truss }

pub type Centimeters = Int where 1 <= it <= 1000

pub fn read_truss(input: [u8]) -> Truss { parse.read_design(input).truss }

// Reads statements that are separated by semicolons. Section `s` has EA = 100,000 kN, and yields at
// 125 kN.
pub fn sketch_design(statements: Str) -> Design {
  parse.read_design(
    "material steel 200 250\nsection s steel custom 500 200000\n" + statements.replace(";", "\n")
  )
}

pub fn sketch(statements: Str) -> Truss { sketch_design(statements).truss }

// A panel that's 4 m wide and 3 m high, with no diagonal. C is above B, and D is above A.
pub const panel = """
  joint A 0 0; joint B 4 0; joint C 4 3; joint D 0 3; support A pin; support B pin
  bar AD A D s; bar BC B C s; bar DC D C s

  """

// The panel with a tie on each diagonal.
pub const crossed = panel + "tie AC A C s; tie BD B D s;"

// A girder of square panels on a pin and a roller, with 1 kN on each bottom joint. `web` returns a
// panel's diagonals.
pub fn girder(panels: Int, web: fn(Int) -> Text) -> Truss {
  var text = "support b0 pin; support b{panels} roller\n"
  for i in 0..=panels {
    text += "joint b{i} {i} 0; joint t{i} {i} 1; bar post{i} b{i} t{i} s; load b{i} 0 -1\n"
  }

  for i in 0..panels {
    text += "bar bottom{i} b{i} b{i + 1} s; bar top{i} t{i} t{i + 1} s; {web(i)}\n"
  }

  sketch(text)
}

pub fn rising(kind: Str, panel_index: Int) -> Text {
  "{kind} rising{panel_index} b{panel_index} t{panel_index + 1} s"
}
