// A slow model, in whole numbers, for the tests that generate hangers. A hanger is a member from a
// pin down to a joint that slides vertically, so it carries just that joint's load.

// Both sections yield at 125 kN. A hanger of `s` buckles at 98.7 kN, and a slender one at 9.87 kN.
pub const sections = """
  material steel 200 250
  section s steel custom 500 200000
  section slender steel custom 500 20000

  """

// Returns the statements for a hanger, apart from its loads.
pub fn statements(at: Int, name: Str, kind: Str = "bar", is_slender: Bool = false) -> Text {
  "joint top{at} {at} 2\nsupport top{at} pin\njoint end{at} {at} 0\nsupport end{at} wall-roller\n"
    + "{kind} {name} top{at} end{at} {if is_slender { "slender" } else { "s" }}\n"
}

// The pull is in kN.
pub fn load(at: Int, pull: Int, case: Str = "") -> Text { "load end{at} 0 {-pull} {case}\n" }

// In hundredths, rounded down.
pub fn margin(pull: Int, is_slender: Bool = false) -> Int? {
  if pull == 0 { return none }
  if pull > 0 { 12500 / pull } else if is_slender { 986 / -pull } else { 9869 / -pull }
}

pub fn margin_text(hundredths: Int) -> Text {
  "{hundredths / 100}.{(hundredths % 100).zero_pad(2)}"
}

// Leaves one space between cells, so that a row doesn't depend on how wide the others are.
pub fn squeezed_lines(text: Str) -> List<Text> {
  text.lines().map(line => line.words().list().join(" "))
}
