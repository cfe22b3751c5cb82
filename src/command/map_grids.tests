// Where a truss is drawn makes no difference to its report.
import decimal
import server/scenarios { CommandResult, run_command }
import ../main { with_tool }

const bridge_on_map = """
  material steel 210 235
  section chord steel tube 60 4
  section rod steel rod 16
  joint A 500000 5000000
  joint B 500003 5000000.3
  joint C 500006 5000000.6
  joint D 500009 5000000.9
  joint E 500003 5000001.1
  joint F 500006 5000001.4
  support A pin
  support D roller
  bar AB A B chord
  bar BC B C chord
  bar CD C D chord
  bar AE A E chord
  bar EF E F chord
  bar FD F D chord
  bar BE B E chord
  bar CF C F chord
  tie BF B F rod
  load B 0 -10
  load C 0 -10

  """

test "a bridge on a map grid is refused unless some shear pulls its one tie" with scenarios {
  refused = """
    REFUSED: this is a mechanism. It can move without stretching a member.

    joint  free to move
    B      sideways and vertically
    C      sideways and vertically
    E      sideways and vertically
    F      sideways and vertically

    Ties that go slack as it moves: BF.

    """
  holds = """
    member  kind  state    force kN  margin  against
    AB      bar   pulling    40.200    4.11  yielding
    BC      bar   pulling    38.943    4.24  yielding
    CD      bar   pulling    38.943    4.24  yielding
    AE      bar   pushing    42.604    1.32  buckling
    EF      bar   pushing    40.200    1.57  buckling
    FD      bar   pushing    39.285    1.58  buckling
    BE      bar   pulling    10.667   15.50  yielding
    CF      bar   pulling    10.000   16.53  yielding
    BF      tie   pulling     1.331   35.48  yielding

    joint  right mm   up mm
    A         0.000   0.000
    B         1.801  -9.767
    C         2.549  -9.268
    D         2.421   0.000
    E         2.579  -9.710
    F         1.705  -9.214

    HOLDS: the least margin is 1.32, in AE.

    """
  with_tool(() => {
    expect run_command("", input: bridge_on_map) == CommandResult { exit_code: 3, stdout: refused }
    expect run_command("", input: bridge_on_map + "load B 0 -1") == CommandResult { stdout: holds }
  })
}

// Both are in mm. A map reaches 100,000 km either way.
type MapCoordinate = Int where -100_000_000_000 <= it <= 100_000_000_000
type Dimension = Int where 500 <= it <= 4000

// A footbridge of three equal panels. Its middle one has a tie, which only shear can pull taut.
data Bridge { panel: Dimension, depth: Dimension, rise: u8, has_shear: Bool, has_weight: Bool }

fn Bridge.drawn_from(self, x: Int, y: Int) -> Text {
  var text = bridge_on_map.lines().filter(line => not line.starts_with("joint")).join("\n") + "\n"
  for at, name in ["A", "B", "C", "D", "E", "F"] {
    (along, up) = if at < 4 { (at, 0) } else { (at - 3, Int(@depth)) }
    text += "joint {name} {decimal.text(x + along * @panel, 3)} "
      + "{decimal.text(y + along * @rise + up, 3)}\n"
  }

  if @has_shear { text += "load B 0 -1\n" }
  if @has_weight { text += "weight steel 7850\n" }
  text
}

test "moving a truss across the map changes nothing in its report" (
  bridge: Bridge,
  x: MapCoordinate,
  y: MapCoordinate,
) with scenarios {
  with_tool(() => {
    expect run_command("", input: bridge.drawn_from(x, y))
      == run_command("", input: bridge.drawn_from(0, 0))
  })
}

test "a mechanism is refused anywhere on the map, even if it's tied to a distant joint" (
  bridge: Bridge,
  x: MapCoordinate,
  y: MapCoordinate,
) with scenarios {
  folding = Bridge { ..bridge, has_shear: false, has_weight: false }.drawn_from(x, y)
  input = "joint datum 0.0001 0\nsupport datum pin\nbar link datum A chord\n" + folding
  with_tool(() => {
    run = run_command("", input: input)
    expect run.exit_code == 3
    expect run.stdout.lines()[3..8].map(line => line.cut(' ').0) == ["B", "C", "E", "F", ""]
  })
}
