// --idle-below changes the rows of members with next to no force, and nothing else.
import server/scenarios { CommandResult, run_command }
import ../main { with_tool }
import ./files { arch, gable, stayed_post, unsteady }
import ./hangers as model { squeezed_lines }

const hanger_roof = """
  material pine 11 21
  material steel 210 235
  section timber pine rect 75 150
  section rod steel rod 12
  joint A 0 0
  joint B 3 0
  joint C 6 0
  joint D 3 2
  support A pin
  support C roller
  bar AD A D timber
  bar DC D C timber
  bar AB A B timber
  bar BC B C timber
  tie BD B D rod

  """

const own_weight = "weight pine 420\nweight steel 7850\n"

test "--idle-below gives a short row to a tie that pulls a little, and it isn't slack"
    with scenarios {
  stdout = """
    member  kind  state    force kN  margin  against
    AD      bar   pushing    10.507    4.19  buckling
    DC      bar   pushing    11.709    3.76  buckling
    AB      bar   pulling     9.743   24.24  yielding
    BC      bar   pulling     9.743   24.24  yielding
    BD      tie   idle        0.148

    joint  right mm   up mm
    A         0.000   0.000
    B         0.236  -0.950
    C         0.472   0.000
    D         0.257  -0.938

    HOLDS: the least margin is 3.76, in DC.

    """
  with_tool(() => {
    scenarios.write_file("roof.truss", hanger_roof + own_weight + "load D 1 -12")
    expect run_command("--idle-below 0.5 roof.truss") == CommandResult { stdout }
  })
}

test "the least margin may be in a member that's shown as idle" with scenarios {
  light = """
    member  kind  state    force kN  margin  against
    post    bar   pushing     3.985   16.02  buckling
    stay    bar   idle        0.025

    joint  right mm   up mm
    A         0.000   0.000
    B        -0.054  -0.081
    C         0.000   0.000

    HOLDS: the least margin is 3.37, in stay.

    """
  near_buckling = """
    member  kind  state    force kN  margin  against
    post    bar   pushing     3.951   16.15  buckling
    stay    bar   idle        0.081

    joint  right mm   up mm
    A         0.000   0.000
    B        -0.039  -0.080
    C         0.000   0.000

    HOLDS: the least margin is 1.03, in stay.

    """
  with_tool(() => {
    expect run_command("--idle-below 0.1", input: stayed_post + "load B 0.02 -4")
      == CommandResult { stdout: light }
    expect run_command("--idle-below 0.1", input: stayed_post + "load B 0.065 -4")
      == CommandResult { stdout: near_buckling }
  })
}

test "--idle-below leaves an overload and a refusal as they are" with scenarios {
  overloaded = """
    member  kind  state    force kN  margin  against
    AD      bar   pushing    38.751    1.13  buckling
    DC      bar   pushing    48.366    0.91  buckling  OVERLOADED
    AB      bar   pulling    40.243    5.87  yielding
    BC      bar   pulling    40.243    5.87  yielding
    BD      tie   idle        0.148

    joint  right mm   up mm
    A         0.000   0.000
    B         0.976  -3.764
    C         1.951   0.000
    D         1.144  -3.751

    FAILS: overloaded members: DC.

    """
  refused = """
    REFUSED: this is a mechanism. It can move without stretching a member.

    joint  free to move
    B      vertically
    C      sideways
    D      sideways and vertically

    """
  folding = hanger_roof.replace("bar BC", "# bar BC") + own_weight + "load D 1 -12"
  with_tool(() => {
    expect run_command("--idle-below 0.5", input: hanger_roof + own_weight + "load D 8 -48")
      == CommandResult { exit_code: 1, stdout: overloaded }
    expect run_command("--idle-below 0.5", input: folding)
      == CommandResult { exit_code: 3, stdout: refused }
  })
}

test "an overloaded member never counts as idle" with scenarios {
  input = stayed_post + "load B 0.072 -4"
  with_tool(() => {
    run = run_command("--idle-below 0.1", input: input)
    expect run == run_command("", input: input) and run.exit_code == 1
    expect run.stdout.contains("\nstay    bar   pushing     0.090    0.93  buckling  OVERLOADED\n")
  })
}

test "a member can count as idle beside an overloaded one that carries less" with scenarios {
  input = """
    material steel 200 250
    section s steel custom 500 200000
    section thin steel custom 50 100
    joint A 0 0
    joint B 2 0
    joint C 0 1
    joint D 2 1
    support A pin
    support B roller
    support C pin
    support D roller
    bar weak A B thin
    bar stout C D s
    load B -0.06 0
    load D -0.4 0
    """
  stdout = """
    member  kind  state    force kN  margin  against
    weak    bar   pushing     0.060    0.82  buckling  OVERLOADED
    stout   bar   idle        0.400

    joint  right mm  up mm
    A         0.000  0.000
    B        -0.012  0.000
    C         0.000  0.000
    D        -0.008  0.000

    FAILS: overloaded members: weak.

    """
  with_tool(() => {
    expect run_command("--idle-below 0.5", input: input) == CommandResult { exit_code: 1, stdout }
  })
}

test "every member can count as idle" with scenarios {
  stdout = """
    member  kind  state  force kN  margin  against
    AD      bar   idle     10.507
    DC      bar   idle     11.709
    AB      bar   idle      9.743
    BC      bar   idle      9.743
    BD      tie   idle      0.148

    joint  right mm   up mm
    A         0.000   0.000
    B         0.236  -0.950
    C         0.472   0.000
    D         0.257  -0.938

    HOLDS: the least margin is 3.76, in DC.

    """
  with_tool(() => {
    expect run_command("--idle-below 20", input: hanger_roof + own_weight + "load D 1 -12")
      == CommandResult { stdout }

    unloaded = run_command("--idle-below 20", input: gable + "load C 0 12")
    expect unloaded.stdout.ends_with("\nHOLDS: no member carries a force.\n")
  })
}

test "--idle-below doesn't pass a frame that isn't steady or moves too far" with scenarios {
  (load, ending) = each(("-5", unsteady), ("6", "Members that turn: AC, CB.\n"))
  with_tool(() => {
    run = run_command("--idle-below 1000", input: arch + "load C 0 {load}")
    expect run.exit_code == 1 and run.stdout.count(" idle ") == 2 and run.stdout.ends_with(ending)
  })
}

test "FORCE may be written in any way that the file's numbers are" with scenarios {
  (force, idle) = each(("9", 1), ("+9.", 1), (".9E1", 1), ("009", 1), ("1e-12", 0), ("1e15", 3))
  with_tool(() => {
    run = run_command("--idle-below {force} gable")
    expect run.exit_code == 0 and run.stdout.count(" idle ") == idle
  })
}

test "any other FORCE exits with 2, and the error names the option" with scenarios {
  force = each(
    " 0",
    " -0",
    " -1",
    " 1e-999",
    " 1.1e15",
    " 1e999",
    " inf",
    " -inf",
    " nan",
    " 1kN",
    " 1,5",
    " 1_000",
    " 0x10",
    " .",
    "=",
    "",
  )
  with_tool(() => {
    run = run_command("gable --idle-below{force}")
    expect run.exit_code == 2 and run.stdout == "" and run.stderr.contains("--idle-below")
  })
}

test "the help describes --idle-below" with scenarios {
  with_tool(() => {
    expect run_command("--help").stdout.contains("--idle-below FORCE  show a member as idle if ")
  })
}

const gale_and_winter = """
  weight pine 420 dead
  weight steel 7850 dead
  load D 0 -12 snow
  load D 0.3 0.2 wind
  combination gale 1 dead 1.5 wind
  combination winter 1.35 dead 1.5 snow 0.9 wind

  """

test "with --only, just that combination's forces say what's idle" with scenarios {
  stdout = """
    member  kind  state    force kN  margin  against
    AD      bar   idle        0.249
    DC      bar   pushing     0.292  150.98  buckling
    AB      bar   idle        0.243
    BC      bar   idle        0.243
    BD      tie   idle        0.148

    joint  right mm   up mm
    A         0.000   0.000
    B         0.006  -0.022
    C         0.012   0.000
    D         0.015  -0.010

    HOLDS: the least margin is 150.98, in DC.

    """
  with_tool(() => {
    expect run_command("--only gale --idle-below 0.27", input: hanger_roof + gale_and_winter)
      == CommandResult { stdout }
  })
}

test "a member is idle if it's below FORCE under every combination, and others count in full"
    with scenarios {
  stdout = """
    member  kind  state    force kN  margin  against   under   most pull  most push
    AD      bar   pushing    16.294    2.70  buckling  winter      0.249     16.294
    DC      bar   pushing    16.619    2.64  buckling  winter      0.000     16.619
    AB      bar   pulling    13.828   17.08  yielding  winter     13.828      0.000
    BC      bar   pulling    13.828   17.08  yielding  winter     13.828      0.000
    BD      tie   idle        0.199

    support  under   right kN  up kN
    A        gale      -0.450  0.015
    A        winter    -0.270  9.245
    C        gale       0.000  0.315
    C        winter     0.000  9.425

    Under gale:
      It moves most at B, by 0.023 mm.
      HOLDS: the least margin is 150.98, in DC.
    Under winter:
      It moves most at B, by 1.424 mm.
      HOLDS: the least margin is 2.64, in DC.

    HOLDS: the least margin is 2.64, in DC, under winter.

    """
  with_tool(() => {
    expect run_command("--idle-below 0.5", input: hanger_roof + gale_and_winter)
      == CommandResult { stdout }
  })
}

// The stay pushes with 0.025 kN under `west`, which gives it its least margin, and pulls with twice
// that under `east`.
const stayed_post_in_wind = stayed_post + """
  load B 0 -4 dead
  load B 0.02 0 wind
  combination west 1 dead 1 wind
  combination east 1 dead -2 wind

  """

test "an idle member shows its largest force, and every HOLDS line still counts it" with scenarios {
  ending = "\nHOLDS: the least margin is 3.37, in stay, under west.\n"
  with_tool(() => {
    run = run_command("--idle-below 0.1", input: stayed_post_in_wind)
    expect run.exit_code == 0 and run.stdout.contains("\nstay    bar   idle        0.050\n")
    expect run.stdout.count(", in stay") == 2 and run.stdout.ends_with(ending)

    all = run_command("--idle-below 5", input: stayed_post_in_wind)
    expect all.exit_code == 0 and all.stdout.count(" idle ") == 2 and all.stdout.ends_with(ending)
  })
}

test "a member that one combination overloads counts in full under them all" with scenarios {
  input = stayed_post_in_wind + "combination storm 1 dead 3.6 wind"
  with_tool(() => {
    run = run_command("--idle-below 0.1", input: input)
    expect run == run_command("", input: input) and run.exit_code == 1
    expect run.stdout.contains("  OVERLOADED\n") and run.stdout.contains(" is 3.37, in stay.\n")
  })
}

// A hanger carries these forces under three combinations.
data VariedHanger { is_slender: Bool, pulls: [Pull; 3] }
type Pull = Int where -14 <= it <= 14
type VariedHangers = List<VariedHanger> where 1 <= it.size <= 4
type WholeForce = Int where 0 <= it <= 14

fn VariedHanger.largest(self) -> Int { @pulls.map(pull => pull.abs()).max() else 0 }

fn VariedHanger.is_idle(self, up_to: Int) -> Bool {
  @largest() <= up_to and not (@is_slender and @pulls.any(pull => pull <= -10))
}

fn expected_holds(hangers: [VariedHanger], combinations: [Int]) -> Text {
  margins = hangers.flat_map(
    hanger => combinations.filter_map(under => model.margin(hanger.pulls[under], hanger.is_slender))
  )
  least = margins.min() else return "HOLDS: no member carries a force."
  "HOLDS: the least margin is {model.margin_text(least)}, in "
}

test "--idle-below changes just the idle members' rows, and each HOLDS line has the least margin" (
  hangers: VariedHangers,
  up_to: WholeForce,
) with scenarios {
  var input: Text = model.sections
  for under in 0..3 { input += "combination c{under} 1 case{under}\n" }
  for at, hanger in hangers {
    input += model.statements(at, "m{at}", is_slender: hanger.is_slender)
    for under, pull in hanger.pulls { input += model.load(at, pull, "case{under}") }
  }

  with_tool(() => {
    plain = run_command("", input: input)
    run = run_command("--idle-below {up_to}.5", input: input)
    expect run.exit_code == plain.exit_code and run.exit_code <= 1 and run.stderr == ""

    lines = squeezed_lines(run.stdout)
    plain_lines = squeezed_lines(plain.stdout)
    expect lines.size == plain_lines.size

    var combinations = List<Int>()
    for at, line in plain_lines {
      if line.starts_with("Under c") { combinations = [Int(line[7] - '0')] }
      if line == "" { combinations = [0, 1, 2] }
      if hangers.get(at - 1) is some(hanger) and hanger.is_idle(up_to) {
        expect lines[at] == "m{at - 1} bar idle {hanger.largest()}.000"
      } else {
        expect lines[at] == line
      }

      if line.starts_with("HOLDS: ") {
        expect lines[at].starts_with(expected_holds(hangers, combinations))
      }
    }
  })
}
