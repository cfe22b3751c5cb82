// Each member's row, with its force and margin, and the verdict that the margins give.
import server/scenarios { CommandResult, run_command }
import ../main { with_tool }
import ./files { gable }
import ./hangers as model { squeezed_lines }

test "prints each member's force and margin, and each joint's movement" with scenarios {
  stdout = """
    member  kind  state    force kN  margin  against
    left    bar   pushing    10.000    1.57  buckling
    right   bar   pushing    10.000    1.57  buckling
    base    bar   pulling     8.000   15.62  yielding

    joint  right mm   up mm
    A         0.000   0.000
    B         0.640   0.000
    C         0.320  -1.260

    HOLDS: the least margin is 1.57, in left.

    """
  with_tool(() => { expect run_command("gable") == CommandResult { stdout } })
}

test "an overloaded member is marked, and exits with 1" with scenarios {
  with_tool(() => {
    run = run_command("", input: gable + "load C -12 0")
    expect run.exit_code == 1
    expect run.stdout.contains("\nleft    bar   pushing    17.500    0.90  buckling  OVERLOADED\n")
    expect run.stdout.ends_with("\nFAILS: overloaded members: left.\n")
  })
}

test "a member that's loaded exactly to its strength holds, and one a hair past it fails"
    with scenarios {
  // The gable's base carries two thirds of the load.
  (yield_stress, area, load) = each((235, 100, "35.25"), (275, 300, "123.75"), (250, 100, "37.50"))
  input = gable.replace("base A B tube", "base A B thin").replace("200000", "1e7")
    + "material mild 200 {yield_stress}\nsection thin mild custom {area} 1\nload C 0 12\n"
  with_tool(() => {
    exact = run_command("", input: input + "load C 0 -{load}")
    expect exact.exit_code == 0
    expect exact.stdout.ends_with("\nHOLDS: the least margin is 1.00, in base.\n")

    past = run_command("", input: input + "load C 0 -{load}0000001")
    expect past.exit_code == 1 and past.stdout.contains(" 0.99  yielding  OVERLOADED\n")
  })
}

test "a faint force doesn't read as zero, and its margin is cut short" with scenarios {
  input = """
    material steel 200 250
    section s steel custom 500 200000
    joint A 0 2
    joint B 0 0
    joint C 1 2
    joint D 1 0
    support A pin
    support B wall-roller
    support C pin
    support D wall-roller
    tie full A B s
    tie faint C D s
    load B 7 -125
    load D 0 -0.0002
    """
  stdout = """
    member  kind  state    force kN  margin  against
    full    tie   pulling   125.000    1.00  yielding
    faint   tie   pulling    <0.001    >999  yielding

    joint  right mm   up mm
    A         0.000   0.000
    B         0.000  -2.500
    C         0.000   0.000
    D         0.000   0.000

    HOLDS: the least margin is 1.00, in full.

    """
  with_tool(() => {
    expect run_command("", input: input) == CommandResult { stdout }
  })
}

test "with no load, every member is idle" with scenarios {
  with_tool(() => {
    run = run_command("", input: gable + "load C 0 12")
    expect run.exit_code == 0 and run.stdout.count("idle") == 3
    expect run.stdout.ends_with("\nHOLDS: no member carries a force.\n")
  })
}

test "a truss carries its own weight" with scenarios {
  input = """
    material pine 11 21
    material steel 210 235
    section timber pine rect 75 150
    section rod steel rod 12
    joint A 0 0
    joint B 5 0
    joint C 1.8 2.4
    support A pin
    support B roller
    weight pine 500
    weight steel 7850
    load C 0 -2
    bar AC A C timber
    bar CB C B timber
    tie AB A B rod
    """
  stdout = """
    member  kind  state    force kN  margin  against
    AC      bar   pushing     1.755   36.25  buckling
    CB      bar   pushing     1.316   27.19  buckling
    AB      tie   pulling     1.053   25.24  yielding

    joint  right mm   up mm
    A         0.000   0.000
    B         0.222   0.000
    C         0.150  -0.166

    HOLDS: the least margin is 25.24, in AB.

    """
  with_tool(() => {
    expect run_command("", input: input) == CommandResult { stdout }
  })
}

table NameStart  | text: Str {
  plain          | "m"
  wide           | "梁"
  like_a_verdict | "HOLDS:"
  long           | "a-name-that-is-far-wider-than-its-heading"
}

type Kilonewtons = Int where -150 <= it <= 150
data Hanger { name_start: NameStart, is_tie: Bool, pull: Kilonewtons }
type Hangers = List<Hanger> where 1 <= it.size <= 6

test "each member has one printed row, and the exit code agrees" (hangers: Hangers) with scenarios {
  var input: Text = model.sections
  var member_rows = List<Text>(), joint_rows = List<Text>(), is_overloaded = false
  for at, hanger in hangers {
    name = "{hanger.name_start.text}{at}"
    kind = if hanger.is_tie { "tie" } else { "bar" }
    pull = hanger.pull
    input += model.statements(at, name, kind) + model.load(at, pull)
    if hanger.is_tie and pull <= 0 { joint_rows.push("end{at} vertically") }
    hundredths = model.margin(pull) else {
      member_rows.push("{name} {kind} idle 0.000")
      continue
    }

    (state, against) = if pull > 0 { ("pulling", "yielding") } else { ("pushing", "buckling") }
    margin = model.margin_text(hundredths)
    mark = if hundredths < 100 { " OVERLOADED" } else { "" }
    member_rows.push("{name} {kind} {state} {pull.abs()}.000 {margin} {against}{mark}")
    is_overloaded = is_overloaded or hundredths < 100
  }

  with_tool(() => {
    run = run_command("", input: input)
    parts = run.stdout.split_text("\n\n").map(part => squeezed_lines(part))
    expect parts.size == 3 and run.stderr == ""
    if not joint_rows.is_empty() {
      expect run.exit_code == 3 and parts[0][0].starts_with("REFUSED: ")
      expect parts[1][1..] == joint_rows and not run.stdout.contains("force")
      return
    }

    expect parts[0][1..] == member_rows and parts[1].size == 1 + 2 * hangers.size
    expect run.exit_code == if is_overloaded { 1 } else { 0 }
    expect parts[2][0].starts_with(if is_overloaded { "FAILS: " } else { "HOLDS: " })
  })
}
