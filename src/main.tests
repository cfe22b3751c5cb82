// These tests run the real main on a simulated machine. Those here are about its command line,
// input and output, and command/ has a file for each other subject.
import server/scenarios { CommandResult, run_command, start_command }
import ./command/files { gable, stayed_post }
import ./command/hangers as model { squeezed_lines }

// The machine starts with one file, named gable.
pub fn with_tool(scene: fn()) {
  scenarios.run(main, autostart: false, files: [("gable", gable)], scene)
}

test "prints each member's force and margin, and each joint's movement" with scenarios {
  stdout = """
    member  kind  state    force kN  margin  against
    left    bar   pushing    10.000    1.57  buckling
    right   bar   pushing    10.000    1.57  buckling
    base    bar   pulling     8.000   15.62  yielding

    joint  right mm   up mm
    A         0.000   0.000
    B         0.640   0.000
    C         0.320  -1.260

    HOLDS: the least margin is 1.57, in left.

    """
  with_tool(() => { expect run_command("gable") == CommandResult { stdout } })
}

test "an overloaded member is marked, and exits with 1" with scenarios {
  with_tool(() => {
    run = run_command("", input: gable + "load C -12 0")
    expect run.exit_code == 1
    expect run.stdout.contains("\nleft    bar   pushing    17.500    0.90  buckling  OVERLOADED\n")
    expect run.stdout.ends_with("\nFAILS: overloaded members: left.\n")
  })
}

test "a joint that's only in line to the millimeter isn't passed" with scenarios {
  // D is meant to lie on the left rafter. No member is overloaded, but nothing really holds D.
  input = gable + "joint D 1.333 1\nbar low A D tube\nbar high D C tube"
  with_tool(() => {
    run = run_command("", input: input)
    expect run.exit_code == 1 and not run.stdout.contains("OVERLOADED")
    expect run.stdout.ends_with("almost a mechanism. Members that turn: low, high.\n")
  })
}

test "a truss holds just under a turn of 0.05 radians, and fails just over it" with scenarios {
  // The hanger stretches 10 mm for each kN, so 10 kN turns the 2 m arm by 0.05 radians.
  input = """
    material rubber 1 1000
    section s rubber custom 100 1
    joint A 0 0
    joint B 2 0
    joint C 2 1
    support A pin
    support C pin
    bar arm A B s
    tie hanger B C s

    """
  with_tool(() => {
    under = run_command("", input: input + "load B 0 -9.999")
    expect under.exit_code == 0 and under.stdout.contains("\nB         0.000  -99.990\n")

    over = run_command("", input: input + "load B 0 -10.001")
    expect over.exit_code == 1 and over.stdout.ends_with("Members that turn: arm.\n")
    expect over.stdout.contains("\nhanger  tie   pulling    10.001    9.99  yielding\n")
  })
}

test "with no load, every member is idle" with scenarios {
  with_tool(() => {
    run = run_command("", input: gable + "load C 0 12")
    expect run.exit_code == 0 and run.stdout.count("idle") == 3
    expect run.stdout.ends_with("\nHOLDS: no member carries a force.\n")
  })
}

test "a truss carries its own weight" with scenarios {
  input = """
    material pine 11 21
    material steel 210 235
    section timber pine rect 75 150
    section rod steel rod 12
    joint A 0 0
    joint B 5 0
    joint C 1.8 2.4
    support A pin
    support B roller
    weight pine 500
    weight steel 7850
    load C 0 -2
    bar AC A C timber
    bar CB C B timber
    tie AB A B rod
    """
  stdout = """
    member  kind  state    force kN  margin  against
    AC      bar   pushing     1.755   36.25  buckling
    CB      bar   pushing     1.316   27.19  buckling
    AB      tie   pulling     1.053   25.24  yielding

    joint  right mm   up mm
    A         0.000   0.000
    B         0.222   0.000
    C         0.150  -0.166

    HOLDS: the least margin is 25.24, in AB.

    """
  with_tool(() => {
    expect run_command("", input: input) == CommandResult { stdout }
  })
}

test "reads a file or standard input" with scenarios {
  with_tool(() => {
    expect run_command("", input: gable) == run_command("gable")
    expect run_command("-", input: gable) == run_command("gable")
  })
}

test "slack ties and the play that they leave are pointed out" with scenarios {
  input = """
    material steel 200 250
    section s steel custom 500 200000
    joint A 0 0
    joint B 1 0
    joint C 2 0
    joint D 3 0
    support A pin
    support B roller
    support C roller
    support D pin
    tie left A B s
    bar middle B C s
    tie right C D s
    load B -10 0
    load C 10 0
    """
  ending = """
    Slack ties, which drop out: right.
    Joints with play until a slack tie catches them: B, C. They're shown at one end of it.
    HOLDS: the least margin is 12.50, in middle.

    """
  with_tool(() => {
    run = run_command("", input: input)
    expect run.exit_code == 0 and run.stdout.last_bytes(ending.size) == ending
  })
}

const missing_post: [u8] = embed "../test/missing_post.truss"

test "a truss fails if its play lets a member turn too far, and is shown there" with scenarios {
  with_tool(() => {
    run = run_command("", input: missing_post)
    expect run.exit_code == 1 and run.stdout.ends_with("Members that turn: EF, FG.\n")
    expect run.stdout.contains("\nSlack ties, which drop out: AF.\n")
  })
}

test "input that can't be used exits with 2" with scenarios {
  with_tool(() => {
    expect run_command("x")
      == CommandResult { exit_code: 2, stderr: "truss: \"x\": no such file or folder\n" }
    expect run_command("", input: gable + "load D 0 1")
      == CommandResult { exit_code: 2, stderr: "truss: line 12: there's no joint named `D`\n" }
    expect run_command("", input: "")
      == CommandResult { exit_code: 2, stderr: "truss: there are no bars or ties\n" }
    expect run_command("gable gable") is CommandResult { exit_code: 2, stdout: "", .. }
  })
}

test "a reader that goes away ends the tool with 141" with scenarios {
  with_tool(() => {
    process = start_command("gable")
    process.close_output()
    expect process.wait_for_exit(1m) == 141
  })
}

test "a member that's loaded exactly to its strength holds, and one a hair past it fails"
    with scenarios {
  // The gable's base carries two thirds of the load.
  (yield_stress, area, load) = each((235, 100, "35.25"), (275, 300, "123.75"), (250, 100, "37.50"))
  input = gable.replace("base A B tube", "base A B thin").replace("200000", "1e7")
    + "material mild 200 {yield_stress}\nsection thin mild custom {area} 1\nload C 0 12\n"
  with_tool(() => {
    exact = run_command("", input: input + "load C 0 -{load}")
    expect exact.exit_code == 0
    expect exact.stdout.ends_with("\nHOLDS: the least margin is 1.00, in base.\n")

    past = run_command("", input: input + "load C 0 -{load}0000001")
    expect past.exit_code == 1 and past.stdout.contains(" 0.99  yielding  OVERLOADED\n")
  })
}

table NameStart  | text: Str {
  plain          | "m"
  wide           | "梁"
  like_a_verdict | "HOLDS:"
  long           | "a-name-that-is-far-wider-than-its-heading"
}

type Kilonewtons = Int where -150 <= it <= 150
data Hanger { name_start: NameStart, is_tie: Bool, pull: Kilonewtons }
type Hangers = List<Hanger> where 1 <= it.size <= 6

test "each member has one printed row, and the exit code agrees" (hangers: Hangers) with scenarios {
  var input: Text = model.sections
  var member_rows = List<Text>(), joint_rows = List<Text>(), is_overloaded = false
  for at, hanger in hangers {
    name = "{hanger.name_start.text}{at}"
    kind = if hanger.is_tie { "tie" } else { "bar" }
    pull = hanger.pull
    input += model.statements(at, name, kind) + model.load(at, pull)
    if hanger.is_tie and pull <= 0 { joint_rows.push("end{at} vertically") }
    hundredths = model.margin(pull) else {
      member_rows.push("{name} {kind} idle 0.000")
      continue
    }

    (state, against) = if pull > 0 { ("pulling", "yielding") } else { ("pushing", "buckling") }
    margin = model.margin_text(hundredths)
    mark = if hundredths < 100 { " OVERLOADED" } else { "" }
    member_rows.push("{name} {kind} {state} {pull.abs()}.000 {margin} {against}{mark}")
    is_overloaded = is_overloaded or hundredths < 100
  }

  with_tool(() => {
    run = run_command("", input: input)
    parts = run.stdout.split_text("\n\n").map(part => squeezed_lines(part))
    expect parts.size == 3 and run.stderr == ""
    if not joint_rows.is_empty() {
      expect run.exit_code == 3 and parts[0][0].starts_with("REFUSED: ")
      expect parts[1][1..] == joint_rows and not run.stdout.contains("force")
      return
    }

    expect parts[0][1..] == member_rows and parts[1].size == 1 + 2 * hangers.size
    expect run.exit_code == if is_overloaded { 1 } else { 0 }
    expect parts[2][0].starts_with(if is_overloaded { "FAILS: " } else { "HOLDS: " })
  })
}

test "a load isn't lost in a comment after a line separator" with scenarios {
  stderr = "truss: line 11: U+2028 (line separator) can pass for the end of a line, so it isn't "
    + "allowed, even in a comment\n"
  with_tool(() => {
    expect run_command("", input: stayed_post + "load B 0.02 -4 # light\u{2028}load B 0 -80\n")
      == CommandResult { exit_code: 2, stderr }
  })
}

test "an option that's given twice exits with 2, even with the same value" with scenarios {
  // This roof folds in the gale.
  input = """
    material pine 11 21
    material steel 210 235
    section timber pine rect 75 150
    section rod steel rod 24
    joint left 0 0
    joint right 5 0
    joint ridge 2.5 1.8
    support left pin
    support right roller
    bar left-rafter left ridge timber
    bar right-rafter ridge right timber
    tie beam left right rod
    weight pine 420 dead
    weight steel 7850 dead
    load ridge 0 -1.5 dead
    load ridge 0 -8 snow
    load ridge 0.4 2.4 wind
    combination winter 1.35 dead 1.5 snow
    combination gale 0.9 dead 1.5 wind
    """
  (arguments, option) = each(
    ("--only gale --only winter", "--only"),
    ("--only=winter --idle-below 1 - --only winter", "--only"),
    ("--idle-below 1 --idle-below 2", "--idle-below"),
    ("--idle-below 1 --only winter --idle-below=1", "--idle-below"),
    ("--idle-below abc --idle-below 1", "--idle-below"),
  )
  with_tool(() => {
    run = run_command(arguments, input: input)
    expect run.exit_code == 2 and run.stdout == ""
    expect run.stderr.contains("{option} was given twice")
  })
}
