// The report on combinations, and --only.
import server/scenarios { CommandResult, run_command }
import ../main { with_tool }
import ./files { gable, guyed_post }

const footbridge = """
  material steel 210 235
  section chord steel tube 60 4
  section rod steel rod 16
  joint A 0 0
  joint B 3 0
  joint C 6.5 0
  joint D 9 0
  joint E 3 2
  joint F 6.5 2
  support A pin
  support D roller
  bar AB A B chord
  bar BC B C chord
  bar CD C D chord
  bar AE A E chord
  bar EF E F chord
  bar FD F D chord
  bar BE B E chord
  bar CF C F chord
  tie BF B F rod
  tie CE C E rod
  weight steel 7850 dead
  load B 0 -3 dead
  load C 0 -3 dead
  load B 0 -12 left
  load C 0 -11 right
  combination crowd-left 1.35 dead 1.5 left
  combination crowd-right 1.35 dead 1.5 right
  combination full 1.35 dead 1.5 left 1.5 right

  """

const uneven_roof = """
  material pine 11 21
  material steel 210 355
  section rafter pine rect 150 150
  section rod steel rod 24
  joint A 0 0
  joint B 6 0
  joint C 2.8 0.2
  support A pin
  support B roller
  load C 0 -1.5 dead
  load C 0 -6 snow
  combination winter 1.35 dead 1.5 snow
  combination summer 1.35 dead
  bar AC A C rafter
  bar CB C B rafter
  tie AB A B rod

  """

const king_post_roof = """
  material pine 11 21
  material steel 210 235
  section timber pine rect 75 150
  section rod steel rod 12
  joint left-eave 0 0
  joint middle 4 0
  joint right-eave 8 0
  joint left 2 1.5
  joint right 6 1.5
  joint ridge 4 3
  support left-eave pin
  support right-eave roller
  bar left-beam left-eave middle timber
  bar right-beam middle right-eave timber
  bar left-lower left-eave left timber
  bar left-upper left ridge timber
  bar right-upper ridge right timber
  bar right-lower right right-eave timber
  bar left-strut middle left timber
  bar right-strut middle right timber
  tie king-post middle ridge rod
  weight pine 420 dead
  weight steel 7850 dead
  load left 0 -1.5 dead
  load ridge 0 -1.5 dead
  load right 0 -1.5 dead
  load left 0 -4 snow
  load ridge 0 -4 snow
  load right 0 -3 snow
  load left -1.8 2.4 wind
  load ridge 0 2.4 wind
  load right 1.8 2.4 wind
  combination snowy 1.35 dead 1.5 snow
  combination gale 0.9 dead 1.5 wind
  combination storm 1.35 dead 1.5 snow 0.9 wind
  combination bare 1 wind

  """

test "reports each member's worst, the supports' forces and each combination" with scenarios {
  stdout = """
    member  kind  state    force kN  margin  against   under        most pull  most push
    AB      bar   pulling    31.630    5.22  yielding  full            31.630      0.000
    BC      bar   pulling    28.671    5.76  yielding  full            28.671      0.000
    CD      bar   pulling    28.671    5.76  yielding  full            28.671      0.000
    AE      bar   pushing    38.015    1.16  buckling  full             0.000     38.015
    EF      bar   pushing    31.630    1.48  buckling  full             0.000     31.630
    FD      bar   pushing    36.716    1.52  buckling  full             0.000     36.716
    BE      bar   pulling    20.712    7.98  yielding  full            20.712      0.000
    CF      bar   pulling    20.885    7.91  yielding  full            20.885      0.000
    BF      tie   pulling    12.647    3.73  yielding  crowd-left      12.647      0.000
    CE      tie   pulling     8.684    5.44  yielding  crowd-right      8.684      0.000

    support  under        right kN   up kN
    A        crowd-left      0.000  16.745
    A        crowd-right     0.000   9.329
    A        full            0.000  21.329
    D        crowd-left      0.000  11.228
    D        crowd-right     0.000  17.145
    D        full            0.000  23.145

    Under crowd-left:
      It moves most at B, by 3.392 mm.
      Slack ties, which drop out: CE.
      HOLDS: the least margin is 1.48, in AE.
    Under crowd-right:
      It moves most at C, by 2.601 mm.
      Slack ties, which drop out: BF.
      HOLDS: the least margin is 2.06, in FD.
    Under full:
      It moves most at B, by 3.875 mm.
      Slack ties, which drop out: CE.
      HOLDS: the least margin is 1.16, in AE.

    HOLDS: the least margin is 1.16, in AE, under full.

    """
  with_tool(() => {
    expect run_command("", input: footbridge) == CommandResult { stdout }
  })
}

test "a member's least margin needn't come with its largest force" with scenarios {
  input = """
    material steel 210 235
    section s steel tube 60 4
    section thin steel rod 20
    joint A 0 0
    joint B 4 0
    joint C 1.4 2.1
    joint D 2 0
    support A pin
    support B roller
    combination west 1 dead 1.5 wind
    combination east 0.9 dead -1.5 wind
    load C 0 -4 dead
    load A 0 -1 dead
    load C 9.6 0 wind
    bar AC A C s
    bar CB C B s
    bar AD A D thin
    bar DB D B s
    bar CD C D s
    """
  stdout = """
    member  kind  state    force kN  margin  against   under  most pull  most push
    AC      bar   pushing    11.898    7.58  buckling  east       5.961     11.898
    CB      bar   pushing    14.260    3.60  buckling  west      10.026     14.260
    AD      bar   pushing     7.800    0.52  buckling  east      11.093      7.800  OVERLOADED
    DB      bar   pulling    11.093   14.90  yielding  west      11.093      7.800
    CD      bar   idle        0.000

    support  under  right kN   up kN
    A        west    -14.400  -3.960
    A        east     14.400  10.800
    B        west      0.000   8.960
    B        east      0.000  -6.300

    Under west:
      It moves most at C, by 0.720 mm.
      HOLDS: the least margin is 3.60, in CB.
    Under east:
      It moves most at C, by 0.552 mm.
      FAILS: overloaded members: AD.

    FAILS: under east.

    """
  with_tool(() => {
    expect run_command("", input: input) == CommandResult { exit_code: 1, stdout }
  })
}

test "a truss fails if it's unsteady under one combination, with every margin sound"
    with scenarios {
  stdout = """
    member  kind  state    force kN  margin  against   under   most pull  most push
    AC      bar   pushing    82.530    5.72  yielding  winter      0.000     82.530
    CB      bar   pushing    82.481    5.40  buckling  winter      0.000     82.481
    AB      tie   pulling    82.320    1.95  yielding  winter     82.320      0.000

    support  under   right kN  up kN
    A        winter     0.000  5.880
    A        summer     0.000  1.080
    B        winter     0.000  5.145
    B        summer     0.000  0.945

    Under winter:
      It moves most at C, by 53.899 mm.
      FAILS: the frame as a whole may snap through or buckle, so these figures can't be trusted.
    Under summer:
      It moves most at C, by 9.900 mm.
      HOLDS: the least margin is 10.62, in AB.

    FAILS: under winter.

    """
  with_tool(() => {
    expect run_command("", input: uneven_roof) == CommandResult { exit_code: 1, stdout }

    both = run_command("", input: uneven_roof + "combination deep 9 snow")
    expect both.exit_code == 1 and both.stdout.ends_with("\n\nFAILS: under winter, deep.\n")
  })
}

test "a truss that folds under any combination gets no forces" with scenarios {
  stdout = """
    Under gale:
    REFUSED: this is a mechanism. It can move without stretching a member.

    joint   free to move
    middle  vertically
    left    sideways and vertically
    right   sideways and vertically

    Ties that go slack as it moves: king-post.

    Under bare:
    REFUSED: this is a mechanism. It can move without stretching a member.

    joint   free to move
    middle  vertically
    left    sideways and vertically
    right   sideways and vertically

    Ties that go slack as it moves: king-post.

    """
  with_tool(() => {
    expect run_command("", input: king_post_roof) == CommandResult { exit_code: 3, stdout }
  })
}

test "a combination that floats can't solve is named, unless another one folds" with scenarios {
  // Beside the flat arch's forces, a faint pull on the tie is lost in rounding.
  input = """
    material steel 200 250
    section s steel custom 500 200000
    joint A 0 0
    joint B 1 0.00001
    joint C 2 0
    joint D 3 0
    support A pin
    support C pin
    support D roller
    bar AB A B s
    bar BC B C s
    tie CD C D s
    load B 0 -1 snow
    load D 1 0 wind
    combination faint 1 snow 0.00001 wind
    combination firm 1 wind
    combination deep 2 snow 0.00001 wind

    """
  stderr = "truss: can't solve this accurately under faint, deep: it's almost a mechanism, or its "
    + "stiffnesses differ too widely\n"
  with_tool(() => {
    expect run_command("", input: input) == CommandResult { exit_code: 4, stderr }
    expect run_command("--only firm", input: input).exit_code == 0

    folding = run_command("", input: input + "combination back -1 wind")
    expect folding.exit_code == 3 and folding.stdout.starts_with("Under back:\nREFUSED: ")
    expect folding.stdout.count("Under") == 1 and folding.stderr == ""
  })
}

test "a file's only combination is named if floats can't solve it" with scenarios {
  input = """
    material steel 200 250
    section s steel custom 500 200000
    section hair steel rod 1e-9
    joint A 0 0
    joint B 8 0
    joint C 4 3
    support A pin
    support B roller
    bar AC A C s
    bar CB C B s
    bar AB A B hair
    load C 0 -12 snow
    combination winter 1.5 snow
    """
  stderr = "truss: can't solve this accurately under winter: it's almost a mechanism, or its "
    + "stiffnesses differ too widely\n"
  with_tool(() => {
    expect run_command("", input: input) == CommandResult { exit_code: 4, stderr }
  })
}

test "loads that only reach the supports leave every member idle" with scenarios {
  input = gable.replace("load C 0 -12", "load A 0.0001 -12 wall\nload C 0 -5 snow")
    + "combination bare 1 wall 0 snow"
  stdout = """
    member  kind  state  force kN  margin  against  under  most pull  most push
    left    bar   idle      0.000
    right   bar   idle      0.000
    base    bar   idle      0.000

    support  under  right kN   up kN
    A        bare      0.000  12.000
    B        bare      0.000   0.000

    Under bare:
      It moves most at A, by 0.000 mm.
      HOLDS: no member carries a force.

    HOLDS: no member carries a force.

    """
  with_tool(() => {
    expect run_command("", input: input) == CommandResult { stdout }
  })
}

test "cases that cancel but for rounding leave every member idle" with scenarios {
  input = """
    material steel 200 250
    section s steel custom 500 200000
    joint A 0 0
    joint B 8 0
    joint C 4 3
    support A pin
    support B roller
    bar AC A C s
    bar CB C B s
    bar AB A B s
    load C 0 -0.3 dead
    load C 0 0.1 wind
    load A 2 -5 wall
    combination lift 1 dead 3 wind 1 wall
    """
  stdout = """
    member  kind  state  force kN  margin  against  under  most pull  most push
    AC      bar   idle      0.000
    CB      bar   idle      0.000
    AB      bar   idle      0.000

    support  under  right kN  up kN
    A        lift     -2.000  5.000
    B        lift      0.000  0.000

    Under lift:
      It moves most at A, by 0.000 mm.
      HOLDS: no member carries a force.

    HOLDS: no member carries a force.

    """
  with_tool(() => {
    expect run_command("", input: input) == CommandResult { stdout }
  })
}

test "a combination's notes are indented, and its name can't upset the terminal" with scenarios {
  input = guyed_post + "load T 0 -4.5 dead\ncombination a\u{1b}b 1 dead"
  ending = """
    Under a\u{fffd}b:
      It moves most at T, by 0.203 mm.
      Slack ties, which drop out: left.
      Joints with play until a slack tie catches them: T. They're shown at one end of it.
      HOLDS: the least margin is 7.98, in post.

    HOLDS: the least margin is 7.98, in post, under a\u{fffd}b.

    """
  with_tool(() => {
    run = run_command("", input: input)
    expect run.stdout.last_bytes(ending.size) == ending and not run.stdout.contains("\u{1b}")
  })
}

test "a load with no case isn't left out of a file with combinations" with scenarios {
  stderr = "truss: line 17: the load on `C` needs a case, since the file has combinations\n"
  with_tool(() => {
    expect run_command("", input: uneven_roof + "load C 0 -1\n")
      == CommandResult { exit_code: 2, stderr }
  })
}

test "--only reports in full on one combination, though others fold" with scenarios {
  stdout = """
    member       kind  state    force kN  margin  against
    left-beam    bar   pulling    16.262   14.52  yielding
    right-beam   bar   pulling    15.262   15.47  yielding
    left-lower   bar   pushing    20.327    4.50  buckling
    left-upper   bar   pushing    13.444    6.81  buckling
    right-upper  bar   pushing    13.444    6.81  buckling
    right-lower  bar   pushing    19.077    4.80  buckling
    left-strut   bar   pushing     6.883   13.30  buckling
    right-strut  bar   pushing     5.633   16.26  buckling
    king-post    tie   pulling     7.934    3.34  yielding

    joint       right mm   up mm
    left-eave      0.000   0.000
    middle         0.526  -2.798
    right-eave     1.019   0.000
    left           1.142  -2.207
    right         -0.107  -2.144
    ridge          0.494  -1.795

    HOLDS: the least margin is 3.34, in king-post.

    """
  with_tool(() => {
    expect run_command("--only snowy", input: king_post_roof) == CommandResult { stdout }

    gale = run_command("--only gale", input: king_post_roof)
    expect gale.exit_code == 3 and gale.stdout.starts_with("REFUSED: ")
  })
}

test "--only needs a combination that exists" with scenarios {
  refused = CommandResult { exit_code: 2, stderr: "truss: there's no combination named `snow`\n" }
  with_tool(() => {
    expect run_command("--only snow", input: king_post_roof) == refused
    expect run_command("--only snow gable") == refused
  })
}

test "--only still has the whole file checked for mistakes" with scenarios {
  stderr = "truss: line 30: no combination uses the case `rihgt`\n"
  with_tool(() => {
    expect run_command("--only full", input: footbridge + "load C 0 -2 rihgt\n")
      == CommandResult { exit_code: 2, stderr }
  })
}
